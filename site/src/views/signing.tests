import test_tabs { css, open_tab }
import ../rules/helpers { account, at, period }
import ../rules/receipts { Receipt }
import ./steps { open_with, reopen, settle_example, sign }

with test_tabs

test "a week with anything to settle can't be signed" {
  tab = open_with(account([period(:rest, 1, at(7, 0))]))
  tab.click("Log")
  expect tab.has_text(css("#signing"), "You have 1 thing to settle first.")
  expect tab.count(css("#signing form")) == 0
  tab.click("Back to the week")
  tab.click("Rest, Mon 00:00 – 00:01")
  sign(tab)
  expect tab.texts(css(".stamp")) == ["Signed"]
}

test "under a leeway of nothing, a stamp a minute off is listed, and stops the signing" {
  toll = Receipt { source: :toll, minute: at(0, 5, 59) }
  var entered = account([period(:rest, 0, at(0, 6)), period(:driving, at(0, 6), at(7, 0))], [toll])
  entered.limits.leeway = 0
  tab = open_with(entered)
  expect tab.texts(css(".problems h4")) == ["Mon 05:59"]
  tab.click("Log")
  expect tab.texts(css(".sheet .disagrees")) == ["Mon 05:59 Toll. Disagrees: the log has rest."]
  expect tab.has_text(css("#signing"), "You have 1 thing to settle first.")
  tab.click("Back to the week")
  tab.click("Correct the log at Mon 05:59")
  tab.click("Save")
  sign(tab)
  expect tab.texts(css(".stamp")) == ["Signed"]
}

test "a log with overruns is signed, and still shows them after a reload" {
  tab = open_tab("/")
  settle_example(tab)
  sign(tab)
  tab.reload()
  tab.click("Log")
  expect tab.texts(css(".signature")) == ["Dana Kowalski"]
  expect tab.count(css(".sheet .overruns li")) == 2
}

test "signing needs a name and a tick, and a change takes the tick away" {
  tab = open_tab("/")
  settle_example(tab)
  tab.click("Log")
  tab.type("Your full name", "  ")
  tab.click("Sign the log")
  expect tab.is_visible("Type your name to sign.")

  tab.type("Your full name", "Dana")
  tab.click("This log is true and complete, as far as I know.")
  tab.click("Details and remarks")
  tab.type("Truck", "9")
  tab.click("Save")
  tab.click("Sign the log")
  expect tab.is_visible("Tick the box, if the log is true.")
  expect tab.texts(css(".stamp")) == ["Draft"]
}

test "a name that can't be seen isn't a signature" {
  tab = open_with(account([period(:rest, 0, at(7, 0))]))
  tab.click("Log")
  tab.type("Your full name", " \u{200b}\u{2060}")
  tab.click("This log is true and complete, as far as I know.")
  tab.click("Sign the log")
  expect tab.texts(css(".stamp")) == ["Draft"] and tab.is_visible("Type your name to sign.")
}

test "a signed log is locked until it's reopened, and then says that it was" {
  tab = open_tab("/")
  settle_example(tab)
  sign(tab)
  expect tab.is_disabled("Undo") and tab.is_disabled("Details and remarks")
  tab.click("Reopen to correct")
  tab.click("Cancel")
  expect tab.texts(css(".stamp")) == ["Signed"]

  reopen(tab)
  expect tab.texts(css(".stamp")) == ["Draft"]
  expect tab.is_visible("Reopened 1 time after signing")
}

test "the sheet says how often it was reopened, as a draft and once it's signed again" {
  set_time_limit(120s)
  tab = open_with(account([period(:rest, 0, at(7, 0))]))
  sign(tab)
  expect not tab.has_text(css(".sheet"), "Reopened")
  for times in ["1 time", "2 times", "3 times"] {
    reopen(tab)
    expect tab.is_visible("Reopened {times} after signing")
    tab.reload()
    sign(tab)
    expect tab.texts(css(".stamp")) == ["Signed"]
    expect tab.is_visible("Reopened {times} after signing")
  }
}
