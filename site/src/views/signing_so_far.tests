// Signing the week so far, signing again, finishing and reopening.
import test_tabs { css, wait }
import ../rules/helpers { account, at, mondays_log, toll_at }
import ./steps {
  add_period, add_short_night, listed_weeks, open_with, reopen, sign, sign_through, switch_to,
}

with test_tabs

test "Monday's log is signed through its end, with its overrun, and can't go on to the next week" {
  tab = open_with(mondays_log())
  tab.click("Read it through and sign")
  sign_through(tab, "Mon 19:00")
  if each(false, true) {
    tab.reload()
    tab.click("Log")
  }

  expect tab.texts(css(".stamp")) == ["Signed through Mon 19:00"]
  expect tab.texts(css(".sheet .overruns b")) == ["Daily driving clock, 1h over"]
  expect tab.texts(css(".sheet footer p")) == [
    "I rebuilt this log from memory and receipts. It is true and complete through Mon 19:00, as far as I know.",
    "Dana Kowalski",
    "Signed Mar 1, 2027, 9:00:00 AM UTC, through Mon 19:00",
  ]
  expect tab.texts(css("#signing button")) == ["Reopen to correct"]
  expect listed_weeks(tab) == ["Feb 22 – Feb 28, 2027 (signed in part)"]
}

test "signing so far needs a name and a tick" {
  tab = open_with(mondays_log())
  tab.click("Log")
  tab.click("Sign the log")
  expect tab.is_visible("Type your name to sign.")
  tab.type("Your full name", "Dana")
  tab.click("Sign the log")
  expect tab.is_visible("Tick the box, if the log is true.")
    and tab.texts(css(".stamp")) == ["Draft"]
}

test "an empty log, a gap or a later toll that's out of the leeway stops it" {
  var no_lunch = mondays_log()
  no_lunch.periods.remove(2)
  tab = open_with(each(account([]), no_lunch, mondays_log(receipts: [toll_at(at(0, 19, 5))])))
  tab.click("Log")
  expect tab.has_text(css("#signing"), "You have 1 thing to settle first.")
  expect tab.count(css("#signing form")) == 0
}

test "a later toll doesn't, if it's within the leeway or explained" {
  minute = each(4, 5)
  tab = open_with(mondays_log(receipts: [toll_at(at(0, 19, minute))]))
  if minute == 5 {
    tab.click("Explain the receipt at Mon 19:05")
    tab.type("Why the receipt is wrong", "The booth's clock was fast.")
    tab.click("Save")
  }

  sign_through(tab, "Mon 19:00")
  expect tab.texts(css(".stamp")) == ["Signed through Mon 19:00"]
}

test "a log is signed day by day, finished, carried on and reopened" {
  set_time_limit(120s)
  tab = open_with(mondays_log())
  sign_through(tab, "Mon 19:00", name: "Dana")
  add_short_night(tab)
  expect tab.texts(css(".overruns b"))
    == ["Daily driving clock, 1h over", "Daily driving clock, 2h over"]
  expect tab.texts(css(".overruns span")) == [
    "Mon 18:00 – 19:00, past the 11h limit. Not reset yet.",
    "Tue 04:59 – 06:59, past the 11h limit. Not reset yet.",
  ]
  expect tab.texts(css(".sign strong")) == ["Tue, Feb 23 at 16:59"]
  expect tab.has_text(css(".sign"), "for up to 8h.")

  wait(1h)
  sign_through(tab, "Tue 06:59", name: "Dana K.")
  expect tab.texts(css(".stamp")) == ["Signed through Tue 06:59"]
  expect tab.texts(css(".signature")) == ["Dana", "Dana K."]

  wait(1h)
  tab.click("Week")
  tab.click("Rest, Tue 06:59 – Sun 24:00")
  tab.click("Log")
  expect tab.texts(css(".stamp")) == ["Signed through Tue 06:59"]
  expect not tab.is_visible("Go on to the next week")
  sign(tab)
  expect tab.texts(css(".stamp")) == ["Signed"]
  expect tab.texts(css(".sheet footer p")) == [
    "I rebuilt this log from memory and receipts. It is true and complete, as far as I know.",
    "Dana",
    "Signed Mar 1, 2027, 9:00:00 AM UTC, through Mon 19:00",
    "Dana K.",
    "Signed Mar 1, 2027, 10:00:00 AM UTC, through Tue 06:59",
    "Dana Kowalski",
    "Signed Mar 1, 2027, 11:00:00 AM UTC, through Sun 24:00",
  ]

  tab.click("Go on to the next week")
  tab.click("Clocks")
  settings = tab.texts(css(".settings li"))
  expect settings[..3].all(line => line.ends_with(" 0h carried in."))
  expect settings[3] == "Rest under way at the start: 137h 1m."

  switch_to(tab, "Feb 22 – Feb 28, 2027 (signed)")
  reopen(tab)
  expect tab.texts(css(".stamp")) == ["Draft"]
  expect tab.texts(css(".sheet footer .hint")) == ["Not signed", "Reopened 1 time after signing"]
}

test "a signature in part is withdrawn only with a yes, even while there's more to settle" {
  tab = open_with(mondays_log())
  sign_through(tab, "Mon 19:00")
  tab.click("Week")
  add_period(tab, "Driving", "Wed, Feb 24", "6", "8")
  tab.click("Log")
  tab.click("Reopen to correct")
  tab.click("Cancel")
  expect tab.texts(css(".stamp")) == ["Signed through Mon 19:00"]
  reopen(tab)
  expect tab.texts(css(".stamp")) == ["Draft"] and tab.is_visible("Reopened 1 time after signing")
}

test "the page says whether a log is signed in part or finished, and what reopening withdraws" {
  set_time_limit(120s)
  tab = open_with(mondays_log())
  sign_through(tab, "Mon 19:00")
  expect tab.texts(css("#signing h3")) == ["Signed so far"]
  tab.click("Week")
  tab.click("See the signed log")
  tab.click("Reopen to correct")
  expect tab.is_visible(
    "Every signature on it is withdrawn, and the log will say that it was reopened."
  )
  tab.click("Reopen")
  expect listed_weeks(tab) == ["Feb 22 – Feb 28, 2027 (draft)"]

  tab.click("Week")
  tab.click("Rest, Mon 19:00 – Sun 24:00")
  sign(tab)
  expect tab.texts(css("#signing h3")) == ["Signed and locked"]
  tab.click("Reopen to correct")
  expect tab.is_visible("Your signature is withdrawn, and the log will say that it was reopened.")
}
