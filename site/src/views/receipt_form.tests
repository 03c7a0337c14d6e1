import test_tabs { BrowserTab, css }
import ../rules/helpers { account, at, period }
import ./steps { open_with }

with test_tabs

fn add_receipt(source: Str, time: Str) -> BrowserTab {
  tab = open_with(account([period(:driving, at(1, 6), at(1, 10))]))
  tab.click("Add receipt")
  tab.click(css("dialog button", text: source))
  tab.type("Day", "Tue, Feb 23")
  tab.type("Time stamped", time)
  tab
}

test "a receipt is checked as it's typed, and pinned to its day" {
  tab = add_receipt("Toll", "11")
  expect tab.is_visible("This receipt shows driving. The log has no single status then yet.")
  tab.type("Time stamped", "715")
  expect tab.is_visible("This receipt shows driving, and the log agrees.")
  tab.click("Save")
  expect tab.count(css("#day-1 .pin.agrees")) == 1
}

test "a receipt that disagrees can be explained, and then removed" {
  tab = add_receipt("Loading dock", "8")
  expect tab.is_visible("This receipt shows other work, but the log has driving then.")
  tab.click("Save")
  expect tab.count(css(".pin.contradicts")) == 1

  tab.click("Loading dock receipt, Tue 08:00")
  tab.type("Why the receipt is wrong", "Stamped before I arrived")
  tab.click("Save")
  expect tab.count(css(".pin")) == 1 and tab.count(css(".pin.contradicts")) == 0

  tab.click("Loading dock receipt, Tue 08:00")
  tab.click("Remove")
  expect tab.count(css(".pin")) == 0
}

test "a receipt needs a time" {
  tab = add_receipt("Toll", "25:00")
  tab.click("Save")
  expect tab.has_text(css("dialog .alert"), "Give the stamp as a time of day")
  expect tab.count(css(".pin")) == 0
}

test "an explanation stays in sight when a new time makes the receipt agree" {
  tab = add_receipt("Loading dock", "8")
  tab.type("Why the receipt is wrong", "A wrong stamp")
  tab.type("Time stamped", "11")
  expect tab.value("Why the receipt is wrong") == "A wrong stamp"
}
