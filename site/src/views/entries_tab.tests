import test_tabs { css, open_tab }
import ../rules/helpers { account, at, period }
import ./steps { open_with, totals }

with test_tabs

test "periods are listed in the order of the week, and each button edits its own" {
  tab = open_with(account([
    period(:work, at(3, 9), at(3, 10)), period(:rest, at(0, 20), at(1, 6, 30)),
  ]))
  tab.click("Entries")
  expect tab.texts(css(".periods td:nth-child(1)"))
    == ["Mon 20:00 – Tue 06:30", "Thu 09:00 – 10:00"]
  expect tab.texts(css(".periods td:nth-child(2)")) == ["10h 30m", "1h"]
  expect tab.is_visible("No receipts yet.")

  tab.click("Edit Other work, Thu 09:00 – 10:00")
  tab.type("End time", "1145")
  tab.click("Save")
  expect tab.texts(css(".periods td:nth-child(2)")) == ["10h 30m", "2h 45m"]
  tab.click("Week")
  expect totals(tab, 3)[2] == "2h 45m"
}

test "each receipt says how it stands against the log" {
  tab = open_tab("/")
  tab.click("Entries")
  expect tab.texts(css(".receipts td:nth-child(4)"))[2..6] == [
    "Agrees with the log.",
    "Not checked yet.",
    "Agrees with the log.",
    "Disagrees: the log has rest.",
  ]
}
