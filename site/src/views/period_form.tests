import test_tabs { css }
import ../rules/helpers { account }
import ./steps { add_period, fill_period, open_with, totals }

with test_tabs

test "periods are entered in any order, and are still there after a reload" {
  tab = open_with(account([]))
  add_period(tab, "Other work", "Thu, Feb 25", "2pm", "1530")
  add_period(tab, "Driving", "Tue, Feb 23", "6", "10:15")
  tab.reload()
  expect totals(tab, 1) == ["0h", "4h 15m", "0h"]
  expect totals(tab, 3) == ["0h", "0h", "1h 30m"]
}

test "a night's rest needs the next day, and the form keeps what was typed until it has it" {
  tab = open_with(account([]))
  add_period(tab, "Rest", "Mon, Feb 22", "20:00", "6:00")
  expect tab.has_text(css("dialog .alert"), "The end has to come after the start.")
  tab.type("End day", "Tue, Feb 23")
  expect tab.is_visible("That's 10h.")
  tab.click("Save")
  expect totals(tab, 0)[0] == "4h" and totals(tab, 1)[0] == "6h"
}

test "a form that's left half filled saves nothing, and starts afresh" {
  tab = open_with(account([]))
  add_period(tab, "Driving", "Mon, Feb 22", "6", "")
  expect tab.has_text(css("dialog .alert"), "Give the end as a time of day")
  tab.press("escape")
  expect tab.is_disabled("Undo")
  tab.click("Add period")
  expect tab.value("Start time") == ""
}

test "the next period begins where the last one ended" {
  tab = open_with(account([]))
  tab.click("Add period")
  fill_period(tab, "Driving", "Wed, Feb 24", "20:00", "24:00")
  tab.click("Save and add the next")
  expect tab.value("Start time") == "00:00" and tab.is_focused("End time")
  tab.type("End time", "9")
  tab.press("enter")
  expect totals(tab, 2) == ["0h", "4h", "0h"] and totals(tab, 3) == ["9h", "0h", "0h"]
}

test "a period that's entered twice is one step, which can be undone and redone" {
  tab = open_with(account([]))
  for _ in 0..2 { add_period(tab, "Driving", "Mon, Feb 22", "6", "8") }
  expect tab.count(css(".bar")) == 1
  tab.click("Undo")
  expect tab.count(css(".bar")) == 0 and tab.is_disabled("Undo")
  tab.click("Redo")
  expect totals(tab, 0)[1] == "2h"
}
