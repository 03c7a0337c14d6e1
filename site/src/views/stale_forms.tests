// A form whose period or receipt another tab has changed or removed changes nothing.
import test_tabs { BrowserTab, css, open_tab }
import ../rules/helpers { at, mondays_log, toll_at }
import ./steps { open_with }

with test_tabs

const changed = "Another tab has changed or removed this entry. Close this form and look again."
const afternoon = "Driving, Mon 13:00 – 19:00"

fn begin_editing(tab: BrowserTab, entry: Str, field: Str, typed: Str) {
  tab.click("Entries")
  tab.click("Edit {entry}")
  tab.type(field, typed)
}

fn edit_in_another_tab(entry: Str, field: Str, typed: Str) -> BrowserTab {
  other = open_tab("/")
  begin_editing(other, entry, field, typed)
  other.click("Save")
  other
}

test "a note on a period that another tab has shortened doesn't bring the overrun back" {
  set_time_limit(120s)
  first = open_with(mondays_log())
  begin_editing(first, afternoon, "Place or note", "To Gary")
  second = edit_in_another_tab(afternoon, "End time", "18")
  for button in ["Save", "Remove"] {
    first.click(button)
    expect second.count(css(".periods tbody tr")) == 4
    expect first.texts(css("dialog .alert")) == [changed]
    expect first.value("Place or note") == "To Gary"
  }

  second.click("Week")
  expect second.is_visible("No clock went over its limit.")
  expect second.texts(css(".sign strong")) == ["Tue, Feb 23 at 04:00"]
}

test "explaining a toll that another tab has corrected doesn't double it" {
  set_time_limit(120s)
  first = open_with(mondays_log(receipts: [toll_at(at(0, 12, 30))]))
  first.click("Explain the receipt at Mon 12:30")
  first.type("Why the receipt is wrong", "A wrong stamp")
  second = edit_in_another_tab("Toll receipt, Mon 12:30", "Time stamped", "1130")
  first.click("Save")
  second.click("Log")
  expect second.texts(css(".receipts li")) == ["Mon 11:30 Toll. Agrees with the log."]
  expect first.texts(css("dialog .alert")) == [changed]
}
