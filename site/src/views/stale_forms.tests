// A form whose period or receipt another tab has changed or removed changes nothing.
import test_tabs { BrowserTab, css, open_tab }
import ../rules/duty_log { DutyLog }
import ../rules/helpers { at, mondays_log, toll_at }
import ../rules/receipts { Receipt }
import ./steps { open_with, save_unheard, sign_through }

with test_tabs

const changed = "Another tab has changed or removed this entry. Close this form and look again."
const afternoon = "Driving, Mon 13:00 – 19:00"

fn begin_editing(tab: BrowserTab, entry: Str, field: Str, typed: Str) {
  tab.click("Entries")
  tab.click("Edit {entry}")
  tab.type(field, typed)
}

fn edit_in_another_tab(entry: Str, field: Str, typed: Str) -> BrowserTab {
  other = open_tab("/")
  begin_editing(other, entry, field, typed)
  other.click("Save")
  other
}

test "a note on a period that another tab has shortened doesn't bring the overrun back" {
  set_time_limit(120s)
  first = open_with(mondays_log())
  begin_editing(first, afternoon, "Place or note", "To Gary")
  second = edit_in_another_tab(afternoon, "End time", "18")
  for button in ["Save", "Remove"] {
    first.click(button)
    expect second.count(css(".periods tbody tr")) == 4
    expect first.texts(css("dialog .alert")) == [changed]
    expect first.value("Place or note") == "To Gary"
  }

  second.click("Week")
  expect second.is_visible("No clock went over its limit.")
  expect second.texts(css(".sign strong")) == ["Tue, Feb 23 at 04:00"]
}

test "explaining a toll that another tab has corrected doesn't double it" {
  set_time_limit(120s)
  first = open_with(mondays_log(receipts: [toll_at(at(0, 12, 30))]))
  first.click("Explain the receipt at Mon 12:30")
  first.type("Why the receipt is wrong", "A wrong stamp")
  second = edit_in_another_tab("Toll receipt, Mon 12:30", "Time stamped", "1130")
  first.click("Save")
  second.click("Log")
  expect second.texts(css(".receipts li")) == ["Mon 11:30 Toll. Agrees with the log."]
  expect first.texts(css("dialog .alert")) == [changed]
}

test "neither Save nor Remove undoes a change or a removal, whether or not the tab heard of it" {
  set_time_limit(240s)
  (entry, field) = each((afternoon, "Place or note"), ("Toll receipt, Mon 07:00", "Place"))
  var latest = mondays_log(receipts: [toll_at(at(0, 7))])
  tab = open_with(latest)
  begin_editing(tab, entry, field, "Gary")
  match (entry == afternoon, each("changed", "removed")) {
    (true, "changed") => latest.periods[3].note = "Joliet"
    (true, _) => latest.periods.truncate(3)
    (false, "changed") => latest.receipts[0].place = "Joliet"
    (false, _) => latest.receipts.clear()
  }

  save_unheard(tab, DutyLog(latest))
  saved = tab.stored(:local, "duty-logs")

  // The first press makes the tab catch up.
  for button in each(["Save", "Remove", "Save"], ["Remove", "Save", "Remove"]) {
    tab.click(button)
    expect tab.stored(:local, "duty-logs") == saved
    expect tab.texts(css("dialog .alert")) == [changed] and tab.value(field) == "Gary"
  }
}

test "an entry that was changed and then signed says so, since reopening wouldn't let it be saved" {
  set_time_limit(120s)
  first = open_with(mondays_log())
  begin_editing(first, afternoon, "Place or note", "To Gary")
  sign_through(edit_in_another_tab(afternoon, "End time", "18"), "Mon 18:00")
  expect first.texts(css("dialog .alert")) == [changed]
}

test "a change to a period doesn't stop the form of a receipt that an earlier release explained" {
  set_time_limit(120s)
  first = open_with(mondays_log(receipts: [Receipt { ..toll_at(at(1, 3)), explanation: "Later." }]))
  begin_editing(first, "Toll receipt, Tue 03:00", "Place", "Gary")
  second = edit_in_another_tab(afternoon, "End time", "18")
  first.click("Save")
  second.click("Log")
  expect second.texts(css(".receipts li"))
    == ["Tue 03:00 Toll, Gary. Not checked yet. The driver says: Later."]
}

test "a change to another entry doesn't stop the form, and both are kept" {
  set_time_limit(120s)
  first = open_with(mondays_log())
  begin_editing(first, afternoon, "Place or note", "To Gary")
  second = edit_in_another_tab("Driving, Mon 06:00 – 12:00", "Place or note", "To Joliet")
  first.click("Save")
  second.click("Log")
  expect first.count(css("dialog")) == 0
  expect second.texts(css(".periods .is-driving"))
    == ["Mon 06:00 – 12:00 Driving: To Joliet", "Mon 13:00 – 19:00 Driving: To Gary"]
}
