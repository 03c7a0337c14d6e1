// What every form does when another tab takes its log away. It keeps what was typed, and saves that
// in no other log.
import test_tabs { BrowserTab, css, open_tab }
import ../rules/helpers { account, at, period }
import ../rules/receipts { Receipt }
import ./steps { delete_week, open_with, sign, start_week }

with test_tabs

// The button that opens a form, and something to type there that can be saved.
table Trial | section: Str | button: Str                        | field: Str      | typed: Str {
  period    | "Entries"    | "Edit Rest, Mon 00:00 – Sun 24:00" | "Place or note" | "At home"
  receipt   | "Week"       | "Toll receipt, Mon 01:00"          | "Place"         | "Gary"
  limits    | "Clocks"     | "Firm's limits"                    | "Break limit"   | "4h"
  carried   | "Clocks"     | "Time carried in"                  | "Resting for"   | "3h"
  details   | "Log"        | "Details and remarks"              | "Truck"         | "77"
}

fn begin(trial: Trial) -> BrowserTab {
  toll = Receipt { source: :toll, minute: 60, explanation: "Not my truck." }
  tab = open_with(account([period(:rest, 0, at(7, 0))], [toll]))
  tab.click(trial.section)
  tab.click(trial.button)
  tab.type(trial.field, trial.typed)
  tab
}

test "a form keeps its typing and saves nothing, once its log is signed, deleted or put away" {
  set_time_limit(240s)
  trial = each(Trial.all)
  first = begin(trial)
  second = open_tab("/")
  match each("signed", "deleted", "put away") {
    "signed" => sign(second)
    "deleted" => delete_week(second, "Delete")
    else => start_week(second, "2027-01-04")
  }

  saved = second.stored(:local, "duty-logs")
  expect first.count(css("dialog")) == 1
  first.press_in(trial.field, "enter")
  expect first.value(trial.field) == trial.typed
  expect first.count(css("dialog .alert")) == 1 and first.count(css("dialog .apart")) == 0
  expect second.stored(:local, "duty-logs") == saved
}

test "a form can go back to its own week, and save there" {
  set_time_limit(240s)
  trial = each(Trial.all)
  first = begin(trial)
  start_week(open_tab("/"), "2027-01-04")
  first.click("Go back to Feb 22 – Feb 28, 2027")
  first.click("Save")
  expect first.count(css("dialog")) == 0
    and first.texts(css(".heading h2")) == ["Feb 22 – Feb 28, 2027"]
  first.click(trial.button)
  expect first.value(trial.field) == trial.typed
}
