// No log goes, or turns into another, without a yes. The claims can't say which change a button
// asks for, so this tries each one, with each kind of log open.
import json
import test_tabs { BrowserTab }
import ../rules/duty_log { DutyLog }
import ../rules/helpers { restful_week, signed_week }
import ../rules/shelf { Shelf }
import ./steps {
  add_period, delete_week, download, listed_weeks, open_file, open_saved, start_week, switch_to,
}

with test_tabs

type Action =
  | start_from_notice
  | start_from_menu
  | start_same_week
  | open_a_file
  | open_own_file
  | go_on
  | look_at_another
  | edit_and_undo
  | decline_to_reopen
  | decline_to_delete
  | delete

const first_days: List<Text> = ["2027-01-04", "2027-01-18", "2027-02-01"]

// An example, a draft and a signed log, whose ids are 0, 1 and 2.
fn three_logs(open_id: Int) -> Shelf {
  var shelf = Shelf(DutyLog(restful_week(first_days[0])), is_example: true)
  shelf.add(DutyLog(restful_week(first_days[1])))
  shelf.add(signed_week(first_days[2]))
  shelf.switch_to(open_id)
  shelf
}

// Returns how many logs that should add, or none if the open log doesn't offer it.
fn perform(tab: BrowserTab, action: Action, open_id: Int) -> Int? {
  match (action, open_id) {
    (:start_from_notice, 0) => {
      tab.click("Start my own week")
      tab.click("Save")
    }
    (:start_from_menu, _) => start_week(tab, "2027-02-15")
    (:start_same_week, _) => start_week(tab, first_days[open_id])
    (:open_a_file, _) => open_file(tab, json.encode(signed_week("2027-02-15")))
    (:open_own_file, _) => { open_file(tab, download(tab)) }
    (:go_on, 2) => {
      tab.click("Log")
      tab.click("Go on to the next week")
    }
    (:look_at_another, _) => {
      switch_to(tab, "Jan 18 – Jan 24, 2027 (draft)")
      return 0
    }
    (:edit_and_undo, 0 | 1) => {
      add_period(tab, "Driving", "Mon, Jan {if open_id == 0 { 4 } else { 18 }}", "6", "8")
      tab.click("Undo")
      return 0
    }
    (:decline_to_reopen, 2) => {
      tab.click("Log")
      tab.click("Reopen to correct")
      tab.click("Cancel")
      return 0
    }
    (:decline_to_delete, _) => {
      delete_week(tab, "Cancel")
      return 0
    }
    (:delete, _) => {
      delete_week(tab, "Delete")
      return -1
    }
    else => return none
  }

  1
}

test "whichever log is open, each action leaves every log as it was, but for one that's deleted" {
  set_time_limit(240s)
  (action, open_id) = (Action.all[each(0..Action.all.size)], each(0..3))
  before = three_logs(open_id)
  tab = open_saved(json.encode(before))
  added = perform(tab, action, open_id) else return

  after = json.decode<Shelf>(tab.stored(:local, "duty-logs") else "").all()
  for filed in before.all() {
    expect after.has(filed) == not (action == :delete and filed.id == open_id)
  }

  expect after.size == 3 + added and listed_weeks(tab).size == after.size
}
