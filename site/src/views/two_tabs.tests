// Nothing that a driver enters in one tab is lost because of what's done in another.
import test_tabs { BrowserTab, css, open_tab }
import ../rules/duty_log { DutyLog, Signature }
import ../rules/helpers { account, at, mondays_log, period, signed_log, toll_at }
import ../rules/receipts { Receipt }
import ./steps {
  add_period, delete_week, fill_period, locked, open_with, save_unheard, sign, sign_through,
  start_week, switch_to, totals,
}

with test_tabs

// Editing in both.

test "two tabs add to the same log, and neither can undo the other's work" {
  first = open_with(account([]))
  second = open_tab("/")
  second.click("Add period")
  fill_period(second, "Rest", "Mon, Feb 22", "0", "6")
  add_period(first, "Driving", "Mon, Feb 22", "6", "8")
  second.click("Save")
  expect totals(first, 0) == ["6h", "2h", "0h"] and totals(second, 0) == ["6h", "2h", "0h"]
  expect first.is_disabled("Undo")
}

test "filling a gap doesn't erase driving that the tab hasn't heard of" {
  tab = open_with(account([]))
  save_unheard(tab, DutyLog(account([period(:driving, 0, at(0, 15))])))
  tab.click("Rest, Mon 00:00 – Sun 24:00")
  expect totals(tab, 0) == ["0h", "15h", "0h"]
}

test "Undo doesn't erase work that the tab hasn't heard of" {
  tab = open_with(account([]))
  add_period(tab, "Driving", "Mon, Feb 22", "6", "8")
  save_unheard(tab, DutyLog(account([period(:driving, at(0, 6), at(0, 8)), period(:work, 0, 60)])))
  tab.click("Undo")
  expect totals(tab, 0) == ["0h", "2h", "1h"]
  expect tab.is_disabled("Undo") and tab.is_disabled("Redo")
}

test "a form that's refused for being behind says so, and saves at the second try" {
  tab = open_with(account([]))
  save_unheard(tab, DutyLog(account([period(:work, 0, 60)])))
  if each(true, false) {
    add_period(tab, "Driving", "Mon, Feb 22", "6", "8")
  } else {
    tab.click("Add receipt")
    tab.type("Time stamped", "7")
    tab.click("Save")
  }

  expect tab.has_text(css("body"), "That wasn't saved") and tab.count(css(".bar, .pin")) == 1
  tab.click("Save")
  expect tab.count(css("dialog")) == 0 and tab.count(css(".bar, .pin")) == 2
}

test "saving the truck's number doesn't erase remarks that another tab saved meanwhile" {
  first = open_with(account([]))
  second = open_tab("/")
  for tab in [first, second] {
    tab.click("Log")
    tab.click("Details and remarks")
  }

  first.type("Remarks, such as why a clock ran over", "No parking for 40 miles.")
  first.click("Save")
  second.type("Truck", "77")
  second.click("Save")
  expect first.texts(css(".remarks")) == ["No parking for 40 miles."]
  expect first.texts(css(".details dd"))[2] == "77"
}

// A form that changes settings, and a new value for each of its fields.
data Settings { section: Text, form: Text, fields: List<(Text, Text)> }

const all_settings: List<Settings> = [
  Settings {
    section: "Log",
    form: "Details and remarks",
    fields: [
      ("Driver", "Ana Reyes"),
      ("First day of the week", "2027-02-10"),
      ("Carrier", "Prairie Line"),
      ("Truck", "77"),
      ("What happened to the logger", "It got wet."),
      ("Remarks, such as why a clock ran over", "No parking."),
    ],
  },
  Settings {
    section: "Clocks",
    form: "Firm's limits",
    fields: [
      ("Break limit", "4h"),
      ("Rest that resets it: Break", "45m"),
      ("Daily driving limit", "9h"),
      ("Rest that resets it: Daily driving", "11h"),
      ("Weekly work limit", "56h"),
      ("Rest that resets it: Weekly work", "45h"),
      ("Leeway on a receipt's stamp", "2m"),
      ("Pre-trip inspection", "15m"),
    ],
  },
  Settings {
    section: "Clocks",
    form: "Time carried in",
    fields: [
      ("On the break clock", "1h"),
      ("On the daily clock", "2h"),
      ("On the weekly clock", "3h"),
      ("Resting for", "4m"),
    ],
  },
]

test "whichever field a form changes, it leaves the others as another tab saved them" {
  set_time_limit(240s)
  settings = all_settings[each(0..all_settings.size)]
  changed_last = each(0..settings.fields.size)
  first = open_with(account([]))
  second = open_tab("/")
  for tab in [first, second] {
    tab.click(settings.section)
    tab.click(settings.form)
  }

  for i, (label, typed) in settings.fields {
    (if i == changed_last { second } else { first }).type(label, typed)
  }

  for tab in [first, second] { tab.click("Save") }
  first.click(settings.form)
  for (label, typed) in settings.fields { expect first.value(label) == typed }
}

// A form whose log is signed, deleted or put away keeps what was typed, and saves it in no other.

// The button that opens a form, and something to type there that can be saved.
table Trial | section: Str | button: Str                        | field: Str      | typed: Str {
  period    | "Entries"    | "Edit Rest, Mon 00:00 – Sun 24:00" | "Place or note" | "At home"
  receipt   | "Week"       | "Toll receipt, Mon 01:00"          | "Place"         | "Gary"
  limits    | "Clocks"     | "Firm's limits"                    | "Break limit"   | "4h"
  carried   | "Clocks"     | "Time carried in"                  | "Resting for"   | "3h"
  details   | "Log"        | "Details and remarks"              | "Truck"         | "77"
}

fn begin(trial: Trial) -> BrowserTab {
  toll = Receipt { source: :toll, minute: 60, explanation: "Not my truck." }
  tab = open_with(account([period(:rest, 0, at(7, 0))], [toll]))
  tab.click(trial.section)
  tab.click(trial.button)
  tab.type(trial.field, trial.typed)
  tab
}

test "a form keeps its typing and saves nothing, once its log is signed, deleted or put away" {
  set_time_limit(240s)
  trial = each(Trial.all)
  first = begin(trial)
  second = open_tab("/")
  match each("signed", "deleted", "put away") {
    "signed" => sign(second)
    "deleted" => delete_week(second, "Delete")
    else => start_week(second, "2027-01-04")
  }

  saved = second.stored(:local, "duty-logs")
  expect first.count(css("dialog")) == 1
  first.press_in(trial.field, "enter")
  expect first.value(trial.field) == trial.typed
  expect first.count(css("dialog .alert")) == 1 and first.count(css("dialog .apart")) == 0
  expect second.stored(:local, "duty-logs") == saved
}

test "a form can go back to its own week, and save there" {
  set_time_limit(240s)
  trial = each(Trial.all)
  first = begin(trial)
  start_week(open_tab("/"), "2027-01-04")
  first.click("Go back to Feb 22 – Feb 28, 2027")
  first.click("Save")
  expect first.count(css("dialog")) == 0
    and first.texts(css(".heading h2")) == ["Feb 22 – Feb 28, 2027"]
  first.click(trial.button)
  expect first.value(trial.field) == trial.typed
}

test "remarks that are being typed outlast a look at another week in a second tab" {
  first = open_tab("/")
  first.click("Start my own week")
  first.click("Save")
  first.click("Log")
  first.click("Details and remarks")
  first.type("Remarks, such as why a clock ran over", "No parking for 40 miles.")
  second = open_tab("/")
  switch_to(second, "Feb 22 – Feb 28, 2027 (example)")
  expect first.count(css("dialog")) == 1
  expect first.value("Remarks, such as why a clock ran over") == "No parking for 40 miles."
}

test "a form in another tab can't be saved once the log is signed" {
  first = open_with(account([period(:rest, 0, at(7, 0))]))
  second = open_tab("/")
  second.click("Add period")
  expect second.count(css("dialog")) == 1
  sign(first)
  expect second.is_disabled("Save")
  second.click("Cancel")
  expect second.count(css("dialog")) == 0 and second.is_disabled("Add period")
}

test "a form that was open when another tab signed so far changes nothing, heard or not" {
  set_time_limit(240s)
  (section, button, field, typed) = each(
    ("Entries", "Edit Driving, Mon 13:00 – 19:00", "End time", "18"),
    ("Clocks", "Firm's limits", "Daily driving limit", "12h"),
    ("Clocks", "Time carried in", "Resting for", "3h"),
    ("Log", "Details and remarks", "Truck", "77"),
  )

  tab = open_with(mondays_log())
  tab.click(section)
  tab.click(button)
  tab.type(field, typed)
  if each(true, false) {
    sign_through(open_tab("/"), "Mon 19:00")
  } else {
    save_unheard(tab, signed_log(mondays_log()))
  }

  saved = tab.stored(:local, "duty-logs")
  for _ in 0..2 { tab.press_in(field, "enter") }
  expect tab.stored(:local, "duty-logs") == saved
  expect tab.value(field) == typed

  // The form for details could still add remarks, so it's the change that's refused, and not the
  // form.
  expect if section == "Log" {
    tab.is_visible(locked)
  } else {
    tab.has_text(css("dialog .alert"), "Reopen it")
  }
}

test "but a form for a later period is still saved" {
  tab = open_with(mondays_log())
  tab.click("Fill part of Mon 19:00 – Sun 24:00")
  sign_through(open_tab("/"), "Mon 19:00")
  tab.click("Save")
  expect totals(tab, 0) == ["12h", "12h", "0h"]
}

// A form whose period or receipt is changed or removed changes nothing.

const changed = "Another tab has changed or removed this entry. Close this form and look again."
const afternoon = "Driving, Mon 13:00 – 19:00"

fn begin_editing(tab: BrowserTab, entry: Str, field: Str, typed: Str) {
  tab.click("Entries")
  tab.click("Edit {entry}")
  tab.type(field, typed)
}

fn edit_in_another_tab(entry: Str, field: Str, typed: Str) -> BrowserTab {
  other = open_tab("/")
  begin_editing(other, entry, field, typed)
  other.click("Save")
  other
}

test "a note on a period that another tab has shortened doesn't bring the overrun back" {
  set_time_limit(120s)
  first = open_with(mondays_log())
  begin_editing(first, afternoon, "Place or note", "To Gary")
  second = edit_in_another_tab(afternoon, "End time", "18")
  for button in ["Save", "Remove"] {
    first.click(button)
    expect second.count(css(".periods tbody tr")) == 4
    expect first.texts(css("dialog .alert")) == [changed]
    expect first.value("Place or note") == "To Gary"
  }

  second.click("Week")
  expect second.is_visible("No clock went over its limit.")
  expect second.texts(css(".sign strong")) == ["Tue, Feb 23 at 04:00"]
}

test "explaining a toll that another tab has corrected doesn't double it" {
  set_time_limit(120s)
  first = open_with(mondays_log(receipts: [toll_at(at(0, 12, 30))]))
  first.click("Explain the receipt at Mon 12:30")
  first.type("Why the receipt is wrong", "A wrong stamp")
  second = edit_in_another_tab("Toll receipt, Mon 12:30", "Time stamped", "1130")
  first.click("Save")
  second.click("Log")
  expect second.texts(css(".receipts li")) == ["Mon 11:30 Toll. Agrees with the log."]
  expect first.texts(css("dialog .alert")) == [changed]
}

test "neither Save nor Remove undoes a change or a removal, whether or not the tab heard of it" {
  set_time_limit(240s)
  (entry, field) = each((afternoon, "Place or note"), ("Toll receipt, Mon 07:00", "Place"))
  var latest = mondays_log(receipts: [toll_at(at(0, 7))])
  tab = open_with(latest)
  begin_editing(tab, entry, field, "Gary")
  match (entry == afternoon, each("changed", "removed")) {
    (true, "changed") => latest.periods[3].note = "Joliet"
    (true, _) => latest.periods.truncate(3)
    (false, "changed") => latest.receipts[0].place = "Joliet"
    (false, _) => latest.receipts.clear()
  }

  save_unheard(tab, DutyLog(latest))
  saved = tab.stored(:local, "duty-logs")

  // The first press makes the tab catch up.
  for button in each(["Save", "Remove", "Save"], ["Remove", "Save", "Remove"]) {
    tab.click(button)
    expect tab.stored(:local, "duty-logs") == saved
    expect tab.texts(css("dialog .alert")) == [changed] and tab.value(field) == "Gary"
  }
}

test "an entry that was changed and then signed says so, since reopening wouldn't let it be saved" {
  set_time_limit(120s)
  first = open_with(mondays_log())
  begin_editing(first, afternoon, "Place or note", "To Gary")
  sign_through(edit_in_another_tab(afternoon, "End time", "18"), "Mon 18:00")
  expect first.texts(css("dialog .alert")) == [changed]
}

test "a change to a period doesn't stop the form of a receipt that an earlier release explained" {
  set_time_limit(120s)
  first = open_with(mondays_log(receipts: [Receipt { ..toll_at(at(1, 3)), explanation: "Later." }]))
  begin_editing(first, "Toll receipt, Tue 03:00", "Place", "Gary")
  second = edit_in_another_tab(afternoon, "End time", "18")
  first.click("Save")
  second.click("Log")
  expect second.texts(css(".receipts li"))
    == ["Tue 03:00 Toll, Gary. Not checked yet. The driver says: Later."]
}

test "a change to another entry doesn't stop the form, and both are kept" {
  set_time_limit(120s)
  first = open_with(mondays_log())
  begin_editing(first, afternoon, "Place or note", "To Gary")
  second = edit_in_another_tab("Driving, Mon 06:00 – 12:00", "Place or note", "To Joliet")
  first.click("Save")
  second.click("Log")
  expect first.count(css("dialog")) == 0
  expect second.texts(css(".periods .is-driving"))
    == ["Mon 06:00 – 12:00 Driving: To Joliet", "Mon 13:00 – 19:00 Driving: To Gary"]
}

// Signing, reopening and deleting.

test "a signature doesn't land on a change that the driver hasn't seen" {
  tab = open_with(account([period(:rest, 0, at(7, 0))]))
  save_unheard(tab, DutyLog(account([period(:driving, 0, at(7, 0))])))
  sign(tab)
  tab.reload()
  tab.click("Log")
  expect tab.texts(css(".stamp")) == ["Draft"] and tab.count(css(".overruns li")) == 3
}

test "a tab that hasn't heard of a signature neither edits the log nor signs over it" {
  restful = account([period(:rest, 0, at(7, 0))])
  var signed = DutyLog(restful)
  expect signed.sign(Signature { name: "Ana Reyes", signed_at: Clock.now() })
  tab = open_with(restful)
  save_unheard(tab, signed)
  if each(true, false) { sign(tab) } else { add_period(tab, "Driving", "Mon, Feb 22", "6", "8") }
  tab.reload()
  tab.click("Log")
  expect tab.texts(css(".signature")) == ["Ana Reyes"]
  expect tab.texts(css(".sheet .periods li")) == ["Mon 00:00 – Sun 24:00 Rest"]
}

test "two tabs that sign the same part leave one signature" {
  tab = open_with(mondays_log())
  save_unheard(tab, signed_log(mondays_log()))
  sign_through(tab, "Mon 19:00")
  expect tab.texts(css(".signature")) == ["Ana Reyes"]
}

test "two tabs that both say yes to reopening count it once" {
  first = open_with(account([period(:rest, 0, at(7, 0))]))
  sign(first)
  second = open_tab("/")
  second.click("Log")
  for tab in [first, second] { tab.click("Reopen to correct") }
  for tab in [first, second] { tab.click("Reopen") }
  for tab in [first, second] { expect tab.is_visible("Reopened 1 time after signing") }
}

test "a yes doesn't delete a week that another tab opened meanwhile" {
  first = open_tab("/")
  second = open_tab("/")
  first.click("Weeks")
  first.click("Delete this week…")
  start_week(second, "2027-02-10")
  first.click("Delete")
  expect second.is_visible("Feb 10 – Feb 16, 2027")
}
