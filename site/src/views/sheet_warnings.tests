// The office sees only the sheet or its file, so the page's warnings have to be in both.
import json
import test_tabs { BrowserTab, css }
import time { Date }
import ../rules/duty_log { Account, Details, DutyLog }
import ../rules/helpers { at, period, restful_week }
import ../rules/shelf { Filed, Shelf }
import ./signing_early { signed_early }
import ./steps {
  add_period, clock_warnings, delete_week, download, open_in_office, open_saved, open_with, reopen,
  sign, sign_through, start_week, switch_to,
}

with test_tabs

const notice = "The clocks don't follow on from last week."
const seven_hours = "These clocks don't follow on from the week before, which ended with Break 7h, Daily driving 7h, Weekly work 7h and 0h of rest. The overruns may be incomplete."

// Ann drives from 17:00 on Sunday until 07:00 on Monday, and the second week is open.
fn anns_monday() -> BrowserTab {
  tab = open_with(Account {
    first_day: Date { year: 2027, month: 2, day: 8 },
    details: Details { driver: "Ann" },
    periods: [period(:rest, 0, at(6, 17)), period(:driving, at(6, 17), at(7, 0))],
  })

  start_week(tab, "2027-02-15")
  add_period(tab, "Driving", "Mon, Feb 15", "0", "7")
  tab
}

fn anns_two_weeks() -> BrowserTab {
  tab = anns_monday()
  tab.click("Rest, Mon 07:00 – Sun 24:00")
  tab
}

test "clocks that don't follow on are on the sheet and in its file, even once last week is deleted" {
  set_time_limit(120s)
  tab = anns_two_weeks()
  expect clock_warnings(tab) == [seven_hours] and tab.count(css(".sheet .overruns li")) == 0
  sign(tab)
  expect tab.texts(css(".stamp")) == ["Signed"]

  switch_to(tab, "Feb 8 – Feb 14, 2027 (draft)")
  delete_week(tab, "Delete")
  tab.reload()
  expect clock_warnings(tab) == [seven_hours] and not tab.is_visible(notice)
  expect clock_warnings(open_in_office(download(tab))) == [seven_hours]
}

test "reopening a log and carrying the clocks in takes the warning off, and shows the overruns" {
  set_time_limit(120s)
  tab = anns_two_weeks()
  sign(tab)
  expect clock_warnings(tab) == [seven_hours]
  reopen(tab)
  tab.click("Carry its clocks in")
  sign(tab)
  expect clock_warnings(tab).is_empty() and tab.is_visible("Reopened 1 time after signing")
  expect tab.texts(css(".sheet .overruns b"))
    == ["Break clock, 6h over", "Daily driving clock, 3h over"]
  expect tab.texts(css(".sheet .overruns span")) == [
    "Mon 01:00 – 07:00, past the 8h limit. Reset Mon 07:30.",
    "Mon 04:00 – 07:00, past the 11h limit. Reset Mon 17:00.",
  ]
}

test "a change to last week gets a notice on the screen, and leaves the signed sheet as it was" {
  set_time_limit(120s)
  tab = anns_two_weeks()
  tab.click("Carry its clocks in")
  sign(tab)
  signed = tab.texts(css(".sheet"))
  expect not tab.is_visible(notice)

  switch_to(tab, "Feb 8 – Feb 14, 2027 (draft)")
  tab.click("Week")
  add_period(tab, "Driving", "Sun, Feb 14", "16", "17")
  tab.click("Driving, Sun 16:00 – 17:00")
  switch_to(tab, "Feb 15 – Feb 21, 2027 (signed)")
  tab.click("Log")
  expect tab.is_visible(notice) and tab.texts(css(".sheet")) == signed
}

// February 8 ends with a different time on each clock, and each grows with `hours`.
fn last_week(hours: Int) -> Account {
  start = at(6, 18 - hours)
  periods = [
    period(:rest, 0, start),
    period(:work, start, start + 60),
    period(:driving, start + 60, at(6, 20)),
    period(:rest, at(6, 20), at(6, 23 - hours)),
    period(:driving, at(6, 23 - hours), at(6, 23, 50)),
    period(:rest, at(6, 23, 50), at(7, 0)),
  ]

  Account { first_day: Date { year: 2027, month: 2, day: 8 }, periods }
}

fn warning_after(hours: Int) -> Text {
  times = "Break {hours}h 50m, Daily driving {2 * hours + 1}h 50m, Weekly work {2 * hours + 2}h 50m"
  "These clocks don't follow on from the week before, which ended with {times} and 10m of rest. The overruns may be incomplete."
}

// Saves February 8 as another tab would, or deletes it, and leaves the open log as it is.
fn save_last_week(tab: BrowserTab, hours: Int?, is_heard: Bool = true) {
  saved = json.decode<Shelf>(tab.stored(:local, "duty-logs") else "")
  others: List<Filed> = if hours is some(some_hours) {
    [Filed { id: 1, log: DutyLog(last_week(some_hours)) }]
  } else {
    []
  }

  text = json.fill(`{"open": ?, "others": ?, "last_id": 1}`, saved.open, others)
  tab.store(:local, "duty-logs", text, is_heard: is_heard)
}

type Event = last_week_becomes(hours: Int?) | carry_in | sign_or_reopen | reload

test "a draft's sheet follows the week before, and a signed one stays as it was signed" {
  set_time_limit(240s)
  events: List<Event> = [
    :last_week_becomes(each(none, some(1))),
    each(Event.carry_in, Event.reload),
    :sign_or_reopen,
    :last_week_becomes(each(none, some(1), some(2))),
    :reload,
    :sign_or_reopen,
    :sign_or_reopen,
  ]

  tab = open_with(restful_week("2027-02-15"))
  var earlier: Int? = none, carried: Int? = none, signed: List<Text>? = none
  var expected = List<Text>()
  for event in events {
    match event {
      :last_week_becomes(hours) => {
        save_last_week(tab, hours)
        earlier = hours
      }
      :carry_in => if signed is none and not expected.is_empty() {
        tab.click("Carry its clocks in")
        carried = earlier
      }
      :sign_or_reopen => if signed is none {
        sign(tab)
        signed = tab.texts(css(".sheet"))
      } else {
        reopen(tab)
        signed = none
      }
      :reload => tab.reload()
    }

    as_things_stand: List<Text> = if earlier is some(hours) and earlier != carried {
      [warning_after(hours)]
    } else {
      []
    }

    if signed is none { expected = as_things_stand }
    expect clock_warnings(tab) == expected
    expect tab.is_visible(notice) == not as_things_stand.is_empty()
    if signed is some(sheet) { expect tab.texts(css(".sheet")) == sheet }
  }
}

test "a tab that missed a change to last week signs with the warning that's true by then" {
  set_time_limit(120s)
  tab = open_with(restful_week("2027-02-15"))
  save_last_week(tab, each(none, some(1)))
  hours = each(none, some(2))
  save_last_week(tab, hours, is_heard: false)
  sign(tab)
  expect tab.texts(css(".stamp")) == ["Signed"]
  expect clock_warnings(tab) == if hours is none { [] } else { [warning_after(2)] }
}

test "signing so far fixes the warning, and the clocks can't be carried in until it's reopened" {
  set_time_limit(120s)
  tab = anns_monday()
  sign_through(tab, "Mon 07:00")
  expect clock_warnings(tab) == [seven_hours] and tab.is_disabled("Carry its clocks in")
  expect tab.has_text(css(".notice"), "Reopen this log to put that right.")
  reopen(tab)
  tab.click("Carry its clocks in")
  sign_through(tab, "Mon 07:00")
  expect clock_warnings(tab).is_empty() and tab.texts(css(".stamp")) == ["Signed through Mon 07:00"]
  expect tab.texts(css(".sheet .overruns b"))
    == ["Break clock, 6h over", "Daily driving clock, 3h over"]
  expect tab.texts(css(".sign strong")) == ["Mon, Feb 15 at 17:00"]
  expect tab.has_text(css(".sign"), "for up to 8h.")
}

test "a later signature goes by a complete week before, and without one keeps the warning" {
  set_time_limit(120s)
  tab = open_with(Account { ..restful_week("2027-02-15"), periods: [period(:rest, 0, 60)] })
  sign_through(tab, "Mon 01:00")
  save_last_week(tab, 1)
  expect clock_warnings(tab).is_empty() and tab.is_visible(notice)

  tab.click("Week")
  add_period(tab, "Rest", "Mon, Feb 15", "1", "2")
  sign_through(tab, "Mon 02:00")
  save_last_week(tab, none)
  expect clock_warnings(tab) == [warning_after(1)]

  hours = each(none, some(2))
  save_last_week(tab, hours)
  tab.click("Week")
  tab.click("Rest, Mon 02:00 – Sun 24:00")
  sign(tab)
  expect clock_warnings(tab) == [warning_after(hours else 1)] and tab.count(css(".signature")) == 3
}

test "the lines about clocks and about signing early are on paper, and don't stop a signing" {
  set_time_limit(120s)
  tab = open_with(Account { ..restful_week("2027-02-22"), periods: last_week(1).periods })
  start_week(tab, "2027-03-01")
  tab.click("Driving, Mon 00:00 – Sun 24:00")
  sign(tab)
  tab.set_printing(true)
  expect tab.texts(css(".stamp")) == ["Signed"] and tab.count(css(".sheet .overruns li")) == 3
  expect tab.is_visible(warning_after(1)) and tab.is_visible(signed_early)
}

test "a log that was signed before sheets had warnings gets none" {
  saved = json.fill(
    `{"open": {"id": 0, "log": {"account": ?, "signature": {"name": "Ann", "signed_at": ?}}}}`,
    restful_week("2027-02-15"),
    "2027-02-15T09:00:00.000Z",
  )
  tab = open_saved(saved)
  save_last_week(tab, 1)
  tab.click("Log")
  expect tab.texts(css(".signature")) == ["Ann"] and tab.is_visible(notice)
  expect tab.count(css(".sheet .caution")) == 0
}
