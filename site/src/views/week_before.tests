// What the page and the sheet say of a log's clocks, as the week before is entered, finished,
// changed or lost. Unless a test says otherwise, last week is Ann's February 15, and this week is
// her February 22.
import json
import test_tabs { BrowserTab, css }
import time { Date }
import ../rules/duty_log { Account, Details, DutyLog }
import ../rules/firm { Carried }
import ../rules/helpers { account, at, period, restful_week }
import ../rules/periods { Period }
import ../rules/shelf { Filed, Shelf }
import ./signing_early { signed_early }
import ./steps {
  add_period, clock_warnings, delete_week, download, open_in_office, open_saved, open_with, reopen,
  sign, sign_through, start_week, switch_to,
}

with test_tabs

// The notice on the screen, and the sheet's two lines.
const out_of_step = "The clocks don't follow on from last week."
const unfinished = "The log of the week before isn't finished, so these clocks may not follow on. The overruns may be incomplete."

fn not_following_on(breaks: Str, daily: Str, weekly: Str, rested: Str) -> Text {
  "These clocks don't follow on from the week before, which ended with Break {breaks}, Daily driving {daily}, Weekly work {weekly} and {rested} of rest. The overruns may be incomplete."
}

fn last_week(take periods: List<Period>) -> Account {
  Account { ..restful_week("2027-02-15"), details: Details { driver: "Ann" }, periods }
}

// It's all rest, and her name is typed a little differently.
fn this_week(carried: Carried = Carried {}) -> Account {
  Account { ..restful_week("2027-02-22"), details: Details { driver: "ann " }, carried }
}

// Last week ends in one of three ways. In the first, she drives for its last seven hours.
fn drives_to_midnight() -> Account {
  last_week([period(:rest, 0, at(6, 17)), period(:driving, at(6, 17), at(7, 0))])
}

const seven_hours = not_following_on("7h", "7h", "7h", "0h")

// In the second, the log stops half an hour before the week's end, after 7h 30m of driving.
fn stops_short() -> Account {
  last_week([period(:rest, 0, at(6, 16)), period(:driving, at(6, 16), at(6, 23, 30))])
}

fn finish_last_week(tab: BrowserTab) {
  switch_to(tab, "Feb 15 – Feb 21, 2027 (draft)")
  tab.click("Week")
  tab.click("Rest, Sun 23:30 – 24:00")
}

const after_short_rest = not_following_on("0h", "7h 30m", "7h 30m", "30m")

// In the third, each clock ends with a different time, and each grows with `hours`.
fn mixed_week(hours: Int) -> Account {
  start = at(6, 18 - hours)
  last_week([
    period(:rest, 0, start),
    period(:work, start, start + 60),
    period(:driving, start + 60, at(6, 20)),
    period(:rest, at(6, 20), at(6, 23 - hours)),
    period(:driving, at(6, 23 - hours), at(6, 23, 50)),
    period(:rest, at(6, 23, 50), at(7, 0)),
  ])
}

fn after_mixed_week(hours: Int) -> Text {
  not_following_on("{hours}h 50m", "{2 * hours + 1}h 50m", "{2 * hours + 2}h 50m", "10m")
}

// What `mixed_week(1)` leaves on the clocks.
const left = Carried { breaks: 110, daily: 230, weekly: 290, rested: 10 }

fn open_after(earlier: Account, later: Account) -> BrowserTab {
  var shelf = Shelf(DutyLog(earlier))
  shelf.add(DutyLog(later))
  open_saved(json.encode(shelf))
}

// Saves last week as another tab would, or deletes it, and leaves the open log as it is.
fn save_last_week(tab: BrowserTab, hours: Int?, is_heard: Bool = true) {
  saved = json.decode<Shelf>(tab.stored(:local, "duty-logs") else "")
  others: List<Filed> = if hours is some(some_hours) {
    [Filed { id: 1, log: DutyLog(mixed_week(some_hours)) }]
  } else {
    []
  }

  text = json.fill(`{"open": ?, "others": ?, "last_id": 1}`, saved.open, others)
  tab.store(:local, "duty-logs", text, is_heard: is_heard)
}

// Starts this week from the menu, so with nothing carried in, and drives until 07:00.
fn start_this_week(tab: BrowserTab) {
  start_week(tab, "2027-02-22")
  add_period(tab, "Driving", "Mon, Feb 22", "0", "7")
}

fn start_and_rest(tab: BrowserTab) {
  start_this_week(tab)
  add_period(tab, "Rest", "Mon, Feb 22", "7", "8")
}

fn sign_another_hour(tab: BrowserTab) {
  tab.click("Week")
  add_period(tab, "Rest", "Mon, Feb 22", "8", "9")
  sign_through(tab, "Mon 09:00")
  expect tab.texts(css(".stamp")) == ["Signed through Mon 09:00"]
}

// The notice on the screen.

test "driving that's added to last week isn't left out of this week's clocks unnoticed" {
  set_time_limit(120s)
  tab = open_with(account([period(:rest, 0, at(7, 0))]))
  sign(tab)
  tab.click("Go on to the next week")
  add_period(tab, "Driving", "Mon, Mar 1", "0", "2")
  expect not tab.is_visible(out_of_step)

  switch_to(tab, "Feb 22 – Feb 28, 2027 (signed)")
  reopen(tab)
  tab.click("Week")
  add_period(tab, "Driving", "Sun, Feb 28", "17", "24")
  tab.click("Driving, Sun 17:00 – 24:00")
  sign(tab)

  switch_to(tab, "Mar 1 – Mar 7, 2027 (draft)")
  expect tab.is_visible(out_of_step)
  tab.click("Carry its clocks in")
  expect tab.texts(css(".overruns b")) == ["Break clock, 1h over"]
  expect not tab.is_visible(out_of_step)
}

test "any time carried in that isn't what last week left is pointed out, and can be put right" {
  set_time_limit(120s)
  carried = each(
    Carried {},
    Carried { ..left, breaks: left.breaks - 1 },
    Carried { ..left, daily: left.daily - 1 },
    Carried { ..left, weekly: left.weekly + 1 },
    Carried { ..left, rested: left.rested + 1 },
  )

  tab = open_after(mixed_week(1), this_week(carried: carried))
  expect tab.is_visible(out_of_step)
  tab.click("Carry its clocks in")
  expect not tab.is_visible(out_of_step)
  tab.click("Clocks")
  expect tab.texts(css(".settings li"))[0..4] == [
    "Break: 8h, reset by 30m of rest. 1h 50m carried in.",
    "Daily driving: 11h, reset by 10h of rest. 3h 50m carried in.",
    "Weekly work: 60h, reset by 34h of rest. 4h 50m carried in.",
    "Rest under way at the start: 10m.",
  ]
}

test "clocks aren't compared with another driver's, another week's or an unfinished week's" {
  set_time_limit(120s)
  (earlier, later) = each(
    (mixed_week(1), this_week(carried: left)),
    (mixed_week(1), Account { ..this_week(), details: Details { driver: "Bo Lind" } }),
    (mixed_week(1), Account { ..this_week(), first_day: Date { year: 2027, month: 2, day: 23 } }),
    (last_week([period(:driving, 0, 60)]), this_week()),
  )

  expect not open_after(earlier, later).is_visible(out_of_step)
}

test "clocks that don't follow on never stop the signing, and are still pointed out after it" {
  tab = open_after(mixed_week(1), this_week())
  sign(tab)
  expect tab.texts(css(".stamp")) == ["Signed"]
  expect tab.is_visible(out_of_step) and tab.is_disabled("Carry its clocks in")
}

// The line on the sheet, which is all that the office sees.

test "clocks that don't follow on are on the sheet and in its file, even once last week is deleted" {
  set_time_limit(120s)
  tab = open_with(drives_to_midnight())
  start_this_week(tab)
  tab.click("Rest, Mon 07:00 – Sun 24:00")
  expect clock_warnings(tab) == [seven_hours] and tab.count(css(".sheet .overruns li")) == 0
  sign(tab)
  expect tab.texts(css(".stamp")) == ["Signed"]

  switch_to(tab, "Feb 15 – Feb 21, 2027 (draft)")
  delete_week(tab, "Delete")
  tab.reload()
  expect clock_warnings(tab) == [seven_hours] and not tab.is_visible(out_of_step)
  expect clock_warnings(open_in_office(download(tab))) == [seven_hours]
}

test "reopening a log and carrying the clocks in takes the warning off, and shows the overruns" {
  set_time_limit(120s)
  tab = open_with(drives_to_midnight())
  start_this_week(tab)
  tab.click("Rest, Mon 07:00 – Sun 24:00")
  sign(tab)
  expect clock_warnings(tab) == [seven_hours]
  reopen(tab)
  tab.click("Carry its clocks in")
  sign(tab)
  expect clock_warnings(tab).is_empty() and tab.is_visible("Reopened 1 time after signing")
  expect tab.texts(css(".sheet .overruns b"))
    == ["Break clock, 6h over", "Daily driving clock, 3h over"]
  expect tab.texts(css(".sheet .overruns span")) == [
    "Mon 01:00 – 07:00, past the 8h limit. Reset Mon 07:30.",
    "Mon 04:00 – 07:00, past the 11h limit. Reset Mon 17:00.",
  ]
}

test "a change to last week gets a notice on the screen, and leaves the signed sheet as it was" {
  set_time_limit(120s)
  tab = open_with(drives_to_midnight())
  start_this_week(tab)
  tab.click("Rest, Mon 07:00 – Sun 24:00")
  tab.click("Carry its clocks in")
  sign(tab)
  signed = tab.texts(css(".sheet"))
  expect not tab.is_visible(out_of_step)

  switch_to(tab, "Feb 15 – Feb 21, 2027 (draft)")
  tab.click("Week")
  add_period(tab, "Driving", "Sun, Feb 21", "16", "17")
  tab.click("Driving, Sun 16:00 – 17:00")
  switch_to(tab, "Feb 22 – Feb 28, 2027 (signed)")
  tab.click("Log")
  expect tab.is_visible(out_of_step) and tab.texts(css(".sheet")) == signed
}

type Event = last_week_becomes(hours: Int?) | carry_in | sign_or_reopen | reload

test "a draft's sheet follows the week before, and a signed one stays as it was signed" {
  set_time_limit(240s)
  events: List<Event> = [
    :last_week_becomes(each(none, some(1))),
    each(Event.carry_in, Event.reload),
    :sign_or_reopen,
    :last_week_becomes(each(none, some(1), some(2))),
    :reload,
    :sign_or_reopen,
    :sign_or_reopen,
  ]

  tab = open_with(this_week())
  var earlier: Int? = none, carried: Int? = none, signed: List<Text>? = none
  var expected = List<Text>()
  for event in events {
    match event {
      :last_week_becomes(hours) => {
        save_last_week(tab, hours)
        earlier = hours
      }
      :carry_in => if signed is none and not expected.is_empty() {
        tab.click("Carry its clocks in")
        carried = earlier
      }
      :sign_or_reopen => if signed is none {
        sign(tab)
        signed = tab.texts(css(".sheet"))
      } else {
        reopen(tab)
        signed = none
      }
      :reload => tab.reload()
    }

    as_things_stand: List<Text> = if earlier is some(hours) and earlier != carried {
      [after_mixed_week(hours)]
    } else {
      []
    }

    if signed is none { expected = as_things_stand }
    expect clock_warnings(tab) == expected
    expect tab.is_visible(out_of_step) == not as_things_stand.is_empty()
    if signed is some(sheet) { expect tab.texts(css(".sheet")) == sheet }
  }
}

test "a tab that missed a change to last week signs with the warning that's true by then" {
  set_time_limit(120s)
  tab = open_with(this_week())
  save_last_week(tab, each(none, some(1)))
  hours = each(none, some(2))
  save_last_week(tab, hours, is_heard: false)
  sign(tab)
  expect tab.texts(css(".stamp")) == ["Signed"]
  expect clock_warnings(tab) == if hours is none { [] } else { [after_mixed_week(2)] }
}

test "signing so far fixes the warning, and the clocks can't be carried in until it's reopened" {
  set_time_limit(120s)
  tab = open_with(drives_to_midnight())
  start_this_week(tab)
  sign_through(tab, "Mon 07:00")
  expect clock_warnings(tab) == [seven_hours] and tab.is_disabled("Carry its clocks in")
  expect tab.has_text(css(".notice"), "Reopen this log to put that right.")
  reopen(tab)
  tab.click("Carry its clocks in")
  sign_through(tab, "Mon 07:00")
  expect clock_warnings(tab).is_empty() and tab.texts(css(".stamp")) == ["Signed through Mon 07:00"]
  expect tab.texts(css(".sheet .overruns b"))
    == ["Break clock, 6h over", "Daily driving clock, 3h over"]
  expect tab.texts(css(".sign strong")) == ["Mon, Feb 22 at 17:00"]
  expect tab.has_text(css(".sign"), "for up to 8h.")
}

test "a later signature goes by a complete week before, and without one keeps the warning" {
  set_time_limit(120s)
  tab = open_with(Account { ..this_week(), periods: [period(:rest, 0, 60)] })
  sign_through(tab, "Mon 01:00")
  save_last_week(tab, 1)
  expect clock_warnings(tab).is_empty() and tab.is_visible(out_of_step)

  tab.click("Week")
  add_period(tab, "Rest", "Mon, Feb 22", "1", "2")
  sign_through(tab, "Mon 02:00")
  save_last_week(tab, none)
  expect clock_warnings(tab) == [after_mixed_week(1)]

  hours = each(none, some(2))
  save_last_week(tab, hours)
  tab.click("Week")
  tab.click("Rest, Mon 02:00 – Sun 24:00")
  sign(tab)
  expect clock_warnings(tab) == [after_mixed_week(hours else 1)]
    and tab.count(css(".signature")) == 3
}

test "the lines about clocks and about signing early are on paper, and don't stop a signing" {
  set_time_limit(120s)
  tab = open_with(Account { ..this_week(), periods: mixed_week(1).periods })
  start_week(tab, "2027-03-01")
  tab.click("Driving, Mon 00:00 – Sun 24:00")
  sign(tab)
  tab.set_printing(true)
  expect tab.texts(css(".stamp")) == ["Signed"] and tab.count(css(".sheet .overruns li")) == 3
  expect tab.is_visible(after_mixed_week(1)) and tab.is_visible(signed_early)
}

test "a log that was signed before sheets had warnings gets none" {
  saved = json.fill(
    `{"open": {"id": 0, "log": {"account": ?, "signature": {"name": "Ann", "signed_at": ?}}}}`,
    this_week(),
    "2027-02-22T09:00:00.000Z",
  )
  tab = open_saved(saved)
  save_last_week(tab, 1)
  tab.click("Log")
  expect tab.texts(css(".signature")) == ["Ann"] and tab.is_visible(out_of_step)
  expect tab.count(css(".sheet .caution")) == 0
}

// A week before that isn't finished, or is lost.

test "an unfinished week before gets a notice, and a line on the sheet that's signed and filed" {
  set_time_limit(120s)
  tab = open_with(stops_short())
  if each(false, true) { sign_through(tab, "Sun 23:30") }
  start_and_rest(tab)
  expect clock_warnings(tab) == [unfinished]
  expect tab.texts(css(".notice")) == ["{unfinished} Finish that week to find out."]
  expect tab.count(css(".notice button")) == 0

  sign_through(tab, "Mon 08:00")
  office = open_in_office(download(tab))
  expect office.texts(css(".stamp")) == ["Signed through Mon 08:00"]
  expect clock_warnings(office) == [unfinished] and office.count(css(".notice")) == 0
}

test "once it's finished, its clocks can be carried in, and the overrun shows" {
  set_time_limit(120s)
  tab = open_with(stops_short())
  start_and_rest(tab)
  finish_last_week(tab)
  switch_to(tab, "Feb 22 – Feb 28, 2027 (draft)")
  expect clock_warnings(tab) == [after_short_rest]
  expect tab.texts(css(".notice b")) == [out_of_step]

  tab.click("Carry its clocks in")
  expect clock_warnings(tab).is_empty() and tab.count(css(".notice")) == 0
  expect tab.texts(css(".overruns b")) == ["Daily driving clock, 3h 30m over"]
  expect tab.has_text(css(".overruns"), "Mon 03:30 – 07:00")
  expect tab.texts(css(".sign strong")) == ["Mon, Feb 22 at 17:00"]
  expect tab.has_text(css(".sign"), "for up to 8h.")
}

test "a signed sheet keeps the line until it's signed again after a complete week before" {
  set_time_limit(120s)
  tab = open_with(stops_short())
  start_and_rest(tab)
  tab.click("Clocks")
  tab.click("Time carried in")
  for clock in ["On the daily clock", "On the weekly clock"] { tab.type(clock, "7h 30m") }
  tab.type("Resting for", "30m")
  tab.click("Save")
  sign_through(tab, "Mon 08:00")

  finish_last_week(tab)
  switch_to(tab, "Feb 22 – Feb 28, 2027 (signed in part)")
  expect clock_warnings(tab) == [unfinished] and tab.count(css(".notice")) == 0
  sign_another_hour(tab)
  expect clock_warnings(tab).is_empty()
}

test "signing again without the week before keeps either line about clocks, until the log is reopened" {
  set_time_limit(120s)
  warning = each(after_short_rest, unfinished)
  tab = open_with(stops_short())
  if warning == after_short_rest { finish_last_week(tab) }
  start_and_rest(tab)
  sign_through(tab, "Mon 08:00")
  expect clock_warnings(tab) == [warning]

  without_it = if each(true, false) {
    switch_to(tab, "Feb 15 – Feb 21, 2027 (draft)")
    delete_week(tab, "Delete")
    tab
  } else {
    open_in_office(download(tab))
  }

  sign_another_hour(without_it)
  expect clock_warnings(without_it) == [warning]
  reopen(without_it)
  expect clock_warnings(without_it).is_empty()
}

test "an unfinished week before adds its line to the signed one, and a complete one replaces both" {
  set_time_limit(120s)
  tab = open_with(stops_short())
  finish_last_week(tab)
  start_and_rest(tab)
  sign_through(tab, "Mon 08:00")

  switch_to(tab, "Feb 15 – Feb 21, 2027 (draft)")
  tab.click("Entries")
  tab.click("Edit Rest, Sun 23:30 – 24:00")
  tab.click("Remove")
  switch_to(tab, "Feb 22 – Feb 28, 2027 (signed in part)")
  expect clock_warnings(tab) == [after_short_rest]
  sign_another_hour(tab)
  expect clock_warnings(tab) == [after_short_rest, unfinished]

  switch_to(tab, "Feb 15 – Feb 21, 2027 (draft)")
  tab.click("Week")
  tab.click("Driving, Sun 23:30 – 24:00")
  switch_to(tab, "Feb 22 – Feb 28, 2027 (signed in part)")
  expect clock_warnings(tab) == [after_short_rest, unfinished]
  tab.click("Week")
  add_period(tab, "Rest", "Mon, Feb 22", "9", "10")
  sign_through(tab, "Mon 10:00")
  expect clock_warnings(tab) == [not_following_on("8h", "8h", "8h", "0h")]
}
