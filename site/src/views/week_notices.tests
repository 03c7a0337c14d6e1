import json
import test_tabs { BrowserTab, css }
import time { Date }
import ../rules/duty_log { Account, Details, DutyLog }
import ../rules/firm { Carried }
import ../rules/helpers { account, at, period, restful_week }
import ../rules/shelf { Shelf }
import ../rules/week { Status }
import ./steps { add_period, open_saved, open_with, reopen, sign, switch_to }

with test_tabs

const out_of_step = "The clocks don't follow on from last week."

test "driving that's added to last week isn't left out of this week's clocks unnoticed" {
  set_time_limit(120s)
  tab = open_with(account([period(:rest, 0, at(7, 0))]))
  sign(tab)
  tab.click("Go on to the next week")
  add_period(tab, "Driving", "Mon, Mar 1", "0", "2")
  expect not tab.is_visible(out_of_step)

  switch_to(tab, "Feb 22 – Feb 28, 2027 (signed)")
  reopen(tab)
  tab.click("Week")
  add_period(tab, "Driving", "Sun, Feb 28", "17", "24")
  tab.click("Driving, Sun 17:00 – 24:00")
  sign(tab)

  switch_to(tab, "Mar 1 – Mar 7, 2027 (draft)")
  expect tab.is_visible(out_of_step)
  tab.click("Carry its clocks in")
  expect tab.texts(css(".overruns b")) == ["Break clock, 1h over"]
  expect not tab.is_visible(out_of_step)
}

// Ana's week ends with these times on its clocks.
const left = Carried { breaks: 60, daily: 180, weekly: 240, rested: 10 }

fn last_week() -> Account {
  periods = [
    period(:rest, 0, at(6, 19)),
    period(:work, at(6, 19), at(6, 20)),
    period(:driving, at(6, 20), at(6, 22)),
    period(:rest, at(6, 22), at(6, 22, 50)),
    period(:driving, at(6, 22, 50), at(6, 23, 50)),
    period(:rest, at(6, 23, 50), at(7, 0)),
  ]

  Account { ..account(periods), details: Details { driver: "Ana Reyes" } }
}

fn this_week(carried: Carried, driver: Str = "ana reyes ", day: Int = 1) -> Account {
  Account {
    first_day: Date { year: 2027, month: 3, day },
    details: Details { driver },
    carried,
    periods: [period(:rest, 0, at(7, 0))],
  }
}

fn open_after(earlier: Account, later: Account) -> BrowserTab {
  var shelf = Shelf(DutyLog(earlier))
  shelf.add(DutyLog(later))
  open_saved(json.encode(shelf))
}

test "any time carried in that isn't what last week left is pointed out, and can be put right" {
  set_time_limit(120s)
  carried = each(
    Carried {},
    Carried { ..left, breaks: 59 },
    Carried { ..left, daily: 179 },
    Carried { ..left, weekly: 241 },
    Carried { ..left, rested: 11 },
  )

  tab = open_after(last_week(), this_week(carried))
  expect tab.is_visible(out_of_step)
  tab.click("Carry its clocks in")
  expect not tab.is_visible(out_of_step)
  tab.click("Clocks")
  expect tab.texts(css(".settings li"))[0..4] == [
    "Break: 8h, reset by 30m of rest. 1h carried in.",
    "Daily driving: 11h, reset by 10h of rest. 3h carried in.",
    "Weekly work: 60h, reset by 34h of rest. 4h carried in.",
    "Rest under way at the start: 10m.",
  ]
}

test "clocks aren't compared with another driver's, another week's or an unfinished week's" {
  set_time_limit(120s)
  (earlier, later) = each(
    (last_week(), this_week(left)),
    (last_week(), this_week(Carried {}, driver: "Bo Lind")),
    (last_week(), this_week(Carried {}, day: 2)),
    (Account { ..last_week(), periods: [period(:driving, 0, 60)] }, this_week(Carried {})),
  )

  expect not open_after(earlier, later).is_visible(out_of_step)
}

test "clocks that don't follow on never stop the signing, and are still pointed out after it" {
  tab = open_after(last_week(), this_week(Carried {}))
  sign(tab)
  expect tab.texts(css(".stamp")) == ["Signed"]
  expect tab.is_visible(out_of_step) and tab.is_disabled("Carry its clocks in")
}

const time_changes = "Daylight saving time starts or ends during this log."

// Chicago skips an hour on Sunday, March 14, so by the wall clock this rest is 10h, and really 9h.
test "a driver is told how to enter the night on which an hour is skipped" {
  entered = Account { ..restful_week("2027-03-08"), periods: [period(:rest, at(5, 20), at(6, 6))] }
  tab = open_with(entered, time_zone: "America/Chicago")
  expect tab.is_visible(time_changes)
}

test "the notice shows just when the time changes within the week, or before driving may resume" {
  set_time_limit(240s)

  // A week of driving needs 34 hours' rest after it, and a week of rest needs none.
  (zone, first_day, status, is_shown) = each(
    ("America/Chicago", "2027-03-07", Status.rest, false),
    ("America/Chicago", "2027-03-07", Status.driving, true),
    ("America/Chicago", "2027-03-06", Status.driving, true),
    ("America/Chicago", "2027-03-05", Status.driving, false),
    ("America/Chicago", "2027-03-14", Status.rest, true),
    ("America/Chicago", "2027-03-15", Status.rest, false),
    ("America/Chicago", "2027-11-01", Status.rest, true),
    ("America/Phoenix", "2027-03-08", Status.rest, false),
    ("Europe/Berlin", "2027-03-22", Status.rest, true),
  )

  entered = Account { ..restful_week(first_day), periods: [period(status, 0, at(7, 0))] }
  tab = open_with(entered, time_zone: zone)
  expect tab.is_visible(time_changes) == is_shown
}

// Driving may resume at 01:50 on the night that Chicago goes from 02:00 to 03:00.
test "it shows too if the time changes during the inspection, or while that's put off" {
  periods = [
    period(:rest, 0, at(6, 4)),
    period(:driving, at(6, 4), at(6, 15, 50)),
    period(:rest, at(6, 15, 50), at(7, 0)),
  ]

  var entered = Account { first_day: Date { year: 2027, month: 3, day: 7 }, periods }
  (length, weekly_limit, is_shown) = each((9, 3600, false), (10, 3600, true), (9, 719, true))
  entered.limits.inspection = length
  entered.limits.weekly.limit = weekly_limit
  expect open_with(entered, time_zone: "America/Chicago").is_visible(time_changes) == is_shown
}
