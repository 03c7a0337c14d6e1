// The notice that daylight saving starts or ends during a log.
import test_tabs
import time { Date }
import ../rules/duty_log { Account }
import ../rules/helpers { at, period, restful_week }
import ../rules/week { Status }
import ./steps { open_with }

with test_tabs

const time_changes = "Daylight saving time starts or ends during this log."

// Chicago skips an hour on Sunday, March 14, so by the wall clock this rest is 10h, and really 9h.
test "a driver is told how to enter the night on which an hour is skipped" {
  entered = Account { ..restful_week("2027-03-08"), periods: [period(:rest, at(5, 20), at(6, 6))] }
  tab = open_with(entered, time_zone: "America/Chicago")
  expect tab.is_visible(time_changes)
}

test "the notice shows just when the time changes within the week, or before driving may resume" {
  set_time_limit(240s)

  // A week of driving needs 34 hours' rest after it, and a week of rest needs none.
  (zone, first_day, status, is_shown) = each(
    ("America/Chicago", "2027-03-07", Status.rest, false),
    ("America/Chicago", "2027-03-07", Status.driving, true),
    ("America/Chicago", "2027-03-06", Status.driving, true),
    ("America/Chicago", "2027-03-05", Status.driving, false),
    ("America/Chicago", "2027-03-14", Status.rest, true),
    ("America/Chicago", "2027-03-15", Status.rest, false),
    ("America/Chicago", "2027-11-01", Status.rest, true),
    ("America/Phoenix", "2027-03-08", Status.rest, false),
    ("Europe/Berlin", "2027-03-22", Status.rest, true),
  )

  entered = Account { ..restful_week(first_day), periods: [period(status, 0, at(7, 0))] }
  tab = open_with(entered, time_zone: zone)
  expect tab.is_visible(time_changes) == is_shown
}

// Driving may resume at 01:50 on the night that Chicago goes from 02:00 to 03:00.
test "it shows too if the time changes during the inspection, or while that's put off" {
  periods = [
    period(:rest, 0, at(6, 4)),
    period(:driving, at(6, 4), at(6, 15, 50)),
    period(:rest, at(6, 15, 50), at(7, 0)),
  ]

  var entered = Account { first_day: Date { year: 2027, month: 3, day: 7 }, periods }
  (length, weekly_limit, is_shown) = each((9, 3600, false), (10, 3600, true), (9, 719, true))
  entered.limits.inspection = length
  entered.limits.weekly.limit = weekly_limit
  expect open_with(entered, time_zone: "America/Chicago").is_visible(time_changes) == is_shown
}
