import test_tabs { css, open_tab }
import ../rules/duty_log { Account }
import ../rules/helpers { account, at, earlier_file, mondays_log, period, restful_week, toll_at }
import ../rules/week { week_minutes }
import ./steps { add_period, open_in_office, open_with, settle_example }

with test_tabs

test "a gap isn't taken for a break, and there's no time to resume until it's filled" {
  tab = open_tab("/")
  expect tab.texts(css(".overruns b"))
    == ["Break clock, 1h 40m over", "Daily driving clock, 50m over"]
  expect tab.is_visible("166h 40m of 168h accounted for")
  expect tab.count(css(".sign strong")) == 0
}

// The week's work comes to 60h 55m, and the last of it ends on Sunday at 19:15.
test "the settled example has two overruns, and needs 34 hours' rest" {
  tab = open_tab("/")
  settle_example(tab)
  expect tab.texts(css(".overruns b"))
    == ["Daily driving clock, 50m over", "Weekly work clock, 55m over"]
  expect tab.texts(css(".overruns span")) == [
    "Thu 10:40 – 11:30, past the 11h limit. Reset Thu 22:30.",
    "Sun 18:20 – 19:15, past the 60h limit. Not reset this week.",
  ]
  expect tab.texts(css(".sign strong")) == ["Tue, Mar 2 at 05:15"]
  expect tab.texts(css(".sign p"))
    == ["Unbroken rest until then resets the weekly work clock. You may then drive for up to 8h."]
}

test "a driver with time left may go on at once, for just that long" {
  periods = [period(:rest, 0, at(6, 19)), period(:driving, at(6, 19), week_minutes)]
  tab = open_with(account(periods))
  expect tab.is_visible("No clock went over its limit.")
  expect tab.texts(css(".sign strong")) == ["Mon, Mar 1 at 00:00"]
  expect tab.texts(css(".sign p")) == ["That's as soon as this week ends, for up to 3h."]
}

test "a driver who parks on Monday an hour over is told when to go on, on the screen and the sheet" {
  tab = open_with(mondays_log())
  tab.click(each("Week", "Clocks", "Log"))
  expect tab.texts(css(".overruns b")) == ["Daily driving clock, 1h over"]
  expect tab.texts(css(".overruns span"))
    == ["Mon 18:00 – 19:00, past the 11h limit. Not reset yet."]
  expect tab.texts(css(".sign strong")) == ["Tue, Feb 23 at 05:00"]
  expect tab.texts(css(".sign p")) == [
    "Unbroken rest until then resets the daily driving clock. You may then drive for up to 8h.",
    "Counted from Mon 19:00.",
  ]
}

test "entering some of the rest leaves the time as it was" {
  tab = open_with(mondays_log())
  add_period(tab, "Rest", "Mon, Feb 22", "19", "23")
  expect tab.texts(css(".sign strong")) == ["Tue, Feb 23 at 05:00"]
  expect tab.is_visible("Counted from Mon 23:00.")
}

test "with time left in midweek, driving may resume where the log ends" {
  tab = open_with(account([period(:rest, 0, at(0, 20)), period(:driving, at(0, 20), at(1, 0))]))
  expect tab.texts(css(".sign strong")) == ["Tue, Feb 23 at 00:00"]
  expect tab.texts(css(".sign p"))
    == ["That's as soon as the latest period ends, for up to 4h.", "Counted from Mon 24:00."]
}

test "on this very morning, four hours in, there are four more" {
  morning = account([period(:rest, 0, at(0, 5)), period(:driving, at(0, 5), at(0, 9))])
  tab = open_with(Account { ..restful_week("2027-03-01"), periods: morning.periods })
  expect tab.texts(css(".sign strong")) == ["Mon, Mar 1 at 09:00"]
  expect tab.has_text(css(".sign"), "for up to 4h.")
}

test "the overruns are provisional, and there's no time, until the week so far is settled" {
  var entered = mondays_log()
  entered.periods.remove(2)
  tab = open_with(entered)
  expect tab.count(css(".sign strong")) == 0 and tab.has_text(css("aside"), "This may change.")
  tab.click("Rest, Mon 12:00 – 13:00")
  expect tab.count(css(".sign strong")) == 1 and not tab.has_text(css("aside"), "This may change.")
}

test "a later toll leaves the time to resume only if it's within the leeway" {
  (minute, times) = each((4, 1), (5, 0))
  tab = open_with(mondays_log(receipts: [toll_at(at(0, 19, minute))]))
  expect tab.count(css(".sign strong")) == times and tab.count(css(".time-left")) == times
}

test "the Week tab lists each clock's time left and its reset, and the sheet doesn't" {
  tab = open_with(mondays_log())
  daily = "Daily driving: 0h left, resets Tue, Feb 23 at 05:00"
  weekly = "Weekly work: 48h left, resets Wed, Feb 24 at 05:00"
  expect tab.texts(css(".time-left li"))
    == ["Break: 2h left, resets Mon, Feb 22 at 19:30", daily, weekly]
  add_period(tab, "Rest", "Mon, Feb 22", "19", "23")
  expect tab.texts(css(".time-left li")) == ["Break: 8h left", daily, weekly]
  tab.click("Log")
  expect tab.count(css(".time-left")) == 0
}

test "a week that an earlier release signed has that list too" {
  tab = open_in_office(earlier_file)
  tab.click("Week")
  expect tab.texts(css(".time-left li")) == [
    "Break: 3h left, resets Mon, Mar 1 at 00:30",
    "Daily driving: 1m left, resets Mon, Mar 1 at 10:00",
    "Weekly work: 49h 1m left, resets Tue, Mar 2 at 10:00",
  ]
}
