// The pre-trip inspection, from its setting to the advice on the sheet.
import test_tabs { BrowserTab, css }
import ../rules/duty_log { Account }
import ../rules/firm { Carried }
import ../rules/helpers {
  account, at, earlier_file, mondays_log, period, restful_week, with_inspection,
}
import ./steps {
  add_period, download, open_in_office, open_with, reopen, sign, sign_through, start_week,
}

with test_tabs

fn set_inspection(tab: BrowserTab, typed: Str) {
  tab.click("Clocks")
  tab.click("Firm's limits")
  tab.type("Pre-trip inspection", typed)
  tab.click("Save")
}

// What's listed after the five settings that every log has.
fn listed(tab: BrowserTab) -> List<Text> { tab.texts(css(".settings li"))[5..] }

// The time to resume, and what's said under it.
fn advice(tab: BrowserTab) -> List<Text> { tab.texts(css(".sign strong, .sign p")) }

test "it starts at 0m, and is listed under Clocks and on the sheet unless it's that" {
  tab = open_with(mondays_log())
  tab.click("Clocks")
  tab.click("Firm's limits")
  expect tab.value("Pre-trip inspection") == "0m"
  tab.click("Cancel")

  set_inspection(tab, "15m")
  tab.reload()
  for section in ["Clocks", "Log"] {
    tab.click(section)
    expect listed(tab) == ["Pre-trip inspection: 15m."]
  }

  set_inspection(tab, "0m")
  expect listed(tab).is_empty()
  tab.click("Log")
  expect not tab.texts(css(".sheet"))[0].lower_ascii().contains("inspection")
}

test "anything but a length from 0m to 1h is refused" {
  tab = open_with(with_inspection(mondays_log()))
  set_inspection(tab, each("61m", "1h 1m", "soon", "15", "-5m", ""))
  expect tab.is_visible("Give the inspection as a length from 0m to 1h, such as 15m.")
  tab.click("Cancel")
  expect listed(tab) == ["Pre-trip inspection: 15m."]
}

test "an hour is saved, and can be undone" {
  tab = open_with(with_inspection(mondays_log()))
  set_inspection(tab, "1h")
  expect listed(tab) == ["Pre-trip inspection: 1h."]
  expect tab.has_text(
    css(".sign"),
    "Then do your 1h inspection, and drive from Tue, Feb 23 at 06:00 for up to 8h.",
  )
  tab.click("Week")
  tab.click("Undo")
  tab.click("Clocks")
  expect listed(tab) == ["Pre-trip inspection: 15m."]
}

test "a log with no inspection in it is signed, which locks the setting and puts it in the file" {
  set_time_limit(120s)
  tuesday = [period(:rest, at(0, 19), at(1, 5)), period(:driving, at(1, 5), at(1, 7))]
  tab = open_with(with_inspection(mondays_log(tuesday)))
  expect tab.texts(css(".overruns span"))
    == ["Mon 18:00 – 19:00, past the 11h limit. Reset Tue 05:00."]
  sign_through(tab, "Tue 07:00")
  expect tab.texts(css(".stamp")) == ["Signed through Tue 07:00"]

  expect listed(open_in_office(download(tab))) == ["Pre-trip inspection: 15m."]

  tab.click("Clocks")
  expect tab.is_disabled("Firm's limits")
  reopen(tab)
  set_inspection(tab, "20m")
  expect listed(tab) == ["Pre-trip inspection: 20m."]
}

test "the next week and a new one both keep it" {
  tab = open_with(with_inspection(restful_week("2027-02-22")))
  sign(tab)
  if each(true, false) {
    tab.click("Go on to the next week")
  } else {
    start_week(tab, "2027-03-01")
  }

  tab.click("Clocks")
  expect tab.is_visible("Mar 1 – Mar 7, 2027") and listed(tab) == ["Pre-trip inspection: 15m."]
}

// log_files.tests has its sheet, word for word.
test "a file that was signed before there were inspections opens with 0m" {
  office = open_in_office(earlier_file)
  reopen(office)
  office.click("Clocks")
  office.click("Firm's limits")
  expect office.value("Pre-trip inspection") == "0m"
}

test "Monday's driver is told when to inspect and when to drive, on the screen and the sheet" {
  tab = open_with(with_inspection(mondays_log()))
  for section in ["Week", "Clocks", "Log"] {
    tab.click(section)
    expect advice(tab) == [
      "Tue, Feb 23 at 05:00",
      "Unbroken rest until then resets the daily driving clock. Then do your 15m inspection, and drive from Tue, Feb 23 at 05:15 for up to 8h.",
      "Counted from Mon 19:00.",
    ]
  }

  set_inspection(tab, "0m")
  expect advice(tab)[1]
    == "Unbroken rest until then resets the daily driving clock. You may then drive for up to 8h."
}

test "after a night's rest it's due at once, and no longer when the rest has been broken" {
  tab = open_with(with_inspection(mondays_log([period(:rest, at(0, 19), at(1, 6))])))
  expect advice(tab)[..2] == [
    "Tue, Feb 23 at 06:00",
    "That's as soon as the latest period ends. Then do your 15m inspection, and drive from Tue, Feb 23 at 06:15 for up to 8h.",
  ]
  add_period(tab, "Other work", "Tue, Feb 23", "6", "615")
  expect advice(tab)[..2]
    == ["Tue, Feb 23 at 06:15", "That's as soon as the latest period ends, for up to 8h."]
}

test "none is due after a break, or a rest that's a minute short of the daily clock's" {
  (rested_until, time, words) = each(
    (
      at(0, 14),
      "Mon, Feb 22 at 14:30",
      "Unbroken rest until then resets the break clock. You may then drive for up to 3h.",
    ),
    (
      at(0, 23, 59),
      "Mon, Feb 22 at 23:59",
      "That's as soon as the latest period ends, for up to 3h.",
    ),
    (
      at(1, 0),
      "Tue, Feb 23 at 00:00",
      "That's as soon as the latest period ends. Then do your 15m inspection, and drive from Tue, Feb 23 at 00:15 for up to 8h.",
    ),
  )

  var entered = account([period(:rest, 0, at(0, 6)), period(:driving, at(0, 6), at(0, 14))])
  if rested_until > at(0, 14) { entered.periods.push(period(:rest, at(0, 14), rested_until)) }
  expect advice(open_with(with_inspection(entered)))[..2] == [time, words]
}

test "an inspection can run into the next week, or begin it" {
  tab = open_with(with_inspection(account([
    period(:rest, 0, at(6, 2, 20)),
    period(:driving, at(6, 2, 20), at(6, 8, 20)),
    period(:rest, at(6, 8, 20), at(6, 8, 50)),
    period(:driving, at(6, 8, 50), at(6, 13, 50)),
  ])))

  expect advice(tab)[..2] == [
    "Sun, Feb 28 at 23:50",
    "Unbroken rest until then resets the daily driving clock. Then do your 15m inspection, and drive from Mon, Mar 1 at 00:05 for up to 8h.",
  ]
  tab.click("Rest, Sun 13:50 – 24:00")
  expect advice(tab) == [
    "Mon, Mar 1 at 00:00",
    "That's as soon as this week ends. Then do your 15m inspection, and drive from Mon, Mar 1 at 00:15 for up to 8h.",
  ]
  sign(tab)
  tab.click("Go on to the next week")
  tab.click("Clocks")
  expect listed(tab) == ["Pre-trip inspection: 15m."]
}

// Monday's log, which adds 12h to what's carried in, with so many minutes of weekly work left.
fn with_weekly_left(left: Int) -> Account {
  with_inspection(Account { ..mondays_log(), carried: Carried { weekly: 48 * 60 - left } })
}

test "it shortens the driving near the weekly limit, and leaves each clock's time left as it was" {
  tab = open_with(with_weekly_left(180))
  expect advice(tab)[1]
    == "Unbroken rest until then resets the daily driving clock. Then do your 15m inspection, and drive from Tue, Feb 23 at 05:15 for up to 2h 45m."
  expect tab.texts(css(".time-left li")) == [
    "Break: 2h left, resets Mon, Feb 22 at 19:30",
    "Daily driving: 0h left, resets Tue, Feb 23 at 05:00",
    "Weekly work: 3h left, resets Wed, Feb 24 at 05:00",
  ]
}

test "if it would use up the weekly clock, she's told to wait for that reset, and can still sign" {
  tab = open_with(with_weekly_left(each(10, 15)))
  sign_through(tab, "Mon 19:00")
  expect tab.texts(css(".stamp")) == ["Signed through Mon 19:00"]
  expect advice(tab) == [
    "Tue, Feb 23 at 05:00",
    "Unbroken rest until then resets the daily driving clock.",
    "Don't start then: your 15m inspection would use up the weekly work clock. Keep resting until Wed, Feb 24 at 05:00 to reset it.",
    "Then do your 15m inspection, and drive from Wed, Feb 24 at 05:15 for up to 8h.",
    "Counted from Mon 19:00.",
  ]
}

test "if it takes the whole weekly limit, she's told that it's left out" {
  var entered = with_inspection(restful_week("2027-02-22"))
  entered.limits.weekly.limit = 10
  expect advice(open_with(entered)) == [
    "Mon, Mar 1 at 00:00",
    "That's as soon as this week ends, for up to 10m.",
    "That leaves out your 15m inspection, which would use up the whole weekly work limit. Check the firm's limits.",
  ]
}
