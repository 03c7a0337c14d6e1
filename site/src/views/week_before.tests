// What a sheet says of its clocks as the week before is entered, finished or lost.
import test_tabs { BrowserTab, css }
import ../rules/duty_log { Account, Details }
import ../rules/helpers { at, period, restful_week }
import ./steps {
  add_period, clock_warnings, delete_week, download, open_in_office, open_with, reopen,
  sign_through, start_week, switch_to,
}

with test_tabs

const unfinished = "The log of the week before isn't finished, so these clocks may not follow on. The overruns may be incomplete."
const not_following_on = "These clocks don't follow on from the week before, which ended with Break 0h, Daily driving 7h 30m, Weekly work 7h 30m and 30m of rest. The overruns may be incomplete."

// It stops half an hour before the week's end, after 7h 30m of driving.
fn anns_february_15() -> Account {
  Account {
    ..restful_week("2027-02-15"),
    details: Details { driver: "Ann" },
    periods: [period(:rest, 0, at(6, 16)), period(:driving, at(6, 16), at(6, 23, 30))],
  }
}

fn finish_february_15(tab: BrowserTab) {
  switch_to(tab, "Feb 15 – Feb 21, 2027 (draft)")
  tab.click("Week")
  tab.click("Rest, Sun 23:30 – 24:00")
}

fn start_february_22(tab: BrowserTab) {
  start_week(tab, "2027-02-22")
  add_period(tab, "Driving", "Mon, Feb 22", "0", "7")
  add_period(tab, "Rest", "Mon, Feb 22", "7", "8")
}

fn sign_another_hour(tab: BrowserTab) {
  tab.click("Week")
  add_period(tab, "Rest", "Mon, Feb 22", "8", "9")
  sign_through(tab, "Mon 09:00")
  expect tab.texts(css(".stamp")) == ["Signed through Mon 09:00"]
}

test "an unfinished week before gets a notice, and a line on the sheet that's signed and filed" {
  set_time_limit(120s)
  tab = open_with(anns_february_15())
  if each(false, true) { sign_through(tab, "Sun 23:30") }
  start_february_22(tab)
  expect clock_warnings(tab) == [unfinished]
  expect tab.texts(css(".notice")) == ["{unfinished} Finish that week to find out."]
  expect tab.count(css(".notice button")) == 0

  sign_through(tab, "Mon 08:00")
  office = open_in_office(download(tab))
  expect office.texts(css(".stamp")) == ["Signed through Mon 08:00"]
  expect clock_warnings(office) == [unfinished] and office.count(css(".notice")) == 0
}

test "once it's finished, its clocks can be carried in, and the overrun shows" {
  set_time_limit(120s)
  tab = open_with(anns_february_15())
  start_february_22(tab)
  finish_february_15(tab)
  switch_to(tab, "Feb 22 – Feb 28, 2027 (draft)")
  expect clock_warnings(tab) == [not_following_on]
  expect tab.texts(css(".notice b")) == ["The clocks don't follow on from last week."]

  tab.click("Carry its clocks in")
  expect clock_warnings(tab).is_empty() and tab.count(css(".notice")) == 0
  expect tab.texts(css(".overruns b")) == ["Daily driving clock, 3h 30m over"]
  expect tab.has_text(css(".overruns"), "Mon 03:30 – 07:00")
  expect tab.texts(css(".sign strong")) == ["Mon, Feb 22 at 17:00"]
  expect tab.has_text(css(".sign"), "for up to 8h.")
}

test "a signed sheet keeps the line until it's signed again after a complete week before" {
  set_time_limit(120s)
  tab = open_with(anns_february_15())
  start_february_22(tab)
  tab.click("Clocks")
  tab.click("Time carried in")
  for clock in ["On the daily clock", "On the weekly clock"] { tab.type(clock, "7h 30m") }
  tab.type("Resting for", "30m")
  tab.click("Save")
  sign_through(tab, "Mon 08:00")

  finish_february_15(tab)
  switch_to(tab, "Feb 22 – Feb 28, 2027 (signed in part)")
  expect clock_warnings(tab) == [unfinished] and tab.count(css(".notice")) == 0
  sign_another_hour(tab)
  expect clock_warnings(tab).is_empty()
}

test "signing again without the week before keeps either warning, until the log is reopened" {
  set_time_limit(120s)
  warning = each(not_following_on, unfinished)
  tab = open_with(anns_february_15())
  if warning == not_following_on { finish_february_15(tab) }
  start_february_22(tab)
  sign_through(tab, "Mon 08:00")
  expect clock_warnings(tab) == [warning]

  without_it = if each(true, false) {
    switch_to(tab, "Feb 15 – Feb 21, 2027 (draft)")
    delete_week(tab, "Delete")
    tab
  } else {
    open_in_office(download(tab))
  }

  sign_another_hour(without_it)
  expect clock_warnings(without_it) == [warning]
  reopen(without_it)
  expect clock_warnings(without_it).is_empty()
}

test "an unfinished week before adds its line to the signed one, and a complete one replaces both" {
  set_time_limit(120s)
  tab = open_with(anns_february_15())
  finish_february_15(tab)
  start_february_22(tab)
  sign_through(tab, "Mon 08:00")

  switch_to(tab, "Feb 15 – Feb 21, 2027 (draft)")
  tab.click("Entries")
  tab.click("Edit Rest, Sun 23:30 – 24:00")
  tab.click("Remove")
  switch_to(tab, "Feb 22 – Feb 28, 2027 (signed in part)")
  expect clock_warnings(tab) == [not_following_on]
  sign_another_hour(tab)
  expect clock_warnings(tab) == [not_following_on, unfinished]

  switch_to(tab, "Feb 15 – Feb 21, 2027 (draft)")
  tab.click("Week")
  tab.click("Driving, Sun 23:30 – 24:00")
  switch_to(tab, "Feb 22 – Feb 28, 2027 (signed in part)")
  expect clock_warnings(tab) == [not_following_on, unfinished]
  tab.click("Week")
  add_period(tab, "Rest", "Mon, Feb 22", "9", "10")
  sign_through(tab, "Mon 10:00")
  expect clock_warnings(tab) == [
    "These clocks don't follow on from the week before, which ended with Break 8h, Daily driving 8h, Weekly work 8h and 0h of rest. The overruns may be incomplete.",
  ]
}
