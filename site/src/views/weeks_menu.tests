import test_tabs { BrowserTab, css, open_tab }
import ../rules/clocks { Rule }
import ../rules/duty_log { Account, Details }
import ../rules/firm { Limits, usual_limits }
import ../rules/helpers { account, at, period }
import ./steps {
  add_period, delete_week, listed_weeks, open_with, settle_example, sign, start_week, switch_to,
  totals,
}

with test_tabs

fn start_own_week(tab: BrowserTab, first_day: Str = "2027-02-10") {
  tab.click("Start my own week")
  tab.type("Driver", "Ana Reyes")
  tab.type("First day of the week", first_day)
  tab.click("Save")
}

test "a driver's own week starts empty, and takes nothing from the example" {
  tab = open_tab("/")
  tab.click("Rest, Tue 12:10 – 13:00")
  start_own_week(tab)
  expect tab.is_visible("Feb 10 – Feb 16, 2027") and tab.is_visible("0h of 168h accounted for")
  expect tab.is_disabled("Undo") and not tab.is_visible("Start my own week")
  tab.click("Log")
  expect tab.texts(css(".sheet .details dd")) == ["Ana Reyes", "—", "—", "—"]
}

test "each week keeps its own entries, and Undo doesn't reach from one into another" {
  tab = open_tab("/")
  start_own_week(tab)
  add_period(tab, "Driving", "Wed, Feb 10", "6", "8")
  switch_to(tab, "Feb 22 – Feb 28, 2027 (example)")
  expect totals(tab, 0)[1] == "9h 15m" and tab.is_disabled("Undo")
  switch_to(tab, "Feb 10 – Feb 16, 2027 (draft)")
  expect totals(tab, 0)[1] == "2h"
}

test "starting from the example a second time keeps the first week, and the example" {
  tab = open_tab("/")
  start_own_week(tab, first_day: "2027-02-08")
  switch_to(tab, "Feb 22 – Feb 28, 2027 (example)")
  start_own_week(tab, first_day: "2027-02-15")
  expect listed_weeks(tab) == [
    "Feb 22 – Feb 28, 2027 (example)",
    "Feb 15 – Feb 21, 2027 (draft)",
    "Feb 8 – Feb 14, 2027 (draft)",
  ]
}

test "a week is deleted only after a yes, and deleting the last leaves an empty one" {
  tab = open_tab("/")
  start_own_week(tab)
  delete_week(tab, "Cancel")
  expect tab.is_visible("Feb 10 – Feb 16, 2027")
  delete_week(tab, "Delete")
  expect tab.is_visible("166h 40m of 168h accounted for")
  delete_week(tab, "Delete")
  expect tab.is_visible("0h of 168h accounted for")
}

test "the example is still listed as one once it's signed, and the week after it isn't one" {
  tab = open_tab("/")
  settle_example(tab)
  sign(tab)
  tab.click("Go on to the next week")
  expect listed_weeks(tab) == ["Mar 1 – Mar 7, 2027 (draft)", "Feb 22 – Feb 28, 2027 (example)"]
  expect tab.count(css(".notice")) == 0
}

test "driving before the time on last week's sign is an overrun in the next" {
  tab = open_tab("/")
  settle_example(tab)
  sign(tab)
  tab.click("Go on to the next week")
  tab.click("Rest, Mon 00:00 – Sun 24:00")
  add_period(tab, "Driving", "Tue, Mar 2", "5:14", "6:00")
  tab.click("Driving, Tue 05:14 – 06:00")
  expect tab.texts(css(".overruns b")) == ["Weekly work clock, 46m over"]

  for _ in 0..2 { tab.click("Undo") }
  add_period(tab, "Driving", "Tue, Mar 2", "5:15", "6:00")
  tab.click("Driving, Tue 05:15 – 06:00")
  expect tab.is_visible("No clock went over its limit.")
}

test "the next week and a new one both keep the driver's name and the firm's limits" {
  limits = Limits { ..usual_limits, daily: Rule { limit: 9 * 60, reset: 11 * 60 } }
  details = Details { driver: "Ana Reyes" }
  tab = open_with(Account { ..account([period(:rest, 0, at(7, 0))]), details, limits })
  sign(tab)
  tab.click("Go on to the next week")
  start_week(tab, "2027-02-22")
  tab.click("Log")
  expect tab.texts(css(".details dd"))[0] == "Ana Reyes"
  expect tab.texts(css(".settings li"))[1]
    == "Daily driving: 9h, reset by 11h of rest. 0h carried in."
}

fn go_on_again(tab: BrowserTab) {
  switch_to(tab, "Feb 22 – Feb 28, 2027 (signed)")
  tab.click("Log")
  tab.click("Go on to the next week")
}

test "going on to the next week a second time finds what was entered there" {
  tab = open_with(account([period(:rest, 0, at(7, 0))]))
  sign(tab)
  tab.click("Go on to the next week")
  add_period(tab, "Driving", "Mon, Mar 1", "6", "8")
  go_on_again(tab)
  expect totals(tab, 0)[1] == "2h"
}

test "going on adds a log just when this driver has none for the next week" {
  set_time_limit(240s)
  (driver, first_day, is_signed, logs) = each(
    ("", "2027-03-01", false, 2),
    ("", "2027-03-01", true, 2),
    ("Bo Lind", "2027-03-01", false, 3),
    ("", "2027-03-08", false, 3),
  )

  tab = open_with(account([period(:rest, 0, at(7, 0))]))
  sign(tab)
  start_week(tab, first_day, driver: driver)
  tab.click("Rest, Mon 00:00 – Sun 24:00")
  if is_signed { sign(tab) }
  go_on_again(tab)
  expect tab.texts(css(".heading h2")) == ["Mar 1 – Mar 7, 2027"]
  expect listed_weeks(tab).size == logs
}
