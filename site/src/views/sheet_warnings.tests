// The office sees only the sheet or its file, so the page's warnings have to be in both.
import test_tabs { BrowserTab, css }
import time { Date }
import ../rules/duty_log { Account, Details }
import ../rules/helpers { at, period }
import ./steps {
  add_period, delete_week, open_in_office, open_with, reopen, sign, start_week, switch_to,
}

with test_tabs

const notice = "The clocks don't follow on from last week."
const seven_hours = "These clocks don't follow on from the week before, which ended with Break 7h, Daily driving 7h, Weekly work 7h and 0h of rest. The overruns may be incomplete."

// The warnings that stand with the sheet's overruns.
fn clock_warnings(tab: BrowserTab) -> List<Text> {
  tab.click("Log")
  tab.texts(css(".sheet .halves .caution"))
}

// Ann drives from 17:00 on Sunday until 07:00 on Monday, and the second week is open.
fn anns_two_weeks() -> BrowserTab {
  tab = open_with(Account {
    first_day: Date { year: 2027, month: 2, day: 8 },
    details: Details { driver: "Ann" },
    periods: [period(:rest, 0, at(6, 17)), period(:driving, at(6, 17), at(7, 0))],
  })

  start_week(tab, "2027-02-15")
  add_period(tab, "Driving", "Mon, Feb 15", "0", "7")
  tab.click("Rest, Mon 07:00 – Sun 24:00")
  tab
}

test "clocks that don't follow on are on the sheet and in its file, even once last week is deleted" {
  set_time_limit(120s)
  tab = anns_two_weeks()
  expect clock_warnings(tab) == [seven_hours] and tab.count(css(".sheet .overruns li")) == 0
  sign(tab)
  expect tab.texts(css(".stamp")) == ["Signed"]

  switch_to(tab, "Feb 8 – Feb 14, 2027 (draft)")
  delete_week(tab, "Delete")
  tab.reload()
  expect clock_warnings(tab) == [seven_hours] and not tab.is_visible(notice)
  tab.click("Download as a file")
  expect clock_warnings(open_in_office(tab.downloads()[0].text())) == [seven_hours]
}

test "reopening a log and carrying the clocks in takes the warning off, and shows the overruns" {
  set_time_limit(120s)
  tab = anns_two_weeks()
  sign(tab)
  expect clock_warnings(tab) == [seven_hours]
  reopen(tab)
  tab.click("Carry its clocks in")
  sign(tab)
  expect clock_warnings(tab).is_empty() and tab.is_visible("Reopened 1 time after signing")
  expect tab.texts(css(".sheet .overruns b"))
    == ["Break clock, 6h over", "Daily driving clock, 3h over"]
  expect tab.texts(css(".sheet .overruns span")) == [
    "Mon 01:00 – 07:00, past the 8h limit. Reset Mon 07:30.",
    "Mon 04:00 – 07:00, past the 11h limit. Reset Mon 17:00.",
  ]
}

test "a change to last week gets a notice on the screen, and leaves the signed sheet as it was" {
  set_time_limit(120s)
  tab = anns_two_weeks()
  tab.click("Carry its clocks in")
  sign(tab)
  signed = tab.texts(css(".sheet"))
  expect not tab.is_visible(notice)

  switch_to(tab, "Feb 8 – Feb 14, 2027 (draft)")
  tab.click("Week")
  add_period(tab, "Driving", "Sun, Feb 14", "16", "17")
  tab.click("Driving, Sun 16:00 – 17:00")
  switch_to(tab, "Feb 15 – Feb 21, 2027 (signed)")
  tab.click("Log")
  expect tab.is_visible(notice) and tab.texts(css(".sheet")) == signed
}
