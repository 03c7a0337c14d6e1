// What a sheet says of its clocks as the week before is entered, finished or lost.
import test_tabs { BrowserTab, css }
import ../rules/duty_log { Account, Details }
import ../rules/helpers { at, period, restful_week }
import ./steps {
  add_period, clock_warnings, download, open_in_office, open_with, sign_through, start_week,
}

with test_tabs

const unfinished = "The log of the week before isn't finished, so these clocks may not follow on. The overruns may be incomplete."

// It stops half an hour before the week's end, after 7h 30m of driving.
fn anns_february_15() -> Account {
  Account {
    ..restful_week("2027-02-15"),
    details: Details { driver: "Ann" },
    periods: [period(:rest, 0, at(6, 16)), period(:driving, at(6, 16), at(6, 23, 30))],
  }
}

fn start_february_22(tab: BrowserTab) {
  start_week(tab, "2027-02-22")
  add_period(tab, "Driving", "Mon, Feb 22", "0", "7")
  add_period(tab, "Rest", "Mon, Feb 22", "7", "8")
}

test "an unfinished week before gets a notice, and a line on the sheet that's signed and filed" {
  set_time_limit(120s)
  tab = open_with(anns_february_15())
  if each(false, true) { sign_through(tab, "Sun 23:30") }
  start_february_22(tab)
  expect clock_warnings(tab) == [unfinished]
  expect tab.texts(css(".notice")) == ["{unfinished} Finish that week to find out."]
  expect tab.count(css(".notice button")) == 0

  sign_through(tab, "Mon 08:00")
  office = open_in_office(download(tab))
  expect office.texts(css(".stamp")) == ["Signed through Mon 08:00"]
  expect clock_warnings(office) == [unfinished] and office.count(css(".notice")) == 0
}
