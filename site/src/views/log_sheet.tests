import test_tabs { css, open_blank_tab, open_tab }
import ../rules/duty_log { Account }
import ../rules/helpers { account, at, mondays_log, period, toll_at }
import ../rules/receipts { Receipt }
import ./steps { add_short_night, open_with, settle_example, sign, sign_through }

with test_tabs

test "the sheet has the week's totals, overruns and time to resume" {
  tab = open_tab("/")
  settle_example(tab)
  tab.click("Log")
  expect tab.texts(css(".sheet .week-totals dd")) == ["107h 5m", "51h 25m", "9h 30m"]
  expect tab.texts(css(".sheet .overruns b"))
    == ["Daily driving clock, 50m over", "Weekly work clock, 55m over"]
  expect tab.texts(css(".sheet .sign strong")) == ["Tue, Mar 2 at 05:15"]
}

test "the sheet lists periods in the order of the week" {
  tab = open_with(account([period(:work, at(3, 9), at(3, 10)), period(:rest, 0, at(1, 6))]))
  tab.click("Log")
  expect tab.texts(css(".sheet .periods li"))
    == ["Mon 00:00 – Tue 06:00 Rest", "Thu 09:00 – 10:00 Other work"]
}

test "a signed sheet has every period and receipt, down to a single minute" {
  periods = [period(:rest, 2, at(7, 0)), period(:work, 1, 2), period(:driving, 0, 1)]
  receipts = [
    Receipt { source: :toll, minute: at(6, 23, 59), explanation: "Not my truck." },
    Receipt { source: :dock, minute: 1, place: "Joliet" },
    Receipt { source: :toll, minute: 0 },
  ]

  tab = open_with(account(periods, receipts))
  sign(tab)
  expect tab.texts(css(".stamp")) == ["Signed"]
  expect tab.texts(css(".sheet .week-totals dd")) == ["167h 58m", "1m", "1m"]
  expect tab.texts(css(".sheet .periods li"))
    == ["Mon 00:00 – 00:01 Driving", "Mon 00:01 – 00:02 Other work", "Mon 00:02 – Sun 24:00 Rest"]
  expect tab.texts(css(".sheet .receipts li")) == [
    "Mon 00:00 Toll. Agrees with the log.",
    "Mon 00:01 Loading dock, Joliet. Agrees with the log.",
    "Sun 23:59 Toll. Disagrees: the log has rest. The driver says: Not my truck.",
  ]
}

test "an explained receipt is shown to disagree, with the driver's words" {
  tab = open_tab("/")
  tab.click("Explain the receipt at Fri 05:35")
  tab.type("Why the receipt is wrong", "The booth's clock was slow.")
  tab.click("Save")
  tab.click("Log")
  expect tab.texts(css(".sheet .disagrees")) == [
    "Fri 05:35 Toll, Muskogee Turnpike. Disagrees: the log has rest. The driver says: The booth's clock was slow.",
  ]
}

test "a driver who changes a stamp to fit, and says why, has those words on the sheet" {
  tab = open_tab("/")
  tab.click("Explain the receipt at Fri 05:35")
  tab.type("Why the receipt is wrong", "It says 05:35, but the booth was an hour slow.")
  tab.type("Time stamped", "635")
  tab.click("Save")
  tab.click("Log")
  expect tab.texts(css(".sheet .receipts li"))[5]
    == "Fri 06:35 Toll, Muskogee Turnpike. Agrees with the log. The driver says: It says 05:35, but the booth was an hour slow."
}

test "details and remarks go on the sheet, and the week needs a first day" {
  tab = open_with(account([]))
  tab.click("Log")
  tab.click("Details and remarks")
  tab.type("Driver", "Ana Reyes")
  tab.type("Truck", "77")
  tab.type("Remarks, such as why a clock ran over", "No parking for 40 miles.")
  tab.type("First day of the week", "")
  tab.click("Save")
  expect tab.is_visible("Give the week's first day, in the year 2000 or later.")
  tab.type("First day of the week", "2027-01-06")
  tab.click("Save")
  expect tab.texts(css(".sheet .details dd")) == ["Ana Reyes", "—", "77", "—"]
  expect tab.texts(css(".sheet .remarks")) == ["No parking for 40 miles."]
  expect tab.texts(css("#day-0 .day-name b")) == ["Wed"]
}

test "the time of the signature says which zone it's in" {
  (zone, label) = each(("America/Chicago", "CST"), ("America/Los_Angeles", "PST"))
  tab = open_blank_tab()
  tab.set_time_zone(zone)
  tab.visit("/")
  settle_example(tab)
  sign(tab)
  expect tab.has_text(css(".sheet footer"), label)
}

test "what's entered after a signature is marked, on paper too, until it's signed as well" {
  set_time_limit(120s)
  tolls: List<Receipt> = [toll_at(at(0, 18, 59)), toll_at(at(0, 19))]
  tab = open_with(Account { ..mondays_log(receipts: tolls), remarks: "No café." })
  tab.click("Log")
  expect tab.count(css(".not-signed")) == 0
  sign_through(tab, "Mon 19:00")
  add_short_night(tab)
  tab.click("Log")
  tab.click("Details and remarks")
  tab.type("Remarks, such as why a clock ran over", "No café. Snow.")
  tab.click("Save")
  for is_printing in [true, false] {
    tab.set_printing(is_printing)
    expect tab.texts(css(".sheet .periods li"))[3..] == [
      "Mon 13:00 – 19:00 Driving",
      "Mon 19:00 – Tue 04:59 Rest Not signed yet",
      "Tue 04:59 – 06:59 Driving Not signed yet",
    ]
    expect tab.texts(css(".sheet .receipts li")) == [
      "Mon 18:59 Toll. Agrees with the log.",
      "Mon 19:00 Toll. Agrees with the log. Not signed yet",
    ]
    expect tab.texts(css(".remarks ins, .remarks + .not-signed")) == ["Snow.", "Not signed yet"]
    expect tab.count(css(".not-signed")) == 4
  }

  sign_through(tab, "Tue 06:59")
  expect tab.count(css(".not-signed, .remarks ins")) == 0
}
