import test_tabs { css, open_tab }
import ../rules/helpers { account, at, period }
import ./steps { extent, open_with, settle_example }

with test_tabs

test "the clocks can be read at the week's end, or at any moment in it" {
  tab = open_tab("/")
  settle_example(tab)
  tab.click("Clocks")
  expect tab.is_visible("The clocks at Sun 24:00")
  expect tab.texts(css(".reading b")) == ["0h", "7h", "60h 55m"]
  expect tab.texts(css(".reading span")) == ["8h left", "4h left", "55m over"]

  tab.type("Time of the readings", "{at(3, 11)}")
  expect tab.is_visible("The clocks at Thu 11:00")
  expect tab.texts(css(".reading b")) == ["4h 40m", "11h 20m", "36h"]
}

test "the night that was twenty minutes short is named, on the daily clock alone" {
  tab = open_tab("/")
  tab.click("Clocks")
  expect tab.count(css("#clock-daily .short-rest")) == 1
  expect tab.texts(css(".short-rest")) == [
    "The rest on Wed 20:40 – Thu 06:20 lasted 9h 40m. That's 20m short, so it didn't reset this clock.",
  ]
}

test "each chart climbs with the driving, and drops when its own rest is complete" {
  tab = open_with(account([period(:driving, 0, 500), period(:rest, 500, at(7, 0))]))
  tab.click("Clocks")
  area = "M0 0L0 0L500 -500"
  expect tab.attribute(css("#clock-breaks .used"), "d") == "{area}L529 -500L530 0L10080 0V0Z"
  expect tab.attribute(css("#clock-daily .used"), "d") == "{area}L1099 -500L1100 0L10080 0V0Z"
  expect tab.attribute(css("#clock-weekly .used"), "d") == "{area}L2539 -500L2540 0L10080 0V0Z"
  expect tab.attribute(css("#clock-daily .limit"), "y1") == "-660"
  expect tab.attribute(css("#clock-breaks .excess"), "d")
    == "M0 -480L0 -480L480 -480L500 -500L529 -500L530 -480L10080 -480V-480Z"
  expect tab.count(css(".reset")) == 3
}

test "a short rest and a reset are drawn at their times" {
  set_time_limit(120s)
  periods = [
    period(:driving, 0, at(0, 6)),
    period(:rest, at(0, 6), at(0, 15)),
    period(:work, at(0, 15), at(3, 0)),
    period(:rest, at(3, 0), at(7, 0)),
  ]

  tab = open_with(account(periods))
  tab.click("Clocks")
  expect extent(tab, "#clock-daily .short", "#clock-daily svg", at(7, 0)) == (at(0, 6), at(0, 15))

  // The dot is centered on its moment.
  (left, right) = extent(tab, "#clock-daily .reset", "#clock-daily svg", at(7, 0))
  expect (left + right) / 2 == at(3, 10)
}
