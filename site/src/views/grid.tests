import test_tabs { css, open_tab }
import ../rules/helpers { account, at, period }
import ./steps { extent, open_with, reopen, sign, sign_through }

with test_tabs

test "each day shows its date and its three totals" {
  tab = open_tab("/")
  expect tab.texts(css("#day-0 .day-name small")) == ["Feb 22"]
  expect tab.texts(css("#day-0 dd")) == ["13h 15m", "9h 15m", "1h 30m"]

  // The half hour that has two statuses is in neither total.
  expect tab.texts(css("#day-2 dd")) == ["14h 20m", "6h 40m", "2h 30m"]
}

test "the duty line steps between the lanes, and is lifted over a gap" {
  tab = open_tab("/")
  expect tab.attribute(css("#day-1 .duty-line path"), "d")
    == "M0 1H330V5H405V3H730M780 3H1035V1H1440"
}

test "problems, overruns and receipts are marked on their own days" {
  tab = open_tab("/")
  expect tab.count(css(".band.gap")) == 1 and tab.count(css("#day-1 .band.gap")) == 1
  expect tab.count(css(".band.clash")) == 1 and tab.count(css("#day-2 .band.clash")) == 1
  expect tab.count(css("#day-3 .band.overrun")) == 1
  expect tab.count(css("#day-0 .pin.agrees")) == 3
  expect tab.count(css(".pin.contradicts")) == 1 and tab.count(css("#day-4 .pin.contradicts")) == 1
}

test "gaps, clashes, overruns and receipts are drawn at their times" {
  set_time_limit(120s)
  tab = open_tab("/")
  expect extent(tab, ".band.gap", "#day-1 .plot", 1440) == (at(0, 12, 10), at(0, 13))
  expect extent(tab, ".band.clash", "#day-2 .plot", 1440) == (at(0, 10), at(0, 10, 30))
  expect extent(tab, "#day-3 .overrun", "#day-3 .plot", 1440) == (at(0, 10, 40), at(0, 11, 30))
  expect extent(tab, "#day-4 .pin", "#day-4 .plot", 1440).0 == at(0, 5, 35)
}

test "both grids show where the signed part ends, until the week is finished or reopened" {
  set_time_limit(120s)
  (hour, end) = each((19, "Tue 19:00"), (24, "Tue 24:00"))
  tab = open_with(account([period(:rest, 0, at(1, hour))]))
  sign_through(tab, end)
  for section in ["Log", "Week"] {
    tab.click(section)
    expect tab.count(css(".signed-end")) == 1
    expect extent(tab, "#day-1 .signed-end", "#day-1 .plot", 1440).0 == hour * 60
  }

  tab.click(css(".remaining-time .is-rest"))
  if hour == 19 { sign(tab) } else { reopen(tab) }
  expect tab.count(css(".signed-end")) == 0
}
