import test_tabs { css, open_tab }
import ../rules/helpers { account, at, period }
import ./steps { open_with, settle_example }

with test_tabs

test "a gap isn't taken for a break, and there's no time to resume until it's filled" {
  tab = open_tab("/")
  expect tab.texts(css(".overruns b"))
    == ["Break clock, 1h 40m over", "Daily driving clock, 50m over"]
  expect tab.is_visible("166h 40m of 168h accounted for")
  expect tab.count(css(".sign strong")) == 0
}

// The week's work comes to 60h 55m, and the last of it ends on Sunday at 19:15.
test "the settled example has two overruns, and needs 34 hours' rest" {
  tab = open_tab("/")
  settle_example(tab)
  expect tab.texts(css(".overruns b"))
    == ["Daily driving clock, 50m over", "Weekly work clock, 55m over"]
  expect tab.texts(css(".overruns span")) == [
    "Thu 10:40 – 11:30, past the 11h limit. Reset Thu 22:30.",
    "Sun 18:20 – 19:15, past the 60h limit. Not reset this week.",
  ]
  expect tab.texts(css(".sign strong")) == ["Tue, Mar 2 at 05:15"]
  expect tab.texts(css(".sign p"))
    == ["Unbroken rest until then resets the weekly work clock. You may then drive for up to 8h."]
}

test "a driver with time left may go on at once, for just that long" {
  periods = [period(:rest, 0, at(6, 19)), period(:driving, at(6, 19), week_minutes)]
  tab = open_with(account(periods))
  expect tab.is_visible("No clock went over its limit.")
  expect tab.texts(css(".sign strong")) == ["Mon, Mar 1 at 00:00"]
  expect tab.texts(css(".sign p")) == ["That's as soon as this week ends, for up to 3h."]
}
