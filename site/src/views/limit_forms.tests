import test_tabs { BrowserTab, css, open_tab }
import ./steps { settle_example }

with test_tabs

fn open_form(name: Str) -> BrowserTab {
  tab = open_tab("/")
  settle_example(tab)
  tab.click("Clocks")
  tab.click(name)
  tab
}

test "the short night resets the daily clock if the firm asks no more than it lasted" {
  tab = open_form("Firm's limits")
  tab.type("Rest that resets it: Daily driving", "9h 40m")
  tab.click("Save")
  expect tab.texts(css(".overruns b")) == ["Weekly work clock, 55m over"]
  expect tab.texts(css(".settings li"))[1]
    == "Daily driving: 11h, reset by 9h 40m of rest. 0h carried in."
}

test "each limit and each rest goes to its own clock" {
  tab = open_form("Firm's limits")
  for (clock, limit, rest) in [
    ("Break", "4h 30m", "45m"), ("Daily driving", "9h", "11h"), ("Weekly work", "56h", "45h"),
  ] {
    tab.type("{clock} limit", limit)
    tab.type("Rest that resets it: {clock}", rest)
  }

  tab.type("Leeway on a receipt's stamp", "0")
  tab.click("Save")
  expect tab.texts(css(".clock header .hint")) == [
    "4h 30m of driving. A rest of 45m resets it.",
    "9h of driving. A rest of 11h resets it.",
    "56h of driving and other work. A rest of 45h resets it.",
  ]
  expect tab.texts(css(".settings li"))[4] == "Leeway on a receipt's stamp: 0m."
}

test "a limit with no unit, or of nothing at all, is refused" {
  tab = open_form("Firm's limits")
  tab.type("Break limit", "8")
  tab.click("Save")
  expect tab.is_visible("Give the break clock's limit with its unit, such as 8h, 30m or 4h 30m.")
  tab.type("Break limit", "0")
  tab.click("Save")
  expect tab.is_visible("Make the break clock's limit from a minute to a week long.")
}

// The example begins with six hours of rest, so 28 more before it make a weekly reset.
test "time carried in stays on a clock unless the rest across midnight is long enough" {
  tab = open_form("Time carried in")
  tab.type("On the weekly clock", "2h")
  tab.type("Resting for", "27h 59m")
  tab.click("Save")
  expect tab.texts(css("#clock-weekly .reading b")) == ["62h 55m"]
  tab.click("Time carried in")
  tab.type("Resting for", "28h")
  tab.click("Save")
  expect tab.texts(css("#clock-weekly .reading b")) == ["60h 55m"]
}

test "each clock's time carried in is listed beside it" {
  tab = open_form("Time carried in")
  tab.type("On the break clock", "1h")
  tab.type("On the daily clock", "2h")
  tab.type("On the weekly clock", "3h")
  tab.type("Resting for", "4m")
  tab.click("Save")
  expect tab.texts(css(".settings li")) == [
    "Break: 8h, reset by 30m of rest. 1h carried in.",
    "Daily driving: 11h, reset by 10h of rest. 2h carried in.",
    "Weekly work: 60h, reset by 34h of rest. 3h carried in.",
    "Rest under way at the start: 4m.",
    "Leeway on a receipt's stamp: 5m.",
  ]
}

// The example's toll is stamped 25 minutes before its driving begins.
test "the firm's leeway decides whether a receipt disagrees" {
  tab = open_tab("/")
  for (leeway, disagreeing) in [("24m", 1), ("25m", 0)] {
    tab.click("Clocks")
    tab.click("Firm's limits")
    tab.type("Leeway on a receipt's stamp", leeway)
    tab.click("Save")
    tab.click("Week")
    expect tab.count(css(".pin.contradicts")) == disagreeing
    expect tab.count(css(".problems li")) == 2 + disagreeing
  }
}
