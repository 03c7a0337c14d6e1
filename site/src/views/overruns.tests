// No claim says what a view draws. So these follow overruns of every size and number to the signed
// sheet, and read each one back.
import test_tabs { BrowserTab, css }
import ../rules/clock_week { Overrun }
import ../rules/clocks { Rule }
import ../rules/duty_log { Account }
import ../rules/firm { Carried, Limits, max_carried }
import ../rules/helpers { account, at, period }
import ../rules/model { expected, generated_week }
import ../rules/words { Calendar, length_text }
import ./steps { open_with, reopen, sign }

with test_tabs

// Expects these headings beside the week, beside the clocks, on the draft and on the signed sheet.
fn sign_with_overruns(entered: Account, headings: [Text]) -> BrowserTab {
  tab = open_with(entered)
  for name in ["Week", "Clocks", "Log"] {
    tab.click(name)
    expect tab.texts(css(".overruns b")) == headings
    expect tab.is_visible("No clock went over its limit.") == headings.is_empty()
  }

  notice = "The log shows {headings.size.with_noun("overrun", "overruns")}. If that's what happened, sign it as it is."
  expect tab.is_visible(notice) == not headings.is_empty()
  sign(tab)
  tab.reload()
  tab.click("Log")
  expect tab.texts(css(".stamp")) == ["Signed"]
  expect tab.texts(css(".sheet .overruns b")) == headings
  tab
}

// Each clock begins the week with a minute left, and the driver takes two.
fn just_over() -> Account {
  carried = Carried { breaks: 479, daily: 659, weekly: 3599 }
  Account { ..account([period(:driving, 0, 2), period(:rest, 2, at(7, 0))]), carried }
}

const a_minute_each: List<Text> = [
  "Break clock, 1m over",
  "Daily driving clock, 1m over",
  "Weekly work clock, 1m over",
]

test "an overrun of a single minute is on the signed sheet" {
  set_time_limit(120s)
  tab = sign_with_overruns(just_over(), a_minute_each)
  expect tab.texts(css(".sheet .overruns span")) == [
    "Mon 00:01 – 00:02, past the 8h limit. Reset Mon 00:32.",
    "Mon 00:01 – 00:02, past the 11h limit. Reset Mon 10:02.",
    "Mon 00:01 – 00:02, past the 60h limit. Reset Tue 10:02.",
  ]
  expect tab.count(css(".sheet #day-0 .band.overrun")) == 3
}

test "the overruns, the time to resume and the reopenings are on paper, and on a phone" {
  set_time_limit(120s)
  tab = open_with(just_over())
  sign(tab)
  reopen(tab)
  sign(tab)
  for (width, is_printing) in [(360, false), (720, true)] {
    tab.resize(width, 740)
    tab.set_printing(is_printing)
    expect tab.texts(css(".sheet .overruns b")) == a_minute_each
    expect tab.bounding_boxes(css(".sheet .band.overrun")).all(band => band.width >= 1.0)
    expect tab.texts(css(".sheet .sign strong")) == ["Mon, Mar 1 at 00:00"]
    expect tab.texts(css(".sheet .signature")) == ["Dana Kowalski"]
    expect tab.is_visible("Reopened 1 time after signing")
  }
}

test "a week that's one long overrun, on clocks that began as full as they can be, is signed" {
  set_time_limit(120s)
  carried = Carried { breaks: max_carried, daily: max_carried, weekly: max_carried }
  entered = Account { ..account([period(:driving, 0, at(7, 0))]), carried }
  tab = sign_with_overruns(entered, [
    "Break clock, 168h over",
    "Daily driving clock, 168h over",
    "Weekly work clock, 168h over",
  ])
  expect tab.count(css(".sheet .band.overrun")) == 21
  expect tab.texts(css(".sheet .sign strong")) == ["Tue, Mar 2 at 10:00"]
}

test "a week with an overrun on each clock in every hour is signed, and shows all 504" {
  set_time_limit(240s)
  rule = Rule { limit: 29, reset: 30 }
  var entered = account([]), headings = List<Text>()
  entered.limits = Limits { breaks: rule, daily: rule, weekly: rule, leeway: 0 }
  for hour in 0..168 {
    entered.periods.push(period(:driving, at(0, hour), at(0, hour, 30)))
    entered.periods.push(period(:rest, at(0, hour, 30), at(0, hour + 1)))
    headings += a_minute_each
  }

  _ = sign_with_overruns(entered, headings)
}

test "the sign names the clock that the driver is waiting for" {
  for (hours, name, time, allowed) in [
    (8, "break", "00:30", "3h"), (11, "daily driving", "10:00", "8h"),
  ] {
    from = at(6, 24 - hours)
    tab = open_with(account([period(:rest, 0, from), period(:driving, from, at(7, 0))]))
    expect tab.texts(css(".sign strong")) == ["Mon, Mar 1 at {time}"]
    expect tab.texts(css(".sign p")) == [
      "Unbroken rest until then resets the {name} clock. You may then drive for up to {allowed}.",
    ]
    tab.close()
  }
}

fn heading(overrun: Overrun) -> Text {
  "{overrun.clock.label} clock, {length_text(overrun.span.until - overrun.span.from)} over"
}

fn detail(overrun: Overrun, entered: Account) -> Text {
  calendar = Calendar { first_day: entered.first_day }
  limit = length_text(entered.limits.rule(overrun.clock).limit)
  reset =
    overrun.reset_at.map(moment => "Reset {calendar.ending(moment)}.") else "Not reset this week."
  "{calendar.span(overrun.span)}, past the {limit} limit. {reset}"
}

test "a generated week is signed with the model's overruns, and carries on with its clocks" {
  set_time_limit(240s)
  entered = generated_week(each(0..6))
  (wanted, calendar) = (expected(entered), Calendar { first_day: entered.first_day })
  tab = sign_with_overruns(entered, wanted.overruns.map(heading))
  expect tab.texts(css(".sheet .overruns span"))
    == wanted.overruns.map(overrun => detail(overrun, entered))
  expect tab.texts(css(".sheet .sign strong"))
    == [calendar.dated_moment(at(7, 0) + wanted.resume.wait)]
  expect tab.has_text(css(".sheet .sign p"), "for up to {length_text(wanted.resume.driving)}.")
  for day in 0..7 {
    expect tab.count(css(".sheet #day-{day} .band.overrun"))
      == wanted.overruns.count(it => it.span.from < at(day + 1, 0) and it.span.until > at(day, 0))
  }

  tab.click("Go on to the next week")
  tab.click("Clocks")
  expect tab.texts(css(".settings li"))[..4] == [
    "Break: 4h 30m, reset by 30m of rest. {length_text(wanted.carried.breaks)} carried in.",
    "Daily driving: 10h, reset by 10h of rest. {length_text(wanted.carried.daily)} carried in.",
    "Weekly work: 40h, reset by 34h of rest. {length_text(wanted.carried.weekly)} carried in.",
    "Rest under way at the start: {length_text(wanted.carried.rested)}.",
  ]
}
