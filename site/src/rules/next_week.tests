import ./helpers { account, at, period }

test "each clock opens the next week just as it closed this one" {
  this_week = account([
    period(:rest, 0, at(6, 12)),
    period(:work, at(6, 12), at(6, 14)),
    period(:driving, at(6, 14), at(6, 17)),
    period(:rest, at(6, 17), at(6, 18)),
    period(:driving, at(6, 18), at(6, 23, 45)),
    period(:rest, at(6, 23, 45), at(7, 0)),
  ])

  findings = review(this_week)
  next = next_week(this_week) else panic("there's a week after this one")
  expect next.carried == Carried { breaks: 345, daily: 525, weekly: 645, rested: 15 }
  expect "{next.first_day}" == "2027-03-01"
  for week in findings.clocks {
    expect opening_reading(week.clock, next.limits, next.carried) == week.closing
  }
}

test "a rest across midnight resets a clock at its full length, and not a minute sooner" {
  this_week = account([period(:driving, 0, at(6, 20)), period(:rest, at(6, 20), at(7, 0))])
  next = next_week(this_week) else panic("there's a week after this one")
  for (rested_until, overrunning) in [
    (at(0, 5, 59), 2), (at(0, 6), 1), (at(1, 5, 59), 1), (at(1, 6), 0),
  ] {
    periods = [period(:rest, 0, rested_until), period(:driving, rested_until, rested_until + 1)]
    expect review(Account { ..next, periods }).overruns.size == overrunning
  }
}

test "a clock at the most that can be carried stays there, and so does a rest" {
  full = Carried { breaks: max_carried, daily: max_carried, weekly: max_carried }
  driven = Account { ..account([period(:driving, 0, at(7, 0))]), carried: full }
  expect next_week(driven)?.carried == full

  idle = Carried { rested: max_carried }
  expect next_week(Account { ..account([period(:rest, 0, at(7, 0))]), carried: idle })?.carried
    == idle
}
