import ./helpers { account, at, period, with_inspection }
import ./model { generated_week_so_far }
import ./review { review }

test "each clock opens the next week just as it closed this one" {
  this_week = account([
    period(:rest, 0, at(6, 12)),
    period(:work, at(6, 12), at(6, 14)),
    period(:driving, at(6, 14), at(6, 17)),
    period(:rest, at(6, 17), at(6, 18)),
    period(:driving, at(6, 18), at(6, 23, 45)),
    period(:rest, at(6, 23, 45), at(7, 0)),
  ])

  findings = review(this_week)
  next = next_week(this_week) else panic("there's a week after this one")
  expect next.carried == Carried { breaks: 345, daily: 525, weekly: 645, rested: 15 }
  expect "{next.first_day}" == "2027-03-01"
  for week in findings.clocks {
    expect opening_reading(week.clock, next.limits, next.carried) == week.at_log_end
  }
}

test "a rest across midnight resets a clock at its full length, and not a minute sooner" {
  this_week = account([period(:driving, 0, at(6, 20)), period(:rest, at(6, 20), at(7, 0))])
  next = next_week(this_week) else panic("there's a week after this one")
  for (rested_until, overrunning) in [
    (at(0, 5, 59), 2), (at(0, 6), 1), (at(1, 5, 59), 1), (at(1, 6), 0),
  ] {
    periods = [period(:rest, 0, rested_until), period(:driving, rested_until, rested_until + 1)]
    expect review(Account { ..next, periods }).overruns.size == overrunning
  }
}

test "a clock at the most that can be carried stays there, and so does a rest" {
  full = Carried { breaks: max_carried, daily: max_carried, weekly: max_carried }
  driven = Account { ..account([period(:driving, 0, at(7, 0))]), carried: full }
  expect next_week(driven)?.carried == full

  idle = Carried { rested: max_carried }
  expect next_week(Account { ..account([period(:rest, 0, at(7, 0))]), carried: idle })?.carried
    == idle
}

// Whether there's a new overrun, this week or next, after so much rest, other work and driving.
fn overruns_after(so_far: Account, wait: Int, driving: Int, work: Int = 0) -> Bool {
  (end, resume_at) = (so_far.end(), so_far.end() + wait)
  plan = [
    (Status.rest, end, resume_at),
    (Status.work, resume_at, resume_at + work),
    (Status.driving, resume_at + work, resume_at + work + driving),
  ]

  var week = copy so_far
  for start in [0, week_minutes] {
    for (status, from, until) in plan {
      (first, last) = (max(from - start, 0), min(until - start, week_minutes))
      if first < last { week.periods.push(period(status, first, last)) }
    }

    if review(week).overruns.any(overrun => start + overrun.span.until > end) { return true }
    week = next_week(week) else panic("there's a week after this one")
  }

  false
}

test "from any week so far, doing as it says is safe, and a minute sooner or longer isn't" {
  set_time_limit(240s)
  late_on_sunday = account([period(:driving, 0, at(6, 20))])
  for so_far in List.filled_by(100, generated_week_so_far) + [late_on_sunday] {
    given = review(so_far).resume else panic("it's settled")
    expect not overruns_after(so_far, given.wait, given.driving)
    expect overruns_after(so_far, given.wait, given.driving + 1)
    if given.wait > 0 { expect overruns_after(so_far, given.wait - 1, 1) }
  }
}

test "inspecting and driving as it says is safe, and a minute sooner or longer isn't" {
  set_time_limit(240s)

  // It has 11h on the daily and weekly clocks, and its inspection would run across midnight.
  var so_far = with_inspection(account([
    period(:rest, 0, at(6, 2, 50)),
    period(:driving, at(6, 2, 50), at(6, 13, 50)),
  ]))

  so_far.limits.weekly.limit = 11 * 60 + each(0, 1, 14, 15, 16, 180, 495, 496)
  :due(shift) = review(so_far).inspection(15) else panic("she waits for a night's rest")
  expect not overruns_after(so_far, shift.wait, shift.driving, work: 15)
  expect overruns_after(so_far, shift.wait, shift.driving + 1, work: 15)
  expect overruns_after(so_far, shift.wait - 1, 1, work: 15)
}
