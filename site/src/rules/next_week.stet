// A logger can stay broken for longer than a week, and the clocks don't stop at midnight on Sunday.
import ./clock_week { shows_overrun }
import ./clocks { DutyClock, Reading, overrun_minutes, readings }
import ./duty_log { Account, FirstDay }
import ./firm { Carried, max_carried, opening_reading }
import ./periods { Period, timeline }
import ./resume { Resume, has_no_shortcut, rest_needed, resumes_at, runs_out_at, stays_on_course }
import ./review {
  at_week_end, goes_on_from, holds_at_end, is_clear_on_course, opening_of, review,
  shift_fits_at_end, slowest_clock,
}
import ./week { Status, week_days, week_minutes }

// Whether each clock opens `next` as it closed `account`. Time beyond what can be carried is far
// beyond any limit, and any required rest.
spec fn carries_on(account: Account, next: Account) -> Bool {
  every clock: DutyClock {
    (closing, opening) = (at_week_end(account, clock), opening_of(next, clock))
    opening.rule == closing.rule
      and opening.used == min(closing.used, max_carried)
      and opening.rested == min(closing.rested, max_carried)
  }
}

// An empty account of the following week, whose clocks begin where this week's ended.
pub fn next_week(account: Account) -> Account? {
  claim never panics
  claim terminates
  claim if account.first_day.year < 2999 { result is not none }
  claim if result is some(next) {
    carries_on(account, next)
      and next.first_day.day_number() == account.first_day.day_number() + 7
      and next.details == account.details
      and next.limits == account.limits
      and next.periods.is_empty()
      and next.receipts.is_empty()
  }

  statuses = timeline(account.periods)
  breaks = read_at_week_end(account, :breaks, statuses)
  daily = read_at_week_end(account, :daily, statuses)
  weekly = read_at_week_end(account, :weekly, statuses)
  carried = Carried {
    breaks: min(breaks.used, max_carried),
    daily: min(daily.used, max_carried),
    weekly: min(weekly.used, max_carried),
    rested: min(breaks.rested, max_carried),
  }

  first_day = try FirstDay.of(try account.first_day.plus_days(week_days))
  Account { first_day, details: account.details, limits: account.limits, carried }
}

fn read_at_week_end(account: Account, clock: DutyClock, statuses: [Status?]) -> Reading {
  readings(opening_reading(clock, account.limits, account.carried), statuses)[week_minutes]
}

// Whether `next` is the week that the page starts after `account`, with some periods entered.
spec fn follows(account: Account, next: Account) -> Bool {
  next_week(account) is some(begun)
    and next.limits == begun.limits
    and next.carried == begun.carried
}

// A driver who rests until the time on this week's log, and then drives for no longer than it says,
// has no overrun on next week's. `whole` is this week's with any remaining time filled in that way.
pub proof fn resuming_then_is_safe(
  account: Account,
  whole: Account,
  next: Account,
  given: Resume,
  clock: DutyClock,
  minute: Int,
) {
  spec resume_at = account.end() + given.wait

  require goes_on_from(account, whole) and follows(whole, next) and review(account).resume == given
  require 0 <= minute < resume_at + given.driving - week_minutes
  require resumes_at(timeline(whole.periods), account.end(), resume_at, week_minutes, inspection: 0)
  require resumes_at(timeline(next.periods), 0, resume_at - week_minutes, minute + 1, inspection: 0)

  claim not shows_overrun(review(next).overruns, clock, minute)

  holds_at_end(account, whole, given, clock)
  stays_on_course(
    opening_of(whole, clock),
    timeline(whole.periods),
    account.end(),
    resume_at,
    week_minutes,
    inspection: 0,
  )
  is_carried(whole, next, clock, resume_at, inspection: 0)
  is_clear_on_course(next, clock, 0, resume_at - week_minutes, minute, inspection: 0)
}

// The same goes for one who rests, inspects and drives as it says, wherever midnight falls in that.
pub proof fn inspecting_then_is_safe(
  account: Account,
  whole: Account,
  next: Account,
  shift: Resume,
  clock: DutyClock,
  minute: Int,
) {
  spec start = account.end() + shift.wait
  spec length = account.limits.inspection

  require goes_on_from(account, whole) and follows(whole, next)
  require review(account).inspection(length) == :due(shift)
  require 0 <= minute < start + length + shift.driving - week_minutes
  require resumes_at(timeline(whole.periods), account.end(), start, week_minutes, length)
  require resumes_at(timeline(next.periods), 0, start - week_minutes, minute + 1, length)

  claim not shows_overrun(review(next).overruns, clock, minute)

  shift_fits_at_end(account, whole, shift, clock)
  stays_on_course(
    opening_of(whole, clock),
    timeline(whole.periods),
    account.end(),
    start,
    week_minutes,
    length,
  )
  is_carried(whole, next, clock, start, length)
  is_clear_on_course(next, clock, 0, start - week_minutes, minute, length)
}

// One who drives before the time to resume has an overrun on next week's log, whatever else is
// entered in either.
pub proof fn resuming_sooner_is_shown(
  account: Account,
  whole: Account,
  next: Account,
  given: Resume,
  minute: Int,
) {
  spec resume_at = account.end() + given.wait

  require goes_on_from(account, whole) and follows(whole, next) and review(account).resume == given
  require 0 <= minute < min(resume_at - week_minutes, week_minutes)
  require timeline(next.periods)[minute] == :driving

  spec clock = slowest_clock(account, given)
  claim shows_overrun(review(next).overruns, clock, minute)

  holds_at_end(account, whole, given, clock)
  has_no_shortcut(opening_of(whole, clock), timeline(whole.periods), account.end(), week_minutes)
  is_carried(whole, next, clock, resume_at, inspection: 0)
  has_no_shortcut(opening_of(next, clock), timeline(next.periods), 0, minute)
  prove overrun_minutes(opening_of(next, clock), timeline(next.periods))[minute]
}

// A clock opens the next week needing the same rest, and with no less time.
proof fn is_carried(
  account: Account,
  next: Account,
  clock: DutyClock,
  resume_at: Int,
  inspection: Int,
) {
  require follows(account, next)

  spec opening = opening_of(next, clock)
  spec closing = at_week_end(account, clock)
  claim rest_needed(opening) == rest_needed(closing)
  claim week_minutes + runs_out_at(opening, 0, resume_at - week_minutes, inspection)
    >= runs_out_at(closing, week_minutes, resume_at, inspection)

  prove carries_on(account, next)
}
