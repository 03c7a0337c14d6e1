// A logger can stay broken for longer than a week, and the clocks don't stop at midnight on Sunday.
import ./clock_week { shows_overrun }
import ./clocks { DutyClock, Reading, has_full_rest, overrun_minutes, readings }
import ./duty_log { Account, FirstDay }
import ./firm { Carried, max_carried, opening_reading }
import ./periods { Period, timeline }
import ./resume { Resume, allowed_after, rest_needed, rests_then_drives, used_later }
import ./review { carried_time_counts, closing_of, opening_of, review }
import ./week { Status, week_days, week_minutes }

// Whether each clock opens `next` as it closed `account`. Time beyond what can be carried is far
// beyond any limit, and any required rest.
spec fn carries_on(account: Account, next: Account) -> Bool {
  every clock: DutyClock {
    (closing, opening) = (closing_of(account, clock), opening_of(next, clock))
    opening.rule == closing.rule
      and opening.used == min(closing.used, max_carried)
      and opening.rested == min(closing.rested, max_carried)
  }
}

// An empty account of the following week, whose clocks begin where this week's ended.
pub fn next_week(account: Account) -> Account? {
  claim never panics
  claim terminates
  claim if account.first_day.year < 2999 { result is not none }
  claim if result is some(next) {
    carries_on(account, next)
      and next.first_day.day_number() == account.first_day.day_number() + 7
      and next.details == account.details
      and next.limits == account.limits
      and next.periods.is_empty()
      and next.receipts.is_empty()
  }

  statuses = timeline(account.periods)
  breaks = closing_reading(account, :breaks, statuses)
  daily = closing_reading(account, :daily, statuses)
  weekly = closing_reading(account, :weekly, statuses)
  carried = Carried {
    breaks: min(breaks.used, max_carried),
    daily: min(daily.used, max_carried),
    weekly: min(weekly.used, max_carried),
    rested: min(breaks.rested, max_carried),
  }

  first_day = try FirstDay.of(try account.first_day.plus_days(week_days))
  Account { first_day, details: account.details, limits: account.limits, carried }
}

fn closing_reading(account: Account, clock: DutyClock, statuses: [Status?]) -> Reading {
  readings(opening_reading(clock, account.limits, account.carried), statuses)[week_minutes]
}

// Whether `next` is the week that the page starts after `account`, with some periods entered.
spec fn follows(account: Account, next: Account) -> Bool {
  next_week(account) is some(begun)
    and next.limits == begun.limits
    and next.carried == begun.carried
}

// A driver who rests until the time on this week's log, and then drives for no longer than it says,
// has no overrun on next week's.
pub proof fn resuming_then_is_safe(
  account: Account,
  next: Account,
  given: Resume,
  clock: DutyClock,
  minute: Int,
) {
  require follows(account, next) and review(account).resume == given
  require 0 <= minute < given.wait + given.driving
  require rests_then_drives(timeline(next.periods), given.wait, minute + 1)
  claim not shows_overrun(review(next).overruns, clock, minute)

  spec opening = opening_of(next, clock)
  spec later = timeline(next.periods)
  is_carried(account, next, given, clock)
  used_later(opening, later, given.wait, minute)
  prove not overrun_minutes(opening, later)[minute]
}

// One who drives any sooner has an overrun on next week's log, whatever else is entered there.
pub proof fn resuming_sooner_is_shown(account: Account, next: Account, given: Resume, minute: Int) {
  require follows(account, next) and review(account).resume == given
  require 0 <= minute < min(given.wait, week_minutes) and timeline(next.periods)[minute] == :driving

  spec clock = slowest_clock(account, given)
  claim shows_overrun(review(next).overruns, clock, minute)

  is_carried(account, next, given, clock)

  // That clock opens the week full, and no rest has had the time to reset it.
  prove next.carried.used(clock) >= next.limits.rule(clock).limit
  carried_time_counts(next, clock, minute)
}

// The clock that the driver is waiting for.
spec fn slowest_clock(account: Account, given: Resume) -> DutyClock {
  if rest_needed(closing_of(account, :breaks)) == given.wait { return :breaks }
  if rest_needed(closing_of(account, :daily)) == given.wait { :daily } else { :weekly }
}

// The time to resume holds for each clock as it opens the next week.
proof fn is_carried(account: Account, next: Account, given: Resume, clock: DutyClock) {
  require follows(account, next) and review(account).resume == given

  spec opening = opening_of(next, clock)
  claim rest_needed(opening) == rest_needed(closing_of(account, clock))
  claim given.wait >= rest_needed(opening)
  claim given.driving <= allowed_after(opening, given.wait)

  prove carries_on(account, next)
}
