// A logger can stay broken for longer than a week, and the clocks don't stop at midnight on Sunday.
import ./clocks { DutyClock, Reading, readings }
import ./duty_log { Account, FirstDay }
import ./firm { Carried, max_carried, opening_reading }
import ./periods { timeline }
import ./review { at_week_end, opening_of }
import ./week { Status, week_days, week_minutes }

// Whether each clock opens `next` as it closed `account`. Time beyond what can be carried is far
// beyond any limit, and any required rest.
spec fn carries_on(account: Account, next: Account) -> Bool {
  every clock: DutyClock {
    (closing, opening) = (at_week_end(account, clock), opening_of(next, clock))
    opening.rule == closing.rule
      and opening.used == min(closing.used, max_carried)
      and opening.rested == min(closing.rested, max_carried)
  }
}

// An empty account of the following week, whose clocks begin where this week's ended.
pub fn next_week(account: Account) -> Account? {
  claim never panics
  claim terminates
  claim if account.first_day.year < 2999 { result is not none }
  claim if result is some(next) {
    carries_on(account, next)
      and next.first_day.day_number() == account.first_day.day_number() + 7
      and next.details == account.details
      and next.limits == account.limits
      and next.periods.is_empty()
      and next.receipts.is_empty()
  }

  statuses = timeline(account.periods)
  breaks = read_at_week_end(account, :breaks, statuses)
  daily = read_at_week_end(account, :daily, statuses)
  weekly = read_at_week_end(account, :weekly, statuses)
  carried = Carried {
    breaks: min(breaks.used, max_carried),
    daily: min(daily.used, max_carried),
    weekly: min(weekly.used, max_carried),
    rested: min(breaks.rested, max_carried),
  }

  first_day = try FirstDay.of(try account.first_day.plus_days(week_days))
  Account { first_day, details: account.details, limits: account.limits, carried }
}

fn read_at_week_end(account: Account, clock: DutyClock, statuses: [Status?]) -> Reading {
  readings(opening_reading(clock, account.limits, account.carried), statuses)[week_minutes]
}
