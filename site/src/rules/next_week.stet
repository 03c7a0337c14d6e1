// A logger can stay broken for longer than a week, and the clocks don't stop at midnight on Sunday.
import ./clocks { DutyClock }
import ./duty_log { Account, FirstDay }
import ./firm { Carried, CarriedTime, max_carried }
import ./review { Review }
import ./week { week_days }

// An empty account of the following week, whose clocks begin where this week's ended.
pub fn next_week(account: Account, findings: Review) -> Account? {
  carried = Carried {
    breaks: used_at_end(findings, :breaks),
    daily: used_at_end(findings, :daily),
    weekly: used_at_end(findings, :weekly),
    rested: min(findings.clocks[0].closing.rested, max_carried),
  }

  first_day = try FirstDay.of(try account.first_day.plus_days(week_days))
  Account { first_day, details: account.details, limits: account.limits, carried }
}

fn used_at_end(findings: Review, clock: DutyClock) -> CarriedTime {
  min(findings.clocks[Int(clock)].closing.used, max_carried)
}
