// All that the page works out from an account. overrun_proofs.stet and advice_proofs.stet say what
// follows for the driver.
import ./clock_week { ClockWeek, Overrun, is_week_of, run_clock, shows_overrun }
import ./clocks { DutyClock, Reading, overrun_minutes, readings }
import ./duty_log { Account }
import ./firm { InspectionLength, opening_reading }
import ./inspection { Inspection, plan_inspection }
import ./periods { timeline }
import ./problems { Problem, find_problems }
import ./resume { Resume, resume }
import ./week { Status, day_minutes, week_minutes }

pub data Review {
  statuses: List<Status?>,
  problems: List<Problem>,
  clocks: List<ClockWeek>,
  overruns: List<Overrun>,
  // Its wait is counted from where the account ends.
  resume: Resume?,
}

// How a clock begins the week, under the account's own limits and time carried in.
pub spec fn opening_of(account: Account, clock: DutyClock) -> Reading {
  opening_reading(clock, account.limits, account.carried)
}

// How it ends the week, after the account's own periods.
pub spec fn at_week_end(account: Account, clock: DutyClock) -> Reading {
  readings(opening_of(account, clock), timeline(account.periods))[week_minutes]
}

// How it stands where the account ends, which may be sooner.
pub spec fn at_log_end(account: Account, clock: DutyClock) -> Reading {
  readings(opening_of(account, clock), timeline(account.periods))[account.end()]
}

pub fn review(account: Account) -> Review {
  spec logged = timeline(account.periods)
  claim never panics
  claim terminates
  claim result.statuses == logged and result.problems == find_problems(account)
  claim result.clocks.size == 3 and every clock: DutyClock {
    is_week_of(result.clocks[Int(clock)], opening_of(account, clock), logged, account.end())
  }

  claim every clock: DutyClock {
    every minute in 0..week_minutes {
      shows_overrun(result.overruns, clock, minute)
        == overrun_minutes(opening_of(account, clock), logged)[minute]
    }
  }

  claim is_permutation(result.overruns, result.clocks.flat_map(week => week.overruns))
  claim (result.resume is none) == (logged.has(none) and not account.is_settled())
  claim if result.resume is some(given) {
    given == resume([
      at_log_end(account, :breaks),
      at_log_end(account, :daily),
      at_log_end(account, :weekly),
    ])
  }

  statuses = timeline(account.periods)
  clocks = DutyClock.all.map(clock => {
    run_clock(opening_reading(clock, account.limits, account.carried), statuses, account.end())
  })

  // A gap could hide more driving, so any time worked out around one might be too early.
  is_known = statuses.all(status => status is not none) or account.is_settled()
  Review {
    statuses,
    problems: find_problems(account),
    clocks,
    overruns: gather_overruns(clocks),
    resume: if is_known { resume(clocks.map(week => week.at_log_end)) } else { none },
  }
}

// All the clocks' overruns, in the order of the week.
fn gather_overruns(clocks: [ClockWeek]) -> List<Overrun> {
  claim is_permutation(result, clocks.flat_map(week => week.overruns))
  claim every i in 1..result.size { result[i - 1].span.from <= result[i].span.from }
  claim every clock: DutyClock {
    every minute in 0..week_minutes {
      shows_overrun(result, clock, minute)
        == any week in clocks { shows_overrun(week.overruns, clock, minute) }
    }
  }

  clocks.flat_map(week => week.overruns).sorted_by(overrun => overrun.span.from)
}

pub fn Review.clock(self, clock: DutyClock) -> read ClockWeek {
  require @clocks.size == DutyClock.all.size

  @clocks[Int(clock)]
}

// How many minutes of the week have exactly one status.
pub fn Review.covered_minutes(self) -> Int { @statuses.count(status => status is not none) }

pub fn Review.day(self, day: Int) -> [Status?] {
  @statuses[day * day_minutes..(day + 1) * day_minutes]
}

// None is due while there's no time to resume.
pub fn Review.inspection(self, length: InspectionLength) -> Inspection {
  require @clocks.size == DutyClock.all.size
  claim never panics
  claim terminates

  if @resume is none { return :not_due }
  plan_inspection(
    @clock(:breaks).at_log_end,
    @clock(:daily).at_log_end,
    @clock(:weekly).at_log_end,
    length,
  )
}
