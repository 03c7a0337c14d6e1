// All that the page works out from an account.
import ./clock_week { ClockWeek, Overrun, is_week_of, run_clock, shows_overrun }
import ./clocks { DutyClock, Reading, adds_up, counted, has_full_rest, overrun_minutes, readings }
import ./duty_log { Account }
import ./firm { opening_reading }
import ./periods { Period, timeline }
import ./problems { Problem, find_problems }
import ./resume { Resume, resume }
import ./week { Status, day_minutes, week_minutes }

pub data Review {
  statuses: List<Status?>,
  problems: List<Problem>,
  clocks: List<ClockWeek>,
  overruns: List<Overrun>,
  // Its wait is counted from where the account ends.
  resume: Resume?,
}

// How a clock begins the week, under the account's own limits and time carried in.
pub spec fn opening_of(account: Account, clock: DutyClock) -> Reading {
  opening_reading(clock, account.limits, account.carried)
}

// How it ends the week, after the account's own periods.
pub spec fn closing_of(account: Account, clock: DutyClock) -> Reading {
  readings(opening_of(account, clock), timeline(account.periods))[week_minutes]
}

// How it stands where the account ends.
pub spec fn latest_of(account: Account, clock: DutyClock) -> Reading {
  readings(opening_of(account, clock), timeline(account.periods))[account.end()]
}

pub fn review(account: Account) -> Review {
  spec logged = timeline(account.periods)
  claim never panics
  claim terminates
  claim result.statuses == logged and result.problems == find_problems(account)
  claim result.clocks.size == 3 and every clock: DutyClock {
    is_week_of(result.clocks[Int(clock)], opening_of(account, clock), logged, account.end())
  }

  claim every clock: DutyClock {
    every minute in 0..week_minutes {
      shows_overrun(result.overruns, clock, minute)
        == overrun_minutes(opening_of(account, clock), logged)[minute]
    }
  }

  claim is_permutation(result.overruns, result.clocks.flat_map(week => week.overruns))
  claim (result.resume is none) == (logged.has(none) and not account.is_settled())
  claim if result.resume is some(given) {
    given == resume([
      latest_of(account, :breaks),
      latest_of(account, :daily),
      latest_of(account, :weekly),
    ])
  }

  statuses = timeline(account.periods)
  clocks = DutyClock.all.map(clock => {
    run_clock(opening_reading(clock, account.limits, account.carried), statuses, account.end())
  })

  // A gap could hide more driving, so any time worked out around one might be too early.
  is_known = statuses.all(status => status is not none) or account.is_settled()
  Review {
    statuses,
    problems: find_problems(account),
    clocks,
    overruns: gather_overruns(clocks),
    resume: if is_known { resume(clocks.map(week => week.closing)) } else { none },
  }
}

// All the clocks' overruns, in the order of the week.
fn gather_overruns(clocks: [ClockWeek]) -> List<Overrun> {
  claim is_permutation(result, clocks.flat_map(week => week.overruns))
  claim every i in 1..result.size { result[i - 1].span.from <= result[i].span.from }
  claim every clock: DutyClock {
    every minute in 0..week_minutes {
      shows_overrun(result, clock, minute)
        == any week in clocks { shows_overrun(week.overruns, clock, minute) }
    }
  }

  clocks.flat_map(week => week.overruns).sorted_by(overrun => overrun.span.from)
}

// How many minutes of the week have exactly one status.
pub fn Review.covered_minutes(self) -> Int { @statuses.count(status => status is not none) }

pub fn Review.day(self, day: Int) -> [Status?] {
  @statuses[day * day_minutes..(day + 1) * day_minutes]
}

// The harm to the public, with no word of how the clocks work. If a log that can be signed has a
// spell of driving that's longer than a limit, all of the excess is shown, however little that is.
pub proof fn long_driving_is_shown(account: Account, spell: Period, clock: DutyClock, minute: Int) {
  require account.is_ready() and account.periods.has(spell) and spell.status == :driving
  require spell.span.from + account.limits.rule(clock).limit <= minute < spell.span.until
  claim shows_overrun(review(account).overruns, clock, minute)

  spec logged = timeline(account.periods)
  prove every at in spell.span.from..spell.span.until { logged[at] == :driving }
  prove counted(clock, logged, spell.span.from, minute) == minute - spell.span.from
  adds_up(opening_of(account, clock), logged, spell.span.from, minute)
}

// Nor does a new week wipe the slate. Until the first full rest, time carried in counts just as
// this week's does.
pub proof fn carried_time_counts(account: Account, clock: DutyClock, minute: Int) {
  spec logged = timeline(account.periods)

  require 0 <= minute < week_minutes
  require every moment in 0..=minute {
    not has_full_rest(opening_of(account, clock), logged, moment)
  }

  spec so_far = account.carried.used(clock) + counted(clock, logged, 0, minute)
  claim shows_overrun(review(account).overruns, clock, minute)
    == (clock.counts(logged[minute]) and so_far >= account.limits.rule(clock).limit)

  spec opening = opening_of(account, clock)
  prove not has_full_rest(opening, logged, 0)
  prove opening.used == account.carried.used(clock) and opening.rule == account.limits.rule(clock)
  adds_up(opening, logged, 0, minute)
  prove readings(opening, logged)[minute].used == so_far
  prove shows_overrun(review(account).overruns, clock, minute)
    == overrun_minutes(opening, logged)[minute]
}
