// All that the page works out from an account.
import ./clocks { DutyClock, Reading, Rule, overrun_minutes, readings }
import ./duty_log { Account }
import ./firm { opening_reading }
import ./periods { timeline }
import ./problems { Problem, find_problems }
import ./resume { Resume, resume }
import ./runs { Run, runs }
import ./week { Span, Status, day_minutes, week_minutes }

// `reset_at` is when the clock next went back to zero, if that was within the week.
pub data Overrun { clock: DutyClock, span: Span, reset_at: Int? }

// A rest that came close to resetting a clock, and that a driver might think had done so.
pub data ShortRest { span: Span, length: Int, short_by: Int }

// One clock's week. `used` has what was on it at the start of each minute, and then at the end.
pub data ClockWeek {
  key clock: DutyClock,
  rule: Rule,
  used: List<Int>,
  closing: Reading,
  resets: List<Int>,
  overruns: List<Overrun>,
  short_rests: List<ShortRest>,
}

pub data Review {
  statuses: List<Status?>,
  problems: List<Problem>,
  clocks: List<ClockWeek>,
  overruns: List<Overrun>,
  resume: Resume?,
}

pub fn review(account: Account) -> Review {
  statuses = timeline(account.periods)
  clocks = DutyClock.all.map(clock => {
    run_clock(opening_reading(clock, account.limits, account.carried), statuses)
  })

  // A gap could hide more driving, so any time worked out around one might be too early.
  is_covered = statuses.all(status => status is not none)
  Review {
    statuses,
    problems: find_problems(account),
    clocks,
    overruns: clocks.flat_map(week => week.overruns).sorted_by(overrun => overrun.span.from),
    resume: if is_covered { resume(clocks.map(week => week.closing)) } else { none },
  }
}

fn run_clock(opening: Reading, statuses: [Status?]) -> ClockWeek {
  all = readings(opening, statuses)
  used = all.map(reading => reading.used)
  resets = find_resets(used)
  overruns = find_overruns(opening, statuses, resets)
  short_rests = runs(statuses).filter_map(run => as_short_rest(run, all[run.until]))
  ClockWeek {
    clock: opening.clock,
    rule: opening.rule,
    used,
    closing: all[week_minutes],
    resets,
    overruns,
    short_rests,
  }
}

// The overruns that are listed hold every minute that went over the limit, and no other.
fn find_overruns(opening: Reading, statuses: [Status?], resets: [Int]) -> List<Overrun> {
  require statuses.size == week_minutes
  claim every overrun in result { overrun.clock == opening.clock }
  claim every minute in 0..week_minutes {
    overrun_minutes(opening, statuses)[minute] == any overrun in result { overrun.span.has(minute) }
  }

  runs(overrun_minutes(opening, statuses)).filter(run => run.value).map(run => Overrun {
    clock: opening.clock,
    span: Span { from: run.from, until: run.until },
    reset_at: resets.first_where(moment => moment > run.from),
  })
}

fn find_resets(used: [Int]) -> List<Int> {
  runs(used).filter(run => run.value == 0 and run.from > 0).map(run => run.from)
}

// A rest counts as close from three quarters of the required length. One that's still going on at
// the end of the week hasn't fallen short yet.
fn as_short_rest(run: Run<Status?>, at_end: Reading) -> ShortRest? {
  is_close = at_end.used > 0 and at_end.rested * 4 >= at_end.rule.reset * 3
  if run.value != :rest or run.until == week_minutes or not is_close { return none }
  ShortRest {
    span: Span { from: run.from, until: run.until },
    length: at_end.rested,
    short_by: at_end.rule.reset - at_end.rested,
  }
}

// How many minutes of the week have exactly one status.
pub fn Review.covered_minutes(self) -> Int { @statuses.count(status => status is not none) }

pub fn Review.is_covered(self) -> Bool { @covered_minutes() == week_minutes }

pub fn Review.day(self, day: Int) -> [Status?] {
  @statuses[day * day_minutes..(day + 1) * day_minutes]
}
