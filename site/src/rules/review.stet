// All that the page works out from an account.
import ./clock_week { ClockWeek, Overrun, is_week_of, run_clock, shows_overrun }
import ./clocks {
  DutyClock, Reading, adds_up, counted, has_full_rest, ignores_what_follows, overrun_minutes,
  readings,
}
import ./duty_log { Account, DutyLog, is_above_board, signed_statuses_stay }
import ./firm { InspectionLength, Limits, opening_reading }
import ./inspection { Inspection, plan_inspection }
import ./periods { Period, timeline }
import ./problems { Problem, find_problems }
import ./resume {
  Resume, has_no_shortcut, rest_needed, resume, resumes_at, runs_out_at, stays_on_course,
}
import ./week { Status, day_minutes, week_minutes }

pub data Review {
  statuses: List<Status?>,
  problems: List<Problem>,
  clocks: List<ClockWeek>,
  overruns: List<Overrun>,
  // Its wait is counted from where the account ends.
  resume: Resume?,
}

// How a clock begins the week, under the account's own limits and time carried in.
pub spec fn opening_of(account: Account, clock: DutyClock) -> Reading {
  opening_reading(clock, account.limits, account.carried)
}

// How it ends the week, after the account's own periods.
pub spec fn at_week_end(account: Account, clock: DutyClock) -> Reading {
  readings(opening_of(account, clock), timeline(account.periods))[week_minutes]
}

// How it stands where the account ends, which may be sooner.
pub spec fn at_log_end(account: Account, clock: DutyClock) -> Reading {
  readings(opening_of(account, clock), timeline(account.periods))[account.end()]
}

pub fn review(account: Account) -> Review {
  spec logged = timeline(account.periods)
  claim never panics
  claim terminates
  claim result.statuses == logged and result.problems == find_problems(account)
  claim result.clocks.size == 3 and every clock: DutyClock {
    is_week_of(result.clocks[Int(clock)], opening_of(account, clock), logged, account.end())
  }

  claim every clock: DutyClock {
    every minute in 0..week_minutes {
      shows_overrun(result.overruns, clock, minute)
        == overrun_minutes(opening_of(account, clock), logged)[minute]
    }
  }

  claim is_permutation(result.overruns, result.clocks.flat_map(week => week.overruns))
  claim (result.resume is none) == (logged.has(none) and not account.is_settled())
  claim if result.resume is some(given) {
    given == resume([
      at_log_end(account, :breaks),
      at_log_end(account, :daily),
      at_log_end(account, :weekly),
    ])
  }

  statuses = timeline(account.periods)
  clocks = DutyClock.all.map(clock => {
    run_clock(opening_reading(clock, account.limits, account.carried), statuses, account.end())
  })

  // A gap could hide more driving, so any time worked out around one might be too early.
  is_known = statuses.all(status => status is not none) or account.is_settled()
  Review {
    statuses,
    problems: find_problems(account),
    clocks,
    overruns: gather_overruns(clocks),
    resume: if is_known { resume(clocks.map(week => week.at_log_end)) } else { none },
  }
}

// All the clocks' overruns, in the order of the week.
fn gather_overruns(clocks: [ClockWeek]) -> List<Overrun> {
  claim is_permutation(result, clocks.flat_map(week => week.overruns))
  claim every i in 1..result.size { result[i - 1].span.from <= result[i].span.from }
  claim every clock: DutyClock {
    every minute in 0..week_minutes {
      shows_overrun(result, clock, minute)
        == any week in clocks { shows_overrun(week.overruns, clock, minute) }
    }
  }

  clocks.flat_map(week => week.overruns).sorted_by(overrun => overrun.span.from)
}

pub fn Review.clock(self, clock: DutyClock) -> read ClockWeek {
  require @clocks.size == DutyClock.all.size

  @clocks[Int(clock)]
}

// How many minutes of the week have exactly one status.
pub fn Review.covered_minutes(self) -> Int { @statuses.count(status => status is not none) }

pub fn Review.day(self, day: Int) -> [Status?] {
  @statuses[day * day_minutes..(day + 1) * day_minutes]
}

// None is due while there's no time to resume.
pub fn Review.inspection(self, length: InspectionLength) -> Inspection {
  require @clocks.size == DutyClock.all.size
  claim never panics
  claim terminates

  if @resume is none { return :not_due }
  plan_inspection(
    @clock(:breaks).at_log_end,
    @clock(:daily).at_log_end,
    @clock(:weekly).at_log_end,
    length,
  )
}

// It's planned from the account's own clocks, as they stand where the log ends.
pub proof fn inspection_is_planned_at_end(account: Account, length: InspectionLength) {
  spec planned = plan_inspection(
    at_log_end(account, :breaks),
    at_log_end(account, :daily),
    at_log_end(account, :weekly),
    length,
  )

  claim review(account).inspection(length)
    == if review(account).resume is none { :not_due } else { planned }
}

// The harm to the public, with no word of how the clocks work. If a log that can be signed has a
// spell of driving that's longer than a limit, all of the excess is shown, however little that is.
pub proof fn long_driving_is_shown(account: Account, spell: Period, clock: DutyClock, minute: Int) {
  require account.is_settled() and account.periods.has(spell) and spell.status == :driving
  require spell.span.from + account.limits.rule(clock).limit <= minute < spell.span.until
  claim shows_overrun(review(account).overruns, clock, minute)

  spec logged = timeline(account.periods)
  prove every at in spell.span.from..spell.span.until { logged[at] == :driving }
  prove counted(clock, logged, spell.span.from, minute) == minute - spell.span.from
  adds_up(opening_of(account, clock), logged, spell.span.from, minute)
}

// Nor does a new week wipe the slate. Until the first full rest, time carried in counts just as
// this week's does.
pub proof fn carried_time_counts(account: Account, clock: DutyClock, minute: Int) {
  spec logged = timeline(account.periods)

  require 0 <= minute < week_minutes
  require every moment in 0..=minute {
    not has_full_rest(opening_of(account, clock), logged, moment)
  }

  spec so_far = account.carried.used(clock) + counted(clock, logged, 0, minute)
  claim shows_overrun(review(account).overruns, clock, minute)
    == (clock.counts(logged[minute]) and so_far >= account.limits.rule(clock).limit)

  spec opening = opening_of(account, clock)
  prove not has_full_rest(opening, logged, 0)
  prove opening.used == account.carried.used(clock) and opening.rule == account.limits.rule(clock)
  adds_up(opening, logged, 0, minute)
  prove readings(opening, logged)[minute].used == so_far
  prove shows_overrun(review(account).overruns, clock, minute)
    == overrun_minutes(opening, logged)[minute]
}

// Nor does any change but a reopening put a minute that's signed for into an overrun, or out of
// one.
pub proof fn signed_overruns_stay(before: DutyLog, after: DutyLog, clock: DutyClock, minute: Int) {
  require is_above_board(before, after) and after.has_signature()
  require 0 <= minute < before.signed_until()
  claim shows_overrun(review(after.account).overruns, clock, minute)
    == shows_overrun(review(before.account).overruns, clock, minute)

  signed_statuses_stay(before, after)
  prove opening_of(before.account, clock) == opening_of(after.account, clock)
  ignores_what_follows(
    opening_of(before.account, clock),
    timeline(before.account.periods),
    timeline(after.account.periods),
    minute,
  )
}

// Whether `longer` is this account, with anything or nothing entered after its end.
pub spec fn goes_on_from(account: Account, longer: Account) -> Bool {
  longer.limits == account.limits
    and longer.carried == account.carried
    and every minute in 0..account.end() {
      timeline(longer.periods)[minute] == timeline(account.periods)[minute]
    }
}

// A driver who rests until the time to resume, and then drives for no longer than it says, has no
// new overrun. next_week.stet says the same of a time that's past the week's end.
pub proof fn resuming_this_week_is_safe(
  account: Account,
  longer: Account,
  given: Resume,
  clock: DutyClock,
  minute: Int,
) {
  spec resume_at = account.end() + given.wait

  require goes_on_from(account, longer) and review(account).resume == given
  require account.end() <= minute < resume_at + given.driving
  require resumes_at(timeline(longer.periods), account.end(), resume_at, minute + 1, inspection: 0)

  claim not shows_overrun(review(longer).overruns, clock, minute)

  holds_at_end(account, longer, given, clock)
  is_clear_on_course(longer, clock, account.end(), resume_at, minute, inspection: 0)
}

// A driver who keeps to a plan from `from` onward has no overrun before the clock's time runs out.
pub proof fn is_clear_on_course(
  account: Account,
  clock: DutyClock,
  from: Int,
  resume_at: Int,
  minute: Int,
  inspection: Int,
) {
  spec opening = opening_of(account, clock)
  spec logged = timeline(account.periods)

  require 0 <= from <= minute < week_minutes
    and resumes_at(logged, from, resume_at, minute + 1, inspection)
  require minute < runs_out_at(readings(opening, logged)[from], from, resume_at, inspection)

  claim not shows_overrun(review(account).overruns, clock, minute)

  stays_on_course(opening, logged, from, resume_at, minute, inspection)
  prove not overrun_minutes(opening, logged)[minute]
}

// One who drives any sooner has an overrun, whatever else is entered.
pub proof fn resuming_sooner_this_week_is_shown(
  account: Account,
  longer: Account,
  given: Resume,
  minute: Int,
) {
  require goes_on_from(account, longer) and review(account).resume == given
  require account.end() <= minute < min(account.end() + given.wait, week_minutes)
  require timeline(longer.periods)[minute] == :driving

  spec clock = slowest_clock(account, given)
  claim shows_overrun(review(longer).overruns, clock, minute)

  holds_at_end(account, longer, given, clock)
  has_no_shortcut(opening_of(longer, clock), timeline(longer.periods), account.end(), minute)
  prove overrun_minutes(opening_of(longer, clock), timeline(longer.periods))[minute]
}

// The clock that the driver is waiting for.
pub spec fn slowest_clock(account: Account, given: Resume) -> DutyClock {
  if rest_needed(at_log_end(account, :breaks)) == given.wait { return :breaks }
  if rest_needed(at_log_end(account, :daily)) == given.wait { :daily } else { :weekly }
}

// The time to resume holds for each of the longer account's clocks, where the first account ends.
pub proof fn holds_at_end(account: Account, longer: Account, given: Resume, clock: DutyClock) {
  require goes_on_from(account, longer) and review(account).resume == given

  spec end = account.end()
  spec reading = readings(opening_of(longer, clock), timeline(longer.periods))[end]
  claim 0 <= given.wait <= week_minutes
  claim runs_out_at(reading, end, end + given.wait, inspection: 0)
    >= end + given.wait + given.driving
  claim if clock == slowest_clock(account, given) { rest_needed(reading) == given.wait }

  prove opening_of(account, clock) == opening_of(longer, clock)
  ignores_what_follows(
    opening_of(account, clock),
    timeline(account.periods),
    timeline(longer.periods),
    end,
  )
  prove reading == at_log_end(account, clock)
}

// A driver who rests, inspects and drives as the page says has no new overrun, in the inspection or
// after it. next_week.stet says the same of a shift that goes past the week's end.
pub proof fn inspecting_this_week_is_safe(
  account: Account,
  longer: Account,
  shift: Resume,
  clock: DutyClock,
  minute: Int,
) {
  spec start = account.end() + shift.wait
  spec length = account.limits.inspection

  require goes_on_from(account, longer) and review(account).inspection(length) == :due(shift)
  require account.end() <= minute < start + length + shift.driving
  require resumes_at(timeline(longer.periods), account.end(), start, minute + 1, length)

  claim not shows_overrun(review(longer).overruns, clock, minute)

  shift_fits_at_end(account, longer, shift, clock)
  is_clear_on_course(longer, clock, account.end(), start, minute, length)
}

// The inspection and its driving fit each of the longer account's clocks, where the first one ends.
pub proof fn shift_fits_at_end(account: Account, longer: Account, shift: Resume, clock: DutyClock) {
  spec length = account.limits.inspection

  require goes_on_from(account, longer) and review(account).inspection(length) == :due(shift)

  spec end = account.end()
  spec reading = readings(opening_of(longer, clock), timeline(longer.periods))[end]
  claim 0 <= shift.wait <= week_minutes
  claim runs_out_at(reading, end, end + shift.wait, length)
    >= end + shift.wait + length + shift.driving

  ignores_what_follows(
    opening_of(account, clock),
    timeline(account.periods),
    timeline(longer.periods),
    end,
  )
  prove reading == at_log_end(account, clock)
}

// An inspection is only advice. Setting one changes no overrun, no time to resume and no clock's
// time left, and makes the log no harder to sign.
pub proof fn inspection_is_only_advice(
  account: Account,
  inspection: InspectionLength,
  clock: DutyClock,
) {
  spec changed = Account { ..account, limits: Limits { ..account.limits, inspection } }
  claim every minute in 0..week_minutes {
    shows_overrun(review(changed).overruns, clock, minute)
      == shows_overrun(review(account).overruns, clock, minute)
  }

  claim review(changed).resume == review(account).resume
  claim review(changed).clock(clock).at_log_end == review(account).clock(clock).at_log_end
  claim changed.is_settled() == account.is_settled()
    and changed.is_complete() == account.is_complete()
  claim if inspection == 0 { review(changed).inspection(inspection) == :not_due }
}
