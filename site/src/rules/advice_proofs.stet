// Proofs that the time to resume and the advice on an inspection are right, this week and next.
import ./clock_week { shows_overrun }
import ./clocks { DutyClock, ignores_what_follows, overrun_minutes, readings }
import ./duty_log { Account }
import ./firm { InspectionLength, Limits }
import ./inspection { plan_inspection }
import ./next_week { carries_on, next_week }
import ./periods { timeline }
import ./resume { Resume, has_no_shortcut, rest_needed, resumes_at, runs_out_at, stays_on_course }
import ./review { at_log_end, at_week_end, opening_of, review }
import ./week { week_minutes }

// It's planned from the account's own clocks, as they stand where the log ends.
pub proof fn inspection_is_planned_at_end(account: Account, length: InspectionLength) {
  spec planned = plan_inspection(
    at_log_end(account, :breaks),
    at_log_end(account, :daily),
    at_log_end(account, :weekly),
    length,
  )

  claim review(account).inspection(length)
    == if review(account).resume is none { :not_due } else { planned }
}

// Whether `longer` is this account, with anything or nothing entered after its end.
pub spec fn goes_on_from(account: Account, longer: Account) -> Bool {
  longer.limits == account.limits
    and longer.carried == account.carried
    and every minute in 0..account.end() {
      timeline(longer.periods)[minute] == timeline(account.periods)[minute]
    }
}

// A driver who rests until the time to resume, and then drives for no longer than it says, has no
// new overrun.
pub proof fn resuming_this_week_is_safe(
  account: Account,
  longer: Account,
  given: Resume,
  clock: DutyClock,
  minute: Int,
) {
  spec resume_at = account.end() + given.wait

  require goes_on_from(account, longer) and review(account).resume == given
  require account.end() <= minute < resume_at + given.driving
  require resumes_at(timeline(longer.periods), account.end(), resume_at, minute + 1, inspection: 0)

  claim not shows_overrun(review(longer).overruns, clock, minute)

  holds_at_end(account, longer, given, clock)
  is_clear_on_course(longer, clock, account.end(), resume_at, minute, inspection: 0)
}

// A driver who keeps to a plan from `from` onward has no overrun before the clock's time runs out.
pub proof fn is_clear_on_course(
  account: Account,
  clock: DutyClock,
  from: Int,
  resume_at: Int,
  minute: Int,
  inspection: Int,
) {
  spec opening = opening_of(account, clock)
  spec logged = timeline(account.periods)

  require 0 <= from <= minute < week_minutes
    and resumes_at(logged, from, resume_at, minute + 1, inspection)
  require minute < runs_out_at(readings(opening, logged)[from], from, resume_at, inspection)

  claim not shows_overrun(review(account).overruns, clock, minute)

  stays_on_course(opening, logged, from, resume_at, minute, inspection)
  prove not overrun_minutes(opening, logged)[minute]
}

// One who drives any sooner has an overrun, whatever else is entered.
pub proof fn resuming_sooner_this_week_is_shown(
  account: Account,
  longer: Account,
  given: Resume,
  minute: Int,
) {
  require goes_on_from(account, longer) and review(account).resume == given
  require account.end() <= minute < min(account.end() + given.wait, week_minutes)
  require timeline(longer.periods)[minute] == :driving

  spec clock = slowest_clock(account, given)
  claim shows_overrun(review(longer).overruns, clock, minute)

  holds_at_end(account, longer, given, clock)
  has_no_shortcut(opening_of(longer, clock), timeline(longer.periods), account.end(), minute)
  prove overrun_minutes(opening_of(longer, clock), timeline(longer.periods))[minute]
}

// The clock that the driver is waiting for.
pub spec fn slowest_clock(account: Account, given: Resume) -> DutyClock {
  if rest_needed(at_log_end(account, :breaks)) == given.wait { return :breaks }
  if rest_needed(at_log_end(account, :daily)) == given.wait { :daily } else { :weekly }
}

// The time to resume holds for each of the longer account's clocks, where the first account ends.
pub proof fn holds_at_end(account: Account, longer: Account, given: Resume, clock: DutyClock) {
  require goes_on_from(account, longer) and review(account).resume == given

  spec end = account.end()
  spec reading = readings(opening_of(longer, clock), timeline(longer.periods))[end]
  claim 0 <= given.wait <= week_minutes
  claim runs_out_at(reading, end, end + given.wait, inspection: 0)
    >= end + given.wait + given.driving
  claim if clock == slowest_clock(account, given) { rest_needed(reading) == given.wait }

  prove opening_of(account, clock) == opening_of(longer, clock)
  ignores_what_follows(
    opening_of(account, clock),
    timeline(account.periods),
    timeline(longer.periods),
    end,
  )
  prove reading == at_log_end(account, clock)
}

// A driver who rests, inspects and drives as the page says has no new overrun, in the inspection or
// after it.
pub proof fn inspecting_this_week_is_safe(
  account: Account,
  longer: Account,
  shift: Resume,
  clock: DutyClock,
  minute: Int,
) {
  spec start = account.end() + shift.wait
  spec length = account.limits.inspection

  require goes_on_from(account, longer) and review(account).inspection(length) == :due(shift)
  require account.end() <= minute < start + length + shift.driving
  require resumes_at(timeline(longer.periods), account.end(), start, minute + 1, length)

  claim not shows_overrun(review(longer).overruns, clock, minute)

  shift_fits_at_end(account, longer, shift, clock)
  is_clear_on_course(longer, clock, account.end(), start, minute, length)
}

// The inspection and its driving fit each of the longer account's clocks, where the first one ends.
pub proof fn shift_fits_at_end(account: Account, longer: Account, shift: Resume, clock: DutyClock) {
  spec length = account.limits.inspection

  require goes_on_from(account, longer) and review(account).inspection(length) == :due(shift)

  spec end = account.end()
  spec reading = readings(opening_of(longer, clock), timeline(longer.periods))[end]
  claim 0 <= shift.wait <= week_minutes
  claim runs_out_at(reading, end, end + shift.wait, length)
    >= end + shift.wait + length + shift.driving

  ignores_what_follows(
    opening_of(account, clock),
    timeline(account.periods),
    timeline(longer.periods),
    end,
  )
  prove reading == at_log_end(account, clock)
}

// An inspection is only advice. Setting one changes no overrun, no time to resume and no clock's
// time left, and makes the log no harder to sign.
pub proof fn inspection_is_only_advice(
  account: Account,
  inspection: InspectionLength,
  clock: DutyClock,
) {
  spec changed = Account { ..account, limits: Limits { ..account.limits, inspection } }
  claim every minute in 0..week_minutes {
    shows_overrun(review(changed).overruns, clock, minute)
      == shows_overrun(review(account).overruns, clock, minute)
  }

  claim review(changed).resume == review(account).resume
  claim review(changed).clock(clock).at_log_end == review(account).clock(clock).at_log_end
  claim changed.is_settled() == account.is_settled()
    and changed.is_complete() == account.is_complete()
  claim if inspection == 0 { review(changed).inspection(inspection) == :not_due }
}

// Whether `next` is the week that the page starts after `account`, with some periods entered.
spec fn follows(account: Account, next: Account) -> Bool {
  next_week(account) is some(begun)
    and next.limits == begun.limits
    and next.carried == begun.carried
}

// A driver who rests until the time on this week's log, and then drives for no longer than it says,
// has no overrun on next week's. `whole` is this week's with any remaining time filled in that way.
pub proof fn resuming_then_is_safe(
  account: Account,
  whole: Account,
  next: Account,
  given: Resume,
  clock: DutyClock,
  minute: Int,
) {
  spec resume_at = account.end() + given.wait

  require goes_on_from(account, whole) and follows(whole, next) and review(account).resume == given
  require 0 <= minute < resume_at + given.driving - week_minutes
  require resumes_at(timeline(whole.periods), account.end(), resume_at, week_minutes, inspection: 0)
  require resumes_at(timeline(next.periods), 0, resume_at - week_minutes, minute + 1, inspection: 0)

  claim not shows_overrun(review(next).overruns, clock, minute)

  holds_at_end(account, whole, given, clock)
  stays_on_course(
    opening_of(whole, clock),
    timeline(whole.periods),
    account.end(),
    resume_at,
    week_minutes,
    inspection: 0,
  )
  is_carried(whole, next, clock, resume_at, inspection: 0)
  is_clear_on_course(next, clock, 0, resume_at - week_minutes, minute, inspection: 0)
}

// The same goes for one who rests, inspects and drives as it says, wherever midnight falls in that.
pub proof fn inspecting_then_is_safe(
  account: Account,
  whole: Account,
  next: Account,
  shift: Resume,
  clock: DutyClock,
  minute: Int,
) {
  spec start = account.end() + shift.wait
  spec length = account.limits.inspection

  require goes_on_from(account, whole) and follows(whole, next)
  require review(account).inspection(length) == :due(shift)
  require 0 <= minute < start + length + shift.driving - week_minutes
  require resumes_at(timeline(whole.periods), account.end(), start, week_minutes, length)
  require resumes_at(timeline(next.periods), 0, start - week_minutes, minute + 1, length)

  claim not shows_overrun(review(next).overruns, clock, minute)

  shift_fits_at_end(account, whole, shift, clock)
  stays_on_course(
    opening_of(whole, clock),
    timeline(whole.periods),
    account.end(),
    start,
    week_minutes,
    length,
  )
  is_carried(whole, next, clock, start, length)
  is_clear_on_course(next, clock, 0, start - week_minutes, minute, length)
}

// One who drives before the time to resume has an overrun on next week's log, whatever else is
// entered in either.
pub proof fn resuming_sooner_is_shown(
  account: Account,
  whole: Account,
  next: Account,
  given: Resume,
  minute: Int,
) {
  spec resume_at = account.end() + given.wait

  require goes_on_from(account, whole) and follows(whole, next) and review(account).resume == given
  require 0 <= minute < min(resume_at - week_minutes, week_minutes)
  require timeline(next.periods)[minute] == :driving

  spec clock = slowest_clock(account, given)
  claim shows_overrun(review(next).overruns, clock, minute)

  holds_at_end(account, whole, given, clock)
  has_no_shortcut(opening_of(whole, clock), timeline(whole.periods), account.end(), week_minutes)
  is_carried(whole, next, clock, resume_at, inspection: 0)
  has_no_shortcut(opening_of(next, clock), timeline(next.periods), 0, minute)
  prove overrun_minutes(opening_of(next, clock), timeline(next.periods))[minute]
}

// A clock opens the next week needing the same rest, and with no less time.
proof fn is_carried(
  account: Account,
  next: Account,
  clock: DutyClock,
  resume_at: Int,
  inspection: Int,
) {
  require follows(account, next)

  spec opening = opening_of(next, clock)
  spec closing = at_week_end(account, clock)
  claim rest_needed(opening) == rest_needed(closing)
  claim week_minutes + runs_out_at(opening, 0, resume_at - week_minutes, inspection)
    >= runs_out_at(closing, week_minutes, resume_at, inspection)

  prove carries_on(account, next)
}
