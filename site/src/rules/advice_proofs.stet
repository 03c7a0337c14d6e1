// Proofs that the time to resume and the advice on an inspection are right, this week and next.
import ./clock_week { shows_overrun }
import ./clocks { DutyClock, ignores_what_follows, readings }
import ./duty_log { Account }
import ./firm { InspectionLength, Limits }
import ./inspection { plan_inspection }
import ./next_week { next_week }
import ./periods { timeline }
import ./resume {
  Resume, driving_sooner_overruns, has_no_shortcut, is_clear_on_course, rest_needed, resumes_at,
  runs_out_at, stays_on_course,
}
import ./review { Review, at_log_end, at_week_end, opening_of, review }
import ./week { week_minutes }

// Whether the page tells the driver to rest for the shift's wait, inspect for so many minutes, and
// then drive. The time to resume is such advice, with no inspection.
spec fn is_advised(found: Review, shift: Resume, inspection: InspectionLength) -> Bool {
  if inspection == 0 { return found.resume == shift }
  found.clocks.size == DutyClock.all.size and found.inspection(inspection) == :due(shift)
}

// Whether `longer` is this account, with anything or nothing entered after its end.
spec fn goes_on_from(account: Account, longer: Account) -> Bool {
  longer.limits == account.limits
    and longer.carried == account.carried
    and every minute in 0..account.end() {
      timeline(longer.periods)[minute] == timeline(account.periods)[minute]
    }
}

// Whether `next` is the week that the page starts after `account`, with some periods entered.
spec fn follows(account: Account, next: Account) -> Bool {
  next_week(account) is some(begun)
    and next.limits == begun.limits
    and next.carried == begun.carried
}

// A driver who does as the page says has no new overrun, in any inspection or in the driving.
pub proof fn advice_is_safe_this_week(
  account: Account,
  longer: Account,
  shift: Resume,
  inspection: InspectionLength,
  clock: DutyClock,
  minute: Int,
) {
  spec start = account.end() + shift.wait

  require goes_on_from(account, longer) and is_advised(review(account), shift, inspection)
  require account.end() <= minute < start + inspection + shift.driving
  require resumes_at(timeline(longer.periods), account.end(), start, minute + 1, inspection)

  claim not shows_overrun(review(longer).overruns, clock, minute)

  stands_as_at_log_end(account, longer, clock)
  advice_fits_each_clock(account, shift, inspection, clock)
  shows_none_on_course(longer, clock, account.end(), start, minute, inspection)
}

// Nor is there one on next week's log, wherever midnight falls. `whole` is this week's, with any
// remaining time filled in as advised.
pub proof fn advice_is_safe_next_week(
  account: Account,
  whole: Account,
  next: Account,
  shift: Resume,
  inspection: InspectionLength,
  clock: DutyClock,
  minute: Int,
) {
  spec start = account.end() + shift.wait
  spec logged = timeline(whole.periods)

  require goes_on_from(account, whole) and follows(whole, next)
  require is_advised(review(account), shift, inspection)
  require 0 <= minute < start + inspection + shift.driving - week_minutes
  require resumes_at(logged, account.end(), start, week_minutes, inspection)
  require resumes_at(timeline(next.periods), 0, start - week_minutes, minute + 1, inspection)

  claim not shows_overrun(review(next).overruns, clock, minute)

  stands_as_at_log_end(account, whole, clock)
  advice_fits_each_clock(account, shift, inspection, clock)
  stays_on_course(opening_of(whole, clock), logged, account.end(), start, week_minutes, inspection)
  prove runs_out_at(at_week_end(whole, clock), week_minutes, start, inspection)
    >= start + inspection + shift.driving
  is_carried(whole, next, clock, start, inspection)
  prove minute < runs_out_at(opening_of(next, clock), 0, start - week_minutes, inspection)
  shows_none_on_course(next, clock, 0, start - week_minutes, minute, inspection)
}

// One who drives before the time to resume has an overrun, whatever else is entered.
pub proof fn driving_sooner_is_shown_this_week(
  account: Account,
  longer: Account,
  given: Resume,
  minute: Int,
) {
  require goes_on_from(account, longer) and review(account).resume == given
  require account.end() <= minute < min(account.end() + given.wait, week_minutes)
  require timeline(longer.periods)[minute] == :driving

  spec clock = slowest_clock(account, given)
  claim shows_overrun(review(longer).overruns, clock, minute)

  stands_as_at_log_end(account, longer, clock)
  waits_for_slowest_clock(account, given)
  driving_sooner_overruns(
    opening_of(longer, clock),
    timeline(longer.periods),
    account.end(),
    minute,
  )
}

// If that's past the week's end, it's on next week's log, whatever else is entered in either.
pub proof fn driving_sooner_is_shown_next_week(
  account: Account,
  whole: Account,
  next: Account,
  given: Resume,
  minute: Int,
) {
  spec resume_at = account.end() + given.wait

  require goes_on_from(account, whole) and follows(whole, next) and review(account).resume == given
  require 0 <= minute < min(resume_at - week_minutes, week_minutes)
  require timeline(next.periods)[minute] == :driving

  spec clock = slowest_clock(account, given)
  claim shows_overrun(review(next).overruns, clock, minute)

  stands_as_at_log_end(account, whole, clock)
  waits_for_slowest_clock(account, given)
  has_no_shortcut(opening_of(whole, clock), timeline(whole.periods), account.end(), week_minutes)
  is_carried(whole, next, clock, resume_at, inspection: 0)
  driving_sooner_overruns(opening_of(next, clock), timeline(next.periods), 0, minute)
}

// An inspection is planned from the account's own clocks, as they stand where the log ends.
pub proof fn inspection_is_planned_at_end(account: Account, length: InspectionLength) {
  spec planned = plan_inspection(
    at_log_end(account, :breaks),
    at_log_end(account, :daily),
    at_log_end(account, :weekly),
    length,
  )

  claim review(account).inspection(length)
    == if review(account).resume is none { :not_due } else { planned }
}

// An inspection is only advice. Setting one changes no overrun, no time to resume and no clock's
// time left, and makes the log no harder to sign.
pub proof fn inspection_is_only_advice(
  account: Account,
  inspection: InspectionLength,
  clock: DutyClock,
) {
  spec changed = Account { ..account, limits: Limits { ..account.limits, inspection } }
  claim every minute in 0..week_minutes {
    shows_overrun(review(changed).overruns, clock, minute)
      == shows_overrun(review(account).overruns, clock, minute)
  }

  claim review(changed).resume == review(account).resume
  claim review(changed).clock(clock).at_log_end == review(account).clock(clock).at_log_end
  claim changed.is_settled() == account.is_settled()
    and changed.is_complete() == account.is_complete()
  claim if inspection == 0 { review(changed).inspection(inspection) == :not_due }
}

// The rest of this file is the steps that the proofs above share.

// What's entered after a log's end doesn't change how a clock stood there.
proof fn stands_as_at_log_end(account: Account, longer: Account, clock: DutyClock) {
  require goes_on_from(account, longer)
  claim readings(opening_of(longer, clock), timeline(longer.periods))[account.end()]
    == readings(opening_of(account, clock), timeline(account.periods))[account.end()]

  ignores_what_follows(
    opening_of(account, clock),
    timeline(account.periods),
    timeline(longer.periods),
    account.end(),
  )
}

// No clock's time runs out before the advised driving is over.
proof fn advice_fits_each_clock(
  account: Account,
  shift: Resume,
  inspection: InspectionLength,
  clock: DutyClock,
) {
  require is_advised(review(account), shift, inspection)

  spec start = account.end() + shift.wait
  claim 0 <= shift.wait <= week_minutes
  claim runs_out_at(at_log_end(account, clock), account.end(), start, inspection)
    >= start + inspection + shift.driving
}

// This is `is_clear_on_course`, said of a log's list of overruns.
proof fn shows_none_on_course(
  account: Account,
  clock: DutyClock,
  from: Int,
  resume_at: Int,
  minute: Int,
  inspection: Int,
) {
  spec opening = opening_of(account, clock)
  spec logged = timeline(account.periods)

  require from <= minute and resumes_at(logged, from, resume_at, minute + 1, inspection)
  require minute < runs_out_at(readings(opening, logged)[from], from, resume_at, inspection)

  claim not shows_overrun(review(account).overruns, clock, minute)

  is_clear_on_course(opening, logged, from, resume_at, minute, inspection)
}

// The clock that the driver is waiting for.
spec fn slowest_clock(account: Account, given: Resume) -> DutyClock {
  if rest_needed(at_log_end(account, :breaks)) == given.wait { return :breaks }
  if rest_needed(at_log_end(account, :daily)) == given.wait { :daily } else { :weekly }
}

proof fn waits_for_slowest_clock(account: Account, given: Resume) {
  require review(account).resume == given
  claim rest_needed(at_log_end(account, slowest_clock(account, given))) == given.wait
}

// A clock opens the next week needing the same rest, and with no less time.
proof fn is_carried(
  account: Account,
  next: Account,
  clock: DutyClock,
  resume_at: Int,
  inspection: Int,
) {
  require follows(account, next)

  spec opening = opening_of(next, clock)
  spec closing = at_week_end(account, clock)
  claim rest_needed(opening) == rest_needed(closing)
  claim week_minutes + runs_out_at(opening, 0, resume_at - week_minutes, inspection)
    >= runs_out_at(closing, week_minutes, resume_at, inspection)
}
