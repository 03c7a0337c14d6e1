// Proofs that a log's review shows the overruns that it should, and keeps those that are signed.
import ./clock_week { shows_overrun }
import ./clocks {
  DutyClock, adds_up, counted, has_full_rest, ignores_what_follows, overrun_minutes, readings,
}
import ./duty_log { Account, DutyLog, is_above_board, signed_statuses_stay }
import ./periods { Period, timeline }
import ./review { opening_of, review }
import ./week { week_minutes }

// The harm to the public, with no word of how the clocks work. If a log that can be signed has a
// spell of driving that's longer than a limit, all of the excess is shown, however little that is.
pub proof fn long_driving_is_shown(account: Account, spell: Period, clock: DutyClock, minute: Int) {
  require account.is_settled() and account.periods.has(spell) and spell.status == :driving
  require spell.span.from + account.limits.rule(clock).limit <= minute < spell.span.until
  claim shows_overrun(review(account).overruns, clock, minute)

  spec logged = timeline(account.periods)
  prove every at in spell.span.from..spell.span.until { logged[at] == :driving }
  prove counted(clock, logged, spell.span.from, minute) == minute - spell.span.from
  adds_up(opening_of(account, clock), logged, spell.span.from, minute)
}

// Nor does a new week wipe the slate. Until the first full rest, time carried in counts just as
// this week's does.
pub proof fn carried_time_counts(account: Account, clock: DutyClock, minute: Int) {
  spec logged = timeline(account.periods)

  require 0 <= minute < week_minutes
  require every moment in 0..=minute {
    not has_full_rest(opening_of(account, clock), logged, moment)
  }

  spec so_far = account.carried.used(clock) + counted(clock, logged, 0, minute)
  claim shows_overrun(review(account).overruns, clock, minute)
    == (clock.counts(logged[minute]) and so_far >= account.limits.rule(clock).limit)

  spec opening = opening_of(account, clock)
  prove not has_full_rest(opening, logged, 0)
  prove opening.used == account.carried.used(clock) and opening.rule == account.limits.rule(clock)
  adds_up(opening, logged, 0, minute)
  prove readings(opening, logged)[minute].used == so_far
  prove shows_overrun(review(account).overruns, clock, minute)
    == overrun_minutes(opening, logged)[minute]
}

// Nor does any change but a reopening put a minute that's signed for into an overrun, or out of
// one.
pub proof fn signed_overruns_stay(before: DutyLog, after: DutyLog, clock: DutyClock, minute: Int) {
  require is_above_board(before, after) and after.has_signature()
  require 0 <= minute < before.signed_until()
  claim shows_overrun(review(after.account).overruns, clock, minute)
    == shows_overrun(review(before.account).overruns, clock, minute)

  signed_statuses_stay(before, after)
  prove opening_of(before.account, clock) == opening_of(after.account, clock)
  ignores_what_follows(
    opening_of(before.account, clock),
    timeline(before.account.periods),
    timeline(after.account.periods),
    minute,
  )
}
