// The firm's three clocks. Each counts minutes up to a limit, until a long enough rest resets it.
import json { Json }
import ./week { Status, week_minutes }

pub table DutyClock | label: Str      | counts_other_work: Bool {
  breaks            | "Break"         | false
  daily             | "Daily driving" | false
  weekly            | "Weekly work"   | true
}

pub fn DutyClock.counts(self, status: Status?) -> Bool {
  claim result == (status == :driving or (status == :work and self == :weekly))

  status == :driving or (status == :work and @counts_other_work)
}

pub type Allowance = Int where 1 <= it <= week_minutes

// A clock allows `limit` minutes, and goes back to zero after `reset` minutes of unbroken rest.
pub data Rule is Json { limit: Allowance, reset: Allowance }

// A clock at one moment: the minutes on it, and how long the driver has been resting.
pub data Reading { clock: DutyClock, rule: Rule, used: Int, rested: Int }
  where used >= 0 and rested >= 0 and (used == 0 or rested < rule.reset)

// A minute in a gap or a clash has no status. It isn't counted, and it isn't taken for rest either.
fn Reading.after(self, status: Status?) -> Reading {
  rested = if status == :rest { @rested + 1 } else { 0 }
  counted = if @clock.counts(status) { 1 } else { 0 }
  Reading { ..self, rested, used: if rested >= @rule.reset { 0 } else { @used + counted } }
}

// Whether the minutes just before `moment` were all rest, for the whole length that the clock
// requires. That rest may have begun before the opening reading.
pub spec fn has_full_rest(opening: Reading, statuses: [Status?], moment: Int) -> Bool {
  opening.rule.reset <= moment + opening.rested
    and every minute in max(0, moment - opening.rule.reset)..moment { statuses[minute] == :rest }
}

// What's on the clock after a minute. A full rest resets it, and nothing else takes time off it.
spec fn used_after(opening: Reading, statuses: [Status?], minute: Int, used: Int) -> Int {
  if has_full_rest(opening, statuses, minute + 1) { return 0 }
  if opening.clock.counts(statuses[minute]) { used + 1 } else { used }
}

// Whether `rested` is the length of the unbroken rest that leads up to `moment`.
pub spec fn is_rest_so_far(
  opening: Reading,
  statuses: [Status?],
  moment: Int,
  rested: Int,
) -> Bool {
  has_begun_in_week = 0 <= rested < moment and statuses[moment - rested - 1] != :rest
  (has_begun_in_week or rested == moment + opening.rested)
    and every minute in max(0, moment - rested)..moment { statuses[minute] == :rest }
}

// The clock's reading at the start of each minute, and then at the end of the last.
pub fn readings(opening: Reading, statuses: [Status?]) -> List<Reading> {
  claim result.size == statuses.size + 1 and result[0] == opening
  claim every reading in result {
    reading.clock == opening.clock and reading.rule == opening.rule
  }

  claim every moment in 0..=statuses.size {
    is_rest_so_far(opening, statuses, moment, result[moment].rested)
  }

  claim every minute in 0..statuses.size {
    result[minute + 1].used == used_after(opening, statuses, minute, result[minute].used)
  }

  var all: List<Reading> = [opening]
  for now, status in statuses {
    invariant all.size == now + 1 and all[0] == opening
    invariant every reading in all {
      reading.clock == opening.clock and reading.rule == opening.rule
    }

    invariant every moment in 0..=now {
      is_rest_so_far(opening, statuses, moment, all[moment].rested)
    }

    invariant every minute in 0..now {
      all[minute + 1].used == used_after(opening, statuses, minute, all[minute].used)
    }

    next = all[now].after(status)
    all.push(next)
  }

  all
}

// For each minute, whether the clock counted it when its limit had already been used up.
pub fn overrun_minutes(opening: Reading, statuses: [Status?]) -> List<Bool> {
  claim result.size == statuses.size
  claim every minute in 0..statuses.size {
    result[minute]
      == (opening.clock.counts(statuses[minute])
        and readings(opening, statuses)[minute].used >= opening.rule.limit)
  }

  before = readings(opening, statuses)
  List.filled_by(
    statuses.size,
    minute => opening.clock.counts(statuses[minute]) and before[minute].used >= opening.rule.limit,
  )
}

// How many of the minutes from `from` up to `until` a clock counts.
pub spec fn counted(clock: DutyClock, statuses: [Status?], from: Int, until: Int) -> Int {
  statuses[from..until].count(status => clock.counts(status))
}

// Between full rests, a clock gains exactly the minutes that it counts.
pub proof fn adds_up(opening: Reading, statuses: [Status?], from: Int, until: Int) {
  require 0 <= from <= until <= statuses.size
  require every moment in from + 1..=until { not has_full_rest(opening, statuses, moment) }

  spec all = readings(opening, statuses)
  claim all[until].used == all[from].used + counted(opening.clock, statuses, from, until)

  decreases until - from

  if from < until { adds_up(opening, statuses, from, until - 1) }
}

// The harm to the public is a tired driver whose log looks clean. Take any stretch with no full
// rest in it. Once that holds a limit's worth of duty, one minute more is always an overrun.
pub proof fn no_overrun_is_hidden(opening: Reading, statuses: [Status?], from: Int, minute: Int) {
  require 0 <= from <= minute < statuses.size
  require every moment in from + 1..=minute { not has_full_rest(opening, statuses, moment) }
  require counted(opening.clock, statuses, from, minute) >= opening.rule.limit
  claim overrun_minutes(opening, statuses)[minute] == opening.clock.counts(statuses[minute])

  adds_up(opening, statuses, from, minute)
}

// The harm to the driver is an overrun that didn't happen. After a full rest there's none until a
// whole limit's worth of duty has been done, whatever came before.
pub proof fn no_overrun_is_invented(opening: Reading, statuses: [Status?], from: Int, minute: Int) {
  require 0 <= from <= minute < statuses.size
  require has_full_rest(opening, statuses, from)
  require counted(opening.clock, statuses, from, minute) < opening.rule.limit
  claim not overrun_minutes(opening, statuses)[minute]

  gains_at_most(opening, statuses, from, minute)
}

proof fn gains_at_most(opening: Reading, statuses: [Status?], from: Int, until: Int) {
  require 0 <= from <= until <= statuses.size

  spec all = readings(opening, statuses)
  claim all[until].used <= all[from].used + counted(opening.clock, statuses, from, until)

  decreases until - from

  if from < until { gains_at_most(opening, statuses, from, until - 1) }
}

// Nothing that comes after a moment changes a clock's reading at it.
pub proof fn ignores_what_follows(opening: Reading, one: [Status?], other: [Status?], moment: Int) {
  require 0 <= moment <= min(one.size, other.size)
  require every minute in 0..moment { one[minute] == other[minute] }
  claim readings(opening, one)[moment] == readings(opening, other)[moment]
  decreases moment

  if moment > 0 { ignores_what_follows(opening, one, other, moment - 1) }
}
