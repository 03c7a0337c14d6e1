// When driving may resume, and for how long, if the driver rests until then.
import ./clocks { Reading, overrun_minutes, readings }
import ./week { Status }

// How much more rest a clock needs before it allows another minute.
pub fn rest_needed(reading: Reading) -> Int {
  if reading.used < reading.rule.limit { 0 } else { reading.rule.reset - reading.rested }
}

// How many minutes a clock allows after `wait` more minutes of rest.
pub fn allowed_after(reading: Reading, wait: Int) -> Int {
  if wait >= reading.rule.reset - reading.rested { return reading.rule.limit }
  max(0, reading.rule.limit - reading.used)
}

// A clock's time left, and how much more rest would reset it, unless there's nothing on it.
pub data Outlook { left: Int, reset_after: Int? }

pub fn outlook(reading: Reading) -> Outlook {
  Outlook {
    left: allowed_after(reading, 0),
    reset_after: if reading.used == 0 { none } else { reading.rule.reset - reading.rested },
  }
}

// After `wait` minutes of rest, the driver may drive for `driving` minutes without stopping.
pub data Resume { wait: Int, driving: Int }

pub fn resume(clocks: [Reading]) -> Resume {
  require not clocks.is_empty()
  claim every reading in clocks { result.wait >= rest_needed(reading) }
  claim any reading in clocks { result.wait == rest_needed(reading) }
  claim every reading in clocks { result.driving <= allowed_after(reading, result.wait) }
  claim any reading in clocks { result.driving == allowed_after(reading, result.wait) }
  claim result.wait >= 0 and result.driving >= 1

  wait = clocks.map(rest_needed).max() else panic("there are no clocks")
  driving = clocks.map(reading => allowed_after(reading, wait)).min()
  Resume { wait, driving: driving else panic("there are no clocks") }
}

// Whether the minutes from `from` up to `until` are rest before `resume_at`, then other work for as
// long as any inspection takes, and driving after that.
pub spec fn resumes_at(
  statuses: [Status?],
  from: Int,
  resume_at: Int,
  until: Int,
  inspection: Int,
) -> Bool {
  inspection >= 0 and 0 <= from <= until <= statuses.size and every minute in from..until {
    on_duty = if minute < resume_at + inspection { Status.work } else { Status.driving }
    statuses[minute] == if minute < resume_at { Status.rest } else { on_duty }
  }
}

// When a clock's time would run out, going by its reading at `moment`.
pub spec fn runs_out_at(reading: Reading, moment: Int, resume_at: Int, inspection: Int) -> Int {
  start = max(moment, resume_at)
  is_reset = reading.rested + start - moment >= reading.rule.reset
  counts_from = if reading.clock == :weekly { start } else { max(moment, resume_at + inspection) }
  counts_from + reading.rule.limit - if is_reset { 0 } else { reading.used }
}

// That time stays the same while the driver rests and then drives as planned.
pub proof fn stays_on_course(
  opening: Reading,
  statuses: [Status?],
  from: Int,
  resume_at: Int,
  moment: Int,
  inspection: Int,
) {
  require resumes_at(statuses, from, resume_at, moment, inspection)

  spec all = readings(opening, statuses)
  claim runs_out_at(all[moment], moment, resume_at, inspection)
    == runs_out_at(all[from], from, resume_at, inspection)

  decreases moment - from

  if from < moment {
    stays_on_course(opening, statuses, from, resume_at, moment - 1, inspection)
  }
}

// So there's no overrun before then, however many weeks off that is.
pub proof fn is_clear_on_course(
  opening: Reading,
  statuses: [Status?],
  from: Int,
  resume_at: Int,
  minute: Int,
  inspection: Int,
) {
  require from <= minute and resumes_at(statuses, from, resume_at, minute + 1, inspection)
  require minute < runs_out_at(readings(opening, statuses)[from], from, resume_at, inspection)
  claim not overrun_minutes(opening, statuses)[minute]

  stays_on_course(opening, statuses, from, resume_at, minute, inspection)
}

// Whatever the driver does, the rest that a clock needs goes down no faster than time passes.
pub proof fn has_no_shortcut(opening: Reading, statuses: [Status?], from: Int, moment: Int) {
  require 0 <= from <= moment <= statuses.size

  spec all = readings(opening, statuses)
  claim moment + rest_needed(all[moment]) >= from + rest_needed(all[from])

  decreases moment - from

  if from < moment { has_no_shortcut(opening, statuses, from, moment - 1) }
}

// So any driving before that much time has passed overruns the clock.
pub proof fn driving_sooner_overruns(
  opening: Reading,
  statuses: [Status?],
  from: Int,
  minute: Int,
) {
  require 0 <= from <= minute < statuses.size and statuses[minute] == :driving
  require minute < from + rest_needed(readings(opening, statuses)[from])
  claim overrun_minutes(opening, statuses)[minute]

  has_no_shortcut(opening, statuses, from, minute)
}

// A driver who goes straight on overruns a clock just when its time left has gone.
pub proof fn time_left_is_exact(reading: Reading, later: [Status?], minute: Int) {
  require minute >= 0 and resumes_at(later, 0, 0, minute + 1, inspection: 0)
  claim outlook(reading).left >= 0
  claim overrun_minutes(reading, later)[minute] == (minute >= outlook(reading).left)

  stays_on_course(reading, later, 0, 0, minute, inspection: 0)
}

// For one who rests, a clock is empty from the time that's given for its reset, and no sooner.
pub proof fn reset_is_exact(reading: Reading, later: [Status?], wait: Int) {
  require resumes_at(later, 0, wait, wait, inspection: 0)
  claim (outlook(reading).reset_after is none) == (reading.used == 0)
  claim (readings(reading, later)[wait].used == 0)
    == (wait >= (outlook(reading).reset_after else 0))
}
