// The periods that a driver remembers, and what they add up to for each minute of the week.
import json { Json }
import ./week { Span, Status, week_minutes }

pub data Period is Json { status: Status, span: Span, note: Text = "" }

// Whether any of the periods gives this minute this status.
pub spec fn says(periods: [Period], minute: Int, status: Status) -> Bool {
  any period in periods { period.status == status and period.span.has(minute) }
}

// Whether the periods give this minute this status, and no other.
pub spec fn says_only(periods: [Period], minute: Int, status: Status) -> Bool {
  every other: Status { says(periods, minute, other) == (other == status) }
}

// The statuses that have been entered for one minute. With none it's a gap, and with several it's
// a clash.
pub data Cover { rest: Bool = false, driving: Bool = false, work: Bool = false }

pub fn Cover.has(self, status: Status) -> Bool {
  match status {
    :rest => @rest
    :driving => @driving
    :work => @work
  }
}

fn Cover.plus(self, status: Status) -> Cover {
  match status {
    :rest => Cover { ..self, rest: true }
    :driving => Cover { ..self, driving: true }
    :work => Cover { ..self, work: true }
  }
}

// The minute's status, if it has exactly one.
pub fn Cover.status(self) -> Status? {
  match (@rest, @driving, @work) {
    (true, false, false) => :rest
    (false, true, false) => :driving
    (false, false, true) => :work
    else => none
  }
}

// What has been entered for each minute of the week. The order of the periods makes no difference.
pub fn cover_week(periods: [Period]) -> List<Cover> {
  claim result.size == week_minutes
  claim every minute in 0..week_minutes {
    every status: Status { result[minute].has(status) == says(periods, minute, status) }
  }

  var covers = List.filled(week_minutes, Cover {})
  for period in periods {
    for minute in period.span.from..period.span.until {
      covers[minute] = covers[minute].plus(period.status)
    }
  }

  covers
}

// The status of each minute of the week, which is none in a gap or a clash.
pub fn timeline(periods: [Period]) -> List<Status?> {
  claim result.size == week_minutes
  claim every minute in 0..week_minutes {
    every status: Status {
      (result[minute] == status) == says_only(periods, minute, status)
    }
  }

  cover_week(periods).map(cover => cover.status())
}

// Periods that start at `end` or later make no difference to any minute before it.
pub proof fn ignores_later_periods(periods: [Period], end: Int) {
  require end <= week_minutes

  spec earlier = periods.filter(period => period.span.from < end)
  claim every minute in 0..end { timeline(earlier)[minute] == timeline(periods)[minute] }

  prove every minute in 0..end {
    every status: Status {
      says(earlier, minute, status) == says(periods, minute, status)
    }
  }
}

// Where the latest period ends, or 0 if there are none.
pub fn latest_end(periods: [Period]) -> Int {
  claim 0 <= result <= week_minutes
  claim every period in periods { period.span.until <= result }
  claim if periods.is_empty() {
    result == 0
  } else {
    any period in periods { period.span.until == result }
  }

  periods.map(period => period.span.until).max() else 0
}

// The parts of a period that come before and after a span.
fn Period.outside(self, span: Span) -> List<Period> {
  claim every minute in 0..week_minutes {
    every status: Status {
      says(result, minute, status)
        == (status == @status and @span.has(minute) and not span.has(minute))
    }
  }

  var parts = List<Period>()
  if @span.from < span.from {
    parts.push(Period { ..self, span: Span { ..@span, until: min(@span.until, span.from) } })
  }

  if @span.until > span.until {
    parts.push(Period { ..self, span: Span { ..@span, from: max(@span.from, span.until) } })
  }

  parts
}

// Puts a period in place of whatever had been entered for its time, as a correction does.
pub fn overwrite(periods: [Period], correction: Period) -> List<Period> {
  claim every minute in 0..week_minutes {
    every status: Status {
      says(result, minute, status)
        == if correction.span.has(minute) {
          status == correction.status
        } else {
          says(periods, minute, status)
        }
    }
  }

  var kept = periods.flat_map(period => period.outside(correction.span))
  kept.push(correction)
  kept
}

// Settles a clash by taking its time away from the periods that have any other status.
pub fn keep_only(periods: [Period], kept: Status, span: Span) -> List<Period> {
  claim every minute in 0..week_minutes {
    every status: Status {
      says(result, minute, status)
        == (says(periods, minute, status) and (status == kept or not span.has(minute)))
    }
  }

  periods.flat_map(period => if period.status == kept { [period] } else { period.outside(span) })
}
