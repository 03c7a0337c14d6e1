// One clock's week: its readings, its resets, its overruns and the rests that fell short.
import ./clocks {
  DutyClock, Reading, Rule, has_full_rest, is_rest_so_far, overrun_minutes, readings,
}
import ./runs { Run, runs }
import ./week { Span, Status, week_minutes }

// `reset_at` is when the clock next went back to zero, if that was within the week.
pub data Overrun { clock: DutyClock, span: Span, reset_at: Int? }

// A rest that came close to resetting a clock, and that a driver might think had done so.
pub data ShortRest { span: Span, length: Int, short_by: Int }

// One clock's week. `used` has what was on it at the start of each minute, and then at the end.
// The log may end before the week does.
pub data ClockWeek {
  key clock: DutyClock,
  rule: Rule,
  used: List<Int>,
  at_log_end: Reading,
  resets: List<Int>,
  overruns: List<Overrun>,
  short_rests: List<ShortRest>,
}

// Whether one of the overruns puts this minute over this clock's limit.
pub spec fn shows_overrun(overruns: [Overrun], clock: DutyClock, minute: Int) -> Bool {
  any overrun in overruns { overrun.clock == clock and overrun.span.has(minute) }
}

// Whether this is the week of a clock that opens with this reading, in a log that stops at `end`.
pub spec fn is_week_of(week: ClockWeek, opening: Reading, statuses: [Status?], end: Int) -> Bool {
  week.clock == opening.clock
    and week.rule == opening.rule
    and week.used == readings(opening, statuses).map(reading => reading.used)
    and week.at_log_end == readings(opening, statuses)[end]
    and are_resets(week.resets, opening, statuses)
    and (every overrun in week.overruns {
      is_next_reset(overrun.reset_at, overrun.span.from, opening, statuses)
    })
    and (every i in 1..week.overruns.size {
      week.overruns[i - 1].span.until < week.overruns[i].span.from
    })
    and every rest in week.short_rests { fell_short(rest, opening, statuses) }
}

spec fn is_ascending(moments: [Int]) -> Bool {
  every later in 0..moments.size {
    every earlier in 0..later { moments[earlier] < moments[later] }
  }
}

// Whether these are just the moments at which a full rest took time off the clock.
spec fn are_resets(resets: [Int], opening: Reading, statuses: [Status?]) -> Bool {
  is_ascending(resets)
    and (every moment in resets { 1 <= moment <= week_minutes })
    and every moment in 1..=week_minutes {
      resets.has(moment)
        == (has_full_rest(opening, statuses, moment)
          and readings(opening, statuses)[moment - 1].used > 0)
    }
}

// Whether `reset_at` is when the first full rest after `from` is complete, or none if there's none.
spec fn is_next_reset(reset_at: Int?, from: Int, opening: Reading, statuses: [Status?]) -> Bool {
  (every moment in from + 1..=week_minutes {
    if has_full_rest(opening, statuses, moment) { reset_at is some(at) and at <= moment }
  })
    and if reset_at is some(at) {
      from < at <= week_minutes and has_full_rest(opening, statuses, at)
    }
}

// Whether this was a rest that ended without resetting the clock.
spec fn fell_short(rest: ShortRest, opening: Reading, statuses: [Status?]) -> Bool {
  (every minute in rest.span.from..rest.span.until { statuses[minute] == :rest })
    and rest.span.until < week_minutes
    and statuses[rest.span.until] != :rest
    and is_rest_so_far(opening, statuses, rest.span.until, rest.length)
    and rest.short_by == opening.rule.reset - rest.length
    and rest.short_by > 0
}

pub fn run_clock(opening: Reading, statuses: [Status?], end: Int) -> ClockWeek {
  require statuses.size == week_minutes and 0 <= end <= week_minutes
  claim is_week_of(result, opening, statuses, end)
  claim every clock: DutyClock {
    every minute in 0..week_minutes {
      shows_overrun(result.overruns, clock, minute)
        == (clock == opening.clock and overrun_minutes(opening, statuses)[minute])
    }
  }

  all = readings(opening, statuses)
  used = all.map(reading => reading.used)
  resets = find_resets(used)
  overruns = find_overruns(opening, statuses, resets)
  short_rests = runs(statuses).filter_map(run => as_short_rest(run, all[run.until], end))
  ClockWeek {
    clock: opening.clock,
    rule: opening.rule,
    used,
    at_log_end: all[end],
    resets,
    overruns,
    short_rests,
  }
}

// The overruns that are listed hold every minute that went over the limit, and no other.
fn find_overruns(opening: Reading, statuses: [Status?], resets: [Int]) -> List<Overrun> {
  require statuses.size == week_minutes
  proved require are_resets(resets, opening, statuses)
  claim every overrun in result { overrun.clock == opening.clock }
  claim every overrun in result {
    is_next_reset(overrun.reset_at, overrun.span.from, opening, statuses)
  }

  claim every i in 1..result.size { result[i - 1].span.until < result[i].span.from }
  claim every minute in 0..week_minutes {
    overrun_minutes(opening, statuses)[minute] == any overrun in result { overrun.span.has(minute) }
  }

  spans = find_spans(overrun_minutes(opening, statuses))
  prove every span in spans {
    is_next_reset(next_reset(resets, span.from), span.from, opening, statuses)
  } by {
    prove span.has(span.from)
    comes_next(opening, statuses, resets, span.from)
  }

  spans.map(span => Overrun { clock: opening.clock, span, reset_at: next_reset(resets, span.from) })
}

// While there's time on a clock, its next full rest is its next reset.
proof fn comes_next(opening: Reading, statuses: [Status?], resets: [Int], from: Int) {
  require statuses.size == week_minutes and are_resets(resets, opening, statuses)
  require 0 <= from < week_minutes and readings(opening, statuses)[from].used > 0
  claim is_next_reset(next_reset(resets, from), from, opening, statuses)
}

fn next_reset(resets: [Int], after: Int) -> Int? {
  proved require is_ascending(resets)
  claim if result is some(at) { resets.has(at) and at > after }
  claim every moment in resets {
    if moment > after { result is some(at) and at <= moment }
  }

  resets.first_where(moment => moment > after)
}

// The marked minutes, as spans that are in order and don't touch.
fn find_spans(marks: [Bool]) -> List<Span> {
  require marks.size == week_minutes
  claim every minute in 0..week_minutes {
    marks[minute] == any span in result { span.has(minute) }
  }

  claim every i in 1..result.size { result[i - 1].until < result[i].from }

  all = runs(marks)
  var spans = List<Span>()
  for at, run in all {
    spec done = if at == 0 { 0 } else { all[at - 1].until }

    invariant every span in spans {
      span.until < done or (span.until == done and all[at - 1].value)
    }

    invariant every minute in 0..done {
      marks[minute] == any span in spans { span.has(minute) }
    }

    if run.value { spans.push(Span { from: run.from, until: run.until }) }
  }

  spans
}

fn find_resets(used: [Int]) -> List<Int> {
  claim is_ascending(result)
  claim every moment in result { 1 <= moment < used.size }
  claim every moment in 1..used.size {
    result.has(moment) == (used[moment] == 0 and used[moment - 1] != 0)
  }

  var resets = List<Int>()
  for moment in 1..used.size {
    if used[moment] == 0 and used[moment - 1] != 0 { resets.push(moment) }
  }

  resets
}

// A rest counts as close from three quarters of the required length. One that's still going on at
// the end of the log hasn't fallen short yet.
fn as_short_rest(run: Run<Status?>, at_end: Reading, log_end: Int) -> ShortRest? {
  is_close = at_end.used > 0 and at_end.rested * 4 >= at_end.rule.reset * 3
  if run.value != :rest or run.until >= log_end or not is_close { return none }
  ShortRest {
    span: Span { from: run.from, until: run.until },
    length: at_end.rested,
    short_by: at_end.rule.reset - at_end.rested,
  }
}
