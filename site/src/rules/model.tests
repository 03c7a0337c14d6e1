// Compares the review of whole weeks with a plain model, which goes a shift at a time and not a
// minute at a time. It shares no code with the clocks.
import random
import ./clock_week { Overrun }
import ./clocks { DutyClock, Rule }
import ./duty_log { Account }
import ./firm { Carried, Limits }
import ./helpers { account, period, with_inspection }
import ./inspection { Inspection }
import ./next_week { next_week }
import ./periods { Period }
import ./resume { Resume }
import ./review { review }
import ./week { Span, Status, week_minutes }

// The lengths lie on either side of each limit and each required rest.
const lengths = [1, 29, 30, 31, 180, 269, 270, 271, 599, 600, 601, 2039, 2040]

const strict = Limits {
  breaks: Rule { limit: 270, reset: 30 },
  daily: Rule { limit: 600, reset: 600 },
  weekly: Rule { limit: 2400, reset: 2040 },
  leeway: 0,
}

// Shifts that cover the week in order. No two neighbors have the same status.
fn shifts(seed: u64) -> List<Period> {
  var rng = random.new(seed), found = List<Period>(), from = 0, status = rng.below(3)
  while from < week_minutes {
    until = min(from + lengths[rng.below(lengths.size)], week_minutes)
    found.push(period(Status.all[status], from, until))
    (from, status) = (until, (status + 1 + rng.below(2)) % 3)
  }

  found
}

// A whole week, entered backward, with some time carried in.
pub fn generated_week(seed: Int) -> Account {
  carried = Carried {
    breaks: seed,
    daily: seed * 3,
    weekly: seed * 13,
    rested: lengths[seed % 13] - 1,
  }

  Account { ..account(shifts(u64(seed)).reversed()), limits: strict, carried }
}

// The same week as far as the end of one of its shifts.
pub fn generated_week_so_far(seed: Int) -> Account {
  week = generated_week(seed)
  Account { ..week, periods: week.periods[1 + seed % (week.periods.size - 1)..] }
}

data Tally { used: Int, rested: Int, overruns: List<Overrun> = [], resets: List<Int> = [] }

fn tally(week: [Period], clock: DutyClock, rule: Rule, used: Int, rested: Int) -> Tally {
  var sum = Tally { used: if rested < rule.reset { used } else { 0 }, rested }
  for shift in week {
    (from, until) = (shift.span.from, shift.span.until)
    sum.rested = if shift.status == :rest { sum.rested + until - from } else { 0 }
    if sum.rested >= rule.reset and sum.used > 0 {
      moment = until - (sum.rested - rule.reset)
      sum.used = 0
      sum.resets.push(moment)
      for edit overrun in sum.overruns { overrun.reset_at = overrun.reset_at else moment }
    }

    if shift.status == :driving or (shift.status == :work and clock == :weekly) {
      sum.used += until - from
      var over_from = max(from, until - (sum.used - rule.limit))
      if over_from >= until { continue }

      // An overrun that goes on from one shift into the next is a single one.
      if sum.overruns.last()?.span.until == over_from {
        over_from = (sum.overruns.pop() else panic("it's there")).span.from
      }

      sum.overruns.push(Overrun { clock, span: Span { from: over_from, until }, reset_at: none })
    }
  }

  sum
}

// Tries each wait in turn, until one leaves some driving on every clock after some other work. The
// weekly clock, which counts that work, comes last.
fn first_chance(ends: [(Rule, Tally)], work: Int = 0) -> Resume {
  for wait in 0..=week_minutes {
    var left = ends.map(((rule, end)) => {
      if end.rested + wait >= rule.reset { rule.limit } else { rule.limit - end.used }
    })

    left[2] -= work
    if left.min() is some(driving) and driving > 0 { return Resume { wait, driving } }
  }

  panic("a week's rest resets every clock")
}

pub data Expected {
  overruns: List<Overrun>,
  resets: List<List<Int>>,
  resume: Resume,
  inspection: Inspection,
  carried: Carried,
}

// What a generated week should come to.
pub fn expected(entered: Account) -> Expected {
  (week, limits, carried) = (entered.periods.reversed(), entered.limits, entered.carried)
  breaks = tally(week, :breaks, limits.breaks, carried.breaks, carried.rested)
  daily = tally(week, :daily, limits.daily, carried.daily, carried.rested)
  weekly = tally(week, :weekly, limits.weekly, carried.weekly, carried.rested)
  ends = [(limits.breaks, breaks), (limits.daily, daily), (limits.weekly, weekly)]
  resume = first_chance(ends)
  is_due = limits.inspection > 0 and daily.rested + resume.wait >= limits.daily.reset
  Expected {
    overruns: (breaks.overruns + daily.overruns + weekly.overruns).sorted_by(it => it.span.from),
    resets: [breaks.resets, daily.resets, weekly.resets],
    resume,
    inspection: if is_due { :due(first_chance(ends, work: limits.inspection)) } else { :not_due },
    carried: Carried {
      breaks: breaks.used,
      daily: daily.used,
      weekly: weekly.used,
      rested: weekly.rested,
    },
  }
}

test "overruns, resets, the time to resume and the time carried on agree with the model" {
  set_time_limit(120s)
  for seed in 0..200 {
    entered = generated_week(seed)
    (found, wanted) = (review(entered), expected(entered))
    expect found.overruns == wanted.overruns
    expect found.clocks.map(week => week.resets) == wanted.resets
    expect found.resume == wanted.resume
    expect next_week(entered)?.carried == wanted.carried
  }
}

test "a week so far agrees with the model too" {
  set_time_limit(120s)
  for seed in 0..200 {
    entered = generated_week_so_far(seed)
    (found, wanted) = (review(entered), expected(entered))
    expect found.overruns == wanted.overruns
    expect found.clocks.map(week => week.resets) == wanted.resets
    expect found.resume == wanted.resume
  }
}

test "an inspection agrees with the model, and changes nothing else" {
  set_time_limit(120s)
  var seen = Set<Text>()
  for seed in 0..200 {
    var plain = if seed % 5 == 0 { generated_week(seed) } else { generated_week_so_far(seed) }

    // Half of them end close to the weekly limit, which few would by chance.
    if seed % 2 == 1 {
      plain.limits.weekly.limit =
        (expected(plain).carried.weekly + seed % 70).clamp(61, week_minutes)
    }

    entered = with_inspection(plain, length: 60 - seed % 3 * 29)
    (found, wanted) = (review(entered), expected(entered))
    expect found == review(plain)
    expect found.inspection(entered.limits.inspection) == wanted.inspection
    seen.add(match wanted.inspection {
      :due(shift) if shift.wait > wanted.resume.wait => "put off"
      :due(shift) if shift.driving < wanted.resume.driving => "shortened"
      :due(_) => "due"
      else => "not due"
    })
  }

  expect seen.size == 4
}
