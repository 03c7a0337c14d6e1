// Compares the review of whole weeks with a plain model, which goes a shift at a time and not a
// minute at a time. It shares no code with the clocks.
import random
import ./clocks { DutyClock, Rule }
import ./duty_log { Account }
import ./firm { Carried, Limits }
import ./helpers { account, period }
import ./periods { Period }
import ./resume { Resume }
import ./review { review }
import ./week { Status, week_minutes }

// The lengths lie on either side of each limit and each required rest.
const lengths = [1, 29, 30, 31, 180, 269, 270, 271, 599, 600, 601, 2039, 2040]

const strict = Limits {
  breaks: Rule { limit: 270, reset: 30 },
  daily: Rule { limit: 600, reset: 600 },
  weekly: Rule { limit: 2400, reset: 2040 },
  leeway: 0,
}

// Shifts that cover the week in order. No two neighbors have the same status.
fn shifts(seed: u64) -> List<Period> {
  var rng = random.new(seed), found = List<Period>(), from = 0, status = rng.below(3)
  while from < week_minutes {
    until = min(from + lengths[rng.below(lengths.size)], week_minutes)
    found.push(period(Status.all[status], from, until))
    (from, status) = (until, (status + 1 + rng.below(2)) % 3)
  }

  found
}

data Tally { used: Int, minutes_over: Int = 0, rested: Int }

fn tally(week: [Period], rule: Rule, counts_work: Bool, used: Int, rested: Int) -> Tally {
  var sum = Tally { used: if rested < rule.reset { used } else { 0 }, rested }
  for shift in week {
    length = shift.span.until - shift.span.from
    sum.rested = if shift.status == :rest { sum.rested + length } else { 0 }
    if sum.rested >= rule.reset { sum.used = 0 }
    if shift.status == :driving or (shift.status == :work and counts_work) {
      sum.used += length
      sum.minutes_over += (sum.used - rule.limit).clamp(0, length)
    }
  }

  sum
}

// Tries each wait in turn, until one leaves some driving on every clock.
fn first_chance(ends: [(Rule, Tally)]) -> Resume {
  for wait in 0..=week_minutes {
    left = ends.map(((rule, end)) => {
      if end.rested + wait >= rule.reset { rule.limit } else { rule.limit - end.used }
    })

    if left.min() is some(driving) and driving > 0 { return Resume { wait, driving } }
  }

  panic("a week's rest resets every clock")
}

test "overruns and the time to resume agree with the model" {
  set_time_limit(120s)
  for seed in 0..200 {
    week = shifts(u64(seed))
    carried = Carried {
      breaks: seed,
      daily: seed * 3,
      weekly: seed * 13,
      rested: lengths[seed % 13] - 1,
    }

    found = review(Account { ..account(week.reversed()), limits: strict, carried })
    ends = [
      (strict.breaks, tally(week, strict.breaks, false, carried.breaks, carried.rested)),
      (strict.daily, tally(week, strict.daily, false, carried.daily, carried.rested)),
      (strict.weekly, tally(week, strict.weekly, true, carried.weekly, carried.rested)),
    ]

    for i, clock in DutyClock.all {
      overruns = found.overruns.filter(overrun => overrun.clock == clock)
      expect overruns.sum(overrun => overrun.span.length()) == ends[i].1.minutes_over
    }

    expect found.resume == first_chance(ends)
  }
}
