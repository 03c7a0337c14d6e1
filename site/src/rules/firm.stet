// The firm's limits, and what was on its clocks when the week began.
import json { Json }
import ./clocks { DutyClock, Reading, Rule }
import ./receipts { Leeway }

// The minutes of other work that a shift begins with. Zero means that there's no inspection.
pub type InspectionLength = Int where 0 <= it <= 60

pub data Limits {
  breaks: Rule,
  daily: Rule,
  weekly: Rule,
  leeway: Leeway,
  inspection: InspectionLength = 0,
}

pub Limits is Json { omits_defaults = true }

pub const usual_limits = Limits {
  breaks: Rule { limit: 8 * 60, reset: 30 },
  daily: Rule { limit: 11 * 60, reset: 10 * 60 },
  weekly: Rule { limit: 60 * 60, reset: 34 * 60 },
  leeway: 5,
}

pub fn Limits.rule(self, clock: DutyClock) -> Rule {
  match clock {
    :breaks => @breaks
    :daily => @daily
    :weekly => @weekly
  }
}

// This is over a year without a full rest, so no real clock reaches it.
pub const max_carried = 10_000 * 60

pub type CarriedTime = Int where 0 <= it <= max_carried

// The minutes on each clock at the week's first midnight, and how long the driver had been resting.
pub data Carried is Json {
  breaks: CarriedTime = 0,
  daily: CarriedTime = 0,
  weekly: CarriedTime = 0,
  rested: CarriedTime = 0,
}

pub fn Carried.used(self, clock: DutyClock) -> CarriedTime {
  match clock {
    :breaks => @breaks
    :daily => @daily
    :weekly => @weekly
  }
}

pub fn opening_reading(clock: DutyClock, limits: Limits, carried: Carried) -> Reading {
  // The fields are named here, so that a slip in `rule` or `used` can't get into the claim too.
  spec own = match clock {
    :breaks => (limits.breaks, carried.breaks)
    :daily => (limits.daily, carried.daily)
    :weekly => (limits.weekly, carried.weekly)
  }

  claim result.clock == clock and result.rule == own.0
  claim result.rested == carried.rested
  claim result.used == if carried.rested < result.rule.reset { own.1 } else { 0 }

  rule = limits.rule(clock)
  is_reset = carried.rested >= rule.reset
  Reading {
    clock,
    rule,
    rested: carried.rested,
    used: if is_reset { 0 } else { carried.used(clock) },
  }
}

test "rest before the week resets just the clocks that it was long enough for" {
  carried = Carried { breaks: 100, daily: 200, weekly: 300, rested: 599 }
  used = DutyClock.all.map(clock => opening_reading(clock, usual_limits, carried).used)
  expect used == [0, 200, 300]
}
