// The firm's limits and the time carried in, as they're typed into their forms.
import ./clocks { Allowance, Rule }
import ./drafts { Mistake }
import ./firm { Carried, CarriedTime, InspectionLength, Limits }
import ./receipts { Leeway }
import ./words { length_text, read_length }

fn read_minutes(typed: Str, what: Str) -> Int {
  read_length(typed)
    else fail Mistake { message: "Give {what} with its unit, such as 8h, 30m or 4h 30m." }
}

fn read_allowance(typed: Str, what: Str) -> Allowance {
  Allowance.of(read_minutes(typed, what))
    else fail Mistake { message: "Make {what} from a minute to a week long." }
}

fn read_carried(typed: Str, what: Str) -> CarriedTime {
  if typed.is_blank() { return 0 }
  CarriedTime.of(read_minutes(typed, what))
    else fail Mistake { message: "That's too long for {what}." }
}

fn read_inspection(typed: Str) -> InspectionLength? { InspectionLength.of(try read_length(typed)) }

pub data RuleDraft { limit: Text, reset: Text }

fn RuleDraft.of(rule: Rule) -> RuleDraft {
  RuleDraft { limit: length_text(rule.limit), reset: length_text(rule.reset) }
}

fn RuleDraft.read(self, clock: Str) -> Rule {
  limit = read_allowance(@limit, "the {clock} clock's limit")
  Rule { limit, reset: read_allowance(@reset, "the {clock} clock's rest") }
}

pub data LimitsDraft {
  breaks: RuleDraft,
  daily: RuleDraft,
  weekly: RuleDraft,
  leeway: Text,
  inspection: Text,
}

pub fn LimitsDraft.of(limits: Limits) -> LimitsDraft {
  LimitsDraft {
    breaks: RuleDraft.of(limits.breaks),
    daily: RuleDraft.of(limits.daily),
    weekly: RuleDraft.of(limits.weekly),
    leeway: "{limits.leeway}m",
    inspection: if limits.inspection == 0 { "0m" } else { length_text(limits.inspection) },
  }
}

pub fn LimitsDraft.read(self) -> Limits {
  (breaks, daily, weekly) = (@breaks.read("break"), @daily.read("daily"), @weekly.read("weekly"))
  leeway = Leeway.of(read_minutes(@leeway, "the leeway"))
    else fail Mistake { message: "The leeway can be an hour at most." }
  inspection = read_inspection(@inspection)
    else fail Mistake { message: "Give the inspection as a length from 0m to 1h, such as 15m." }
  Limits { breaks, daily, weekly, leeway, inspection }
}

pub data CarriedDraft { breaks: Text, daily: Text, weekly: Text, rested: Text }

pub fn CarriedDraft.of(carried: Carried) -> CarriedDraft {
  CarriedDraft {
    breaks: length_text(carried.breaks),
    daily: length_text(carried.daily),
    weekly: length_text(carried.weekly),
    rested: length_text(carried.rested),
  }
}

pub fn CarriedDraft.read(self) -> Carried {
  Carried {
    breaks: read_carried(@breaks, "the break clock's time"),
    daily: read_carried(@daily, "the daily clock's time"),
    weekly: read_carried(@weekly, "the weekly clock's time"),
    rested: read_carried(@rested, "the rest"),
  }
}

test "opening a form and saving it changes nothing" (limits: Limits, carried: Carried) {
  expect LimitsDraft.of(limits).read() == limits
  expect CarriedDraft.of(carried).read() == carried
}
