// The week that a log covers, counted in minutes from midnight on its first day.
import json { Json }

pub const day_minutes = 24 * 60
pub const week_days = 7
pub const week_minutes = week_days * day_minutes

pub type Minute = Int where 0 <= it < week_minutes

// A span includes the minute `from` and stops short of `until`, so two that meet don't overlap.
pub data Span is Json { from: Int, until: Int } where 0 <= from < until <= week_minutes

pub fn Span.has(self, minute: Int) -> Bool {
  claim result == (minute >= @from and minute < @until)

  @from <= minute < @until
}

pub fn Span.length(self) -> Int { @until - @from }

pub table Status | label: Str {
  rest           | "Rest"
  driving        | "Driving"
  work           | "Other work"
}

Status is Json
