// Turns a drag along one of the grid's lanes into a period.
import ./periods { Period }
import ./week { Span, Status, day_minutes }

const step = 15

// The lane at a fraction of the way down a day's grid.
pub fn lane_at(fraction: F64) -> Status {
  Status.all[(fraction * 3.0).floor().to_int_clamped(0, 2)]
}

// The minute of the week at a fraction of the way across a day. It stops at that day's midnights.
pub fn minute_at(day: Int, fraction: F64) -> Int {
  day * day_minutes + (fraction * F64(day_minutes)).round().to_int_clamped(0, day_minutes)
}

// Rounds to a quarter of an hour, unless a period begins or ends close by. Meeting that exactly
// leaves no sliver to account for.
fn snap(minute: Int, periods: [Period]) -> Int {
  rounded = (minute + step / 2) / step * step
  if minute % day_minutes == 0 { return minute }
  edges = periods.flat_map(period => [period.span.from, period.span.until])
  nearest = edges.min_by(edge => (edge - minute).abs()) else return rounded
  if (nearest - minute).abs() <= step / 2 { nearest } else { rounded }
}

// A stroke can go in either direction. `anchor` is where it began, and `tip` is where it has got
// to.
pub data Stroke { status: Status, anchor: Int, tip: Int }

pub fn Stroke.period(self, periods: [Period]) -> Period? {
  (a, b) = (snap(@anchor, periods), snap(@tip, periods))
  if a == b { return none }
  Period { status: @status, span: Span { from: min(a, b), until: max(a, b) } }
}

// The period that a click means, which is the one in its lane if there's a choice.
pub fn period_at(periods: [Period], minute: Int, lane: Status) -> Period? {
  there = periods.filter(period => period.span.has(minute))
  there.last_where(period => period.status == lane) else there.last()
}
