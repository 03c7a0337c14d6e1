// Where things go on the page's drawings, each of which is as wide as it has minutes.
import ./runs { runs }
import ./week { Span, Status, day_minutes, week_minutes }

// The part of a span that falls on one day, in minutes from that day's midnight.
pub fn part_on(span: Span, day: Int) -> Span? {
  midnight = day * day_minutes
  from = max(span.from - midnight, 0)
  until = min(span.until - midnight, day_minutes)
  if from < until { Span { from, until } } else { none }
}

pub fn percent_of_day(minutes: Int) -> F64 { F64(minutes) * 100.0 / F64(day_minutes) }

pub fn percent_of_week(minutes: Int) -> F64 { F64(minutes) * 100.0 / F64(week_minutes) }

// A lane is two units high, so its middle is a whole number.
fn lane_middle(status: Status) -> Int { Int(status) * 2 + 1 }

// The stepped line of a paper log, as an SVG path. The pen is lifted over gaps and clashes.
pub fn duty_line(statuses: [Status?]) -> Text {
  var path = "", is_pen_down = false
  for run in runs(statuses) {
    if run.value is some(status) {
      y = lane_middle(status)
      path.add(if is_pen_down { "V{y}H{run.until}" } else { "M{run.from} {y}H{run.until}" })
    }

    is_pen_down = run.value is not none
  }

  path
}

// The area between `floor` and a clock's readings above it, as an SVG path in which up is negative.
// It has a point only where the slope changes.
pub fn clock_area(used: [Int], floor: Int) -> Text {
  heights = used.map(minutes => max(minutes, floor))
  last = heights.size - 1
  var path = "M0 {-floor}"
  for at, height in heights {
    is_corner = at == 0 or at == last or height - heights[at - 1] != heights[at + 1] - height
    if is_corner { path.add("L{at} {-height}") }
  }

  path + "V{-floor}Z"
}

expect clock_area([0, 1, 2, 3, 3, 0], 0) == "M0 0L0 0L3 -3L4 -3L5 0V0Z"
expect clock_area([0, 1, 2, 3, 3, 0], 2) == "M0 -2L0 -2L2 -2L3 -3L4 -3L5 -2V-2Z"
expect part_on(Span { from: 1400, until: 1500 }, 1) == Span { from: 0, until: 60 }
expect part_on(Span { from: 1400, until: 1440 }, 1) is none

expect duty_line([some(:rest), some(:rest), some(:work), none, some(:driving)])
  == "M0 1H2V5H3M4 3H5"
