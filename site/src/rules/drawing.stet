// Where things go on a day's grid, which is as wide as the day has minutes and has a lane for each
// status.
import ./runs { runs }
import ./week { Span, Status, day_minutes }

// The part of a span that falls on one day, in minutes from that day's midnight.
pub fn part_on(span: Span, day: Int) -> Span? {
  midnight = day * day_minutes
  from = max(span.from - midnight, 0)
  until = min(span.until - midnight, day_minutes)
  if from < until { Span { from, until } } else { none }
}

pub fn percent_of_day(minutes: Int) -> F64 { F64(minutes) * 100.0 / F64(day_minutes) }

// A lane is two units high, so its middle is a whole number.
fn lane_middle(status: Status) -> Int { Int(status) * 2 + 1 }

// The stepped line of a paper log, as an SVG path. The pen is lifted over gaps and clashes.
pub fn duty_line(statuses: [Status?]) -> Text {
  var path = "", is_pen_down = false
  for run in runs(statuses) {
    if run.value is some(status) {
      y = lane_middle(status)
      path.add(if is_pen_down { "V{y}H{run.until}" } else { "M{run.from} {y}H{run.until}" })
    }

    is_pen_down = run.value is not none
  }

  path
}

expect part_on(Span { from: 1400, until: 1500 }, 1) == Span { from: 0, until: 60 }
expect part_on(Span { from: 1400, until: 1440 }, 1) is none

expect duty_line([some(:rest), some(:rest), some(:work), none, some(:driving)])
  == "M0 1H2V5H3M4 3H5"
