import ./periods { Period }
import ./week { Span, Status, day_minutes }

// The minute at which a clock shows this time on this day of the week, whose first day is 0.
pub fn at(day: Int, hour: Int, minute: Int = 0) -> Int { day * day_minutes + hour * 60 + minute }

pub fn period(status: Status, from: Int, until: Int) -> Period {
  Period { status, span: Span { from, until } }
}
