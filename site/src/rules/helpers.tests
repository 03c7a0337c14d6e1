import time { Date }
import ./duty_log { Account, DutyLog, Signature }
import ./periods { Period }
import ./receipts { Receipt }
import ./week { Span, Status, day_minutes, week_minutes }

// The minute at which a clock shows this time on this day of the week, whose first day is 0.
pub fn at(day: Int, hour: Int, minute: Int = 0) -> Int { day * day_minutes + hour * 60 + minute }

pub fn period(status: Status, from: Int, until: Int) -> Period {
  Period { status, span: Span { from, until } }
}

// An account of the week that begins on Monday, February 22, 2027.
pub fn account(take periods: List<Period>, take receipts: List<Receipt> = []) -> Account {
  Account { first_day: Date { year: 2027, month: 2, day: 22 }, periods, receipts }
}

// A week of nothing but rest, from a day such as "2027-02-15".
pub fn restful_week(first_day: Str) -> Account {
  day = Date.parse(first_day) else panic("that isn't a date")
  Account { first_day: day, periods: [period(:rest, 0, week_minutes)] }
}

pub fn signed_week(first_day: Str) -> DutyLog {
  var log = DutyLog(restful_week(first_day))
  expect log.sign(Signature { name: "Ana Reyes", signed_at: Clock.now() })
  log
}
