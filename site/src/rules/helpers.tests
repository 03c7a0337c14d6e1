import time { Date }
import ./duty_log { Account, DutyLog, Signature }
import ./firm { InspectionLength }
import ./periods { Period }
import ./receipts { Receipt }
import ./week { Span, Status, day_minutes, week_minutes }

// The minute at which a clock shows this time on this day of the week, whose first day is 0.
pub fn at(day: Int, hour: Int, minute: Int = 0) -> Int { day * day_minutes + hour * 60 + minute }

pub fn period(status: Status, from: Int, until: Int) -> Period {
  Period { status, span: Span { from, until } }
}

// An account of the week that begins on Monday, February 22, 2027.
pub fn account(take periods: List<Period>, take receipts: List<Receipt> = []) -> Account {
  Account { first_day: Date { year: 2027, month: 2, day: 22 }, periods, receipts }
}

// The driver has parked on Monday at 19:00, an hour over the daily limit.
pub fn mondays_log(take later: List<Period> = [], take receipts: List<Receipt> = []) -> Account {
  monday: List<Period> = [
    period(:rest, 0, at(0, 6)),
    period(:driving, at(0, 6), at(0, 12)),
    period(:rest, at(0, 12), at(0, 13)),
    period(:driving, at(0, 13), at(0, 19)),
  ]

  account(monday + later, receipts)
}

pub fn with_inspection(take entered: Account, length: InspectionLength = 15) -> Account {
  entered.limits.inspection = length
  entered
}

pub fn toll_at(minute: Int) -> Receipt { Receipt { source: :toll, minute } }

// A week of nothing but rest, from a day such as "2027-02-15".
pub fn restful_week(first_day: Str) -> Account {
  day = Date.parse(first_day) else panic("that isn't a date")
  Account { first_day: day, periods: [period(:rest, 0, week_minutes)] }
}

pub fn signed_week(first_day: Str) -> DutyLog { signed_log(restful_week(first_day)) }

pub fn signed_log(take entered: Account) -> DutyLog {
  var log = DutyLog(entered)
  expect log.sign(Signature { name: "Ana Reyes", signed_at: Clock.now() })
  log
}

// A file that the page wrote before a week could be signed in part. It has rest until Sunday 12:01,
// and then driving but for the hour from 18:00.
pub const earlier_file = `{"account":{"first_day":"2027-02-22","details":{"driver":"Ann","carrier":"","truck":"","fault":""},"limits":{"breaks":{"limit":480,"reset":30},"daily":{"limit":660,"reset":600},"weekly":{"limit":3600,"reset":2040},"leeway":5},"carried":{"breaks":0,"daily":0,"weekly":0,"rested":0},"periods":[{"status":"rest","span":{"from":0,"until":9361},"note":""},{"status":"driving","span":{"from":9361,"until":9720},"note":""},{"status":"rest","span":{"from":9720,"until":9780},"note":""},{"status":"driving","span":{"from":9780,"until":10080},"note":""}],"receipts":[{"source":"toll","minute":9800,"place":"Gary","explanation":""}],"remarks":"No parking."},"signature":{"name":"Ann","signed_at":"2027-03-01T09:00:00.000Z"},"times_reopened":0}`
