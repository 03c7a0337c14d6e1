import ./helpers { account, at, mondays_log, period, signed_log, toll_at }
import ./periods { overwrite }

fn signature() -> Signature { Signature { name: "Ana Reyes", signed_at: Clock.now() } }

fn can_sign(take entered: Account) -> Bool {
  var log = DutyLog(entered)
  log.sign(signature())
}

test "a single minute in a gap or a clash stops the signing" {
  expect can_sign(account([period(:rest, 0, week_minutes)]))
  expect not can_sign(account([]))
  expect not can_sign(account([period(:rest, 1, week_minutes)]))
  expect not can_sign(account([period(:rest, 0, 60), period(:rest, 61, 62)]))
  expect not can_sign(account([period(:rest, 0, 60), period(:work, 59, 60)]))
  expect not can_sign(account([period(:rest, 0, week_minutes), period(:work, 500, 501)]))
}

test "a week that lacks its last minute is signed in part, and isn't finished" {
  log = signed_log(account([period(:rest, 0, week_minutes - 1)]))
  expect not log.is_signed_in_full() and log.signed_until() == week_minutes - 1
}

test "a week of driving without a stop can be signed" {
  expect can_sign(account([period(:driving, 0, week_minutes)]))
}

test "a receipt that contradicts the log has to be explained" {
  asleep = [period(:rest, 0, week_minutes)]
  toll = Receipt { source: :toll, minute: 600 }
  expect not can_sign(account(asleep, [toll]))
  expect not can_sign(account(asleep, [Receipt { ..toll, explanation: "  " }]))
  expect can_sign(account(asleep, [Receipt { ..toll, explanation: "The yard moved the truck." }]))
}

test "a signed log can't be changed until it's reopened" {
  var log = DutyLog(account([period(:rest, 0, week_minutes)]))
  expect log.sign(signature())
  expect not log.sign(signature())
  expect not log.revise(account([]))
  log.reopen()
  log.reopen()
  expect log.revise(account([]))
  expect log.times_reopened == 1 and not log.is_signed_in_full()
}

test "each reopening is counted, through corrections, new signatures and saving" {
  var log = DutyLog(account([period(:rest, 0, week_minutes)]))
  for times in 1..=3 {
    expect log.sign(signature())
    log.reopen()
    expect log.revise(Account { ..log.account, remarks: "Correction {times}" })
    log = json.decode<DutyLog>(json.encode(log))
    expect Int(log.times_reopened) == times
  }
}

test "saved text can't hold a signature on a week with a gap" {
  var log = DutyLog(account([period(:rest, 0, week_minutes)]))
  expect log.sign(signature())
  saved = json.encode(log)
  expect json.try_decode<DutyLog>(saved) == log
  expect json.try_decode<DutyLog>(saved.replace("10080", "10079")) is none
}

fn signed_monday() -> DutyLog {
  signed_log(Account { ..mondays_log(receipts: [toll_at(at(0, 7))]), remarks: "No parking." })
}

fn can_change(make_change: fn(edit Account)) -> Bool {
  var log = signed_monday(), revised = copy log.account
  make_change(edit revised)
  log.revise(revised)
}

test "signing so far locks the settings, and the entries before its end" {
  expect not can_change(it => it.periods.push(period(:driving, at(0, 18, 59), at(0, 20))))
  expect not can_change(it => it.periods[3] = period(:driving, at(0, 13), at(0, 20)))
  expect not can_change(it => it.periods[0].note = "Home")
  expect not can_change(it => it.periods.truncate(3))
  expect not can_change(it => it.receipts.push(toll_at(at(0, 18, 59))))
  expect not can_change(it => it.receipts[0].minute = at(0, 19))
  expect not can_change(it => it.first_day = Date { year: 2027, month: 2, day: 23 })
  expect not can_change(it => it.details.truck = "9")
  expect not can_change(it => it.limits.daily.limit = 720)
  expect not can_change(it => it.limits.leeway = 6)
  expect not can_change(it => it.limits.inspection = 15)
  expect not can_change(it => it.carried.rested = 1)
  expect not can_change(it => it.remarks = "Snow. No parking.")
}

test "from its end onward, and after its remarks, anything can be entered" {
  expect can_change(it => it.periods = overwrite(it.periods, period(:work, at(0, 19), at(1, 0))))
  expect can_change(it => it.periods.push(period(:work, at(3, 0), at(4, 0))))
  expect can_change(it => it.receipts.push(toll_at(at(0, 19))))
  expect can_change(it => it.remarks = "No parking. Snow.")
}

test "a log is signed again only once it reaches further, which locks the added remarks too" {
  var log = signed_monday()
  expect log.revise(Account { ..log.account, remarks: "No parking. Ice." })
  expect not log.sign(signature())
  periods = log.account.periods + [period(:driving, at(0, 19), at(0, 19, 1))]
  expect log.revise(Account { ..log.account, periods, remarks: "No parking. Snow." })
  expect log.sign(signature())
  expect log.parts.map(part => part.until) == [at(0, 19), at(0, 19, 1)]
  expect not log.revise(Account { ..log.account, remarks: "No parking." })
  log.reopen()
  expect log.parts.is_empty() and log.times_reopened == 1
}

test "saved text is refused unless its signed part is settled by itself" {
  saved = json.encode(signed_monday())
  expect json.try_decode<DutyLog>(saved) == signed_monday()
  (sound, damaged) = each(
    (`"from":720`, `"from":721`),
    (`"from":720`, `"from":719`),
    (`"from":780,"until":1140`, `"from":780,"until":1139`),
    (`"from":780,"until":1140`, `"from":780,"until":1141`),
    (`"minute":420`, `"minute":60`),
    (`"until":1140,"remarks"`, `"until":0,"remarks"`),
    (`"remarks":"No parking."},"parts"`, `"remarks":"Snow."},"parts"`),
    (
      `"parts":[`,
      `"parts":[{"signature":{"name":"A","signed_at":"2027-03-01T09:00:00Z"},"until":2000,"remarks":""},`,
    ),
  )

  expect json.try_decode<DutyLog>(saved.replace(sound, damaged)) is none
}

test "a signed receipt can't rest on a period that isn't signed, though later problems load" {
  var log = signed_log(mondays_log(receipts: [toll_at(at(0, 18, 59))]))
  later: List<Period> = [
    period(:work, at(0, 19), at(0, 21)), period(:rest, at(0, 20), at(0, 22)),
    period(:rest, at(2, 0), at(3, 0)),
  ]
  expect log.revise(mondays_log(later, [toll_at(at(0, 18, 59)), toll_at(at(4, 0))]))
  expect json.try_decode<DutyLog>(json.encode(log)) == log
  expect json.try_decode<DutyLog>(json.encode(log).replace("toll", "dock")) is none
}

test "saved text is refused if a signed disagreement was explained before it came" {
  toll = Receipt { ..toll_at(30), explanation: "Not my truck.", was_disagreeing: true }
  saved = json.encode(signed_log(account([period(:rest, 0, each(60, week_minutes))], [toll])))
  expect json.try_decode<DutyLog>(saved) is not none
  expect json.try_decode<DutyLog>(saved.replace(`disagreeing":true`, `disagreeing":false`)) is none
}
