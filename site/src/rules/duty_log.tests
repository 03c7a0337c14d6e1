import ./helpers { account, period }

fn signature() -> Signature { Signature { name: "Ana Reyes", signed_at: Clock.now() } }

fn can_sign(take entered: Account) -> Bool {
  var log = DutyLog(entered)
  log.sign(signature())
}

test "a single minute in a gap or a clash stops the signing" {
  expect can_sign(account([period(:rest, 0, week_minutes)]))
  expect not can_sign(account([]))
  expect not can_sign(account([period(:rest, 1, week_minutes)]))
  expect not can_sign(account([period(:rest, 0, week_minutes - 1)]))
  expect not can_sign(account([period(:rest, 0, week_minutes), period(:work, 500, 501)]))
}

test "a week of driving without a stop can be signed" {
  expect can_sign(account([period(:driving, 0, week_minutes)]))
}

test "a receipt that contradicts the log has to be explained" {
  asleep = [period(:rest, 0, week_minutes)]
  toll = Receipt { source: :toll, minute: 600 }
  expect not can_sign(account(asleep, [toll]))
  expect not can_sign(account(asleep, [Receipt { ..toll, explanation: "  " }]))
  expect can_sign(account(asleep, [Receipt { ..toll, explanation: "The yard moved the truck." }]))
}

test "a signed log can't be changed until it's reopened" {
  var log = DutyLog(account([period(:rest, 0, week_minutes)]))
  expect log.sign(signature())
  expect not log.sign(signature())
  expect not log.revise(account([]))
  log.reopen()
  log.reopen()
  expect log.revise(account([]))
  expect log.times_reopened == 1 and not log.is_signed()
}

test "each reopening is counted, through corrections, new signatures and saving" {
  var log = DutyLog(account([period(:rest, 0, week_minutes)]))
  for times in 1..=3 {
    expect log.sign(signature())
    log.reopen()
    expect log.revise(Account { ..log.account, remarks: "Correction {times}" })
    log = json.decode<DutyLog>(json.encode(log))
    expect Int(log.times_reopened) == times
  }
}

test "saved text can't hold a signature on a week with a gap" {
  var log = DutyLog(account([period(:rest, 0, week_minutes)]))
  expect log.sign(signature())
  saved = json.encode(log)
  expect json.try_decode<DutyLog>(saved) == log
  expect json.try_decode<DutyLog>(saved.replace("10080", "10079")) is none
}
