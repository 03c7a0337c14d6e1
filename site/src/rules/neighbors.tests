import time { Date }
import ./duty_log { Details, DutyLog, Signature }
import ./helpers { account, period, toll_at }
import ./week { week_minutes }

fn version(id: Int, signed_at: Moment?) -> Filed {
  var log = DutyLog(Account { ..account([period(:rest, 0, week_minutes)]), remarks: "{id}" })
  if signed_at is some(at) { _ = log.sign(Signature { name: "Ana Reyes", signed_at: at }) }
  Filed { id, log }
}

test "of several versions of the week before, the one that was signed last counts" {
  this_week = Account { first_day: Date { year: 2027, month: 3, day: 1 } }
  logs = [version(1, Clock.now()), version(2, Clock.now() + 1h), version(3, none)]
  expect week_before(this_week, logs)?.remarks == "2"
  expect week_before(this_week, logs.reversed())?.remarks == "2"
}

fn is_unfinished(earlier: [Account], is_example: Bool = false) -> Bool {
  this_week = Account { first_day: Date { year: 2027, month: 3, day: 1 } }
  follows_unfinished_week(this_week, earlier.map(it => Filed {
    id: 0,
    log: DutyLog(it),
    is_example,
  }))
}

test "a week before is unfinished if it stops short or has anything to settle, and none is complete" {
  (begun, complete) = (account([period(:rest, 0, 60)]), account([period(:rest, 0, week_minutes)]))
  expect is_unfinished([begun])
  expect is_unfinished([account([period(:rest, 1, week_minutes)])])
  expect is_unfinished([Account { ..complete, receipts: [toll_at(60)] }])
  expect not is_unfinished([begun, complete]) and not is_unfinished([])
}

test "an empty log, the example, another driver's and another week's don't count as unfinished" {
  begun = account([period(:rest, 0, 60)])
  expect not is_unfinished([account([], [toll_at(60)])])
  expect not is_unfinished([begun], is_example: true)
  expect not is_unfinished([Account { ..begun, details: Details { driver: "Bo" } }])
  expect not is_unfinished([Account { ..begun, first_day: Date { year: 2027, month: 2, day: 15 } }])
}
