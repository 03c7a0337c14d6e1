import time { Date }
import ./duty_log { DutyLog, Signature }
import ./helpers { account, period }
import ./week { week_minutes }

fn version(id: Int, signed_at: Moment?) -> Filed {
  var log = DutyLog(Account { ..account([period(:rest, 0, week_minutes)]), remarks: "{id}" })
  if signed_at is some(at) { _ = log.sign(Signature { name: "Ana Reyes", signed_at: at }) }
  Filed { id, log }
}

test "of several versions of the week before, the one that was signed last counts" {
  this_week = Account { first_day: Date { year: 2027, month: 3, day: 1 } }
  logs = [version(1, Clock.now()), version(2, Clock.now() + 1h), version(3, none)]
  expect week_before(this_week, logs)?.remarks == "2"
  expect week_before(this_week, logs.reversed())?.remarks == "2"
}
