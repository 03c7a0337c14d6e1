import ./duty_log { Account }
import ./firm { Carried }
import ./helpers { account, at, mondays_log, period, toll_at }
import ./review { review }

fn planned(entered: Account) -> Inspection { review(entered).inspection(15) }

fn due(wait: Int, driving: Int) -> Inspection { :due(Resume { wait, driving }) }

test "it's due after the night that Monday's log waits for, unless there's none or no time" {
  expect planned(mondays_log()) == due(600, 480)
  expect review(mondays_log()).inspection(0) == :not_due
  expect planned(mondays_log(receipts: [toll_at(at(0, 3))])) == :not_due
}

test "it takes the daily clock's whole rest, counting any from before the week" {
  morning = account([period(:rest, 0, 60)])
  expect planned(Account { ..morning, carried: Carried { rested: 539 } }) == :not_due
  expect planned(Account { ..morning, carried: Carried { rested: 540 } }) == due(0, 480)
}

test "a wait for another clock makes it due, if that's long enough for the daily one" {
  var worked = account([period(:work, 0, at(2, 12))])
  expect planned(worked) == due(2040, 480)
  worked.limits.weekly.reset = 599
  expect planned(worked) == :not_due
}

// Monday's log adds 12h to what's carried in.
test "it comes off the weekly clock, and waits for its reset if that would leave nothing" {
  for (left, wanted) in [
    (495, due(600, 480)),
    (494, due(600, 479)),
    (16, due(600, 1)),
    (15, due(2040, 480)),
    (1, due(2040, 480)),
    (0, due(2040, 480)),
  ] {
    expect planned(Account { ..mondays_log(), carried: Carried { weekly: 48 * 60 - left } })
      == wanted
  }
}

test "no rest makes room for one that takes the whole weekly limit" {
  var entered = mondays_log()
  entered.limits.weekly.limit = 16
  expect planned(entered) == due(2040, 1)
  entered.limits.weekly.limit = 15
  expect planned(entered) == :too_long
}
