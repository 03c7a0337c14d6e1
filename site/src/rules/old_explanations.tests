import ./helpers { account, at, mondays_log, period, signed_log, toll_at }
import ./receipts { Timing }

test "an earlier release's explanation gets the timing of how its receipt stands in the log" {
  tolls =
    [at(0, 7), at(0, 12, 30), at(1, 3)].map(it => Receipt { ..toll_at(it), explanation: "Late" })
  opened = with_timings(DutyLog(mondays_log(receipts: tolls + [toll_at(at(0, 3))])))
  expect opened.account.receipts.map(receipt => receipt.timing())
    == [Timing.before_disagreeing, :while_disagreeing, :before_disagreeing, :unexplained]
}

test "an earlier release's signed explanation stays as it is, though later driving bears it out" {
  toll = Receipt { ..toll_at(58), explanation: "The booth's clock was slow." }
  var log = signed_log(account([period(:rest, 0, 60)], [toll]))
  expect log.revise(account([period(:rest, 0, 60), period(:driving, 60, 90)], [toll]))
  expect log.revise(Account { ..with_timings(log).account, periods: [period(:rest, 0, 60)] })
  expect log.account.receipts == [toll] and log.account.is_settled()
}
