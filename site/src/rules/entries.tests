import ./helpers { account, period, toll_at }

test "saving replaces the edited entry, and never makes a twin" {
  var entries: List<Int> = [1, 2]
  save_entry(edit entries, none, 2)
  save_entry(edit entries, 1, 1)
  expect entries == [1, 2]
  save_entry(edit entries, 1, 3)
  expect entries == [2, 3]
}

test "adding an explained receipt again renews its explanation, and makes no twin" {
  toll = Receipt { ..toll_at(30), explanation: "Not my truck." }
  var entered = account([])
  save_receipt(edit entered, none, toll)
  entered.periods.push(period(:rest, 0, 60))
  expect not entered.is_settled()
  save_receipt(edit entered, none, toll)
  expect entered.is_settled() and entered.receipts.size == 1
}
