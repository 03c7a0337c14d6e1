import ./helpers { account, at, period, toll_at }

test "opening a period and saving it changes nothing" (status: Status, span: Span) {
  expect PeriodDraft.of(Period { status, span }).read() == Period { status, span }
}

test "opening a receipt and saving it changes nothing" (source: Source, minute: Minute) {
  expect ReceiptDraft.of(Receipt { source, minute }).read() == Receipt { source, minute }
}

test "a period has to end after it starts" {
  draft = PeriodDraft { from: When { day: 6, time: "22:00" }, until: When { day: 6, time: "2200" } }
  expect draft.read() fails Mistake { .. }
  expect PeriodDraft { ..draft, from: When { day: 6, time: "24:00" } }.read() fails Mistake { .. }
}

test "a stamp at the week's last midnight is refused" {
  expect ReceiptDraft { stamp: When { day: 6, time: "24:00" } }.read() fails Mistake { .. }
}

test "the end's day follows the start's" {
  var draft = PeriodDraft.of(period(:rest, at(0, 20), at(1, 6)))
  draft.move_to(3)
  expect draft.read().span == Span { from: at(3, 20), until: at(4, 6) }
  draft.move_to(6)
  expect draft.until.day == 6
}

test "saving replaces the edited entry, and never makes a twin" {
  var entries: List<Int> = [1, 2]
  save_entry(edit entries, none, 2)
  save_entry(edit entries, 1, 1)
  expect entries == [1, 2]
  save_entry(edit entries, 1, 3)
  expect entries == [2, 3]
}

test "adding an explained receipt again renews its explanation, and makes no twin" {
  toll = Receipt { ..toll_at(30), explanation: "Not my truck." }
  var entered = account([])
  save_receipt(edit entered, none, toll)
  entered.periods.push(period(:rest, 0, 60))
  expect not entered.is_settled()
  save_receipt(edit entered, none, toll)
  expect entered.is_settled() and entered.receipts.size == 1
}
