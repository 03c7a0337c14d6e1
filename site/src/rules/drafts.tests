import ./helpers { at, period }

test "opening a period and saving it changes nothing" (status: Status, span: Span) {
  expect PeriodDraft.of(Period { status, span }).read() == Period { status, span }
}

test "opening a receipt and saving it changes nothing" (source: Source, minute: Minute) {
  expect ReceiptDraft.of(Receipt { source, minute }).read() == Receipt { source, minute }
}

test "a period has to end after it starts" {
  draft = PeriodDraft { from: When { day: 6, time: "22:00" }, until: When { day: 6, time: "2200" } }
  expect draft.read() fails Mistake { .. }
  expect PeriodDraft { ..draft, from: When { day: 6, time: "24:00" } }.read() fails Mistake { .. }
}

test "a stamp at the week's last midnight is refused" {
  expect ReceiptDraft { stamp: When { day: 6, time: "24:00" } }.read() fails Mistake { .. }
}

test "the end's day follows the start's" {
  var draft = PeriodDraft.of(period(:rest, at(0, 20), at(1, 6)))
  draft.move_to(3)
  expect draft.read().span == Span { from: at(3, 20), until: at(4, 6) }
  draft.move_to(6)
  expect draft.until.day == 6
}
