import ./helpers { period }

test "a period covers its first minute, and not the one at which it ends" {
  statuses = timeline([period(:driving, 10, 12), period(:rest, 12, 13)])
  expect statuses[9..14] == [none, some(:driving), some(:driving), some(:rest), none]
}

test "periods that overlap clash only if their statuses differ" {
  periods = [period(:driving, 0, 20), period(:driving, 10, 30), period(:work, 25, 40)]
  expect timeline(periods)[15] == :driving
  expect timeline(periods)[27] is none
  expect cover_week(periods)[27] == Cover { driving: true, work: true }
}

test "the order of entry makes no difference" {
  periods = [period(:rest, 50, week_minutes), period(:work, 0, 30), period(:driving, 20, 60)]
  expect cover_week(periods) == cover_week(periods.reversed())
}

test "a correction splits, trims and replaces what it lands on" {
  night = Period { ..period(:rest, 0, 100), note: "Motel" }
  expect overwrite([night], period(:work, 40, 60)) == [
    Period { ..night, span: Span { from: 0, until: 40 } },
    Period { ..night, span: Span { from: 60, until: 100 } },
    period(:work, 40, 60),
  ]

  periods = [period(:rest, 0, 50), period(:driving, 50, 55), period(:rest, 200, 300)]
  expect overwrite(periods, period(:work, 40, 60))
    == [period(:rest, 0, 40), period(:rest, 200, 300), period(:work, 40, 60)]
}

test "settling a clash leaves the chosen period whole" {
  periods = [period(:driving, 0, 60), period(:work, 45, 90)]
  clash = Span { from: 45, until: 60 }
  expect keep_only(periods, :driving, clash) == [period(:driving, 0, 60), period(:work, 60, 90)]
  expect keep_only(periods, :work, clash) == [period(:driving, 0, 45), period(:work, 45, 90)]
}
