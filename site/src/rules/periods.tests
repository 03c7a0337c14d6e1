import ./helpers { period }

test "a period covers its first minute, and not the one at which it ends" {
  statuses = timeline([period(:driving, 10, 12), period(:rest, 12, 13)])
  expect statuses[9..14] == [none, some(:driving), some(:driving), some(:rest), none]
}

test "periods that overlap clash only if their statuses differ" {
  periods = [period(:driving, 0, 20), period(:driving, 10, 30), period(:work, 25, 40)]
  expect timeline(periods)[15] == :driving
  expect timeline(periods)[27] is none
  expect cover_week(periods)[27] == Cover { driving: true, work: true }
}

test "the order of entry makes no difference" {
  periods = [period(:rest, 50, week_minutes), period(:work, 0, 30), period(:driving, 20, 60)]
  expect cover_week(periods) == cover_week(periods.reversed())
}
