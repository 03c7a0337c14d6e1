import ./helpers { at, period }

test "a stroke is rounded to quarters of an hour, in whichever direction it's drawn" {
  expect Stroke { status: :work, anchor: 128, tip: 67 }.period([]) == period(:work, 60, 135)
  expect Stroke { status: :work, anchor: 58, tip: 66 }.period([]) is none
}

test "a stroke meets a period that ends close by" {
  earlier = [period(:rest, 0, 70)]
  expect Stroke { status: :work, anchor: 64, tip: 120 }.period(earlier) == period(:work, 70, 120)
  expect Stroke { status: :work, anchor: 62, tip: 120 }.period(earlier) == period(:work, 60, 120)
}

test "a pointer outside the grid is taken to be at its edge" {
  expect minute_at(2, -0.5) == at(2, 0) and minute_at(6, 1.5) == at(7, 0)
  expect lane_at(-1.0) == :rest and lane_at(0.5) == :driving and lane_at(1.0) == :work
}

test "a click in a clash means the period in its own lane" {
  clash = [period(:driving, 0, 60), period(:work, 30, 90)]
  expect period_at(clash, 45, :driving) == clash[0]
  expect period_at(clash, 10, :rest) == clash[0]
  expect period_at(clash, 90, :work) is none
}
