import ./helpers { period }

fn suggested(stamp: Int) -> Period {
  statuses = timeline([period(:driving, 300, 400), period(:driving, 500, 600)])
  suggest_correction(Receipt { source: :toll, minute: stamp }, statuses)
}

test "a correction stretches the nearest driving to take in a toll" {
  expect suggested(280) == period(:driving, 280, 300)
  expect suggested(420) == period(:driving, 400, 421)
  expect suggested(480) == period(:driving, 480, 500)
}

test "far from any driving, a correction is a quarter of an hour within the week" {
  expect suggested(0) == period(:driving, 0, 15)
  expect suggested(week_minutes - 1) == period(:driving, week_minutes - 1, week_minutes)
}
