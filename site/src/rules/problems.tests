import ./helpers { account, period }

fn suggested(stamp: Int, signed_until: Int = 0) -> Period {
  statuses = timeline([period(:driving, 300, 400), period(:driving, 500, 600)])
  suggest_correction(Receipt { source: :toll, minute: stamp }, statuses, signed_until)
}

test "a correction stretches the nearest driving to take in a toll" {
  expect suggested(280) == period(:driving, 280, 300)
  expect suggested(420) == period(:driving, 400, 421)
  expect suggested(480) == period(:driving, 480, 500)
}

test "a correction may start where the signed part ends, and no sooner" {
  expect suggested(420, signed_until: 400) == period(:driving, 400, 421)
  expect suggested(420, signed_until: 401) == period(:driving, 420, 500)
}

test "far from any driving, a correction is a quarter of an hour within the week" {
  expect suggested(0) == period(:driving, 0, 15)
  expect suggested(week_minutes - 1) == period(:driving, week_minutes - 1, week_minutes)
}

test "under any leeway, a stamp is listed just when it's further off than that" {
  for leeway in [0, 1, 4, 5, 6, 60] {
    for minutes_early in [leeway, leeway + 1] {
      toll = Receipt { source: :toll, minute: 600 - minutes_early }
      var entered = account([period(:rest, 0, 600), period(:driving, 600, week_minutes)], [toll])
      entered.limits.leeway = leeway
      listed: List<Problem> = if minutes_early > leeway {
        [:contradiction(toll, :rest)]
      } else {
        []
      }

      expect find_problems(entered) == listed
      expect entered.is_complete() == listed.is_empty()
    }
  }
}
