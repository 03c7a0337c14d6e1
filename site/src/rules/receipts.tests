import ./helpers { period }
import ./periods { timeline }

fn verdict(source: Source, minute: Minute, leeway: Leeway) -> Verdict {
  statuses = timeline([period(:rest, 0, 100), period(:driving, 100, 200), period(:work, 200, 300)])
  Receipt { source, minute }.check(statuses, leeway)
}

test "a toll shows driving, and a dock shows other work" {
  expect verdict(:toll, 150, 0) == :agrees
  expect verdict(:dock, 250, 0) == :agrees
  expect verdict(:toll, 250, 0) == :contradicts(:work)
  expect verdict(:dock, 150, 0) == :contradicts(:driving)
}

test "a stamp may be off by the leeway, and no more" {
  expect verdict(:toll, 95, 5) == :agrees
  expect verdict(:toll, 94, 5) == :contradicts(:rest)
  expect verdict(:toll, 204, 5) == :agrees
  expect verdict(:toll, 205, 5) == :contradicts(:work)
}

test "a receipt can be stamped in the week's first or last minute" {
  expect verdict(:toll, 0, 60) == :contradicts(:rest)
  expect verdict(:toll, week_minutes - 1, 60) == :unchecked
}
