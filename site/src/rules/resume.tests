import ./clocks { Rule }

fn at_log_end(breaks: Int, daily: Int, weekly: Int, rested: Int) -> List<Reading> {
  [
    Reading { clock: :breaks, rule: Rule { limit: 480, reset: 30 }, used: breaks, rested },
    Reading { clock: :daily, rule: Rule { limit: 660, reset: 600 }, used: daily, rested },
    Reading { clock: :weekly, rule: Rule { limit: 3600, reset: 2040 }, used: weekly, rested },
  ]
}

test "with time on every clock, the one with least left decides how long" {
  expect resume(at_log_end(0, 0, 0, 0)) == Resume { wait: 0, driving: 480 }
  expect resume(at_log_end(100, 659, 3000, 0)) == Resume { wait: 0, driving: 1 }
}

test "a clock that's exactly full has to be reset, and rest so far counts toward that" {
  expect resume(at_log_end(480, 480, 480, 10)) == Resume { wait: 20, driving: 180 }
}

test "with several clocks full, the longest rest decides when" {
  expect resume(at_log_end(0, 700, 3600, 60)) == Resume { wait: 1980, driving: 480 }
}

test "a night's rest doesn't give back the weekly clock" {
  expect resume(at_log_end(0, 660, 3540, 60)) == Resume { wait: 540, driving: 60 }
}
