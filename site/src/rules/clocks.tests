// A clock that allows 5 minutes and needs 3 of rest, so that each case fits on a line.
fn small(clock: DutyClock, used: Int = 0, rested: Int = 0) -> Reading {
  Reading { clock, rule: Rule { limit: 5, reset: 3 }, used, rested }
}

// Each letter is a minute of driving, work or rest, and a question mark is one with no status.
fn minutes(letters: Str) -> List<Status?> {
  letters.bytes.map(letter => Status.all.first_where(status => status.name[0] == letter))
}

fn used(opening: Reading, letters: Str) -> Int {
  readings(opening, minutes(letters))[letters.size].used
}

fn overruns(opening: Reading, letters: Str) -> Text {
  overrun_minutes(opening, minutes(letters))
    .map(is_over => if is_over { "!" } else { "." })
    .join("")
}

test "a rest of exactly the required length resets a clock, and a minute less doesn't" {
  expect used(small(:daily), "ddrrr") == 0
  expect used(small(:daily), "ddrr") == 2
}

test "short rests don't add up, whatever comes between them" (between: Status?) {
  if between == :rest { return }
  statuses = minutes("ddrr") + [between] + minutes("rr")
  expect readings(small(:daily), statuses)[7].used >= 2
}

test "a rest that began before the week goes on counting" {
  expect used(small(:daily, used: 4, rested: 2), "r") == 0
  expect used(small(:daily, used: 4, rested: 2), "wr") == 4
}

test "only the weekly clock counts other work" {
  expect DutyClock.all.map(clock => used(small(clock), "dww?")) == [1, 1, 3]
}

test "reaching the limit is allowed, and each counted minute after that is an overrun" {
  expect overruns(small(:daily), "ddddd") == "....."
  expect overruns(small(:daily), "ddddddwrdrrrd") == ".....!..!...."
  expect overruns(small(:weekly, used: 4), "dwrd") == ".!.!"
}
