import ./duty_log { Signature }

test "a signature's warnings are read and written as every release has saved them" {
  left = Carried { breaks: 1, daily: 2, weekly: 3, rested: 4 }
  missed = `,"missed_clocks":{"breaks":1,"daily":2,"weekly":3,"rested":4}`
  (members, missed_clocks, follows_unfinished_week) = each<(Text, Carried?, Bool)>(
    ("", none, false),
    (`,"is_early":true`, none, false),
    (`,"follows_unfinished_week":true`, none, true),
    (missed, some(left), false),
    (missed + `,"follows_unfinished_week":true,"is_early":true`, some(left), true),
  )

  saved = `{"name":"Ann","signed_at":"2027-03-01T09:00:00.000Z"` + members + "}"
  signature = json.decode_strict<Signature>(saved)
  expect signature.clock_warnings.value == ClockWarnings { missed_clocks, follows_unfinished_week }
  expect json.encode(signature) == saved

  // The shelf is read strictly, to notice damage to a name.
  expect json.decode_strict<Signature>(saved.replace("Ann", `Ann","mossed_clocks":"`)) fails _
}
