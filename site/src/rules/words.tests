import ./helpers { at }

test "every time of day reads back as it's written" {
  for minutes in 0..=day_minutes { expect read_time(time_text(minutes)) == minutes }
}

test "every length reads back as it's written" (minutes: u16) {
  expect read_length(length_text(minutes)) == Int(minutes)
}

test "a time can be typed in the usual ways" {
  for typed in ["6:30", "630", "0630", "6 30", " 6:30 AM "] {
    expect read_time(typed) == at(0, 6, 30)
  }

  expect read_time("18") == at(0, 18) and read_time("6pm") == at(0, 18)
  expect read_time("12am") == 0 and read_time("12:15pm") == at(0, 12, 15)
}

test "what isn't a time is refused" {
  for typed in ["", "noon", "24:01", "25", "6:60", "675", "6:3", "-1", "13pm", "0am", "6:", "6é0"] {
    expect read_time(typed) is none
  }
}

test "a length needs its unit" {
  expect read_length("4:30") == 270 and read_length("90M") == 90 and read_length("0") == 0
  for typed in ["", "30", "h", "4h30", "1.5h", "-2h"] { expect read_length(typed) is none }
}

test "a space between two numbers doesn't join them into one" {
  expect read_length("4 30m") != 430
  expect read_time("1 5") != at(0, 15)
}

test "hours and minutes that are typed apart are read as just that, or refused" {
  for hours in 0..=24 {
    for minutes in 0..60 {
      for past in ["{minutes}", minutes.zero_pad(2)] {
        meant = at(0, hours, minutes)
        for apart in [" ", "  ", ":", " : ", ".", ",", "h", "h ", " h "] {
          typed = "{hours}{apart}{past}"
          for read in [read_time(typed), read_length(typed), read_length("{typed}m")] {
            expect read is none or read == meant
          }
        }
      }
    }
  }
}

test "nothing that's typed makes a reader panic" (typed: Text) {
  expect (read_time(typed) else 0) <= day_minutes
  expect (read_length(typed) else 0) >= 0
}

test "days are named across the end of a year" {
  calendar = Calendar { first_day: Date { year: 2026, month: 12, day: 30 } }
  expect calendar.week() == "Dec 30 – Jan 5, 2027"
  expect calendar.dated_moment(at(8, 5, 15)) == "Thu, Jan 7 at 05:15"
  expect calendar.span(Span { from: at(0, 6), until: at(1, 0) }) == "Wed 06:00 – 24:00"
  expect calendar.span(Span { from: at(4, 20), until: at(5, 6, 5) }) == "Sun 20:00 – Mon 06:05"
}
