// How times, lengths and dates are written on the page, and read from what a driver types.
import time { Date }
import ./week { Span, day_minutes, week_days }

const weekday_names: [Str; 7] = ["Mon", "Tue", "Wed", "Thu", "Fri", "Sat", "Sun"]

// Writes minutes since midnight as on a paper log, from 00:00 to 24:00.
pub fn time_text(minutes: Int) -> Text {
  "{(minutes / 60).zero_pad(2)}:{(minutes % 60).zero_pad(2)}"
}

pub fn length_text(minutes: Int) -> Text {
  match (minutes / 60, minutes % 60) {
    (hours, 0) => "{hours}h"
    (0, rest) => "{rest}m"
    (hours, rest) => "{hours}h {rest}m"
  }
}

// A space between two digits parts hours from minutes, as a colon does.
fn without_spaces(typed: Str) -> Text {
  var text = "", is_after_digit = false
  for word in typed.lower_ascii().words() {
    if is_after_digit and word[0].is_digit() { text.add(":") }
    text.add(word)
    is_after_digit = word[word.size - 1].is_digit()
  }

  text
}

// Reads a time such as 6, 630, 06:30 or 6:30 pm, as minutes since midnight. 24:00 ends the day.
pub fn read_time(typed: Str) -> Int? {
  text = without_spaces(typed)
  if text.strip_suffix("am") is some(morning) { return read_half_day(morning) }
  if text.strip_suffix("pm") is some(evening) { return 12 * 60 + (try read_half_day(evening)) }
  minutes = try read_digits(text)
  if minutes <= day_minutes { minutes } else { none }
}

fn read_half_day(text: Str) -> Int? {
  minutes = try read_digits(text)
  if 60 <= minutes < 13 * 60 { minutes % (12 * 60) } else { none }
}

fn read_digits(text: Str) -> Int? {
  if text.cut(':') is (hours, some(minutes)) { return read_hours_and_minutes(hours, minutes) }
  number = try read_number(text)
  if text.size <= 2 { return number * 60 }
  if number % 100 < 60 { number / 100 * 60 + number % 100 } else { none }
}

fn read_hours_and_minutes(hours: Str, minutes: Str) -> Int? {
  past = try read_number(minutes)
  if minutes.size == 2 and past < 60 { (try read_number(hours)) * 60 + past } else { none }
}

fn read_number(text: Str) -> Int? {
  if text.size <= 5 { text.parse_digits(10) } else { none }
}

// Reads a length such as 8h, 30m, 4h 30m or 4:30. A bare 30 could be either unit, so it's refused.
pub fn read_length(typed: Str) -> Int? {
  text = without_spaces(typed)
  if text == "0" { return 0 }
  if text.cut(':') is (hours, some(minutes)) { return read_hours_and_minutes(hours, minutes) }
  match text.cut('h') {
    (hours, some("")) => (try read_number(hours)) * 60
    (hours, some(minutes)) => (try read_number(hours)) * 60 + (try read_minutes(minutes))
    (minutes, none) => read_minutes(minutes)
  }
}

fn read_minutes(text: Str) -> Int? { read_number(try text.strip_suffix("m")) }

// A moment as a day of the week, counted from 0, and the minutes since that day's midnight.
pub data DayAndTime { day: Int, time: Int }

pub fn start_at(minute: Int) -> DayAndTime {
  DayAndTime { day: minute / day_minutes, time: minute % day_minutes }
}

// Something that ends at midnight ends at 24:00 on the day before.
pub fn end_at(minute: Int) -> DayAndTime {
  day = (minute - 1) / day_minutes
  DayAndTime { day, time: minute - day * day_minutes }
}

// Names the days and minutes of one week, and those just after it.
pub data Calendar { first_day: Date }

pub fn Calendar.date(self, day: Int) -> Date {
  @first_day.plus_days(day) else panic("a log's week is far from the year 9999")
}

pub fn Calendar.weekday(self, day: Int) -> Text { weekday_names[@date(day).weekday() - 1] }

pub fn Calendar.month_and_day(self, day: Int) -> Text {
  date = @date(day)
  "{time.month_names[date.month - 1].first_bytes(3)} {date.day}"
}

pub fn Calendar.day(self, day: Int) -> Text { "{@weekday(day)}, {@month_and_day(day)}" }

pub fn Calendar.week(self) -> Text {
  last = week_days - 1
  "{@month_and_day(0)} – {@month_and_day(last)}, {@date(last).year}"
}

pub fn Calendar.moment(self, minute: Int) -> Text {
  "{@weekday(minute / day_minutes)} {time_text(minute % day_minutes)}"
}

pub fn Calendar.ending(self, minute: Int) -> Text {
  "{@weekday(end_at(minute).day)} {time_text(end_at(minute).time)}"
}

// A moment after the week needs its date, since its weekday has come round again.
pub fn Calendar.dated_moment(self, minute: Int) -> Text {
  "{@day(minute / day_minutes)} at {time_text(minute % day_minutes)}"
}

pub fn Calendar.span(self, span: Span) -> Text {
  end = end_at(span.until)
  is_one_day = end.day == start_at(span.from).day
  "{@moment(span.from)} – {if is_one_day { time_text(end.time) } else { @ending(span.until) }}"
}

// What a signature declares of the whole week, or else of the week as far as `end`.
pub fn Calendar.declaration(self, end: Int?) -> Text {
  reach = end.map(minute => " through {@ending(minute)}") else ""
  "true and complete{reach}, as far as I know."
}
