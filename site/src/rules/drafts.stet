// Days, periods and receipts as they're typed into a form, and what's wrong with them.
import time { Date }
import ./duty_log { FirstDay }
import ./periods { Period }
import ./receipts { Receipt, Source }
import ./week { Minute, Span, Status, day_minutes, week_days }
import ./words { end_at, read_time, start_at, time_text }

pub data Mistake { message: Text }

pub fn read_first_day(typed: Date?) -> FirstDay {
  if typed is some(date) and FirstDay.of(date) is some(day) { return day }
  fail Mistake { message: "Give the week's first day, in the year 2000 or later." }
}

pub type Day = Int where 0 <= it < week_days

// A day that's chosen from a list, and a time that's typed.
pub data When { day: Day = 0, time: Text = "" }

pub fn When.starting(minute: Minute) -> When {
  When { day: start_at(minute).day, time: time_text(start_at(minute).time) }
}

fn When.ending(minute: Int) -> When {
  When { day: end_at(minute).day, time: time_text(end_at(minute).time) }
}

fn When.read(self, what: Str) -> Int {
  time = read_time(@time)
    else fail Mistake { message: "Give the {what} as a time of day, such as 06:30 or 6:30 pm." }
  @day * day_minutes + time
}

pub data PeriodDraft {
  status: Status = :driving,
  from: When = When {},
  until: When = When {},
  note: Text = "",
}

pub fn PeriodDraft.of(period: Period) -> PeriodDraft {
  (from, until) = (When.starting(period.span.from), When.ending(period.span.until))
  PeriodDraft { status: period.status, from, until, note: period.note }
}

// A draft for whatever came next, which begins where this period ended.
pub fn PeriodDraft.after(period: Period) -> PeriodDraft {
  from = When.starting(Minute.of(period.span.until) else return PeriodDraft {})
  status = if period.status == :driving { Status.rest } else { Status.driving }
  PeriodDraft { status, from, until: When { day: from.day } }
}

// Moves the start to another day, and the end along with it as far as the week allows.
pub fn PeriodDraft.move_to(edit self, day: Day) {
  @until.day = (@until.day + day - @from.day).clamp(day, week_days - 1)
  @from.day = day
}

pub fn PeriodDraft.read(self) -> Period {
  (from, until) = (@from.read("start"), @until.read("end"))
  if until <= from {
    fail Mistake {
      message: "The end has to come after the start. If it ran past midnight, choose a later day, or end at 24:00 on the week's last.",
    }
  }

  Period { status: @status, span: Span { from, until }, note: @note.trim() }
}

pub data ReceiptDraft {
  source: Source = :toll,
  stamp: When = When {},
  place: Text = "",
  explanation: Text = "",
}

pub fn ReceiptDraft.of(receipt: Receipt) -> ReceiptDraft {
  ReceiptDraft {
    source: receipt.source,
    stamp: When.starting(receipt.minute),
    place: receipt.place,
    explanation: receipt.explanation,
  }
}

pub fn ReceiptDraft.read(self) -> Receipt {
  minute = Minute.of(@stamp.read("stamp"))
    else fail Mistake { message: "That stamp belongs to the following week." }
  Receipt { source: @source, minute, place: @place.trim(), explanation: @explanation.trim() }
}

// The receipt so far, or none while there's a mistake in it.
pub fn ReceiptDraft.receipt(self) -> Receipt? {
  @read() catch _ { return none }
}
