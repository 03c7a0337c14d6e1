// Periods and receipts as they're typed into a form, and what's wrong with them.
import ./duty_log { Account }
import ./periods { Period, timeline }
import ./receipts { Receipt, Source, is_borne_out }
import ./week { Minute, Span, Status, day_minutes, week_days }
import ./words { end_at, read_time, start_at, time_text }

pub data Mistake { message: Text }

pub type Day = Int where 0 <= it < week_days

// A day that's chosen from a list, and a time that's typed.
pub data When { day: Day = 0, time: Text = "" }

pub fn When.starting(minute: Minute) -> When {
  When { day: start_at(minute).day, time: time_text(start_at(minute).time) }
}

fn When.ending(minute: Int) -> When {
  When { day: end_at(minute).day, time: time_text(end_at(minute).time) }
}

fn When.read(self, what: Str) -> Int {
  time = read_time(@time)
    else fail Mistake { message: "Give the {what} as a time of day, such as 06:30 or 6:30 pm." }
  @day * day_minutes + time
}

pub data PeriodDraft {
  status: Status = :driving,
  from: When = When {},
  until: When = When {},
  note: Text = "",
}

pub fn PeriodDraft.of(period: Period) -> PeriodDraft {
  (from, until) = (When.starting(period.span.from), When.ending(period.span.until))
  PeriodDraft { status: period.status, from, until, note: period.note }
}

// A draft for whatever came next, which begins where this period ended.
pub fn PeriodDraft.after(period: Period) -> PeriodDraft {
  from = When.starting(Minute.of(period.span.until) else return PeriodDraft {})
  status = if period.status == :driving { Status.rest } else { Status.driving }
  PeriodDraft { status, from, until: When { day: from.day } }
}

// Moves the start to another day, and the end along with it as far as the week allows.
pub fn PeriodDraft.move_to(edit self, day: Day) {
  @until.day = (@until.day + day - @from.day).clamp(day, week_days - 1)
  @from.day = day
}

pub fn PeriodDraft.read(self) -> Period {
  (from, until) = (@from.read("start"), @until.read("end"))
  if until <= from {
    fail Mistake {
      message: "The end has to come after the start. If it ran past midnight, choose a later day, or end at 24:00 on the week's last.",
    }
  }

  Period { status: @status, span: Span { from, until }, note: @note.trim() }
}

pub data ReceiptDraft {
  source: Source = :toll,
  stamp: When = When {},
  place: Text = "",
  explanation: Text = "",
}

pub fn ReceiptDraft.of(receipt: Receipt) -> ReceiptDraft {
  ReceiptDraft {
    source: receipt.source,
    stamp: When.starting(receipt.minute),
    place: receipt.place,
    explanation: receipt.explanation,
  }
}

pub fn ReceiptDraft.read(self) -> Receipt {
  minute = Minute.of(@stamp.read("stamp"))
    else fail Mistake { message: "That stamp belongs to the following week." }
  Receipt { source: @source, minute, place: @place.trim(), explanation: @explanation.trim() }
}

// The receipt so far, or none while there's a mistake in it.
pub fn ReceiptDraft.receipt(self) -> Receipt? {
  @read() catch _ { return none }
}

// Saves an entry in place of the one that was being edited, if any. An entry that's already there
// isn't added again.
pub fn save_entry<T: Equal + Copy + Owned>(edit entries: List<T>, edited: T?, entry: T) {
  // Editing never adds an entry, and nor does it touch any but its own.
  claim if edited is not none { entries.size <= old entries.size }
  claim every other in old entries { edited == other or entries.has(other) }

  // If its own has been changed or removed meanwhile, that stands.
  claim if edited is some(before) and not (old entries).has(before) {
    entries == old entries
  } else {
    entries.has(entry) and (edited == entry or not entries.any(other => edited == other))
  }

  if edited is some(before) {
    if before == entry or not entries.has(before) { return }
    remove_entry(edit entries, before)
  }

  if not entries.has(entry) { entries.push(entry) }
}

// Saves a receipt as it was typed, and records whether it then disagreed with the log.
pub fn save_receipt(edit account: Account, edited: Receipt?, typed: Receipt) {
  claim account == Account { ..old account, receipts: account.receipts }
  claim if edited is some(before) {
    account.receipts.size <= old account.receipts.size
      and ((old account.receipts).has(before) or account.receipts == old account.receipts)
  }

  claim every other in old account.receipts {
    edited == other
      or account.receipts.has(other)
      or ReceiptDraft.of(other) == ReceiptDraft.of(typed)
  }

  // No explanation that's saved here settles a disagreement that hasn't come yet.
  spec logged = timeline((old account).periods)
  claim every receipt in account.receipts {
    if receipt.explains_disagreement() and not (old account.receipts).has(receipt) {
      logged[receipt.minute] is not none
        and not is_borne_out(receipt, logged, account.limits.leeway)
    }
  }

  // One that has come is settled by it, even if its words are the same as before.
  claim if edited is none or (edited is some(before) and (old account.receipts).has(before)) {
    any saved in account.receipts {
      saved == Receipt { ..typed, was_disagreeing: saved.was_disagreeing }
        and if typed.is_explained() { saved.is_settled(saved.check(logged, account.limits.leeway)) }
    }
  }

  if edited is some(before) and not account.receipts.has(before) { return }
  saved = typed.dated(typed.check(timeline(account.periods), account.limits.leeway))
  save_entry(edit account.receipts, edited, saved)

  // One that reads the same, and differs only in when it was explained, would be a twin.
  account.receipts.retain(it => it == saved or ReceiptDraft.of(it) != ReceiptDraft.of(saved))
}

pub fn remove_entry<T: Equal + Copy + Owned>(edit entries: List<T>, entry: T) {
  entries.retain(other => other != entry)
}
