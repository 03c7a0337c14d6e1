// Timed receipts, and whether they bear out what the driver remembers.
import json { Json }
import ./week { Minute, Status, week_minutes }

pub table Source | label: Str     | shows: Status {
  toll           | "Toll"         | :driving
  dock           | "Loading dock" | :work
}

Source is Json

// A stamp can be wrong too, so a driver may explain a receipt and leave the log as it is.
pub data Receipt is Json {
  source: Source,
  minute: Minute,
  place: Text = "",
  explanation: Text = "",
  // What was recorded when an explanation was saved, if anything. Read it through `timing`.
  was_disagreeing: Bool? = none,
}

// When a receipt's explanation was saved. An earlier release didn't record that.
pub type Timing = unexplained | before_disagreeing | while_disagreeing | unrecorded

pub fn Receipt.timing(self) -> Timing {
  // The rule for a settled log relies on these two.
  claim (result == :unexplained) == @explanation.is_blank()
  claim (result == :before_disagreeing) == (@is_explained() and @was_disagreeing == false)

  if not @is_explained() { return :unexplained }
  match @was_disagreeing {
    some(false) => :before_disagreeing
    some(true) => :while_disagreeing
    none => :unrecorded
  }
}

// How many minutes a stamp may be off by.
pub type Leeway = Int where 0 <= it <= 60, "must be from 0 to 60 minutes"

// A receipt that falls in a gap or a clash is unchecked, since there's no status to compare it
// with.
pub type Verdict = agrees | unchecked | contradicts(logged: Status)

// Whether the week has the status that the receipt shows, within the leeway of its stamp.
pub spec fn is_borne_out(receipt: Receipt, statuses: [Status?], leeway: Leeway) -> Bool {
  any minute in 0..week_minutes {
    (minute - receipt.minute).abs() <= leeway and statuses[minute] == receipt.source.shows
  }
}

pub fn Receipt.check(self, statuses: [Status?], leeway: Leeway) -> Verdict {
  require statuses.size == week_minutes
  claim (result == :agrees) == is_borne_out(self, statuses, leeway)
  claim if result == :unchecked { statuses[@minute] is none }
  claim if result is :contradicts(logged) {
    statuses[@minute] == logged and logged != @source.shows
  }

  for minute in max(0, @minute - leeway)..min(week_minutes, @minute + leeway + 1) {
    if statuses[minute] == @source.shows { return :agrees }
  }

  :contradicts(statuses[@minute] else return :unchecked)
}

pub fn Receipt.name(self) -> Text {
  if @place.is_empty() {
    "A {@source.label.lower_ascii()} receipt"
  } else {
    "The receipt from {@place}"
  }
}

pub fn Receipt.report(self, verdict: Verdict) -> Text {
  // The form promises that the driver's words go on the log, however the receipt then stands.
  claim if @is_explained() { result.ends_with(@explanation) }

  finding: Text = match verdict {
    :agrees => "Agrees with the log."
    :unchecked => "Not checked yet."
    :contradicts(logged) => "Disagrees: the log has {logged.label.lower_ascii()}."
  }

  if @is_explained() { "{finding} The driver says: {@explanation}" } else { finding }
}

pub fn Receipt.is_explained(self) -> Bool {
  claim result != @explanation.is_blank()

  not @explanation.is_blank()
}

// One that was saved before the receipt disagreed can't be about the disagreement.
pub fn Receipt.explains_disagreement(self) -> Bool { @timing() is :while_disagreeing | :unrecorded }

// The receipt as it's saved while the log gives it this verdict.
pub fn Receipt.with_timing(self, verdict: Verdict) -> Receipt {
  claim result == Receipt { ..self, was_disagreeing: result.was_disagreeing }
  claim result.timing() != :unrecorded
  claim result.explains_disagreement() == (@is_explained() and verdict is :contradicts(_))

  Receipt {
    ..copy self,
    was_disagreeing: if @is_explained() { some(verdict is :contradicts(_)) } else { none },
  }
}

// The receipt as the driver typed it, which is also how an earlier release saved it.
pub fn Receipt.without_timing(self) -> Receipt {
  claim Receipt { ..result, was_disagreeing: @was_disagreeing } == self
  claim result.was_disagreeing is none

  Receipt { ..copy self, was_disagreeing: none }
}

pub fn Receipt.is_settled(self, verdict: Verdict) -> Bool {
  match verdict {
    :agrees => true
    :unchecked => @is_explained()
    :contradicts(_) => @explains_disagreement()
  }
}
