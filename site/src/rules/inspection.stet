// Whether a pre-trip inspection is due, and the driving that can follow it.
import ./clocks { Reading }
import ./firm { InspectionLength }
import ./resume { Resume, allowed_after, resume }

// One that's due starts after the shift's wait, and the driving follows at once. That's the time to
// resume, unless the weekly clock has to be reset to make room. No rest makes room for one that's
// too long, since it takes that clock's whole limit.
pub type Inspection = not_due | due(shift: Resume) | too_long

pub fn plan_inspection(
  breaks: Reading,
  daily: Reading,
  weekly: Reading,
  length: InspectionLength,
) -> Inspection {
  spec plain = resume([breaks, daily, weekly])
  spec is_due = length > 0 and daily.rested + plain.wait >= daily.rule.reset
  spec has_room = allowed_after(weekly, plain.wait) > length
  claim (result == :not_due) == not is_due
  claim (result == :too_long) == (is_due and length >= weekly.rule.limit)
  claim if result is :due(shift) {
    if has_room {
      shift.wait == plain.wait
    } else {
      shift.wait == weekly.rule.reset - weekly.rested and shift.wait > plain.wait
    }
  }

  claim if result is :due(shift) {
    other_clocks = min(allowed_after(breaks, shift.wait), allowed_after(daily, shift.wait))
    shift.driving == min(other_clocks, allowed_after(weekly, shift.wait) - length)
      and shift.driving >= 1
  }

  wait = resume([breaks, daily, weekly]).wait
  if length == 0 or wait < daily.rule.reset - daily.rested { return :not_due }
  if length >= weekly.rule.limit { return :too_long }

  // It's other work, which the weekly clock counts, so that much of the limit is set aside for it.
  var remaining = weekly
  remaining.rule.limit -= length
  :due(resume([breaks, daily, remaining]))
}
