// Everything that a driver has to settle before signing: gaps, clashes and contradicted receipts.
import ./duty_log { Account }
import ./periods { Period, cover_week, timeline }
import ./receipts { Receipt }
import ./runs { runs }
import ./week { Span, Status, week_minutes }

pub type Problem =
  | gap(span: Span)
  | clash(span: Span, statuses: List<Status>)
  | contradiction(receipt: Receipt, logged: Status)

pub fn Problem.minute(self) -> Int {
  match self {
    :gap(span) | :clash(span, _) => span.from
    :contradiction(receipt, _) => receipt.minute
  }
}

// The problems in the order of the week.
pub fn find_problems(account: Account) -> List<Problem> {
  var found = gaps_and_clashes(account) + contradictions(account)
  found.sort_by(problem => problem.minute())
  found
}

fn gaps_and_clashes(account: Account) -> List<Problem> {
  runs(cover_week(account.periods)).filter_map(run => {
    span = Span { from: run.from, until: run.until }
    statuses = Status.all.filter(status => run.value.has(status))
    match statuses.size {
      0 => some(Problem.gap(span))
      1 => none
      else => some(Problem.clash(span, statuses))
    }
  })
}

fn contradictions(account: Account) -> List<Problem> {
  statuses = timeline(account.periods)
  account.receipts.filter_map(receipt => {
    if receipt.is_explained() { return none }
    :contradicts(logged) = receipt.check(statuses, account.limits.leeway) else return none
    some(Problem.contradiction(receipt, logged))
  })
}

// How far off a remembered period can be, for a receipt to be taken as part of it.
const reach = 2 * 60

// A first guess at what really happened, if a contradicted receipt is right. That's the nearest
// period of the receipt's status stretched to meet it, or else a quarter of an hour on its own.
pub fn suggest_correction(receipt: Receipt, statuses: [Status?]) -> Period {
  (stamp, status) = (receipt.minute, receipt.source.shows)
  for distance in 1..=reach {
    if stamp + distance < week_minutes and statuses[stamp + distance] == status {
      return Period { status, span: Span { from: stamp, until: stamp + distance } }
    }

    if stamp >= distance and statuses[stamp - distance] == status {
      return Period { status, span: Span { from: stamp - distance + 1, until: stamp + 1 } }
    }
  }

  Period { status, span: Span { from: stamp, until: min(stamp + 15, week_minutes) } }
}
