// Everything that a driver has to settle before signing: gaps, clashes and contradicted receipts.
import ./duty_log { Account }
import ./periods { cover_week, timeline }
import ./receipts { Receipt }
import ./runs { runs }
import ./week { Span, Status }

pub type Problem =
  | gap(span: Span)
  | clash(span: Span, statuses: List<Status>)
  | contradiction(receipt: Receipt, logged: Status)

pub fn Problem.minute(self) -> Int {
  match self {
    :gap(span) | :clash(span, _) => span.from
    :contradiction(receipt, _) => receipt.minute
  }
}

// The problems in the order of the week.
pub fn find_problems(account: Account) -> List<Problem> {
  var found = gaps_and_clashes(account) + contradictions(account)
  found.sort_by(problem => problem.minute())
  found
}

fn gaps_and_clashes(account: Account) -> List<Problem> {
  runs(cover_week(account.periods)).filter_map(run => {
    span = Span { from: run.from, until: run.until }
    statuses = Status.all.filter(status => run.value.has(status))
    match statuses.size {
      0 => some(Problem.gap(span))
      1 => none
      else => some(Problem.clash(span, statuses))
    }
  })
}

fn contradictions(account: Account) -> List<Problem> {
  statuses = timeline(account.periods)
  account.receipts.filter_map(receipt => {
    if receipt.is_explained() { return none }
    :contradicts(logged) = receipt.check(statuses, account.limits.leeway) else return none
    some(Problem.contradiction(receipt, logged))
  })
}
