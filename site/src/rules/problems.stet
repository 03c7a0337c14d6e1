// Everything that a driver has to settle before signing: gaps, clashes and unsettled receipts.
import ./duty_log { Account }
import ./periods { Period, cover_week, says, says_only, timeline }
import ./receipts { Receipt, is_borne_out }
import ./runs { runs }
import ./week { Span, Status, week_minutes }

pub type Problem =
  | gap(span: Span)
  | clash(span: Span, statuses: List<Status>)
  | contradiction(receipt: Receipt, logged: Status)
  | late_receipt(receipt: Receipt)

pub fn Problem.minute(self) -> Int {
  match self {
    :gap(span) | :clash(span, _) => span.from
    :contradiction(receipt, _) | :late_receipt(receipt) => receipt.minute
  }
}

// Whether the log goes against a receipt by more than its own leeway, and that isn't explained.
spec fn is_contradicted(receipt: Receipt, logged: Status, account: Account) -> Bool {
  says_only(account.periods, receipt.minute, logged)
    and not receipt.explains_disagreement()
    and not is_borne_out(receipt, timeline(account.periods), account.limits.leeway)
}

// Whether a receipt is unexplained, and comes after the latest period with nothing to bear it out.
spec fn is_late(receipt: Receipt, account: Account) -> Bool {
  receipt.minute >= judged_until(account)
    and not receipt.is_explained()
    and not is_borne_out(receipt, timeline(account.periods), account.limits.leeway)
}

// Whether the account really has this problem.
spec fn is_real(problem: Problem, account: Account) -> Bool {
  match problem {
    :gap(span) => span.until <= judged_until(account) and every minute in span.from..span.until {
      every status: Status { not says(account.periods, minute, status) }
    }
    :clash(span, statuses) => statuses.size > 1
      and statuses[0] != statuses[1]
      and every minute in span.from..span.until {
        every status: Status {
          statuses.has(status) == says(account.periods, minute, status)
        }
      }
    :contradiction(receipt, logged) =>
      account.receipts.has(receipt) and is_contradicted(receipt, logged, account)
    :late_receipt(receipt) => account.receipts.has(receipt) and is_late(receipt, account)
  }
}

// Whether a minute is in one of the gaps or clashes among these problems.
spec fn is_listed(minute: Int, problems: [Problem]) -> Bool {
  any problem in problems {
    match problem {
      :gap(span) | :clash(span, _) => span.has(minute)
      :contradiction(_, _) | :late_receipt(_) => false
    }
  }
}

// How much of the week has to be accounted for. The time after the week so far is no problem, but
// an empty log is all gap.
fn judged_until(account: Account) -> Int {
  if account.periods.is_empty() { week_minutes } else { account.end() }
}

// The problems in the order of the week.
pub fn find_problems(account: Account) -> List<Problem> {
  // A driver is never refused a signature with nothing to settle, or sent to settle what's fine.
  claim result.is_empty() == account.is_settled()
  claim every problem in result { is_real(problem, account) }
  claim every minute in 0..judged_until(account) {
    is_listed(minute, result) == (timeline(account.periods)[minute] is none)
  }

  claim every receipt in account.receipts {
    every logged: Status {
      if is_contradicted(receipt, logged, account) { result.has(:contradiction(receipt, logged)) }
    }
  }

  claim every receipt in account.receipts {
    if is_late(receipt, account) { result.has(:late_receipt(receipt)) }
  }

  claim every i in 1..result.size { result[i - 1].minute() <= result[i].minute() }

  var found = gaps_and_clashes(account) + contradictions(account) + late_receipts(account)
  found.sort_by(problem => problem.minute())
  if not found.is_empty() {
    proof stops_signing(found[0], account)
  }

  found
}

// Any one real problem is enough to stop the signing.
proof fn stops_signing(problem: Problem, account: Account) {
  require is_real(problem, account)
  claim not account.is_settled()

  match problem {
    :gap(span) | :clash(span, _) => prove timeline(account.periods)[span.from] is none
    :contradiction(_, _) | :late_receipt(_) => {}
  }
}

fn gaps_and_clashes(account: Account) -> List<Problem> {
  claim every problem in result { is_real(problem, account) }
  claim every minute in 0..judged_until(account) {
    is_listed(minute, result) == (timeline(account.periods)[minute] is none)
  }

  covers = cover_week(account.periods)
  judged = covers[..judged_until(account)]
  prove every minute in 0..judged.size {
    judged[minute].status() == timeline(account.periods)[minute]
  }

  runs(judged).filter_map(run => {
    span = Span { from: run.from, until: run.until }
    statuses = Status.all.filter(status => run.value.has(status))
    match statuses.size {
      0 => some(Problem.gap(span))
      1 => none
      else => some(Problem.clash(span, statuses))
    }
  })
}

fn contradictions(account: Account) -> List<Problem> {
  claim every problem in result {
    problem is :contradiction(_, _) and is_real(problem, account)
  }

  claim every receipt in account.receipts {
    every logged: Status {
      if is_contradicted(receipt, logged, account) { result.has(:contradiction(receipt, logged)) }
    }
  }

  statuses = timeline(account.periods)
  account.receipts.filter_map(receipt => {
    if receipt.explains_disagreement() { return none }
    :contradicts(logged) = receipt.check(statuses, account.limits.leeway) else return none
    some(Problem.contradiction(receipt, logged))
  })
}

fn late_receipts(account: Account) -> List<Problem> {
  claim every problem in result { problem is :late_receipt(_) and is_real(problem, account) }
  claim every receipt in account.receipts {
    if is_late(receipt, account) { result.has(:late_receipt(receipt)) }
  }

  (statuses, end) = (timeline(account.periods), judged_until(account))
  account.receipts.filter_map(receipt => {
    if receipt.minute < end or receipt.is_explained() { return none }
    if receipt.check(statuses, account.limits.leeway) == :agrees { return none }
    some(Problem.late_receipt(receipt))
  })
}

// How far off a remembered period can be, for a receipt to be taken as part of it.
const reach = 2 * 60

// A first guess at what really happened, if an unsettled receipt is right. That's the nearest
// period of the receipt's status stretched to meet it, or else a quarter of an hour on its own.
// It never reaches back into the signed part.
pub fn suggest_correction(receipt: Receipt, statuses: [Status?], signed_until: Int) -> Period {
  (stamp, status) = (receipt.minute, receipt.source.shows)
  for distance in 1..=reach {
    if stamp + distance < week_minutes and statuses[stamp + distance] == status {
      return Period { status, span: Span { from: stamp, until: stamp + distance } }
    }

    if stamp - distance >= max(0, signed_until - 1) and statuses[stamp - distance] == status {
      return Period { status, span: Span { from: stamp - distance + 1, until: stamp + 1 } }
    }
  }

  Period { status, span: Span { from: stamp, until: min(stamp + 15, week_minutes) } }
}
