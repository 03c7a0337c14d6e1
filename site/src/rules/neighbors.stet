// A driver's logs for the weeks on either side of one. The shelf may hold other drivers' logs too.
import unicode
import ./duty_log { Account }
import ./shelf { Filed }
import ./week { week_days }

// Whether these are one driver's accounts of a week and of the one right after it.
fn are_consecutive(earlier: Account, later: Account) -> Bool {
  later.first_day.day_number() - earlier.first_day.day_number() == week_days
    and unicode.name_key(earlier.details.driver) == unicode.name_key(later.details.driver)
}

// The account of the week before, if one has nothing left to settle. Of several, it's the one that
// was signed last.
pub fn week_before(account: Account, logs: [Filed]) -> Account? {
  claim (result is not none) == any filed in logs {
    are_consecutive(filed.log.account, account) and filed.log.account.is_ready()
  }

  claim if result is some(earlier) { are_consecutive(earlier, account) and earlier.is_ready() }

  found = logs.filter(
    filed => are_consecutive(filed.log.account, account) and filed.log.account.is_ready()
  )
  latest = try found.max_by(filed => filed.log.signature?.signed_at else Moment.epoch())
  latest.log.account
}

// The id of a log for the week after, if there is one. Of several, it's the last in the list.
pub fn week_after(account: Account, logs: [Filed]) -> Int? {
  logs.last_where(filed => are_consecutive(account, filed.log.account))?.id
}
