// A driver's logs for the weeks on either side of one. The shelf may hold other drivers' logs too.
import unicode
import ./duty_log { Account }
import ./firm { Carried }
import ./next_week { next_week }
import ./shelf { Filed }
import ./week { week_days }

// Whether these are one driver's accounts of a week and of the one right after it.
fn are_consecutive(earlier: Account, later: Account) -> Bool {
  later.first_day.day_number() - earlier.first_day.day_number() == week_days
    and unicode.name_key(earlier.details.driver) == unicode.name_key(later.details.driver)
}

pub spec fn has_complete_week_before(account: Account, logs: [Filed]) -> Bool {
  any filed in logs {
    are_consecutive(filed.log.account, account) and filed.log.account.is_complete()
  }
}

// The account of the week before, if one has nothing left to settle. Of several, it's the one that
// was signed last.
pub fn week_before(account: Account, logs: [Filed]) -> Account? {
  claim (result is not none) == has_complete_week_before(account, logs)
  claim if result is some(earlier) { are_consecutive(earlier, account) and earlier.is_complete() }

  found = logs.filter(
    filed => are_consecutive(filed.log.account, account) and filed.log.account.is_complete()
  )
  latest = try found.max_by(filed => filed.log.signature?.signed_at else Moment.epoch())
  latest.log.account
}

// The clocks that the week before ended with, if they aren't the ones that are carried in.
pub fn missed_clocks(account: Account, logs: [Filed]) -> Carried? {
  // There's a warning only if a complete week before ended with those clocks, and not with these.
  claim if result is some(left) {
    left != account.carried and any filed in logs { ended_with(filed.log.account, account, left) }
  }

  // If there's a complete week before, there's no warning only if the clocks follow on from one.
  claim if result is none and week_before(account, logs) is not none {
    any filed in logs { ended_with(filed.log.account, account, account.carried) }
  }

  left = (try next_week(try week_before(account, logs))).carried
  if left == account.carried { none } else { left }
}

spec fn ended_with(earlier: Account, later: Account, left: Carried) -> Bool {
  are_consecutive(earlier, later) and earlier.is_complete() and next_week(earlier)?.carried == left
}

// Whether the driver has begun a log of the week before, and has no complete one.
pub fn follows_unfinished_week(account: Account, logs: [Filed]) -> Bool {
  week_before(account, logs) is none and logs.any(filed => {
    earlier = filed.log.account
    are_consecutive(earlier, account) and not filed.is_example and not earlier.periods.is_empty()
  })
}

// Whether the driver has entered any of the week before, and no complete log of it bears out the
// clocks that are carried in. Time at the wheel may then be missing from them.
pub spec fn are_clocks_in_doubt(account: Account, logs: [Filed]) -> Bool {
  (any filed in logs {
    are_consecutive(filed.log.account, account)
      and not filed.is_example
      and not filed.log.account.periods.is_empty()
  }) and not any filed in logs { ended_with(filed.log.account, account, account.carried) }
}

// The id of a log for the week after, if there is one. Of several, it's the last in the list.
pub fn week_after(account: Account, logs: [Filed]) -> Int? {
  logs.last_where(filed => are_consecutive(account, filed.log.account))?.id
}
