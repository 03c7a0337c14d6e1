// The warnings that a signature records: two about the clocks, and one about signing early.
import json { Json }
import time { Date, TimeOfDay }
import ./duty_log { Account, DutyLog }
import ./firm { Carried }
import ./neighbors { follows_unfinished_week, has_complete_week_before, missed_clocks, week_before }
import ./shelf { Filed }
import ./week { day_minutes, week_minutes }

// Why a log's clocks may not follow on from the week before.
pub data ClockWarnings {
  // What the week before ended with, if that isn't what was carried in.
  missed_clocks: Carried? = none,
  // Whether the week before had been begun, and had no complete log to compare the clocks with.
  follows_unfinished_week: Bool = false,
}

pub ClockWarnings is Json { omits_defaults = true }

// The warnings as things stand, which are what the notices and a draft's sheet show.
pub fn current_warnings(account: Account, logs: [Filed]) -> ClockWarnings {
  ClockWarnings {
    missed_clocks: missed_clocks(account, logs),
    follows_unfinished_week: follows_unfinished_week(account, logs),
  }
}

// The warnings for a log's next signature. Only a complete week before can answer those that it has
// been signed with, so without one they're kept.
pub fn warnings_to_sign(log: DutyLog, logs: [Filed]) -> ClockWarnings {
  spec had = log.latest_signature()?.clock_warnings.value
  claim if has_complete_week_before(log.account, logs) {
    result.missed_clocks == missed_clocks(log.account, logs) and not result.follows_unfinished_week
  } else {
    result.missed_clocks == had?.missed_clocks
      and result.follows_unfinished_week
        == (had?.follows_unfinished_week == true or follows_unfinished_week(log.account, logs))
  }

  current = current_warnings(log.account, logs)
  if week_before(log.account, logs) is not none { return current }
  var kept = log.signed_warnings() else return current
  if current.follows_unfinished_week { kept.follows_unfinished_week = true }
  kept
}

// Whether the account runs past this date and time. A whole week does until its last day is over.
pub fn is_early(account: Account, today: Date, time_of_day: TimeOfDay) -> Bool {
  claim result
    == if account.end() == week_minutes {
      today.day_number() <= account.first_day.day_number() + 6
    } else {
      (today.day_number() - account.first_day.day_number()) * 86_400_000
          + time_of_day.ms_since_midnight()
        < account.end() * 60_000
    }

  days = today.day_number() - account.first_day.day_number()
  days * day_minutes + time_of_day.hour * 60 + time_of_day.minute < account.end()
}
