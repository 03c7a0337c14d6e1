// Notices of what could make the open week's clocks wrong, though nothing in it is left to settle.
import locale
import time { Date, TimeOfDay }
import ../logbook
import ../rules/firm { Carried }
import ../rules/week { week_minutes }

// Time carried in is a copy, since a signed log can't change when the week before it does.
pub view CarriedNotice() {
  fn carry_in(carried: Carried) { logbook.change(account => account.carried = carried) }

  if logbook.clock_warnings.missed_clocks is some(carried) {
    <div class="notice" role="status">
      <p>
        <b>"The clocks don't follow on from last week."</b>
        " That log ends with other times than are carried in here, so this one's overruns may be wrong."
        if logbook.log.has_signature() { " Reopen this log to put that right." }
      </p>
      <button disabled={logbook.log.has_signature()} on.click={carry_in(carried)}>
        "Carry its clocks in"
      </button>
    </div>
  }
}

pub const unfinished_week_warning = "The log of the week before isn't finished, so these clocks may not follow on. The overruns may be incomplete."

// An unfinished week has no closing clocks, so there's nothing to carry in.
pub view UnfinishedWeekNotice() {
  if logbook.clock_warnings.follows_unfinished_week {
    <div class="notice" role="status">
      <p><b>{unfinished_week_warning}</b>" Finish that week to find out."</p>
    </div>
  }
}

// The log doesn't know the home terminal's zone, so this goes by the device's.
pub view DaylightSavingNotice() {
  live until_driving = if logbook.inspection is :due(shift) {
    shift.wait + logbook.account.limits.inspection
  } else {
    logbook.findings.resume?.wait else 0
  }

  live minutes = max(week_minutes, logbook.account.end() + @until_driving)

  if does_time_change(logbook.account.first_day, @minutes) {
    <div class="notice" role="status">
      <p>
        <b>"Daylight saving time starts or ends during this log."</b>
        " Enter every time, and read the time to resume, as if it hadn't. Otherwise a rest can count as an hour longer or shorter than it was."
      </p>
    </div>
  }
}

fn does_time_change(first_day: Date, minutes: Int) -> Bool {
  start = locale.moment_at(first_day, TimeOfDay.from_ms_since_midnight(0))
    else panic("the device knows its own zone")
  locale.utc_offset(start) != locale.utc_offset(start + 1m * minutes)
}
