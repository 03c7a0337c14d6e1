// Notices of what could make the open week's clocks wrong, though nothing in it is left to settle.
import ../logbook
import ../rules/firm { Carried }
import ../rules/neighbors { week_before }
import ../rules/next_week { next_week }

// Time carried in is a copy, since a signed log can't change when the week before it does.
pub view CarriedNotice() {
  live earlier = week_before(logbook.account, logbook.all_logs)
  live left = if @earlier is some(account) { next_week(account)?.carried } else { none }

  fn carry_in(carried: Carried) { logbook.change(account => account.carried = carried) }

  if @left is some(carried) and carried != logbook.account.carried {
    <div class="notice" role="status">
      <p>
        <b>"The clocks don't follow on from last week."</b>
        " That log ends with other times than are carried in here, so this one's overruns may be wrong."
        if logbook.log.is_signed() { " Reopen this log to put that right." }
      </p>
      <button disabled={logbook.log.is_signed()} on.click={carry_in(carried)}>
        "Carry its clocks in"
      </button>
    </div>
  }
}
