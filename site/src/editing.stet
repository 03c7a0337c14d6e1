// Which form is open over the page.
import ./logbook
import ./rules/duty_log { Account }
import ./rules/merging { merge_settings }
import ./rules/periods { Period }
import ./rules/receipts { Receipt }

pub type Form =
  | new_period
  | period(Period)
  | correction(Period)
  | new_receipt
  | receipt(Receipt)
  | limits
  | carried
  | details
  | new_week

pub var form: Form? = none

pub fn open(take wanted: Form) {
  if not logbook.log.is_signed() { @form = wanted }
}

// A new week can be started whether or not the open one is signed.
pub fn start_new_week() { @form = :new_week }

// Makes the open form's change and closes it. If that's refused, it stays with what was typed.
pub fn save(make_change: pure fn(edit Account)) {
  if logbook.change(make_change) { close() }
}

// Saves the settings that differ from `opened`, which is the account that the form began with.
pub fn save_settings(opened: Account, typed: Account) {
  save(latest => latest = merge_settings(opened, typed, latest))
}

pub fn close() { @form = none }

// Another tab can open a different log or sign this one, and a form mustn't outlast that.
task close_when_stale {
  restart on logbook.open_id, logbook.log.is_signed()

  close()
}
