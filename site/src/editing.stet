// Which form is open over the page, and how it saves.
import widgets/toasts
import ./logbook
import ./rules/drafts { Mistake }
import ./rules/duty_log { Account }
import ./rules/merging { merge_settings }
import ./rules/old_explanations { still_has }
import ./rules/periods { Period }
import ./rules/receipts { Receipt }
import ./rules/shelf { Filed }

pub type Form =
  | new_period
  | period(Period)
  | correction(Period)
  | new_receipt
  | receipt(Receipt)
  | limits
  | carried
  | details
  | new_week

pub var form: Form? = none

// The latest mistake that was found in what's typed.
pub var mistake: Mistake? = none

// The log that the form was opened on.
var log_id = 0

// Another tab can sign a form's log, delete it, open a different one or change the form's entry.
// The form then stays, so that what was typed isn't lost, but it can't be saved.
pub type Obstacle = signed | deleted | put_away(Filed) | entry_changed

pub live obstacle = if @form is some(form) and form != :new_week {
  find_obstacle(form)
} else {
  none
}

fn find_obstacle(opened: Form) -> Obstacle? {
  own = logbook.all_logs.first_where(filed => filed.id == @log_id) else return :deleted
  if own.id != logbook.open_id { return :put_away(own) }
  if has_lost_entry(opened) { return :entry_changed }
  if is_locked(opened) { :signed } else { none }
}

fn has_lost_entry(opened: Form) -> Bool {
  match opened {
    :period(period) => not logbook.account.periods.has(period)
    :receipt(receipt) => not still_has(logbook.account, receipt)
    :new_period | :correction(_) | :new_receipt | :limits | :carried | :details | :new_week => false
  }
}

// Whether the open log's signatures leave a form nothing that it could change.
pub fn is_locked(wanted: Form) -> Bool {
  match wanted {
    :period(period) => period.span.from < logbook.log.signed_until()
    :receipt(receipt) => receipt.minute < logbook.log.signed_until()
    :limits | :carried => logbook.log.has_signature()
    :new_period | :correction(_) | :new_receipt | :details => logbook.log.is_signed_in_full()
    :new_week => false
  }
}

pub fn open(take wanted: Form) {
  if not is_locked(wanted) {
    (@form, @log_id, @mistake) = (wanted, logbook.open_id, none)
  } else if logbook.signed_part is not none {
    toasts.show(logbook.locked_message, kind: :warning)
  }
}

// A new week can be started whether or not the open one is signed.
pub fn start_new_week() { (@form, @mistake) = (:new_week, none) }

// Reads and saves a form. If that finds a mistake, the form stays and shows it.
pub fn submit(read_and_save: fn() fails Mistake) {
  read_and_save() catch found { @mistake = found }
}

// For a form that stays open, to take another entry.
pub fn clear_mistake() { @mistake = none }

// Changes the form's own log, and returns false if that's refused.
fn change(make_change: pure fn(edit Account)) -> Bool {
  @obstacle is none and logbook.change(make_change)
}

// The same, for an entry that's typed for this minute. It's a mistake if that's in the signed part.
pub fn change_at(minute: Int, make_change: pure fn(edit Account)) -> Bool {
  if minute < logbook.log.signed_until() { fail Mistake { message: logbook.locked_message } }
  change(make_change)
}

// Makes the form's change and closes it. If that's refused, it stays with what was typed.
pub fn save(make_change: pure fn(edit Account)) {
  if change(make_change) { close() }
}

// The same, with the check that `change_at` makes.
pub fn save_at(minute: Int, make_change: pure fn(edit Account)) {
  if change_at(minute, make_change) { close() }
}

// Saves the settings that `read_typed` changes in `opened`, which is the account that the form
// began with.
pub fn submit_settings(opened: Account, read_typed: fn(edit Account) fails Mistake) {
  submit(() => {
    var typed = copy opened
    read_typed(edit typed)
    save(latest => latest = merge_settings(opened, typed, latest))
  })
}

pub fn close() { @form = none }
