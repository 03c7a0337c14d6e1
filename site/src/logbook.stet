// The logs, which are saved in the browser. Other files read the open one, and can change it only
// by calling the functions here.
import json
import locale
import storage
import time { Date, TimeOfDay }
import extra/undo
import widgets/toasts
import ./rules/duty_log { Account, DutyLog, FirstDay }
import ./rules/example { example_account }
import ./rules/old_explanations { with_timings }
import ./rules/receipts { Receipt, Verdict }
import ./rules/review { review }
import ./rules/salvage { Damage, read_shelf, salvage }
import ./rules/shelf { Change, Shelf }
import ./rules/warnings { current_warnings }
import ./rules/week { Span, week_days, week_minutes }
import ./rules/words { Calendar }

pub const locked_message = "What's signed can't be changed. Reopen the log first, under Log."

const behind_message =
  "That wasn't saved, since another tab had changed the log. Check it, and try again."

var first_visit = Shelf(example_log(), is_example: true)

var history = undo.History<Account>.new(max_steps: 200)

// Undoing after another tab's change would erase that tab's work.
live store = storage.slot(
  "duty-logs",
  @first_visit,
  from_text: text => read_shelf(text, @first_visit.open.log),
  shows_notice: false,
  on.outside_change: @history.clear(),
)

// The open log as this tab last read it. An edit or a signature passes this to the shelf, which
// refuses if it has something else by then.
live last_read = @store.value.open

pub live open_id = @last_read.id
pub live all_logs = @store.value.all()
pub live is_example = @last_read.is_example

// The log that the page shows and edits.
pub live log = with_timings(@last_read.log)
pub live account = @log.account
pub live stage = @log.stage()
pub live signed_part = if @stage is :signed_in_part(latest) { some(latest) } else { none }
pub live calendar = Calendar { first_day: @account.first_day }

// Where the week so far ends. An empty log has none, and nor has one that reaches the week's end.
pub live end_so_far = if 0 < @account.end() < week_minutes { some(@account.end()) } else { none }
pub live remaining = @end_so_far.map(end => Span { from: end, until: week_minutes })
pub live findings = review(@account)
pub live inspection = @findings.inspection(@account.limits.inspection)
pub live clock_warnings = current_warnings(@account, @all_logs)
pub live damaged = @store.value.damaged
pub live has_save_failed = @store.has_failed
pub live can_undo = @history.can_undo()
pub live can_redo = @history.can_redo()

pub fn verdict_on(receipt: Receipt) -> Verdict {
  receipt.check(@findings.statuses, @account.limits.leeway)
}

// A file has the open log just as the browser keeps it.
pub fn file_text() -> Text { json.encode(@last_read.log) }

// This is the only way to the saved shelf, as app.stet claims.
fn save(wanted: Change) -> ignorable Bool { @store.change(shelf => shelf.apply(wanted)) }

// Changes the open log's account, as one step that can be undone. Returns false if that's refused.
pub fn change(make_change: pure fn(edit Account)) -> ignorable Bool {
  before = copy @account
  var after = copy before
  make_change(edit after)
  if not revise(after) { return false }
  if after != before { @history.record(before) }
  true
}

pub fn undo_change() {
  var restored = copy @account
  if @history.undo(edit restored) { _ = revise(restored) }
}

pub fn redo_change() {
  var restored = copy @account
  if @history.redo(edit restored) { _ = revise(restored) }
}

// If the signatures allow a change, a refusal means that this tab was behind.
fn revise(revised: Account) -> Bool {
  is_allowed = @log.allows(revised)
  if save(:revise(@last_read, revised)) { return true }
  toasts.show(if is_allowed { behind_message } else { locked_message }, kind: :warning)
  false
}

pub fn sign(name: Str) {
  now = Clock.now()
  (today, time_of_day) = on_device(now)
  if save(:sign(@last_read.log.account, name, now, today, time_of_day)) { @history.clear() }
}

// The date and time that the device shows at a moment.
pub fn on_device(moment: Moment) -> (Date, TimeOfDay) {
  shown = moment + (locale.utc_offset(moment) else panic("the device knows its own zone"))
  day = time.date(shown)
  (day, TimeOfDay.from_ms_since_midnight((shown - day.start_of_day()).ms()))
}

pub fn reopen(id: Int) { save(:reopen(id)) }

pub fn add(added: DutyLog) {
  save(:add(added))
  @history.clear()
}

pub fn switch_to(id: Int) {
  if id == @open_id { return }
  save(:switch_to(id))
  @history.clear()
}

pub fn delete(id: Int) {
  blank = DutyLog(Account { first_day: a_week_ago() })
  save(:delete(id, blank))
  @history.clear()
}

pub fn discard(seen: List<Damage>) {
  save(:discard(seen))
  forget_copy("replaced")
}

// Earlier releases moved the whole saved text here if any of it was damaged, good logs and all.
task recover_set_aside {
  text = Storage.get(:local, "duty-logs.unread") else return
  save(:recover(salvage(text)))
  if not @has_save_failed { forget_copy("unread") }
}

// The slot keeps text that it saved over under such keys, where it takes room from the logs.
fn forget_copy(kind: Str) { _ = Storage.set(:local, "duty-logs.{kind}", none) }

// What a device whose clock is far out gets in place of a recent date.
const first_monday: FirstDay = Date { year: 2000, month: 1, day: 3 }

// The first of the seven days that ended yesterday.
pub fn a_week_ago() -> FirstDay {
  today = locale.local_date(Clock.now()) else return first_monday
  FirstDay.of(today.plus_days(-week_days) else today) else first_monday
}

fn example_log() -> DutyLog {
  DutyLog(example_account(FirstDay.of(a_week_ago().monday()) else first_monday))
}
