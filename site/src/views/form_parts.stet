// The parts that several forms share.
import icons { Icon }
import widgets/dialog
import ../editing
import ../logbook
import ../rules/drafts { Day }
import ../rules/week { week_days }
import ../rules/words { Calendar }

// A stray click outside doesn't close it, since that would lose what has been typed.
pub view FormDialog(title: Str, children: view(), on.submit, extra_button: view() = view() {}) {
  // The owner's rule for a changed entry is that Save and Remove can be pressed, and change
  // nothing. `editing` refuses them under any obstacle, so it's safe to keep them.
  live has_buttons = editing.obstacle is none | some(:entry_changed)

  <dialog.AlertDialog role="dialog" aria-label={title} on.close={editing.close()}>
    <form on.submit={on.submit()}>
      <h2>{title}</h2>
      children()
      if editing.mistake is some(mistake) {
        <p class="alert danger" role="alert">{mistake.message}</p>
      }
      if editing.obstacle is some(obstacle) { <ObstacleAlert obstacle={obstacle}/> }
      <footer>
        if @has_buttons { extra_button() }
        <button type="button" class="ghost" on.click={editing.close()}>"Cancel"</button>
        <button class="primary" disabled={not @has_buttons}>"Save"</button>
      </footer>
    </form>
  </dialog.AlertDialog>
}

view ObstacleAlert(obstacle: editing.Obstacle) {
  <p class="alert warning" role="alert">
    match obstacle {
      :signed => "This log has been signed in another tab. Reopen it there to save this."
      :deleted => "This log has been deleted in another tab. Copy anything here that you need."
      :put_away(_) => "Another tab has opened a different log."
      :entry_changed => "Another tab has changed or removed this entry. Close this form and look again."
    }
  </p>
  if obstacle is :put_away(filed) {
    <button type="button" on.click={logbook.switch_to(filed.id)}>
      "Go back to {Calendar { first_day: filed.log.account.first_day }.week()}"
    </button>
  }
}

pub view OpenButton(form: editing.Form, icon: icons.Drawing, children: view()) {
  <button disabled={editing.is_locked(form)} on.click={editing.open(form)}>
    <Icon name={icon}/>
    children()
  </button>
}

// Says why some of a tab's buttons are disabled.
pub view LockHint() {
  part = logbook.signed_part else return

  <p class="hint lock-hint">
    "The settings, and the entries before {logbook.calendar.ending(part.until)}, are signed. To change them, reopen the log under Log."
  </p>
}

pub view DayField(label: Str, day: Day, on.change: Day, ...select) {
  <label>
    {label}
    <select value={day} on.change={on.change(value)} ...>
      for option in 0..week_days {
        <option value={option}>{logbook.calendar.day(option)}</option>
      }
    </select>
  </label>
}

pub view TimeField(label: Str, edit time: Text, ...input) {
  <label>
    {label}
    <input value={edit @time} placeholder="hh:mm" inputmode="numeric" autocomplete="off" .../>
  </label>
}
