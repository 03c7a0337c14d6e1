// The forms for adding a period, editing one, and correcting part of the week.
import widgets/toasts
import ../editing
import ../logbook
import ../rules/drafts { PeriodDraft }
import ../rules/entries { remove_entry, save_entry }
import ../rules/periods { Period, overwrite }
import ../rules/week { Status }
import ../rules/words { length_text }
import ./form_parts { DayField, FormDialog, TimeField }

pub view PeriodForm(edited: Period? = none) {
  var draft = edited.map(period => PeriodDraft.of(period)) else PeriodDraft {}

  // Returns the period, unless it was refused.
  fn save() -> Period? {
    (before, period) = (copy edited, @draft.read())
    is_saved = editing.change_at(
      period.span.from,
      account => save_entry(edit account.periods, before, period),
    )
    if is_saved { period } else { none }
  }

  fn save_and_close() {
    if save() is not none { editing.close() }
  }

  fn save_and_go_on() {
    period = save() else return
    toasts.show("Added: {period.status.label}, {logbook.calendar.span(period.span)}")
    @draft = PeriodDraft.after(period)
    editing.clear_mistake()
    Window.focus("end-time")
  }

  fn remove(period: Period) {
    editing.save(account => remove_entry(edit account.periods, period))
  }

  <FormDialog
    title={if edited is none { "Add a period" } else { "Edit a period" }}
    on.submit={editing.submit(() => save_and_close())}
  >
    view extra_button() {
      if edited is some(period) {
        <button type="button" class="ghost danger apart" on.click={remove(period)}>"Remove"</button>
      } else {
        <button type="button" class="apart" on.click={editing.submit(() => save_and_go_on())}>
          "Save and add the next"
        </button>
      }
    }
    <PeriodFields draft={edit @draft}/>
  </FormDialog>
}

// Unlike a new period, a correction takes the place of what was there, so it can't cause a clash.
pub view CorrectionForm(guess: Period) {
  var draft = PeriodDraft.of(guess)

  fn save() {
    correction = @draft.read()
    editing.save_at(
      correction.span.from,
      account => account.periods = overwrite(account.periods, correction),
    )
  }

  <FormDialog title="What really happened?" on.submit={editing.submit(() => save())}>
    <p class="hint">"This replaces whatever the log has for that time."</p>
    <PeriodFields draft={edit @draft}/>
  </FormDialog>
}

view PeriodFields(edit draft: PeriodDraft) {
  live length = length_of(@draft)

  <div class="segmented choices" role="group" aria-label="Status">
    for status in Status.all {
      <button
        type="button"
        class="is-{status.name}"
        aria-pressed={@draft.status == status}
        on.click={@draft.status = status}
      >
        <i class="swatch"></i>
        {status.label}
      </button>
    }
  </div>
  <div class="pair">
    <DayField label="Start day" day={@draft.from.day} on.change={@draft.move_to(value)} autofocus/>
    <TimeField label="Start time" time={edit @draft.from.time}/>
    <DayField label="End day" day={@draft.until.day} on.change={@draft.until.day = value}/>
    <TimeField label="End time" id="end-time" time={edit @draft.until.time}/>
  </div>
  <p class="hint" role="status">
    if @length is some(minutes) {
      "That's {length_text(minutes)}."
    } else {
      "You can type 630 for 06:30, or 1830 for 6:30 pm."
    }
  </p>
  <label>"Place or note" <input value={edit @draft.note} maxlength="120"/></label>
}

fn length_of(draft: PeriodDraft) -> Int? {
  period = draft.read() catch _ { return none }
  period.span.length()
}
