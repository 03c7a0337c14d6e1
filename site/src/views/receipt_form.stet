// The form for adding a receipt, editing one, or explaining why it disagrees with the log.
import ../editing
import ../logbook
import ../rules/drafts { ReceiptDraft }
import ../rules/entries { remove_entry, save_receipt }
import ../rules/receipts { Receipt, Source, Verdict }
import ./form_parts { DayField, FormDialog, TimeField }

pub view ReceiptForm(edited: Receipt? = none) {
  var draft = edited.map(receipt => ReceiptDraft.of(receipt)) else ReceiptDraft {}

  fn save() {
    (before, receipt) = (copy edited, @draft.read())
    editing.save_at(receipt.minute, account => save_receipt(edit account, before, receipt))
  }

  fn remove(receipt: Receipt) {
    editing.save(account => remove_entry(edit account.receipts, receipt))
  }

  <FormDialog
    title={if edited is none { "Add a receipt" } else { "Edit a receipt" }}
    on.submit={editing.submit(() => save())}
  >
    view extra_button() {
      if edited is some(receipt) {
        <button type="button" class="ghost danger apart" on.click={remove(receipt)}>
          "Remove"
        </button>
      }
    }
    <ReceiptFields draft={edit @draft} was_explained={edited?.is_explained() else false}/>
  </FormDialog>
}

view ReceiptFields(edit draft: ReceiptDraft, was_explained: Bool) {
  live verdict = @draft.receipt().map(receipt => logbook.verdict_on(receipt))
  live is_late = @verdict == :unchecked
    and @draft.receipt() is some(receipt)
    and logbook.remaining?.has(receipt.minute) == true

  <div class="segmented choices" role="group" aria-label="Receipt from">
    for source in Source.all {
      <button
        type="button"
        aria-pressed={@draft.source == source}
        on.click={@draft.source = source}
      >
        {source.label}
      </button>
    }
  </div>
  <div class="pair">
    <DayField label="Day" day={@draft.stamp.day} on.change={@draft.stamp.day = value} autofocus/>
    <TimeField label="Time stamped" time={edit @draft.stamp.time}/>
  </div>
  <p class="hint" role="status">{describe(@draft.source, @verdict)}</p>
  <label>"Place" <input value={edit @draft.place} maxlength="120"/></label>
  if @verdict is some(:contradicts(_))
      or @is_late
      or was_explained
      or not @draft.explanation.is_empty() {
    <label>
      "Why the receipt is wrong"
      <textarea value={edit @draft.explanation} maxlength="500"></textarea>
    </label>
    <p class="hint">
      "This goes on the signed log. If the receipt is right, leave it blank and correct the week."
    </p>
  }
}

fn describe(source: Source, verdict: Verdict?) -> Text {
  shows = "This receipt shows {source.shows.label.lower_ascii()}"
  match verdict {
    none => "{shows} at the time of its stamp."
    some(:agrees) => "{shows}, and the log agrees."
    some(:unchecked) => "{shows}. The log has no single status then yet."
    some(:contradicts(logged)) => "{shows}, but the log has {logged.label.lower_ascii()} then."
  }
}
