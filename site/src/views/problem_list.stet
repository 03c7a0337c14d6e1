// What's left to settle before signing, each with the ways to settle it.
import icons { Icon }
import ../editing
import ../logbook
import ../navigation
import ../rules/periods { Period, keep_only, overwrite }
import ../rules/problems { suggest_correction }
import ../rules/receipts { Receipt }
import ../rules/week { Span, Status }
import ../rules/words { length_text }

pub view ProblemList() {
  live problems = logbook.findings.problems
  live so_far = if logbook.end_so_far is none { "" } else { " so far" }

  <section class="panel" tabindex="-1" aria-label="To settle">
    <h3>"To settle before signing"</h3>
    if @problems.is_empty() {
      <p class="settled">
        <Icon name={icons.circle_check}/>
        "Nothing. Every minute{@so_far} has one status, and every receipt agrees or is explained."
      </p>
      <button class="primary" on.click={navigation.go_to(:log)}>
        if logbook.log.can_sign() { "Read it through and sign" } else { "See the signed log" }
      </button>
    } else {
      <ol class="problems">
        for i, problem in @problems key i {
          match problem {
            :gap(span) => <Gap span={span}/>
            :clash(span, statuses) => <Clash span={span} statuses={statuses}/>
            :contradiction(receipt, logged) => <UnsettledReceipt
              receipt={receipt}
              finding="the log has {logged.label.lower_ascii()}"
            />
            :late_receipt(receipt) => <UnsettledReceipt
              receipt={receipt}
              finding="the log stops before that"
            />
          }
        }
      </ol>
    }
  </section>
}

// The time after the week so far can be filled as a gap can, but nothing waits for it.
pub view RemainingTime(span: Span) {
  <section class="panel remaining-time" tabindex="-1" aria-label="Still to enter">
    <h3>"Still to enter"</h3>
    <h4>{logbook.calendar.span(span)}</h4>
    <p class="hint">
      "Fill in the other {length_text(span.length())} to finish the week. You can sign so far without it."
    </p>
    <GapAnswers span={span}/>
  </section>
}

view Gap(span: Span) {
  <li class="gap">
    <h4>{logbook.calendar.span(span)}</h4>
    <p>"{length_text(span.length())} unaccounted for. What were you doing?"</p>
    <Evidence span={span}/>
    <GapAnswers span={span}/>
  </li>
}

view GapAnswers(span: Span) {
  fn fill(status: Status) {
    filling = Period { status, span }
    logbook.change(account => account.periods = overwrite(account.periods, filling))
  }

  <div class="answers">
    for status in Status.all {
      <Answer status={status} span={span} on.choose={fill(status)}/>
    }
    <button
      class="small ghost"
      aria-label="Fill part of {logbook.calendar.span(span)}"
      on.click={editing.open(:correction(Period { status: :rest, span }))}
    >
      "Part…"
    </button>
  </div>
}

view Clash(span: Span, statuses: [Status]) {
  live names = statuses.map(status => status.label.lower_ascii()).join(" and as ")

  fn keep(status: Status) {
    clash = copy span
    logbook.change(account => account.periods = keep_only(account.periods, status, clash))
  }

  <li class="clash">
    <h4>{logbook.calendar.span(span)}</h4>
    <p>"{length_text(span.length())} entered as {@names}. Which was it?"</p>
    <Evidence span={span}/>
    <div class="answers">
      for status in statuses {
        <Answer status={status} span={span} on.choose={keep(status)}/>
      }
    </div>
  </li>
}

// The next problem slides under the pointer, so the second click of a double click is ignored.
view Answer(status: Status, span: Span, on.choose) {
  <button
    class="small is-{status.name}"
    aria-label="{status.label}, {logbook.calendar.span(span)}"
    on.click={if event.click_count <= 1 { on.choose() }}
  >
    <i class="swatch"></i>
    {status.label}
  </button>
}

// The receipts that were stamped during a span, which may jog the driver's memory.
view Evidence(span: Span) {
  live receipts = logbook.account.receipts.filter(receipt => span.has(receipt.minute))

  for i, receipt in @receipts.sorted_by(receipt => receipt.minute) key i {
    stamp = logbook.calendar.moment(receipt.minute)
    <p class="evidence">
      "{receipt.name()} shows {receipt.source.shows.label.lower_ascii()} at {stamp}."
    </p>
  }
}

view UnsettledReceipt(receipt: Receipt, finding: Str) {
  live stamp = logbook.calendar.moment(receipt.minute)
  live shown = receipt.source.shows.label.lower_ascii()

  fn correct() {
    guess = suggest_correction(receipt, logbook.findings.statuses, logbook.log.signed_until())
    editing.open(:correction(guess))
  }

  <li class="clash">
    <h4>{@stamp}</h4>
    <p>"{receipt.name()} shows {@shown}, but {finding}."</p>
    if receipt.is_explained() {
      <p class="evidence">
        "You explained it before it disagreed: “{receipt.explanation}”. Correct the log, or save the explanation again."
      </p>
    }
    <div class="answers">
      <button class="small" aria-label="Correct the log at {@stamp}" on.click={correct()}>
        "Correct the log…"
      </button>
      <button
        class="small"
        aria-label="Explain the receipt at {@stamp}"
        on.click={editing.open(:receipt(receipt))}
      >
        "Explain the receipt…"
      </button>
    </div>
  </li>
}
