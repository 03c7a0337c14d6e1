// The log as the safety office gets it, on the screen or on paper.
import locale
import ../logbook
import ../rules/clocks { DutyClock }
import ../rules/duty_log { Signature }
import ../rules/week { Status, week_minutes }
import ../rules/words { length_text }
import ./grid { Legend, WeekGrid }
import ./limit_forms { SettingsList }
import ./outcome { OverrunList, ResumeSign }
import ./week_notices { unfinished_week_warning }

pub view LogSheet() {
  <article class="panel sheet light">
    <Letterhead/>
    <div class="grid"><WeekGrid/></div>
    <Legend/>
    <div class="halves">
      <section><h4>"Overruns"</h4><ClockCautions/><OverrunList/></section>
      <section><ResumeSign/><WeekTotals/></section>
    </div>
    if not logbook.account.remarks.is_blank() {
      <section><h4>"Driver's remarks"</h4><Remarks/></section>
    }
    <section><h4>"Periods"</h4><PeriodList/></section>
    <div class="halves">
      <section><h4>"Receipts"</h4><ReceiptList/></section>
      <section><h4>"The firm's clocks"</h4><SettingsList/></section>
    </div>
    <Signatures/>
  </article>
}

view Letterhead() {
  live details = logbook.account.details

  <header>
    <hgroup>
      <h3>"Driver's Replacement Duty Log"</h3>
      <p>"{logbook.calendar.week()}, in the home terminal's time as the week began"</p>
    </hgroup>
    match logbook.stage {
      :draft => <span class="stamp">"Draft"</span>
      :signed_in_part(latest) => <span class="stamp signed in-part">
        "Signed through {logbook.calendar.ending(latest.until)}"
      </span>
      :signed_in_full => <span class="stamp signed">"Signed"</span>
    }
  </header>
  <dl class="details">
    <Detail name="Driver" text={@details.driver}/>
    <Detail name="Carrier" text={@details.carrier}/>
    <Detail name="Truck" text={@details.truck}/>
    <Detail name="Logger's fault" text={@details.fault}/>
  </dl>
}

view Detail(name: Str, text: Str) {
  <div>
    <dt>{name}</dt>
    <dd>
      if text.is_blank() { "—" } else { "{text}" }
    </dd>
  </div>
}

view ClockCautions() {
  live warnings = logbook.log.signed_warnings() else logbook.clock_warnings

  if @warnings.missed_clocks is some(left) {
    times = DutyClock.all.map(clock => "{clock.label} {length_text(left.used(clock))}").join(", ")
    <p class="caution">
      "These clocks don't follow on from the week before, which ended with {times} and {length_text(left.rested)} of rest. The overruns may be incomplete."
    </p>
  }
  if @warnings.follows_unfinished_week { <p class="caution">{unfinished_week_warning}</p> }
}

view WeekTotals() {
  <dl class="week-totals">
    for status in Status.all {
      minutes = logbook.findings.statuses.count(it => it == status)
      <Detail name={status.label} text={length_text(minutes)}/>
    }
  </dl>
}

// A draft's stamp says this of all its entries, so they aren't marked.
fn is_not_signed_yet(minute: Int) -> Bool {
  logbook.signed_part is some(part) and minute >= part.until
}

view NotSignedYet() { " "<span class="not-signed">"Not signed yet"</span> }

view Remarks() {
  live signed = logbook.signed_part?.remarks else logbook.account.remarks
  live added = logbook.account.remarks[@signed.size..]

  <div>
    <p class="remarks">
      {@signed} if not @added.is_empty() { <ins>{@added}</ins> }
    </p>
    if not @added.is_blank() { <NotSignedYet/> }
  </div>
}

view PeriodList() {
  live periods = logbook.account.periods.sorted_by(period => period.span.from)

  if @periods.is_empty() { <p class="hint">"None were entered."</p> }
  <ol class="facts periods">
    for i, period in @periods key i {
      <li class="is-{period.status.name}">
        <i class="swatch"></i>
        <b>" {logbook.calendar.span(period.span)} "</b>
        if period.note.is_empty() {
          "{period.status.label}"
        } else {
          "{period.status.label}: {period.note}"
        }
        if is_not_signed_yet(period.span.from) { <NotSignedYet/> }
      </li>
    }
  </ol>
}

view ReceiptList() {
  live receipts = logbook.account.receipts.sorted_by(receipt => receipt.minute)

  if @receipts.is_empty() { <p class="hint">"None were entered."</p> }
  <ol class="facts receipts">
    for i, receipt in @receipts key i {
      verdict = logbook.verdict_on(receipt)
      place = if receipt.place.is_empty() { "" } else { ", {receipt.place}" }
      <li class.disagrees={verdict is :contradicts(_)}>
        <b>"{logbook.calendar.moment(receipt.minute)} "</b>
        "{receipt.source.label}{place}. {receipt.report(verdict)}"
        if is_not_signed_yet(receipt.minute) { <NotSignedYet/> }
      </li>
    }
  </ol>
}

view Signatures() {
  live declaration = logbook.calendar.declaration(logbook.signed_part?.until)

  <footer>
    <p>"I rebuilt this log from memory and receipts. It is {@declaration}"</p>
    <div class="signatures">
      for part in logbook.log.parts key part.until {
        <SignatureLine
          signature={part.signature}
          until={part.until}
          warning="Signed ahead of time."
        />
      }
      if logbook.log.signature is some(signature) {
        <SignatureLine
          signature={signature}
          until={week_minutes}
          warning="Signed before the week was over."
        />
      }
      if not logbook.log.has_signature() {
        <div><p class="signature"></p><p class="hint">"Not signed"</p></div>
      }
    </div>
    if logbook.log.times_reopened > 0 {
      <p class="hint">
        "Reopened {Int(logbook.log.times_reopened).with_noun("time", "times")} after signing"
      </p>
    }
  </footer>
}

view SignatureLine(signature: Signature, until: Int, warning: Str) {
  // A lone signature on the whole week needn't say how far it reaches.
  live reach = if logbook.log.parts.is_empty() {
    ""
  } else {
    ", through {logbook.calendar.ending(until)}"
  }

  <div>
    <p class="signature">{signature.name}</p>
    <p class="hint">"Signed {locale.date_time(signature.signed_at, time_style: :long)}{@reach}"</p>
    if signature.is_early { <p class="caution">{warning}</p> }
  </div>
}
