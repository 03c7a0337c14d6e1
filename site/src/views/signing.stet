// Signing the log, and reopening one that has been signed.
import icons { Icon }
import unicode
import widgets/dialog
import ../logbook
import ../navigation
import ../rules/duty_log { Account, DutyLog }
import ../rules/neighbors { week_after }
import ../rules/next_week { next_week }
import ../rules/warnings { is_early }

pub view SigningPanel() {
  <section class="panel" id="signing" tabindex="-1">
    match logbook.stage {
      :signed_in_full => <SignedInFull/>
      _ if logbook.log.can_sign() => <SigningForm key={logbook.open_id}/>
      :signed_in_part(_) if logbook.findings.problems.is_empty() => <SignedSoFar/>
      :draft | :signed_in_part(_) => <NotReady/>
    }
    if logbook.stage is :signed_in_part(_) { <ReopenButton/> }
  </section>
}

view NotReady() {
  live problems = logbook.findings.problems.size.with_noun("thing", "things")
  live so_far = if logbook.end_so_far is none { "" } else { " so far" }

  <h3>"Not ready to sign"</h3>
  <p>
    "You have {@problems} to settle first. Every minute{@so_far} needs one status, and every receipt has to agree or be explained."
  </p>
  <button class="primary" on.click={navigation.go_to(:week)}>"Back to the week"</button>
}

view SigningForm() {
  var name = ""
  var is_certified = false
  var problem: Text? = none
  var opened_at = logbook.on_device(Clock.now())

  live overruns = logbook.findings.overruns.size
  live is_so_far = logbook.end_so_far is not none

  // The tick is for the log as the driver read it, so any change takes it away.
  task ask_again {
    restart on logbook.account

    @is_certified = false
  }

  fn sign() {
    signer = unicode.trim(@name)
    if signer.is_blank() {
      @problem = "Type your name to sign."
    } else if not @is_certified {
      @problem = "Tick the box, if the log is true."
    } else {
      logbook.sign(signer)
    }
  }

  <form on.submit={sign()}>
    <h3>
      if @is_so_far { "Ready to sign so far" } else { "Ready to sign" }
    </h3>
    if @overruns > 0 {
      <p>
        "The log shows {@overruns.with_noun("overrun", "overruns")}. If that's what happened, sign it as it is."
      </p>
    }
    (today, time_of_day) = @opened_at
    if is_early(logbook.account, today, time_of_day) {
      <p class="alert warning">
        if @is_so_far {
          "The latest period isn't over yet. Check its times before you sign."
        } else {
          "This week isn't over yet. Check its dates before you sign."
        }
      </p>
    }
    <label>"Your full name" <input value={edit @name} maxlength="80" autocomplete="name"/></label>
    <label>
      <input type="checkbox" checked={edit @is_certified}/>
      "This log is {logbook.calendar.declaration(logbook.end_so_far)}"
    </label>
    if @problem is some(message) { <p class="alert danger" role="alert">{message}</p> }
    <button class="primary"><Icon name={icons.signature}/>"Sign the log"</button>
  </form>
}

view SignedSoFar() {
  <h3>"Signed so far"</h3>
  <p>
    "You can hand it in as it is. Go on entering your week, and sign again when it reaches further."
  </p>
}

view SignedInFull() {
  fn go_on(next: Account) {
    match week_after(logbook.account, logbook.all_logs) {
      some(id) => logbook.switch_to(id)
      none => logbook.add(DutyLog(next))
    }

    navigation.go_to(:week)
  }

  <h3>"Signed and locked"</h3>
  <p>"Print it or save it as a PDF, and hand it to your safety office with the receipts."</p>
  <ReopenButton/>
  if next_week(logbook.account) is some(next) {
    <button on.click={go_on(next)}><Icon name={icons.arrow_right}/>"Go on to the next week"</button>
    <p class="hint">"If the logger is still down, that carries your clocks over."</p>
  }
}

view ReopenButton() {
  action ask_to_reopen() {
    skip if running

    id = logbook.open_id
    withdrawn = if logbook.log.parts.is_empty() {
      "Your signature"
    } else {
      "Every signature on it"
    }

    detail = "{withdrawn} is withdrawn, and the log will say that it was reopened."
    if await dialog.confirm("Reopen this log?", detail: detail, accept: "Reopen") {
      logbook.reopen(id)
    }
  }

  <button on.click={ask_to_reopen()}><Icon name={icons.lock_open}/>"Reopen to correct"</button>
}
