// What the clocks make of the week: its overruns, and when driving may resume.
import ../logbook
import ../rules/clock_week { ClockWeek, Overrun }
import ../rules/resume { Resume, outlook, rest_needed }
import ../rules/words { length_text }

pub view OverrunList() {
  live overruns = logbook.findings.overruns

  if @overruns.is_empty() {
    <p class="hint">"No clock went over its limit."</p>
  } else {
    <ol class="overruns">
      for i, overrun in @overruns key i { <OverrunItem overrun={overrun}/> }
    </ol>
  }
  if logbook.findings.resume is none {
    <p class="hint">
      "This may change. Time without a single status counts as neither duty nor rest."
    </p>
  }
}

view OverrunItem(overrun: Overrun) {
  live limit = logbook.account.limits.rule(overrun.clock).limit
  live reset = overrun.reset_at.map(moment => logbook.calendar.ending(moment))

  <li>
    <b>"{overrun.clock.label} clock, {length_text(overrun.span.length())} over"</b>
    <span>
      "{logbook.calendar.span(overrun.span)}, past the {length_text(@limit)} limit. "
      <small>
        if @reset is some(moment) {
          "Reset {moment}."
        } else if logbook.end_so_far is none {
          "Not reset this week."
        } else {
          "Not reset yet."
        }
      </small>
    </span>
  </li>
}

pub view ResumeSign() {
  <section class="sign" class.unknown={logbook.findings.resume is none}>
    <h3>"Driving may resume"</h3>
    if logbook.findings.resume is some(resume) {
      <strong>{after_log(resume.wait)}</strong>
      <Advice resume={resume}/>
      if logbook.end_so_far is some(end) { <p>"Counted from {logbook.calendar.ending(end)}."</p> }
    } else if logbook.end_so_far is not none {
      <p>"This is worked out once the week so far has nothing to settle."</p>
    } else {
      <p>"This is worked out once every minute has one status."</p>
    }
  </section>
}

view Advice(resume: Resume) {
  live length = length_text(logbook.account.limits.inspection)

  match logbook.inspection {
    :not_due => <p>{explain(resume)}</p>
    :due(shift) if shift.wait == resume.wait => <p>"{reason(resume)}. {describe_shift(shift)}"</p>
    :due(shift) => {
      <p>"{reason(resume)}."</p>
      <p class="no-room">
        "Don't start then: your {@length} inspection would use up the weekly work clock. Keep resting until {after_log(shift.wait)} to reset it."
      </p>
      <p>{describe_shift(shift)}</p>
    }
    :too_long => {
      <p>{explain(resume)}</p>
      <p class="no-room">
        "That leaves out your {@length} inspection, which would use up the whole weekly work limit. Check the firm's limits."
      </p>
    }
  }
}

// The date and time that's so many minutes after the log's end.
fn after_log(minutes: Int) -> Text {
  logbook.calendar.dated_moment(logbook.account.end() + minutes)
}

fn reason(resume: Resume) -> Text {
  if resume.wait == 0 {
    stretch = if logbook.end_so_far is none { "this week" } else { "the latest period" }
    return "That's as soon as {stretch} ends"
  }

  last = logbook.findings.clocks.max_by(week => rest_needed(week.at_log_end))
    else panic("there are no clocks")
  "Unbroken rest until then resets the {last.clock.label.lower_ascii()} clock"
}

fn explain(resume: Resume) -> Text {
  driving = length_text(resume.driving)
  if resume.wait == 0 { return "{reason(resume)}, for up to {driving}." }
  "{reason(resume)}. You may then drive for up to {driving}."
}

fn describe_shift(shift: Resume) -> Text {
  length = logbook.account.limits.inspection
  "Then do your {length_text(length)} inspection, and drive from {after_log(shift.wait + length)} for up to {length_text(shift.driving)}."
}

pub view TimeLeft() {
  <ul class="panel facts time-left" aria-label="Time left on the clocks">
    for week in logbook.findings.clocks {
      <li><b>"{week.clock.label}: "</b>{describe_outlook(week)}</li>
    }
  </ul>
}

fn describe_outlook(week: ClockWeek) -> Text {
  ahead = outlook(week.at_log_end)
  left = "{length_text(ahead.left)} left"
  wait = ahead.reset_after else return left
  "{left}, resets {after_log(wait)}"
}
