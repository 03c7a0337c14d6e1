// The week drawn as seven days of a paper log.
import icons { Icon }
import ../editing
import ../logbook
import ../rules/drawing { duty_line, part_on, percent_of_day }
import ../rules/receipts { Receipt }
import ../rules/week { Span, Status, day_minutes, week_days }
import ../rules/words { end_at, length_text, start_at }
import ./drawing_surface { DrawingSurface }

pub view WeekGrid() {
  <div class="week-grid">
    <div class="day hours"><HourScale step={1}/></div>
    for day in 0..week_days { <Day day={day}/> }
  </div>
}

view HourScale(step: Int) {
  <div class="scale" aria-hidden="true">
    for mark in 0..=24 / step { <span>{(mark * step).zero_pad(2)}</span> }
  </div>
}

view Day(day: Int) {
  <div class="day" id="day-{day}" role="group" aria-label={logbook.calendar.day(day)}>
    <div class="day-name">
      <b>{logbook.calendar.weekday(day)}</b>
      <small>{logbook.calendar.month_and_day(day)}</small>
    </div>
    <HourScale step={3}/>
    <div class="plot">
      <DrawingSurface day={day}>
        <Bands day={day}/>
        <svg
          class="duty-line"
          viewBox="0 0 {day_minutes} 6"
          preserveAspectRatio="none"
          aria-hidden="true"
        >
          <path d={duty_line(logbook.findings.day(day))}/>
        </svg>
        <Bars day={day}/>
      </DrawingSurface>
      if logbook.signed_part is some(part) and end_at(part.until).day == day {
        <SignedEnd until={part.until}/>
      }
      for i, receipt in logbook.account.receipts key i {
        if start_at(receipt.minute).day == day { <Pin receipt={receipt}/> }
      }
    </div>
    <dl class="totals">
      for status in Status.all {
        <div class="is-{status.name}">
          <dt><i class="swatch"></i>{status.label}</dt>
          <dd>{length_text(logbook.findings.day(day).count(it => it == status))}</dd>
        </div>
      }
    </dl>
  </div>
}

// Gaps, clashes and overruns run down through all three lanes.
view Bands(day: Int) {
  for i, problem in logbook.findings.problems key i {
    match problem {
      :gap(span) => <Stretch span={span} day={day} class="band gap"/>
      :clash(span, _) => <Stretch span={span} day={day} class="band clash"/>
      :contradiction(_, _) | :late_receipt(_) => {}
    }
  }
  if logbook.remaining is some(span) { <Stretch span={span} day={day} class="band remaining"/> }
  for i, overrun in logbook.findings.overruns key i {
    <Stretch span={overrun.span} day={day} class="band overrun"/>
  }
}

view Bars(day: Int) {
  for i, period in logbook.account.periods key i {
    if part_on(period.span, day) is not none {
      length = length_text(period.span.length())
      <Stretch
        span={period.span}
        day={day}
        class="bar is-{period.status.name}"
        data-tip="{period.status.label}, {logbook.calendar.span(period.span)}. {period.note}"
      >
        <span><b>{length}</b><span class="note">" {period.note}"</span></span>
      </Stretch>
    }
  }
}

// A box as wide as the part of a span that falls on this day.
view Stretch(span: Span, day: Int, children: view() = view() {}, ...div) {
  if part_on(span, day) is some(part) {
    <div
      style.left="{percent_of_day(part.from)}%"
      style.width="{percent_of_day(part.length())}%"
      ...
    >
      children()
    </div>
  }
}

view SignedEnd(until: Int) {
  <div
    class="signed-end"
    role="img"
    aria-label="The signed part ends at {logbook.calendar.ending(until)}"
    style.left="{percent_of_day(end_at(until).time)}%"
  >
    <Icon name={icons.lock}/>
  </div>
}

// A receipt hangs above the grid, and points down to the lane that it shows.
view Pin(receipt: Receipt) {
  live verdict = logbook.verdict_on(receipt)
  live name = "{receipt.source.label} receipt, {logbook.calendar.moment(receipt.minute)}"

  <div
    class="pin is-{receipt.source.shows.name}"
    class.agrees={@verdict == :agrees}
    class.contradicts={@verdict is :contradicts(_) and not receipt.explains_disagreement()}
    style.left="{percent_of_day(start_at(receipt.minute).time)}%"
  >
    <button
      class="plain"
      aria-label={@name}
      data-tip="{@name}. {receipt.place}"
      on.click={editing.open(:receipt(receipt))}
    >
      <Icon name={if receipt.source == :toll { icons.ticket } else { icons.warehouse }}/>
    </button>
  </div>
}

pub view Legend() {
  <ul class="legend">
    <li><i class="gap"></i>"Unaccounted for"</li>
    <li><i class="clash"></i>"Two statuses"</li>
    <li><i class="overrun"></i>"Overrun"</li>
    <li><Icon name={icons.ticket}/>"Toll"</li>
    <li><Icon name={icons.warehouse}/>"Dock"</li>
    if logbook.signed_part is not none {
      <li class="signed-key"><Icon name={icons.lock}/>"End of the signed part"</li>
    }
  </ul>
}
