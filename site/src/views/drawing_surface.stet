// Lets a driver draw on a day's grid, or click what's there to edit it.
import ../editing
import ../logbook
import ../rules/drawing { part_on, percent_of_day }
import ../rules/periods { Period, overwrite }
import ../rules/strokes { Stroke, lane_at, minute_at, period_at }
import ../rules/week { Status, day_minutes }
import ../rules/words { length_text }
import ../zoom

// A press that strays by fewer pixels than this is a click.
const least_drag = 6.0

data Press { pointer: Int, x: F64, stroke: Stroke, is_drag: Bool = false }

pub view DrawingSurface(day: Int, children: view()) {
  var press: Press? = none

  // A tap's click comes after the finger has lifted, and would land on a form that opened sooner.
  var awaiting_click: Stroke? = none

  live drawn = if @press is some(press) and press.is_drag {
    press.stroke.period(logbook.account.periods)
  } else {
    none
  }

  task cancel_at_escape {
    run while @press is not none

    await Window.wait_for_key("Escape")
    @press = none
  }

  fn begin(event: PointerEvent) {
    @awaiting_click = none
    if event.button != 0 or logbook.log.is_signed_in_full() { return }
    minute = minute_at(day, event.x / event.width)
    stroke = Stroke { status: lane_at(event.y / event.height), anchor: minute, tip: minute }
    @press = Press { pointer: event.id, x: event.x, stroke }
  }

  fn follow(event: PointerEvent) {
    // The browser takes a zoomed swipe for itself, but may report its first moves here.
    if event.touch and zoom.is_zoomed_in { return }
    if edit @press is some(held) and held.pointer == event.id {
      held.stroke.tip = minute_at(day, event.x / event.width)
      if (event.x - held.x).abs() >= least_drag { held.is_drag = true }
    }
  }

  fn finish(event: PointerEvent) {
    held = copy @press else return
    if held.pointer != event.id { return }
    if not held.is_drag {
      @awaiting_click = held.stroke
    } else if copy @drawn is some(period) {
      logbook.change(account => account.periods = overwrite(account.periods, period))
    }

    @press = none
  }

  fn click() {
    stroke = @awaiting_click.take() else return
    open_form_at(min(stroke.anchor, (day + 1) * day_minutes - 1), stroke.status)
  }

  // With a keyboard, the forms and the tables of entries do all that this does.
  <div
    role="presentation"
    class="surface"
    class.locked={logbook.log.is_signed_in_full()}
    class.zoomed={zoom.is_zoomed_in}
    on.pointerdown={begin(event)}
    on.pointermove={follow(event)}
    on.pointerup={finish(event)}
    on.click={click()}
    on.pointercancel={@press = none}
  >
    children()
    if @drawn is some(period) { <Preview period={period} day={day}/> }
  </div>
}

// Opens the period at a minute, or else offers to fill the gap there.
fn open_form_at(minute: Int, lane: Status) {
  if period_at(logbook.account.periods, minute, lane) is some(period) {
    return editing.open(:period(period))
  }

  if logbook.remaining is some(span) and span.has(minute) {
    return editing.open(:correction(Period { status: lane, span }))
  }

  for problem in logbook.findings.problems {
    if problem is :gap(span) and span.has(minute) {
      editing.open(:correction(Period { status: lane, span }))
    }
  }
}

view Preview(period: Period, day: Int) {
  part = part_on(period.span, day) else return

  <div
    class="preview is-{period.status.name}"
    class.late={part.from > day_minutes / 2}
    style.left="{percent_of_day(part.from)}%"
    style.width="{percent_of_day(part.length())}%"
  >
    <output>"{logbook.calendar.span(period.span)} · {length_text(period.span.length())}"</output>
  </div>
}
