// One clock's week: how it filled, when it was reset, and where it went over its limit.
import ../logbook
import ../rules/clock_week { ClockWeek }
import ../rules/drawing { clock_area, percent_of_week }
import ../rules/week { week_days, week_minutes }
import ../rules/words { length_text }
import ../zoom

pub view ClockChart(week: ClockWeek, edit moment: Int) {
  live used = week.used[@moment]
  live counted = if week.clock.counts_other_work { "driving and other work" } else { "driving" }

  <section class="panel clock" id="clock-{week.clock.name}">
    <header>
      <hgroup>
        <h3>"{week.clock.label} clock"</h3>
        <p class="hint">
          "{length_text(week.rule.limit)} of {@counted}. A rest of {length_text(week.rule.reset)} resets it."
        </p>
      </hgroup>
      <p class="reading" class.over={@used > week.rule.limit}>
        <b>{length_text(@used)}</b>
        <span>{balance_text(week.rule.limit - @used)}</span>
      </p>
    </header>
    <Plot week={week} moment={edit @moment}/>
    for rest in week.short_rests key rest.span.from {
      <p class="short-rest">
        "The rest on {logbook.calendar.span(rest.span)} lasted {length_text(rest.length)}. That's {length_text(rest.short_by)} short, so it didn't reset this clock."
      </p>
    }
  </section>
}

fn balance_text(left: Int) -> Text {
  if left < 0 { "{length_text(-left)} over" } else { "{length_text(left)} left" }
}

view Plot(week: ClockWeek, edit moment: Int) {
  live limit = week.rule.limit
  live top = max(@limit, week.used.max() else 0) * 9 / 8 + 1
  live used_area = clock_area(week.used, 0)
  live excess_area = clock_area(week.used, @limit)

  fn follow(event: PointerEvent) {
    @moment = (event.x / event.width * F64(week_minutes)).round().to_int_clamped(0, week_minutes)
  }

  <div
    class="plot"
    class.zoomed={zoom.is_zoomed_in}
    on.pointerdown={follow(event)}
    on.pointermove={follow(event)}
  >
    for rest in week.short_rests key rest.span.from {
      <div
        class="short"
        style.left="{percent_of_week(rest.span.from)}%"
        style.width="{percent_of_week(rest.span.length())}%"
      ></div>
    }
    <svg
      viewBox="0 {-@top} {week_minutes} {@top}"
      preserveAspectRatio="none"
      role="img"
      aria-label="The {week.clock.label.lower_ascii()} clock through the week"
    >
      <path class="used" d={@used_area}/>
      <path class="excess" d={@excess_area}/>
      <line class="limit" x1="0" x2={week_minutes} y1={-@limit} y2={-@limit}/>
    </svg>
    for reset in week.resets key reset {
      <i class="reset" style.left="{percent_of_week(reset)}%"></i>
    }
    <div class="cursor" style.left="{percent_of_week(@moment)}%"></div>
    <div class="days" aria-hidden="true">
      for day in 0..week_days { <span>{logbook.calendar.weekday(day)}</span> }
    </div>
  </div>
}

pub view ChartLegend() {
  <ul class="legend">
    <li><i class="limit-key"></i>"Limit"</li>
    <li><i class="reset-key"></i>"Reset by a full rest"</li>
    <li><i class="short-key"></i>"Rest that fell short"</li>
  </ul>
}
