// The tab that shows how the firm's three clocks ran through the week.
import ../logbook
import ../rules/week { week_minutes }
import ./clock_chart { ChartLegend, ClockChart }
import ./limit_forms { ClockSettings }
import ./outcome { OverrunList, ResumeSign }

pub view ClocksTab() {
  var moment = week_minutes

  live moment_text = if @moment == week_minutes {
    logbook.calendar.ending(@moment)
  } else {
    logbook.calendar.moment(@moment)
  }

  <div class="with-sidebar">
    <div class="sections">
      <div class="panel scrubber">
        <header><h3>"The clocks at {@moment_text}"</h3><ChartLegend/></header>
        <input
          type="range"
          aria-label="Time of the readings"
          aria-valuetext={@moment_text}
          min="0"
          max={week_minutes}
          step="5"
          value={@moment}
          on.input={@moment = value.clamp(0, week_minutes)}
        />
      </div>
      for week in logbook.findings.clocks { <ClockChart week={week} moment={edit @moment}/> }
    </div>
    <aside>
      <ResumeSign/>
      <section class="panel"><h3>"Overruns"</h3><OverrunList/></section>
      <ClockSettings/>
    </aside>
  </div>
}
