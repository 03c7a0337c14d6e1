// The tab on which the week is rebuilt.
import icons
import ../logbook
import ../rules/week { week_minutes }
import ../rules/words { length_text }
import ./form_parts { LockHint, OpenButton }
import ./grid { Legend, WeekGrid }
import ./outcome { OverrunList, ResumeSign, TimeLeft }
import ./problem_list { ProblemList, RemainingTime }

pub view WeekTab() {
  <div class="with-sidebar">
    <section class="panel">
      <header>
        <Progress/>
        <OpenButton form={:new_period} icon={icons.plus}>"Add period"</OpenButton>
        <OpenButton form={:new_receipt} icon={icons.plus}>"Add receipt"</OpenButton>
      </header>
      <p class="hint">
        if logbook.log.is_signed_in_full() {
          "This week is signed. To change it, reopen it under Log."
        } else {
          "Each day has lanes for rest, driving and other work. Drag along one to draw, or click a period to edit it."
        }
      </p>
      <LockHint/>
      <WeekGrid/>
      <Legend/>
    </section>
    <aside>
      <div class="to-settle"><ProblemList/></div>
      <section class="panel"><h3>"Overruns"</h3><OverrunList/></section>
      <div class="resume">
        <ResumeSign/>
        if logbook.findings.resume is not none { <TimeLeft/> }
      </div>
      if logbook.remaining is some(span) { <RemainingTime span={span}/> }
    </aside>
  </div>
}

view Progress() {
  live covered = logbook.findings.covered_minutes()

  <label class="progress">
    <b>"{length_text(@covered)} of {length_text(week_minutes)} accounted for"</b>
    <progress value={@covered} max={week_minutes}></progress>
  </label>
}
