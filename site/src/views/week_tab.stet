// The tab on which the week is rebuilt.
import icons { Icon }
import ../editing
import ./grid { Legend, WeekGrid }
import ./problem_list { ProblemList }

pub view WeekTab() {
  <div class="with-sidebar">
    <section class="panel">
      <header>
        <h3>"The week"</h3>
        <button on.click={editing.open(:new_period)}><Icon name={icons.plus}/>"Add period"</button>
        <button on.click={editing.open(:new_receipt)}>
          <Icon name={icons.plus}/>"Add receipt"
        </button>
      </header>
      <WeekGrid/>
      <Legend/>
    </section>
    <aside><ProblemList/></aside>
  </div>
}
