// A form for rebuilding a trucker's week after the electronic logger has failed.
import icons { Icon }
import widgets/tooltips
import ./logbook
import ./views/grid { Legend, WeekGrid }

view Page() {
  <div class="app">
    <header class="top-bar">
      <h1><Icon name={icons.truck}/>"Replacement Duty Log"</h1>
    </header>
    <main>
      <h2>{logbook.calendar.week()}</h2>
      <section class="panel">
        <WeekGrid/>
        <Legend/>
      </section>
    </main>
    <tooltips.Tooltips/>
  </div>
}
