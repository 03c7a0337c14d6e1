// The bar along the top of the page.
import icons { Icon }
import ../logbook
import ./weeks_menu { WeeksMenu }

pub view TopBar() {
  <header class="top-bar dark">
    <h1><Icon name={icons.truck}/>"Replacement Duty Log"</h1>
    <WeeksMenu/>
    <button
      class="ghost icon"
      aria-label="Undo"
      data-tip="Undo"
      disabled={not logbook.can_undo}
      on.click={logbook.undo_change()}
    >
      <Icon name={icons.undo_2}/>
    </button>
    <button
      class="ghost icon"
      aria-label="Redo"
      data-tip="Redo"
      disabled={not logbook.can_redo}
      on.click={logbook.redo_change()}
    >
      <Icon name={icons.redo_2}/>
    </button>
  </header>
}
