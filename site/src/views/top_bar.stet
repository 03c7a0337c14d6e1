// The bar along the top of the page.
import icons { Icon }
import ../logbook
import ./help
import ./weeks_menu { WeeksMenu }

pub view TopBar() {
  <header class="top-bar dark">
    <h1><Icon name={icons.truck}/>"Replacement Duty Log"</h1>
    <WeeksMenu/>
    <IconButton
      name="Undo"
      icon={icons.undo_2}
      disabled={not logbook.can_undo}
      on.click={logbook.undo_change()}
    />
    <IconButton
      name="Redo"
      icon={icons.redo_2}
      disabled={not logbook.can_redo}
      on.click={logbook.redo_change()}
    />
    <IconButton name="Help" icon={icons.circle_question_mark} on.click={help.show_help()}/>
  </header>
}

view IconButton(name: Str, icon: icons.Drawing, ...button) {
  <button class="ghost icon" aria-label={name} data-tip={name} ...><Icon name={icon}/></button>
}
