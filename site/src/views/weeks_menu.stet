// The menu that switches between logs, starts one or deletes one.
import icons { Icon }
import widgets/dialog
import widgets/menus
import ../editing
import ../logbook
import ../rules/shelf { Filed }
import ../rules/words { Calendar }

pub view WeeksMenu() {
  <menus.Menu class="ghost">
    view label() {
      <Icon name={icons.calendar_days} class="wide-only"/>"Weeks"<Icon name={icons.chevron_down}/>
    }
    for filed in logbook.all_logs {
      <menus.RadioItem checked={filed.id == logbook.open_id} on.click={logbook.switch_to(filed.id)}>
        {describe(filed)}
      </menus.RadioItem>
    }
    <hr/>
    <menus.MenuItem on.click={editing.start_new_week()}>"Start a new week…"</menus.MenuItem>
    <menus.MenuItem on.click={ask_to_delete()}>"Delete this week…"</menus.MenuItem>
  </menus.Menu>
}

fn describe(filed: Filed) -> Text {
  week = Calendar { first_day: filed.log.account.first_day }.week()
  state = match filed.log.stage() {
    _ if filed.is_example => "example"
    :draft => "draft"
    :signed_in_part(_) => "signed in part"
    :signed_in_full => "signed"
  }

  "{week} ({state})"
}

action ask_to_delete() {
  skip if running

  (id, question) = (logbook.open_id, "Delete the log for {logbook.calendar.week()}?")
  if await dialog.confirm(
    question,
    detail: "This can't be undone.",
    accept: "Delete",
    is_destructive: true,
  ) {
    logbook.delete(id)
  }
}
