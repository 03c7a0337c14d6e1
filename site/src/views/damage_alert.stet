// The alert about saved text that couldn't be read.
import browser
import icons { Icon }
import widgets/dialog
import ../damage
import ../rules/salvage { Loss }

pub view DamageAlert() {
  fn count(loss: Loss) -> Int { damage.all.count(it => it.loss == loss) }

  if not damage.all.is_empty() {
    <div class="alert danger" id="damage" role="alert">
      <p>
        if count(:one_log) > 0 {
          <b>"{count(:one_log).with_noun("log", "logs")} couldn't be read."</b>" "
        }
        if count(:some_logs) > 0 {
          <b>"The saved text was broken, so there may have been more logs than are listed."</b>" "
        }
        if count(:all_logs) > 0 { <b>"None of the saved logs could be read."</b>" " }
        "The text that couldn't be read is kept until you discard it. If you have a log as a file, open it under Log."
      </p>
      <button on.click={download()}>
        <Icon name={icons.download}/>"Download the damaged text"
      </button>
      <button on.click={ask_to_discard()}>"Discard it…"</button>
    </div>
  }
}

fn download() {
  text = damage.all.map(it => copy it.text).join("\n\n")
  Files.download(File([text], "damaged-duty-logs.txt"))
}

action ask_to_discard() {
  skip if running

  seen = copy damage.all
  if await dialog.confirm(
    "Discard the damaged text?",
    detail: "It may be all that's left of a log. This can't be undone.",
    accept: "Discard",
    is_destructive: true,
  ) {
    damage.discard(seen)
  }
}
