// The keyboard's shortcuts, and the help that lists them.
import widgets/dialog
import widgets/shortcuts { Command }
import ../editing
import ../logbook

type Action = add_period | add_receipt | undo | redo | help

const commands: List<Command<Action>> = [
  Command { id: :add_period, label: "Add a period", keys: "p" },
  Command { id: :add_receipt, label: "Add a receipt", keys: "r" },
  Command { id: :undo, label: "Undo", keys: "mod+z" },
  Command { id: :redo, label: "Redo", keys: "mod+shift+z" },
  Command { id: :help, label: "Help", keys: "?" },
]

var listener = shortcuts.Listener()

pub var shows_help = false

pub fn show_help() { @shows_help = true }

pub fn press(key: KeyEvent) {
  chosen = @listener.press(key, commands) else return
  match chosen {
    :add_period => editing.open(:new_period)
    :add_receipt => editing.open(:new_receipt)
    :undo => logbook.undo_change()
    :redo => logbook.redo_change()
    :help => show_help()
  }
}

pub view Help() {
  <dialog.Dialog aria-label="Help" on.close={@shows_help = false}>
    <div class="stack">
      <h2>"How it works"</h2>
      <ol>
        <li>
          "Enter what you remember and your receipts, in any order. Use your home terminal's time."
        </li>
        <li>"Settle the gaps and contradictions, until every minute has one status."</li>
        <li>
          "Check your firm's limits under Clocks. Only an unbroken rest of the full length resets one."
        </li>
        <li>
          "Sign under Log, day by day or once the week is whole. An overrun never stops you from signing, so write what happened."
        </li>
      </ol>
      <p class="hint">"Your logs are kept in this browser, and aren't sent anywhere."</p>
      <shortcuts.Sheet commands={commands}/>
      <button on.click={@shows_help = false}>"Close"</button>
    </div>
  </dialog.Dialog>
}
