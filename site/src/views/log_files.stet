// A log as a file, to send to the safety office or to open on another device.
import browser
import icons { Icon }
import json
import uploads
import widgets/toasts
import ../logbook
import ../rules/duty_log { DutyLog }

pub view FileButtons() {
  <button on.click={download()}><Icon name={icons.download}/>"Download as a file"</button>
  <uploads.FileButton accept=".json" multiple={false} on.files={for file in value { open(file) }}>
    <Icon name={icons.folder_open}/>
    "Open a log from a file"
  </uploads.FileButton>
}

fn download() {
  Files.download(File([logbook.file_text()], "duty-log-{logbook.account.first_day}.json"))
}

// The log goes on the shelf beside the others, so opening a file never replaces anything.
action open(file: File) {
  queue if running

  if await Files.read_text(file) is some(text) and json.try_decode<DutyLog>(text) is some(log) {
    logbook.add(log)
    toasts.show("Opened the log for {logbook.calendar.week()}.", kind: :success)
  } else {
    toasts.show("That file isn't a duty log, or it has been damaged.", kind: :error)
  }
}
