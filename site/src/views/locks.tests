// What a signature on the week so far locks, by each route that the page has.
import test_tabs { BrowserTab, css }
import ../rules/duty_log { Account }
import ../rules/helpers { at, mondays_log, toll_at }
import ./steps { add_period, download, locked, open_in_office, open_with, sign_through, totals }

with test_tabs

const remarks_field = "Remarks, such as why a clock ran over"

type Since = signing | reloading | opening_its_file

fn signed_monday(since: Since = :signing) -> BrowserTab {
  tab = open_with(Account { ..mondays_log(receipts: [toll_at(at(0, 7))]), remarks: "No parking." })
  sign_through(tab, "Mon 19:00")
  if since == :reloading { tab.reload() }
  if since == :opening_its_file { open_in_office(download(tab)) } else { tab }
}

fn save_remarks(tab: BrowserTab, remarks: Str) {
  tab.click("Log")
  tab.click("Details and remarks")
  tab.type(remarks_field, remarks)
  tab.click("Save")
}

test "a period or a toll in the signed part, or other remarks, are refused with word to reopen" {
  set_time_limit(240s)
  tab = signed_monday(since: each(Since.all))
  saved = tab.stored(:local, "duty-logs")
  tab.click("Week")
  match each("across the end", "the same again", "toll", "remarks") {
    "across the end" => add_period(tab, "Driving", "Mon, Feb 22", "1859", "20")
    "the same again" => add_period(tab, "Driving", "Mon, Feb 22", "13", "19")
    "toll" => {
      tab.click("Add receipt")
      tab.type("Time stamped", "10")
      tab.click("Save")
    }
    else => save_remarks(tab, "Snow.")
  }

  expect tab.is_visible(locked) and tab.count(css("dialog")) == 1
  expect tab.stored(:local, "duty-logs") == saved
}

test "the signed entries and the settings can't be edited, and each tab says to reopen" {
  set_time_limit(120s)
  tab = signed_monday(since: each(Since.all))
  tab.click("Week")
  tab.click("Toll receipt, Mon 07:00")
  expect tab.is_visible(locked) and tab.count(css("dialog")) == 0
  for (section, button) in [
    ("Entries", "Edit Driving, Mon 13:00 – 19:00"),
    ("Entries", "Edit Toll receipt, Mon 07:00"),
    ("Clocks", "Firm's limits"),
    ("Clocks", "Time carried in"),
  ] {
    tab.click(section)
    expect tab.is_disabled(button) and tab.has_text(css(".lock-hint"), "reopen the log")
  }

  tab.click("Log")
  tab.click("Details and remarks")
  expect tab.count(css("dialog input")) == 5 and tab.count(css("dialog input[disabled]")) == 5
}

test "remarks can be added to, and what's added can be changed or undone" {
  tab = signed_monday()
  for remarks in ["No parking. Ice.", "No parking. Snow."] {
    save_remarks(tab, remarks)
    expect tab.texts(css(".remarks")) == [remarks]
  }

  for _ in 0..2 { tab.click("Undo") }
  expect tab.texts(css(".remarks")) == ["No parking."]
}

test "later entries are undone and redone, but never back past the signing" {
  tab = open_with(mondays_log())
  add_period(tab, "Rest", "Mon, Feb 22", "19", "20")
  sign_through(tab, "Mon 20:00")
  expect tab.is_disabled("Undo")
  tab.click("Week")
  add_period(tab, "Rest", "Mon, Feb 22", "20", "23")
  tab.click("Undo")
  expect totals(tab, 0)[0] == "8h" and tab.is_disabled("Undo")
  tab.click("Redo")
  expect totals(tab, 0)[0] == "11h"
}

test "a later period can be removed, but can't be moved into the signed part" {
  tab = signed_monday()
  tab.click("Entries")
  add_period(tab, "Rest", "Mon, Feb 22", "19", "23")
  tab.click("Edit Rest, Mon 19:00 – 23:00")
  tab.type("Start time", "1859")
  tab.click("Save")
  expect tab.is_visible(locked) and tab.count(css(".periods tbody tr")) == 5
  tab.click("Remove")
  expect tab.count(css(".periods tbody tr")) == 4
}

test "its file has the same stamp and signature" {
  tab = signed_monday()
  office = open_in_office(download(tab))
  expect office.texts(css(".stamp")) == ["Signed through Mon 19:00"]
  expect office.texts(css(".sheet footer p")) == tab.texts(css(".sheet footer p"))
}

test "that file is refused with its midday rest taken out" {
  lunch = `{"status":"rest","span":{"from":720,"until":780},"note":""},`
  office = open_in_office(download(signed_monday()).replace(lunch, ""))
  expect office.is_visible("That file isn't a duty log, or it has been damaged.")
  expect office.texts(css(".stamp")) == ["Draft"]
}
