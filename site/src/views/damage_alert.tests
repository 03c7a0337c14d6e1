// Damage to the saved text costs only the logs that it touched, and their text is kept.
import json
import test_tabs { BrowserTab, css }
import ../rules/duty_log { Account, DutyLog }
import ../rules/helpers { period, restful_week, signed_week }
import ../rules/shelf { Shelf }
import ./steps { add_period, listed_weeks, open_saved, start_week, totals }

with test_tabs

const february_1 = "Feb 1 – Feb 7, 2027 (signed)"
const february_8 = "Feb 8 – Feb 14, 2027 (draft)"
const example = "Feb 22 – Feb 28, 2027 (example)"
const one_log = "1 log couldn't be read."
const no_logs = "None of the saved logs could be read."

// February 15 is open, and has a period that ends at minute 777.
fn three_logs() -> Text {
  var shelf = Shelf(signed_week("2027-02-01"))
  shelf.add(DutyLog(Account { ..restful_week("2027-02-08"), periods: [] }))
  shelf.add(DutyLog(Account { ..restful_week("2027-02-15"), periods: [period(:work, 0, 777)] }))
  json.encode(shelf)
}

fn one_damaged() -> Text { three_logs().replace(`"until":777`, `"until":99999`) }

// What the alert says was lost.
fn losses(tab: BrowserTab) -> List<Text> { tab.texts(css("#damage[role=alert] b")) }

fn download(tab: BrowserTab) -> Text {
  tab.click("Download the damaged text")
  (tab.downloads().last() else panic("nothing was downloaded")).text()
}

fn discard(tab: BrowserTab, answer: Str) {
  tab.click("Discard it…")
  tab.click(answer)
}

test "the good logs outlive a damaged one, whose text stays until it's discarded with a yes" {
  set_time_limit(120s)
  tab = open_saved(one_damaged())
  expect tab.texts(css(".heading h2")) == ["Feb 8 – Feb 14, 2027"]
  expect listed_weeks(tab) == [february_8, february_1] and losses(tab) == [one_log]

  add_period(tab, "Driving", "Mon, Feb 8", "6", "8")
  tab.reload()
  expect totals(tab, 0)[1] == "2h" and losses(tab) == [one_log]
  expect download(tab).contains("99999")

  discard(tab, "Cancel")
  tab.reload()
  expect losses(tab) == [one_log]
  discard(tab, "Discard")
  expect losses(tab).is_empty()
  tab.reload()
  expect losses(tab).is_empty() and listed_weeks(tab) == [february_8, february_1]
}

test "text that's cut off before any log ends opens the example, and is kept" {
  cut_off = three_logs().first_bytes(40)
  tab = open_saved(cut_off)
  expect listed_weeks(tab) == [example] and losses(tab) == [no_logs]
  start_week(tab, "2027-02-08")
  tab.reload()
  expect losses(tab) == [no_logs] and download(tab) == cut_off
}
