// Damage to the saved text costs only the logs that it touched, and their text is kept.
import json
import test_tabs { BrowserTab, css, open_blank_tab, open_tab }
import ../rules/duty_log { Account, DutyLog }
import ../rules/helpers { period, restful_week, signed_week }
import ../rules/shelf { Shelf }
import ./steps { add_period, delete_week, listed_weeks, open_saved, start_week, switch_to, totals }

with test_tabs

const february_1 = "Feb 1 – Feb 7, 2027 (signed)"
const february_8 = "Feb 8 – Feb 14, 2027 (draft)"
const example = "Feb 22 – Feb 28, 2027 (example)"
const one_log = "1 log couldn't be read."
const no_logs = "None of the saved logs could be read."

// February 15 is open, and has a period that ends at minute 777.
fn three_logs() -> Text {
  var shelf = Shelf(signed_week("2027-02-01"))
  shelf.add(DutyLog(Account { ..restful_week("2027-02-08"), periods: [] }))
  shelf.add(DutyLog(Account { ..restful_week("2027-02-15"), periods: [period(:work, 0, 777)] }))
  json.encode(shelf)
}

fn one_damaged() -> Text { three_logs().replace(`"until":777`, `"until":99999`) }

// What the alert says was lost.
fn losses(tab: BrowserTab) -> List<Text> { tab.texts(css("#damage[role=alert] b")) }

fn damaged_text(tab: BrowserTab) -> Text {
  tab.click("Download the damaged text")
  (tab.downloads().last() else panic("nothing was downloaded")).text()
}

fn discard(tab: BrowserTab, answer: Str) {
  tab.click("Discard it…")
  tab.click(answer)
}

test "the good logs outlive a damaged one, whose text stays until it's discarded with a yes" {
  set_time_limit(120s)
  tab = open_saved(one_damaged())
  expect tab.texts(css(".heading h2")) == ["Feb 8 – Feb 14, 2027"]
  expect listed_weeks(tab) == [february_8, february_1] and losses(tab) == [one_log]

  add_period(tab, "Driving", "Mon, Feb 8", "6", "8")
  tab.reload()
  expect totals(tab, 0)[1] == "2h" and losses(tab) == [one_log]
  expect damaged_text(tab).contains("99999")

  discard(tab, "Cancel")
  tab.reload()
  expect losses(tab) == [one_log]
  discard(tab, "Discard")
  expect losses(tab).is_empty()
  tab.reload()
  expect losses(tab).is_empty() and listed_weeks(tab) == [february_8, february_1]
  for key in tab.stored_keys(:local) {
    expect not (tab.stored(:local, key) else "").contains("99999")
  }
}

test "text that's cut off before any log ends opens the example, and is kept" {
  cut_off = three_logs().first_bytes(40)
  tab = open_saved(cut_off)
  expect listed_weeks(tab) == [example] and losses(tab) == [no_logs]
  start_week(tab, "2027-02-08")
  tab.reload()
  expect losses(tab) == [no_logs] and damaged_text(tab) == cut_off
}

const weeks: List<Text> = [february_1, february_8, "Feb 15 – Feb 21, 2027 (draft)"]
const first_days: List<Text> = ["2027-02-01", "2027-02-08", "2027-02-15"]

test "whichever logs are damaged, the rest open, and the open one or else the latest comes first" {
  set_time_limit(240s)
  is_damaged = [each(false, true), each(false, true), each(false, true)]
  open_id = each(0, 2)
  var shelf = json.decode<Shelf>(three_logs())
  shelf.switch_to(open_id)
  var text = json.encode(shelf), sound = List<Text>()
  for i in reverse 0..3 {
    if is_damaged[i] { text = text.replace(first_days[i], "day {i}") } else { sound.push(weeks[i]) }
  }

  tab = open_saved(text)
  expect listed_weeks(tab) == if sound.is_empty() { [example] } else { sound }
  opened = if is_damaged[open_id] { sound.first() else example } else { weeks[open_id] }
  expect opened.starts_with(tab.texts(css(".heading h2"))[0])

  lost = 3 - sound.size
  if lost == 0 {
    expect losses(tab).is_empty()
  } else {
    expect losses(tab) == ["{lost.with_noun("log", "logs")} couldn't be read."]
    kept = damaged_text(tab)
    for i in 0..3 { expect kept.contains("day {i}") == is_damaged[i] }
  }
}

const broken = "The saved text was broken, so there may have been more logs than are listed."

test "a log that breaks the text around it takes no other with it" {
  tab = open_saved(three_logs().replace(`"until":777`, each(`"until":7"7`, `"until":]]`)))
  expect listed_weeks(tab) == [february_8, february_1] and losses(tab) == [one_log, broken]
}

test "damage that a tab hasn't heard of isn't saved over" {
  tab = open_saved(three_logs())
  is_cut_off = each(false, true)
  text = if is_cut_off { three_logs().first_bytes(40) } else { one_damaged() }
  tab.store(:local, "duty-logs", text, is_heard: false)
  start_week(tab, "2027-01-04")
  tab.reload()
  expect damaged_text(tab).contains(if is_cut_off { text } else { "99999" })
  expect listed_weeks(tab).size == if is_cut_off { 2 } else { 3 }
}

test "the damaged text outlasts a time when nothing could be saved" {
  tab = open_blank_tab()
  tab.store(:local, "duty-logs", one_damaged())
  tab.set_storage_full(true)
  tab.visit("/")
  add_period(tab, "Driving", "Mon, Feb 8", "6", "8")
  expect tab.has_text(css("main"), "couldn't save") and losses(tab) == [one_log]
  tab.set_storage_full(false)
  add_period(tab, "Driving", "Mon, Feb 8", "9", "10")
  if each(false, true) {
    tab.reload()
    expect totals(tab, 0)[1] == "3h"
  } else {
    tab.store(:local, "duty-logs", "further damage", is_heard: false)
    tab.reload()
  }

  expect damaged_text(tab).contains("99999")
}

test "a yes discards only what the driver was asked about, and every tab hears of it" {
  first = open_saved(one_damaged())
  second = open_tab("/")
  first.click("Discard it…")
  add_period(second, "Driving", "Mon, Feb 8", "6", "8")
  saved = second.stored(:local, "duty-logs") else ""
  second.store(:local, "duty-logs", saved.replace("2027-02-01", "no day"))
  first.click("Discard")
  for tab in [first, second] {
    kept = damaged_text(tab)
    expect losses(tab) == [one_log] and kept.contains("no day") and not kept.contains("99999")
  }
}

test "the alert isn't printed with a sheet" {
  tab = open_saved(one_damaged())
  tab.click("Log")
  expect tab.is_visible(one_log)
  tab.set_printing(true)
  expect not tab.is_visible(one_log)
}

type Mishap = bad_log | cut_short | cut_late | overwritten | removed

test "damaged text outlasts further damage, whether or not anything was saved in between" {
  set_time_limit(240s)
  tab = open_saved(one_damaged())
  if each(false, true) { add_period(tab, "Driving", "Mon, Feb 8", "6", "8") }
  saved = tab.stored(:local, "duty-logs") else ""
  mishap = Mishap.all[each(0..Mishap.all.size)]
  further: Text? = match mishap {
    :bad_log => saved.replace("2027-02-01", "no day")
    :cut_short => saved.first_bytes(40)
    :cut_late => saved.first_bytes(saved.size * 2 / 3)
    :overwritten => "[]"
    :removed => none
  }

  tab.store(:local, "duty-logs", further, is_heard: false)
  tab.reload()
  start_week(tab, "2027-01-04")
  tab.reload()
  kept = damaged_text(tab)
  expect kept.contains(`"until":99999`)
  if mishap == :bad_log {
    expect losses(tab) == ["2 logs couldn't be read."] and kept.contains("no day")
  } else {
    expect kept.contains(further else "")
  }

  discard(tab, "Discard")
  tab.reload()
  expect losses(tab).is_empty()
}

test "if the second copy of the damaged text is damaged, that's kept too" {
  tab = open_saved(one_damaged())
  tab.store(:local, "damaged-duty-logs", "[scraps")
  tab.reload()
  kept = damaged_text(tab)
  expect kept.contains("[scraps") and kept.contains("99999")
}

test "logs that an earlier release set aside with a damaged one come back, once" {
  set_time_limit(120s)
  tab = open_blank_tab()
  tab.store(:local, "duty-logs.unread", one_damaged())
  tab.store(:local, "duty-logs", json.encode(Shelf(DutyLog(restful_week("2027-01-04")))))
  tab.set_storage_full(each(false, true))
  tab.visit("/")
  tab.set_storage_full(false)
  tab.reload()
  january = "Jan 4 – Jan 10, 2027 (draft)"
  expect tab.texts(css(".heading h2")) == ["Jan 4 – Jan 10, 2027"]
  expect listed_weeks(tab) == [february_8, february_1, january]
  expect losses(tab) == [one_log] and damaged_text(tab).contains("99999")

  switch_to(tab, february_8)
  delete_week(tab, "Delete")
  discard(tab, "Discard")
  tab.reload()
  expect listed_weeks(tab) == [february_1, january] and losses(tab).is_empty()
}
