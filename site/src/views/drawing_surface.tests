import test_tabs { BrowserTab, css, open_blank_tab, open_tab }
import ../rules/helpers { mondays_log }
import ./steps { open_with, sign_through, totals }

with test_tabs

const rest_lane = 0
const work_lane = 2

fn point(tab: BrowserTab, day: Int, hour: F64, lane: Int) {
  surface = css("#day-{day} .surface")
  box = tab.bounding_box(surface)
  tab.point_at(surface, box.width * hour / 24.0, box.height * (F64(lane) + 0.5) / 3.0)
}

fn start_stroke(tab: BrowserTab, from: F64, to: F64, lane: Int = work_lane) {
  point(tab, 0, from, lane)
  tab.pointer_down()
  point(tab, 0, to, lane)
}

test "a stroke shows its times as it's drawn, and replaces what was there" {
  tab = open_tab("/")
  start_stroke(tab, 4.0, 2.5)
  expect tab.texts(css(".preview output")) == ["Mon 02:30 – 04:00 · 1h 30m"]
  tab.pointer_up()
  expect totals(tab, 0) == ["11h 45m", "9h 15m", "3h"]
  tab.click("Undo")
  expect totals(tab, 0) == ["13h 15m", "9h 15m", "1h 30m"]
}

test "a stroke that runs off the grid ends at midnight" {
  tab = open_tab("/")
  start_stroke(tab, 22.0, 26.0)
  tab.pointer_up()
  expect totals(tab, 0)[2] == "3h 30m" and totals(tab, 1)[2] == "1h 15m"
}

test "a stroke is dropped by Escape, by the browser, or by going back to its start" {
  tab = open_tab("/")
  start_stroke(tab, 2.0, 4.0)
  tab.press("escape")
  tab.pointer_up()

  start_stroke(tab, 2.0, 4.0)
  tab.fire_event(css("#day-0 .surface"), "pointercancel")
  tab.pointer_up()

  start_stroke(tab, 2.0, 4.0)
  point(tab, 0, 2.0, work_lane)
  tab.pointer_up()
  expect tab.is_disabled("Undo") and tab.count(css("dialog, .preview")) == 0
}

test "a click opens the period that's there, to edit or remove" {
  tab = open_tab("/")
  point(tab, 3, 2.0, rest_lane)
  tab.pointer_down()
  tab.pointer_up()
  expect tab.value("Start time") == "20:40" and tab.value("Place or note") == "Rest area"
  tab.click("Remove")
  expect tab.is_visible("Wed 20:40 – Thu 06:20")
}

test "a click in a gap offers to fill it with that lane's status" {
  tab = open_tab("/")
  point(tab, 1, 12.5, work_lane)
  tab.pointer_down()
  tab.pointer_up()
  tab.click("Save")
  expect totals(tab, 1)[2] == "2h 5m"
}

test "so does a click in the time after the week so far" {
  tab = open_with(mondays_log())
  point(tab, 3, 12.0, rest_lane)
  tab.pointer_down()
  tab.pointer_up()
  tab.click("Save")
  expect totals(tab, 0) == ["12h", "12h", "0h"] and totals(tab, 6)[0] == "24h"
}

test "a stroke that touches the signed part is refused whole, and one from its end is drawn" {
  tab = open_with(mondays_log())
  sign_through(tab, "Mon 19:00")
  if each(false, true) { tab.reload() }
  tab.click("Week")
  start_stroke(tab, 18.0, 20.0, lane: rest_lane)
  tab.pointer_up()
  expect totals(tab, 0) == ["7h", "12h", "0h"] and tab.has_text(css("body"), "Reopen the log first")
  start_stroke(tab, 19.0, 21.0, lane: rest_lane)
  tab.pointer_up()
  expect totals(tab, 0) == ["9h", "12h", "0h"]
}

test "a bar is drawn at its times, in its status's lane" {
  tab = open_tab("/")
  grid = tab.bounding_box(css("#day-3 .surface"))
  bar = tab.bounding_box(css("#day-3 .bar.is-work"))
  expect ((bar.x - grid.x) / grid.width * 24.0 - 11.5).abs() < 0.02
  expect (bar.width / grid.width * 24.0 - 1.0).abs() < 0.02
  expect bar.y - grid.y > grid.height * 2.0 / 3.0
}

test "a finger's tap opens a period, and doesn't go on to press what opens under it" {
  set_time_limit(120s)
  tab = open_blank_tab()
  tab.add_touch_screen()
  tab.resize(390, 800)
  tab.visit("/")
  for day in 0..7 {
    tab.finger_down(css("#day-{day} .surface"), 50.0, 10.0)
    tab.finger_up()
    expect tab.is_focused("Start day")
    expect tab.texts(css("dialog [aria-pressed=true]")) == ["Rest"]
    tab.press("escape")
  }

  expect tab.is_disabled("Undo")
}
