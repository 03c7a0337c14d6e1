import test_tabs { css, open_tab }
import ./views/steps { open_saved }

with test_tabs

test "saved text that can't be read is reported, and isn't thrown away" {
  tab = open_saved("not a log")
  expect tab.has_text(css("main > .alert"), "couldn't be read")
  tab.click("Rest, Tue 12:10 – 13:00")
  tab.reload()
  tab.click("Download the damaged text")
  expect tab.downloads()[0].text() == "not a log"
}

test "a save that fails is reported" {
  tab = open_tab("/")
  expect tab.count(css("main > .alert")) == 0
  tab.set_storage_full(true)
  tab.click("Rest, Tue 12:10 – 13:00")
  expect tab.has_text(css("main > .alert"), "couldn't save")
}

test "changes that couldn't be saved add up, and are saved with the first that can be" {
  tab = open_tab("/")
  tab.set_storage_full(true)
  tab.click("Rest, Tue 12:10 – 13:00")
  tab.click("Other work, Wed 10:00 – 10:30")
  tab.set_storage_full(false)
  tab.click("Correct the log at Fri 05:35")
  tab.click("Save")
  tab.reload()
  expect tab.is_visible("Read it through and sign")
}

test "every tab fits a small phone" {
  set_time_limit(120s)
  tab = open_tab("/")
  tab.resize(360, 740)
  for name in ["Entries", "Clocks", "Log", "Week"] {
    tab.click(name)
    expect not tab.overflows_horizontally(css("html"))
  }
}

test "on a phone, the time to resume and the things to settle come first, and each day has its hours" {
  set_time_limit(120s)
  tab = open_tab("/")
  expect not tab.is_visible(css("#day-0 .scale"))
  tab.resize(390, 800)
  tops = [".sign", ".problems", "#day-0"].map(part => tab.bounding_box(css(part)).y)
  expect tops[0] < tops[1] < tops[2]
  for day in 0..7 {
    expect tab.texts(css("#day-{day} .scale")) == ["00 03 06 09 12 15 18 21 24"]
  }

  expect tab.is_visible(css("#day-6 .scale"))
}

test "on paper there's just the sheet" {
  tab = open_tab("/")
  tab.click("Log")
  controls = ["Weeks", "Start my own week", "Clocks", "Print or save as PDF"]
  expect controls.all(control => tab.is_visible(control))
  tab.set_printing(true)
  expect not controls.any(control => tab.is_visible(control))
  expect tab.is_visible("Driver's Replacement Duty Log")
}

test "clicking and typing at random breaks nothing" {
  set_time_limit(240s)
  open_tab("/").run_random_steps(120)
}
