import test_tabs { css, open_tab }
import ./views/steps { add_period, open_saved, sign_through }

with test_tabs

test "the example in README.md goes as it says" {
  set_time_limit(120s)
  tab = open_tab("/")
  tab.click("Start my own week")
  tab.type("Driver", "Ann")
  tab.type("First day of the week", "2027-01-04")
  tab.click("Save")
  add_period(tab, "Rest", "Mon, Jan 4", "00:00", "06:00")
  add_period(tab, "Driving", "Mon, Jan 4", "06:00", "12:00")
  add_period(tab, "Driving", "Mon, Jan 4", "13:00", "19:00")
  tab.click("Add receipt")
  tab.type("Time stamped", "14:10")
  tab.click("Save")
  expect tab.texts(css(".problems h4")) == ["Mon 12:00 – 13:00"]
  tab.click("Rest, Mon 12:00 – 13:00")

  sign_through(tab, "Mon 19:00", name: "Ann")
  expect tab.texts(css(".stamp")) == ["Signed through Mon 19:00"]
  expect tab.texts(css(".sheet .receipts li")) == ["Mon 14:10 Toll. Agrees with the log."]
  expect tab.texts(css(".sheet .overruns b, .sheet .overruns span"))
    == ["Daily driving clock, 1h over", "Mon 18:00 – 19:00, past the 11h limit. Not reset yet."]
  expect tab.texts(css(".sheet .sign strong")) == ["Tue, Jan 5 at 05:00"]
  expect tab.has_text(css(".sheet .sign"), "for up to 8h.")
}

test "saved text that can't be read is reported, and isn't thrown away" {
  tab = open_saved("not a log")
  expect tab.has_text(css("main > .alert"), "couldn't be read")
  tab.click("Rest, Tue 12:10 – 13:00")
  tab.reload()
  tab.click("Download the damaged text")
  expect tab.downloads()[0].text() == "not a log"
}

test "a save that fails is reported" {
  tab = open_tab("/")
  expect tab.count(css("main > .alert")) == 0
  tab.set_storage_full(true)
  tab.click("Rest, Tue 12:10 – 13:00")
  expect tab.has_text(css("main > .alert"), "couldn't save")
}

test "changes that couldn't be saved add up, and are saved with the first that can be" {
  tab = open_tab("/")
  tab.set_storage_full(true)
  tab.click("Rest, Tue 12:10 – 13:00")
  tab.click("Other work, Wed 10:00 – 10:30")
  tab.set_storage_full(false)
  tab.click("Correct the log at Fri 05:35")
  tab.click("Save")
  tab.reload()
  expect tab.is_visible("Read it through and sign")
}

test "every tab fits a small phone" {
  set_time_limit(120s)
  tab = open_tab("/")
  tab.resize(360, 740)
  for name in ["Entries", "Clocks", "Log", "Week"] {
    tab.click(name)
    expect not tab.overflows_horizontally(css("html"))
  }
}

test "on a phone, the time to resume and the things to settle come first, and each day has its hours" {
  set_time_limit(120s)
  tab = open_tab("/")
  expect not tab.is_visible(css("#day-0 .scale"))
  tab.resize(390, 800)
  tops = [".sign", ".problems", "#day-0"].map(part => tab.bounding_box(css(part)).y)
  expect tops[0] < tops[1] < tops[2]
  for day in 0..7 {
    expect tab.texts(css("#day-{day} .scale")) == ["00 03 06 09 12 15 18 21 24"]
  }

  expect tab.is_visible(css("#day-6 .scale"))
}

test "on paper there's just the sheet" {
  tab = open_tab("/")
  tab.click("Log")
  controls = ["Weeks", "Start my own week", "Clocks", "Print or save as PDF"]
  expect controls.all(control => tab.is_visible(control))
  tab.set_printing(true)
  expect not controls.any(control => tab.is_visible(control))
  expect tab.is_visible("Driver's Replacement Duty Log")
}

test "clicking and typing at random breaks nothing" {
  set_time_limit(240s)
  open_tab("/").run_random_steps(120)
}
