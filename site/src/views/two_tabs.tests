// Nothing that a driver enters in one tab is lost because of what's done in another.
import test_tabs { css, open_tab }
import ../rules/duty_log { DutyLog }
import ../rules/helpers { account, at, period }
import ./steps { add_period, open_with, save_unheard, switch_to, totals }

with test_tabs

test "filling a gap doesn't erase driving that the tab hasn't heard of" {
  tab = open_with(account([]))
  save_unheard(tab, DutyLog(account([period(:driving, 0, at(0, 15))])))
  tab.click("Rest, Mon 00:00 – Sun 24:00")
  expect totals(tab, 0) == ["0h", "15h", "0h"]
}

test "Undo doesn't erase work that the tab hasn't heard of" {
  tab = open_with(account([]))
  add_period(tab, "Driving", "Mon, Feb 22", "6", "8")
  save_unheard(tab, DutyLog(account([period(:driving, at(0, 6), at(0, 8)), period(:work, 0, 60)])))
  tab.click("Undo")
  expect totals(tab, 0) == ["0h", "2h", "1h"]
  expect tab.is_disabled("Undo") and tab.is_disabled("Redo")
}

test "a form that's refused for being behind says so, and saves at the second try" {
  tab = open_with(account([]))
  save_unheard(tab, DutyLog(account([period(:work, 0, 60)])))
  if each(true, false) {
    add_period(tab, "Driving", "Mon, Feb 22", "6", "8")
  } else {
    tab.click("Add receipt")
    tab.type("Time stamped", "7")
    tab.click("Save")
  }

  expect tab.has_text(css("body"), "That wasn't saved") and tab.count(css(".bar, .pin")) == 1
  tab.click("Save")
  expect tab.count(css("dialog")) == 0 and tab.count(css(".bar, .pin")) == 2
}

test "saving the truck's number doesn't erase remarks that another tab saved meanwhile" {
  first = open_with(account([]))
  second = open_tab("/")
  for tab in [first, second] {
    tab.click("Log")
    tab.click("Details and remarks")
  }

  first.type("Remarks, such as why a clock ran over", "No parking for 40 miles.")
  first.click("Save")
  second.type("Truck", "77")
  second.click("Save")
  expect first.texts(css(".remarks")) == ["No parking for 40 miles."]
  expect first.texts(css(".details dd"))[2] == "77"
}

// A form that changes settings, and a new value for each of its fields.
data Settings { section: Text, form: Text, fields: List<(Text, Text)> }

const all_settings: List<Settings> = [
  Settings {
    section: "Log",
    form: "Details and remarks",
    fields: [
      ("Driver", "Ana Reyes"),
      ("First day of the week", "2027-02-10"),
      ("Carrier", "Prairie Line"),
      ("Truck", "77"),
      ("What happened to the logger", "It got wet."),
      ("Remarks, such as why a clock ran over", "No parking."),
    ],
  },
  Settings {
    section: "Clocks",
    form: "Firm's limits",
    fields: [
      ("Break limit", "4h"),
      ("Rest that resets it: Break", "45m"),
      ("Daily driving limit", "9h"),
      ("Rest that resets it: Daily driving", "11h"),
      ("Weekly work limit", "56h"),
      ("Rest that resets it: Weekly work", "45h"),
      ("Leeway on a receipt's stamp", "2m"),
      ("Pre-trip inspection", "15m"),
    ],
  },
  Settings {
    section: "Clocks",
    form: "Time carried in",
    fields: [
      ("On the break clock", "1h"),
      ("On the daily clock", "2h"),
      ("On the weekly clock", "3h"),
      ("Resting for", "4m"),
    ],
  },
]

test "whichever field a form changes, it leaves the others as another tab saved them" {
  set_time_limit(240s)
  settings = all_settings[each(0..all_settings.size)]
  changed_last = each(0..settings.fields.size)
  first = open_with(account([]))
  second = open_tab("/")
  for tab in [first, second] {
    tab.click(settings.section)
    tab.click(settings.form)
  }

  for i, (label, typed) in settings.fields {
    (if i == changed_last { second } else { first }).type(label, typed)
  }

  for tab in [first, second] { tab.click("Save") }
  first.click(settings.form)
  for (label, typed) in settings.fields { expect first.value(label) == typed }
}

test "remarks that are being typed outlast a look at another week in a second tab" {
  first = open_tab("/")
  first.click("Start my own week")
  first.click("Save")
  first.click("Log")
  first.click("Details and remarks")
  first.type("Remarks, such as why a clock ran over", "No parking for 40 miles.")
  second = open_tab("/")
  switch_to(second, "Feb 22 – Feb 28, 2027 (example)")
  expect first.count(css("dialog")) == 1
  expect first.value("Remarks, such as why a clock ran over") == "No parking for 40 miles."
}
