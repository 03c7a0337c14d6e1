// What every form does with a mistake.
import test_tabs { css }
import ../rules/helpers { mondays_log }
import ./steps { fill_period, open_with }

with test_tabs

const bad_day = "Give the week's first day, in the year 2000 or later."

test "a form with a mistake says so, keeps what was typed, and opens afresh next time" {
  set_time_limit(120s)
  (section, form, field, typed, message) = each(
    (
      "Clocks",
      "Firm's limits",
      "Leeway on a receipt's stamp",
      "61m",
      "The leeway can be an hour at most.",
    ),
    (
      "Clocks",
      "Time carried in",
      "On the weekly clock",
      "10001h",
      "That's too long for the weekly clock's time.",
    ),
    ("Week", "Add receipt", "Time stamped", "24:00", "That stamp belongs to the following week."),
    (
      "Week",
      "Add period",
      "Start time",
      "noon",
      "Give the start as a time of day, such as 06:30 or 6:30 pm.",
    ),
    (
      "Week",
      "Fill part of Mon 19:00 – Sun 24:00",
      "End time",
      "late",
      "Give the end as a time of day, such as 06:30 or 6:30 pm.",
    ),
    ("Log", "Details and remarks", "First day of the week", "1999-12-31", bad_day),
    ("Weeks", "Start a new week…", "First day of the week", "1999-12-31", bad_day),
  )

  tab = open_with(mondays_log())
  saved = tab.stored(:local, "duty-logs")
  tab.click(section)
  tab.click(form)
  if form == "Add receipt" { tab.type("Day", "Sun, Feb 28") }
  tab.type(field, typed)
  tab.click("Save")
  expect tab.texts(css("dialog .alert")) == [message] and tab.value(field) == typed
  expect tab.stored(:local, "duty-logs") == saved

  tab.click("Cancel")
  tab.click(section)
  tab.click(form)
  expect tab.count(css("dialog .alert")) == 0 and tab.value(field) != typed
}

test "a mistake's message goes when the form moves on to the next period" {
  tab = open_with(mondays_log())
  tab.click("Add period")
  tab.click("Save and add the next")
  expect tab.count(css("dialog .alert")) == 1
  fill_period(tab, "Rest", "Mon, Feb 22", "19", "20")
  tab.click("Save and add the next")
  expect tab.count(css("dialog .alert")) == 0 and tab.value("Start time") == "20:00"
}
