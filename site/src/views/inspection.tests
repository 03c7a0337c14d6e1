// The pre-trip inspection, from its setting to the advice on the sheet.
import test_tabs { BrowserTab, css }
import ../rules/helpers { at, earlier_file, mondays_log, period, restful_week, with_inspection }
import ./steps { open_in_office, open_with, reopen, sign, sign_through, start_week }

with test_tabs

fn set_inspection(tab: BrowserTab, typed: Str) {
  tab.click("Clocks")
  tab.click("Firm's limits")
  tab.type("Pre-trip inspection", typed)
  tab.click("Save")
}

// What's listed after the five settings that every log has.
fn listed(tab: BrowserTab) -> List<Text> { tab.texts(css(".settings li"))[5..] }

test "it starts at 0m, and is listed under Clocks and on the sheet unless it's that" {
  tab = open_with(mondays_log())
  tab.click("Clocks")
  tab.click("Firm's limits")
  expect tab.value("Pre-trip inspection") == "0m"
  tab.click("Cancel")

  set_inspection(tab, "15m")
  tab.reload()
  for section in ["Clocks", "Log"] {
    tab.click(section)
    expect listed(tab) == ["Pre-trip inspection: 15m."]
  }

  set_inspection(tab, "0m")
  expect listed(tab).is_empty()
  tab.click("Log")
  expect not tab.texts(css(".sheet"))[0].lower_ascii().contains("inspection")
}

test "anything but a length from 0m to 1h is refused" {
  tab = open_with(with_inspection(mondays_log()))
  set_inspection(tab, each("61m", "1h 1m", "soon", "15", "-5m", ""))
  expect tab.is_visible("Give the inspection as a length from 0m to 1h, such as 15m.")
  tab.click("Cancel")
  expect listed(tab) == ["Pre-trip inspection: 15m."]
}

test "an hour is saved, and can be undone" {
  tab = open_with(with_inspection(mondays_log()))
  set_inspection(tab, "1h")
  expect listed(tab) == ["Pre-trip inspection: 1h."]
  tab.click("Week")
  tab.click("Undo")
  tab.click("Clocks")
  expect listed(tab) == ["Pre-trip inspection: 15m."]
}

test "a log with no inspection in it is signed, which locks the setting and puts it in the file" {
  set_time_limit(120s)
  tuesday = [period(:rest, at(0, 19), at(1, 5)), period(:driving, at(1, 5), at(1, 7))]
  tab = open_with(with_inspection(mondays_log(tuesday)))
  expect tab.texts(css(".overruns span"))
    == ["Mon 18:00 – 19:00, past the 11h limit. Reset Tue 05:00."]
  sign_through(tab, "Tue 07:00")
  expect tab.texts(css(".stamp")) == ["Signed through Tue 07:00"]

  tab.click("Download as a file")
  expect listed(open_in_office(tab.downloads()[0].text())) == ["Pre-trip inspection: 15m."]

  tab.click("Clocks")
  expect tab.is_disabled("Firm's limits")
  reopen(tab)
  set_inspection(tab, "20m")
  expect listed(tab) == ["Pre-trip inspection: 20m."]
}

test "the next week and a new one both keep it" {
  tab = open_with(with_inspection(restful_week("2027-02-22")))
  sign(tab)
  if each(true, false) {
    tab.click("Go on to the next week")
  } else {
    start_week(tab, "2027-03-01")
  }

  tab.click("Clocks")
  expect tab.is_visible("Mar 1 – Mar 7, 2027") and listed(tab) == ["Pre-trip inspection: 15m."]
}

// log_files.tests has its sheet, word for word.
test "a file that was signed before there were inspections opens with 0m" {
  office = open_in_office(earlier_file)
  reopen(office)
  office.click("Clocks")
  office.click("Firm's limits")
  expect office.value("Pre-trip inspection") == "0m"
}
