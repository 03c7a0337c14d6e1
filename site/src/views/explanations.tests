// An explanation settles a disagreement only if it was saved while its receipt disagreed.
import test_tabs { BrowserTab, css }
import ../rules/helpers { at, mondays_log, toll_at }
import ./steps { add_period, fill_period, open_with, sign_through }

with test_tabs

const why = "Why the receipt is wrong"

// Explains a toll on Tuesday so as to sign Monday, and then enters the night's rest and a drive.
fn go_on_to_tuesday(rest_until: Str, driving_until: Str) -> BrowserTab {
  tab = open_with(mondays_log(receipts: [toll_at(at(1, 3))]))
  tab.click("Explain the receipt at Tue 03:00")
  tab.type(why, "Tuesday is not entered yet")
  tab.click("Save")
  sign_through(tab, "Mon 19:00")
  tab.reload()
  tab.click("Add period")
  fill_period(tab, "Rest", "Mon, Feb 22", "19", rest_until)
  tab.type("End day", "Tue, Feb 23")
  tab.click("Save")
  add_period(tab, "Driving", "Tue, Feb 23", rest_until, driving_until)
  tab
}

test "a toll that was explained before rest was entered over it has to be settled" {
  set_time_limit(120s)
  tab = go_on_to_tuesday("5", "13")
  expect tab.texts(css(".problems h4")) == ["Tue 03:00"] and tab.count(css(".pin.contradicts")) == 1
  expect tab.count(css(".sign strong")) == 0
  tab.click("Log")
  expect tab.is_visible("Not ready to sign")

  tab.click("Week")
  tab.click("Explain the receipt at Tue 03:00")
  expect tab.value(why) == "Tuesday is not entered yet"
  tab.type(why, "The toll's clock was wrong")
  tab.click("Save")
  sign_through(tab, "Tue 13:00")
  expect tab.texts(css(".stamp")) == ["Signed through Tue 13:00"]
  expect tab.texts(css(".receipts li"))
    == ["Tue 03:00 Toll. Disagrees: the log has rest. The driver says: The toll's clock was wrong"]
}

test "one that the new entries bear out doesn't" {
  set_time_limit(120s)
  tab = go_on_to_tuesday("230", "330")
  expect tab.count(css(".problems li")) == 0 and tab.count(css(".pin.agrees")) == 1
  expect tab.texts(css(".sign strong")) == ["Tue, Feb 23 at 13:30"]
}
