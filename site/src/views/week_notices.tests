import test_tabs { BrowserTab, css }
import ../rules/helpers { account, at, period }
import ./steps { add_period, open_with, sign }

with test_tabs

const out_of_step = "The clocks don't follow on from last week."

fn switch_to(tab: BrowserTab, week: Str) {
  tab.click("Weeks")
  tab.click(week)
}

test "driving that's added to last week isn't left out of this week's clocks unnoticed" {
  set_time_limit(120s)
  tab = open_with(account([period(:rest, 0, at(7, 0))]))
  sign(tab)
  tab.click("Go on to the next week")
  add_period(tab, "Driving", "Mon, Mar 1", "0", "2")
  expect not tab.is_visible(out_of_step)

  switch_to(tab, "Feb 22 – Feb 28, 2027 (signed)")
  tab.click("Log")
  tab.click("Reopen to correct")
  tab.click("Reopen")
  tab.click("Week")
  add_period(tab, "Driving", "Sun, Feb 28", "17", "24")
  tab.click("Driving, Sun 17:00 – 24:00")
  sign(tab)

  switch_to(tab, "Mar 1 – Mar 7, 2027 (draft)")
  expect tab.is_visible(out_of_step)
  tab.click("Carry its clocks in")
  expect tab.texts(css(".overruns b")) == ["Break clock, 1h over"]
  expect not tab.is_visible(out_of_step)
}
