// Steps that the page tests share.
import json
import test_tabs { BrowserTab, css, open_blank_tab, open_tab }
import ../rules/duty_log { Account, DutyLog }
import ../rules/shelf { Shelf }

pub const locked = "What's signed can't be changed. Reopen the log first, under Log."

pub fn open_saved(text: Str, time_zone: Str? = none) -> BrowserTab {
  tab = open_blank_tab()
  if time_zone is some(zone) { tab.set_time_zone(zone) }
  tab.store(:local, "duty-logs", text)
  tab.visit("/")
  tab
}

// Opens the page in a browser that has saved just this account.
pub fn open_with(take account: Account, time_zone: Str? = none) -> BrowserTab {
  open_saved(json.encode(Shelf(DutyLog(account))), time_zone: time_zone)
}

// Saves as another tab would, without this one hearing of it. A tab that's frozen misses saves so.
pub fn save_unheard(tab: BrowserTab, take log: DutyLog) {
  tab.store(:local, "duty-logs", json.encode(Shelf(log)), is_heard: false)
}

// A day's totals of rest, driving and other work.
pub fn totals(tab: BrowserTab, day: Int) -> List<Text> { tab.texts(css("#day-{day} dd")) }

pub fn fill_period(tab: BrowserTab, status: Str, day: Str, from: Str, until: Str) {
  tab.click(css("dialog button", text: status))
  tab.type("Start day", day)
  tab.type("Start time", from)
  tab.type("End time", until)
}

pub fn add_period(tab: BrowserTab, status: Str, day: Str, from: Str, until: Str) {
  tab.click("Add period")
  fill_period(tab, status, day, from, until)
  tab.click("Save")
}

// Goes on from Monday's log with rest until a time on Tuesday.
pub fn add_night(tab: BrowserTab, until: Str) {
  tab.click("Week")
  tab.click("Add period")
  fill_period(tab, "Rest", "Mon, Feb 22", "19", until)
  tab.type("End day", "Tue, Feb 23")
  tab.click("Save")
}

// Goes on from Monday's log with a night's rest that's a minute short, and two hours of driving.
pub fn add_short_night(tab: BrowserTab) {
  add_night(tab, "459")
  add_period(tab, "Driving", "Tue, Feb 23", "459", "659")
}

// Settles the example's three problems in the way that its receipts suggest.
pub fn settle_example(tab: BrowserTab) {
  tab.click("Rest, Tue 12:10 – 13:00")
  tab.click("Other work, Wed 10:00 – 10:30")
  tab.click("Correct the log at Fri 05:35")
  tab.click("Save")
}

pub fn sign(tab: BrowserTab) {
  tab.click("Log")
  tab.type("Your full name", "Dana Kowalski")
  tab.click("This log is true and complete, as far as I know.")
  tab.click("Sign the log")
}

// Signs the week so far, which ends at a time such as "Mon 19:00".
pub fn sign_through(tab: BrowserTab, end: Str, name: Str = "Dana Kowalski") {
  tab.click("Log")
  tab.type("Your full name", name)
  tab.click("This log is true and complete through {end}, as far as I know.")
  tab.click("Sign the log")
}

// The warnings that stand with the sheet's overruns.
pub fn clock_warnings(tab: BrowserTab) -> List<Text> {
  tab.click("Log")
  tab.texts(css(".sheet .halves .caution"))
}

pub fn reopen(tab: BrowserTab) {
  tab.click("Log")
  tab.click("Reopen to correct")
  tab.click("Reopen")
}

pub fn switch_to(tab: BrowserTab, week: Str) {
  tab.click("Weeks")
  tab.click(week)
}

// The logs that the Weeks menu lists.
pub fn listed_weeks(tab: BrowserTab) -> List<Text> {
  tab.click("Weeks")
  weeks = tab.texts(css("[role=menuitemradio]"))
  tab.press("escape")
  weeks
}

pub fn start_week(tab: BrowserTab, first_day: Str, driver: Str? = none) {
  tab.click("Weeks")
  tab.click("Start a new week…")
  if driver is some(name) { tab.type("Driver", name) }
  tab.type("First day of the week", first_day)
  tab.click("Save")
}

pub fn delete_week(tab: BrowserTab, answer: Str) {
  tab.click("Weeks")
  tab.click("Delete this week…")
  tab.click(answer)
}

pub fn open_file(tab: BrowserTab, text: Str) {
  tab.click("Log")
  tab.add_file("log.json", "application/json", text.bytes)
  tab.type(css("input[type=file]"), "log.json")
}

pub fn download(tab: BrowserTab) -> Text {
  tab.click("Log")
  tab.click("Download as a file")
  (tab.downloads().last() else panic("nothing was downloaded")).text()
}

// Opens a log's file in a browser that has nothing saved.
pub fn open_in_office(text: Str) -> BrowserTab {
  office = open_tab("/", browser: "office")
  open_file(office, text)
  office
}

// Where a mark begins and ends on a drawing that's so many minutes wide, to the nearest five.
pub fn extent(tab: BrowserTab, mark: Str, drawing: Str, minutes: Int) -> (Int, Int) {
  (inner, outer) = (tab.bounding_box(css(mark)), tab.bounding_box(css(drawing)))
  fives = F64(minutes) / 5.0 / outer.width
  from = ((inner.x - outer.x) * fives).round().to_int_clamped(0, minutes)
  until = ((inner.x + inner.width - outer.x) * fives).round().to_int_clamped(0, minutes)
  (from * 5, until * 5)
}
