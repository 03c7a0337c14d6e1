// An explanation settles a disagreement only if it was saved while its receipt disagreed.
import test_tabs { BrowserTab, css }
import ../rules/helpers { at, mondays_log, period, toll_at }
import ../rules/periods { Period }
import ../rules/receipts { Receipt }
import ./steps { add_night, add_period, download, open_in_office, open_with, sign_through }

with test_tabs

const why = "Why the receipt is wrong"

// Explains a toll on Tuesday so as to sign Monday.
fn explain_and_sign() -> BrowserTab {
  tab = open_with(mondays_log(receipts: [toll_at(at(1, 3))]))
  tab.click("Explain the receipt at Tue 03:00")
  tab.type(why, "Tuesday is not entered yet")
  tab.click("Save")
  sign_through(tab, "Mon 19:00")
  tab
}

fn go_on_to_tuesday(rest_until: Str, driving_until: Str) -> BrowserTab {
  tab = explain_and_sign()
  tab.reload()
  add_night(tab, rest_until)
  add_period(tab, "Driving", "Tue, Feb 23", rest_until, driving_until)
  tab
}

test "a toll that was explained before rest was entered over it has to be settled" {
  set_time_limit(120s)
  tab = go_on_to_tuesday("5", "13")
  expect tab.texts(css(".problems h4")) == ["Tue 03:00"] and tab.count(css(".pin.contradicts")) == 1
  expect tab.has_text(css(".problems .evidence"), "“Tuesday is not entered yet”")
  expect tab.count(css(".sign strong")) == 0
  tab.click("Log")
  expect tab.is_visible("Not ready to sign")

  tab.click("Week")
  tab.click("Explain the receipt at Tue 03:00")
  expect tab.value(why) == "Tuesday is not entered yet"
  tab.type(why, "The toll's clock was wrong")
  tab.click("Save")
  sign_through(tab, "Tue 13:00")
  expect tab.texts(css(".stamp")) == ["Signed through Tue 13:00"]
  expect tab.texts(css(".receipts li"))
    == ["Tue 03:00 Toll. Disagrees: the log has rest. The driver says: The toll's clock was wrong"]
}

test "one that the new entries bear out doesn't" {
  set_time_limit(120s)
  tab = go_on_to_tuesday("230", "330")
  expect tab.count(css(".problems li")) == 0 and tab.count(css(".pin.agrees")) == 1
  expect tab.texts(css(".sign strong")) == ["Tue, Feb 23 at 13:30"]
}

// The times of the things to settle, and any time to resume.
fn outcome(tab: BrowserTab) -> List<Text> { tab.texts(css(".problems h4, .sign strong")) }

test "saving an explanation unchanged settles its receipt, as a step that can be undone" {
  set_time_limit(120s)
  tab = explain_and_sign()
  add_night(tab, "5")
  expect outcome(tab) == ["Tue 03:00"]
  tab.click("Explain the receipt at Tue 03:00")
  tab.click("Save")
  expect outcome(tab) == ["Tue, Feb 23 at 05:00"]
  tab.click("Undo")
  expect outcome(tab) == ["Tue 03:00"]
  tab.click("Redo")
  expect outcome(tab) == ["Tue, Feb 23 at 05:00"]
}

test "an earlier release's explanations settle just what they did, once signed and filed" {
  set_time_limit(120s)
  tab = open_with(mondays_log(receipts: [
    Receipt { ..toll_at(at(0, 12, 30)), explanation: "Stamp is off" },
    Receipt { ..toll_at(at(1, 3)), explanation: "Later" },
  ]))
  sign_through(tab, "Mon 19:00")
  office = open_in_office(download(tab))
  expect office.texts(css(".stamp")) == ["Signed through Mon 19:00"]
  add_night(office, "5")
  expect outcome(office) == ["Tue 03:00"]
  expect office.texts(css(".problems .evidence")) == [
    "You explained it before it disagreed: “Later”. Correct the log, or save the explanation again.",
  ]
}

// All the ways that the log can stand at a toll that's stamped on Monday at 20:00.
table Standing | disagrees: Bool | can_sign: Bool {
  beyond_end   | false           | true
  in_gap       | false           | false
  in_clash     | false           | false
  in_driving   | false           | true
  in_rest      | true            | true
  in_work      | true            | true
}

// What's entered after 19:00 to make it so.
fn evening(standing: Standing) -> List<Period> {
  (from, until) = (at(0, 19), at(0, 21))
  match standing {
    :beyond_end => []
    :in_gap => [period(:rest, until, at(0, 22))]
    :in_clash => [period(:rest, from, until), period(:work, from, until)]
    :in_driving => [period(:driving, from, until)]
    :in_rest => [period(:rest, from, until)]
    :in_work => [period(:work, from, until)]
  }
}

fn change_evening(tab: BrowserTab, before: Standing, after: Standing) {
  tab.click("Entries")
  for Period { status, span, .. } in evening(before) {
    tab.click("Edit {status.label}, Mon {span.from / 60}:00 – {span.until / 60}:00")
    tab.click("Remove")
  }

  for Period { status, span, .. } in evening(after) {
    add_period(tab, status.label, "Mon, Feb 22", "{span.from / 60}", "{span.until / 60}")
  }
}

fn save_explanation(tab: BrowserTab) {
  tab.click("Week")
  tab.click("Toll receipt, Mon 20:00")
  expect tab.value(why) == "Not my truck."
  tab.click("Save")
}

fn expect_listed(tab: BrowserTab, standing: Standing, is_listed: Bool) {
  tab.click("Week")
  expect tab.is_visible("Explain the receipt at Mon 20:00") == is_listed
  tab.click("Log")
  expect tab.is_visible("Sign the log") == (standing.can_sign and not is_listed)
}

test "however a receipt stood when it was explained, only a disagreement then settles one later" {
  set_time_limit(600s)
  explained = each(Standing.all)
  toll = Receipt { ..toll_at(at(0, 20)), explanation: "Not my truck." }
  tab = open_with(mondays_log(evening(explained), [toll]))

  // Unless it's saved here, the explanation is one that an earlier release left.
  if each(true, false) { save_explanation(tab) }
  var before = explained
  for standing in [Standing.in_rest, :beyond_end, :in_driving, :in_work] {
    change_evening(tab, before, standing)
    expect_listed(tab, standing, standing.disagrees and not explained.disagrees)
    before = standing
  }

  office = open_in_office(download(tab))
  expect_listed(office, :in_work, not explained.disagrees)
  save_explanation(office)
  office.reload()
  expect_listed(office, :in_work, false)
}
