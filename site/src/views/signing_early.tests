// Signing for time that isn't over yet: the form's warning, and the line by the signature.
import test_tabs { BrowserTab, css, wait }
import ../rules/duty_log { Account }
import ../rules/helpers { account, at, period, restful_week }
import ../rules/periods { Period }
import ./steps { add_period, download, open_in_office, open_with, reopen, sign, sign_through }

with test_tabs

pub const signed_early = "Signed before the week was over."

// The warnings that stand by the sheet's signature.
fn signature_warnings(tab: BrowserTab) -> List<Text> {
  tab.click("Log")
  tab.texts(css(".sheet footer .caution"))
}

test "a week that's signed on its first morning says so, and still does once it's over" {
  set_time_limit(120s)
  tab = open_with(restful_week("2027-03-01"))
  expect signature_warnings(tab).is_empty()
  sign(tab)
  expect tab.texts(css(".stamp")) == ["Signed"] and signature_warnings(tab) == [signed_early]
  wait(8 * 24h)
  tab.reload()
  expect signature_warnings(tab) == [signed_early]
}

test "a week that ends today is signed early, and one that ended yesterday isn't" {
  (first_day, is_early) = each(("2027-02-23", true), ("2027-02-22", false))
  tab = open_with(restful_week(first_day))
  sign(tab)
  expect tab.texts(css(".stamp")) == ["Signed"] and tab.is_visible(signed_early) == is_early
}

test "a whole week goes by the device's date at the moment of signing, wherever and whenever it's read" {
  set_time_limit(240s)

  // The form opens at 23:00, on February 28 in Honolulu and on March 1 in Kiritimati.
  (zone, first_day, minutes_later, is_early) = each(
    ("Pacific/Honolulu", "2027-02-21", 0, false),
    ("Pacific/Honolulu", "2027-02-22", 59, true),
    ("Pacific/Honolulu", "2027-02-22", 60, false),
    ("Pacific/Kiritimati", "2027-02-23", 59, true),
    ("Pacific/Kiritimati", "2027-02-23", 60, false),
    ("Pacific/Kiritimati", "2999-12-31", 0, true),
  )

  tab = open_with(restful_week(first_day), time_zone: zone)
  tab.click("Log")
  wait(1m * minutes_later)
  sign(tab)
  expect tab.texts(css(".stamp")) == ["Signed"] and tab.is_visible(signed_early) == is_early

  file = download(tab)
  wait(each(0h, 48h))
  office = open_in_office(file)
  expect office.texts(css(".stamp")) == ["Signed"] and office.is_visible(signed_early) == is_early
}

test "reopening takes the line off, and signing again once the week is over leaves it off" {
  set_time_limit(120s)
  tab = open_with(restful_week("2027-02-23"))
  sign(tab)
  expect signature_warnings(tab) == [signed_early]
  reopen(tab)
  expect signature_warnings(tab).is_empty()
  wait(24h)
  sign(tab)
  expect tab.texts(css(".stamp")) == ["Signed"] and signature_warnings(tab).is_empty()
}

test "the form warns of a week that isn't over" {
  tab = open_with(account([period(:rest, 0, at(7, 0))]))
  warning = "This week isn't over yet. Check its dates before you sign."
  tab.click("Log")
  expect not tab.is_visible(warning)
  tab.click("Details and remarks")
  tab.type("First day of the week", "2027-02-23")
  tab.click("Save")
  expect tab.is_visible(warning)
}

test "a week so far is signed ahead of time just if the device's clock was before its end" {
  set_time_limit(240s)

  // It's 09:00 on March 1 in UTC, 03:00 in Chicago, 14:30 in Kolkata and February 28 in Honolulu.
  (zone, until, end, later, is_ahead) = each(
    ("UTC", at(0, 9), "Mon 09:00", 0s, false),
    ("UTC", at(0, 9, 1), "Mon 09:01", 0s, true),
    ("UTC", at(0, 9, 1), "Mon 09:01", 59s, true),
    ("UTC", at(0, 9, 1), "Mon 09:01", 60s, false),
    ("UTC", at(1, 6), "Tue 06:00", 0s, true),
    ("America/Chicago", at(0, 9), "Mon 09:00", 0s, true),
    ("Asia/Kolkata", at(0, 14, 30), "Mon 14:30", 0s, false),
    ("Pacific/Honolulu", at(0, 9), "Mon 09:00", 0s, true),
  )

  periods: List<Period> = [period(:rest, 0, at(0, 5)), period(:driving, at(0, 5), until)]
  tab = open_with(Account { ..restful_week("2027-03-01"), periods }, time_zone: zone)
  tab.click("Log")
  expect tab.count(css("#signing .warning")) == if is_ahead or later > 0s { 1 } else { 0 }
  wait(later)
  sign_through(tab, end)
  warnings: List<Text> = if is_ahead { ["Signed ahead of time."] } else { [] }
  expect tab.texts(css(".sheet .caution")) == warnings

  wait(8 * 24h)
  tab.reload()
  tab.click("Log")
  expect tab.texts(css(".stamp")) == ["Signed through {end}"]
  expect tab.texts(css(".sheet .caution")) == warnings
}

test "each signature gets the line that its form warned of" {
  set_time_limit(120s)
  tab = open_with(Account { ..restful_week("2027-03-01"), periods: [period(:rest, 0, at(0, 8))] })
  tab.click("Log")
  expect tab.texts(css("#signing h3, #signing .warning")) == ["Ready to sign so far"]
  sign_through(tab, "Mon 08:00")

  tab.click("Week")
  add_period(tab, "Driving", "Mon, Mar 1", "8", "10")
  tab.click("Log")
  expect tab.texts(css("#signing h3, #signing .warning")) == [
    "Ready to sign so far",
    "The latest period isn't over yet. Check its times before you sign.",
  ]
  sign_through(tab, "Mon 10:00")

  tab.click("Week")
  tab.click("Rest, Mon 10:00 – Sun 24:00")
  tab.click("Log")
  expect tab.texts(css("#signing h3, #signing .warning"))
    == ["Ready to sign", "This week isn't over yet. Check its dates before you sign."]
  sign(tab)
  expect tab.texts(css(".signatures .signature, .signatures .caution")) == [
    "Dana Kowalski",
    "Dana Kowalski",
    "Signed ahead of time.",
    "Dana Kowalski",
    "Signed before the week was over.",
  ]
}
