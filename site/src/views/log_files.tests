import test_tabs { css, open_tab }
import ../rules/helpers { earlier_file }
import ../rules/model { generated_week }
import ./steps { open_in_office, open_with, reopen, settle_example, sign }

with test_tabs

fn signed_file() -> Text {
  tab = open_tab("/")
  settle_example(tab)
  sign(tab)
  file = steps.download(tab)
  expect tab.downloads()[0].name == "duty-log-2027-02-22.json"
  file
}

test "a signed log opens in another browser, with its signature and overruns" {
  office = open_in_office(signed_file())
  expect office.texts(css(".signature")) == ["Dana Kowalski"]
  expect office.texts(css(".overruns b"))
    == ["Daily driving clock, 50m over", "Weekly work clock, 55m over"]
}

test "a signed file that has lost a minute is refused" {
  office = open_in_office(signed_file().replace("10080", "10079"))
  expect office.is_visible("That file isn't a duty log, or it has been damaged.")
  expect office.texts(css(".stamp")) == ["Draft"]
}

test "the office sees the very sheet that was signed, with its limits, time carried in and reopenings" {
  set_time_limit(120s)
  tab = open_with(generated_week(1))
  sign(tab)
  reopen(tab)
  sign(tab)
  office = open_in_office(steps.download(tab))
  expect office.is_visible("Reopened 1 time after signing")
  expect office.texts(css(".sheet")) == tab.texts(css(".sheet"))
}

test "a sheet that an earlier release signed reads word for word the same" {
  set_time_limit(120s)
  office = open_in_office(earlier_file)
  expect office.texts(css(".sheet > *")) == [
    "Driver's Replacement Duty Log Feb 22 – Feb 28, 2027, in the home terminal's time as the week began Signed",
    "Driver Ann Carrier — Truck — Logger's fault —",
    "00 01 02 03 04 05 06 07 08 09 10 11 12 13 14 15 16 17 18 19 20 21 22 23 24 Mon Feb 22 156h 1m Rest 24h Driving 0h Other work 0h Tue Feb 23 156h 1m Rest 24h Driving 0h Other work 0h Wed Feb 24 156h 1m Rest 24h Driving 0h Other work 0h Thu Feb 25 156h 1m Rest 24h Driving 0h Other work 0h Fri Feb 26 156h 1m Rest 24h Driving 0h Other work 0h Sat Feb 27 156h 1m Rest 24h Driving 0h Other work 0h Sun Feb 28 156h 1m 5h 59m 5h Rest 13h 1m Driving 10h 59m Other work 0h",
    "Unaccounted for Two statuses Overrun Toll Dock",
    "Overruns No clock went over its limit. Driving may resume Mon, Mar 1 at 00:00 That's as soon as this week ends, for up to 1m. Rest 157h 1m Driving 10h 59m Other work 0h",
    "Driver's remarks No parking.",
    "Periods Mon 00:00 – Sun 12:01 Rest Sun 12:01 – 18:00 Driving Sun 18:00 – 19:00 Rest Sun 19:00 – 24:00 Driving",
    "Receipts Sun 19:20 Toll, Gary. Agrees with the log. The firm's clocks Break: 8h, reset by 30m of rest. 0h carried in. Daily driving: 11h, reset by 10h of rest. 0h carried in. Weekly work: 60h, reset by 34h of rest. 0h carried in. Rest under way at the start: 0h. Leeway on a receipt's stamp: 5m.",
    "I rebuilt this log from memory and receipts. It is true and complete, as far as I know. Ann Signed Mar 1, 2027, 9:00:00 AM UTC",
  ]
}
