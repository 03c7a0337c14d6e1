import test_tabs { css, open_tab }
import ../rules/helpers { account, at, mondays_log, period, toll_at }
import ../rules/receipts { Receipt }
import ./steps { open_with, settle_example, totals }

with test_tabs

test "the example's problems are listed in order, with the receipt that bears on one" {
  tab = open_tab("/")
  expect tab.texts(css(".problems h4")) == ["Tue 12:10 – 13:00", "Wed 10:00 – 10:30", "Fri 05:35"]
  expect tab.texts(css(".problems p")) == [
    "50m unaccounted for. What were you doing?",
    "30m entered as driving and as other work. Which was it?",
    "The receipt from Nashville Cold Storage shows other work at Wed 10:04.",
    "The receipt from Muskogee Turnpike shows driving, but the log has rest.",
  ]
}

test "each answer changes just its own time" {
  tab = open_tab("/")
  settle_example(tab)
  expect tab.count(css(".problems li")) == 0
  expect totals(tab, 1) == ["13h 5m", "9h 40m", "1h 15m"]
  expect totals(tab, 2) == ["14h 20m", "6h 40m", "3h"]
  expect totals(tab, 4) == ["13h 50m", "9h 10m", "1h"]
}

test "an answer that goes against a receipt becomes a problem of its own" {
  tab = open_tab("/")
  tab.click("Driving, Wed 10:00 – 10:30")
  expect tab.texts(css(".problems h4")) == ["Tue 12:10 – 13:00", "Wed 10:04", "Fri 05:35"]
}

test "filling part of a gap leaves the rest of it" {
  tab = open_tab("/")
  tab.click("Fill part of Tue 12:10 – 13:00")
  tab.type("End time", "12:35")
  tab.click("Save")
  expect tab.texts(css(".problems h4"))[0] == "Tue 12:35 – 13:00"
}

test "explaining a receipt settles it, and leaves the week as it was" {
  tab = open_tab("/")
  tab.click("Explain the receipt at Fri 05:35")
  tab.type("Why the receipt is wrong", "The booth's clock was an hour slow.")
  tab.click("Save")
  expect tab.count(css(".problems li")) == 2 and totals(tab, 4)[1] == "8h 45m"
}

test "a double click answers one gap, and not the next as well" {
  tab = open_with(account([period(:driving, at(0, 6), at(0, 8))]))
  tab.double_click("Rest, Mon 00:00 – 06:00")
  expect tab.texts(css("aside h4")) == ["Mon 08:00 – Sun 24:00"]
}

test "nor does it answer a gap that moves up the list" {
  tab = open_with(account([
    period(:driving, at(0, 6), at(0, 8)), period(:rest, at(0, 9), at(7, 0)),
  ]))
  tab.double_click("Rest, Mon 00:00 – 06:00")
  expect tab.texts(css(".problems h4")) == ["Mon 08:00 – 09:00"]
}

test "every problem is listed and counted, however many there are and however brief" {
  var entered = account([]), listed = List<Text>()
  for day, name in ["Mon", "Tue", "Wed", "Thu", "Fri", "Sat", "Sun"] {
    entered.periods.push(period(:rest, at(day, 0, 1), at(day + 1, 0)))
    entered.periods.push(period(:work, at(day, 6), at(day, 6, 1)))
    entered.receipts.push(Receipt { source: :toll, minute: at(day, 23, 59) })
    listed += ["{name} 00:00 – 00:01", "{name} 06:00 – 06:01", "{name} 23:59"]
  }

  tab = open_with(entered)
  expect tab.texts(css(".problems h4")) == listed
  tab.click("Log")
  expect tab.has_text(css("#signing"), "You have 21 things to settle first.")
  expect tab.count(css("#signing form")) == 0
}

test "a clash of all three statuses offers each, and is settled by one answer" {
  periods = [period(:rest, 0, at(7, 0)), period(:driving, 60, 120), period(:work, 60, 120)]
  tab = open_with(account(periods))
  expect tab.texts(css(".problems .answers button")) == ["Rest", "Driving", "Other work"]
  tab.click("Driving, Mon 01:00 – 02:00")
  expect tab.count(css(".problems li")) == 0 and totals(tab, 0) == ["23h", "1h", "0h"]
}

test "the remaining time is offered to fill, and isn't among the things to settle" {
  tab = open_with(mondays_log())
  expect tab.count(css(".problems li, .band.gap")) == 0 and tab.count(css(".settled")) == 1
  tab.click("Fill part of Mon 19:00 – Sun 24:00")
  tab.type("End day", "Mon, Feb 22")
  tab.click("Save")
  expect tab.texts(css(".remaining-time h4")) == ["Tue 00:00 – Sun 24:00"]
  tab.click("Rest, Tue 00:00 – Sun 24:00")
  expect tab.count(css(".remaining-time")) == 0 and tab.is_visible("168h of 168h accounted for")
}

test "a toll after the week so far is listed, until it's explained or the log reaches it" {
  tab = open_with(mondays_log(receipts: [toll_at(at(0, 19, 5))]))
  expect tab.texts(css(".problems p"))
    == ["A toll receipt shows driving, but the log stops before that."]
  is_explained = each(true, false)
  if is_explained {
    tab.click("Explain the receipt at Mon 19:05")
    tab.type("Why the receipt is wrong", "The booth's clock was fast.")
  } else {
    tab.click("Correct the log at Mon 19:05")
  }

  tab.click("Save")
  expect tab.count(css(".problems li")) == 0
  expect tab.texts(css(".sign strong"))
    == [if is_explained { "Tue, Feb 23 at 05:00" } else { "Tue, Feb 23 at 05:06" }]
}

test "a dock far from any other work is offered a quarter of an hour, which can leave a gap" {
  tab = open_with(mondays_log(receipts: [Receipt { source: :dock, minute: at(0, 19, 30) }]))
  tab.click("Correct the log at Mon 19:30")
  expect tab.texts(css("dialog [aria-pressed=true]")) == ["Other work"]
  expect tab.value("Start time") == "19:30" and tab.value("End time") == "19:45"
  tab.click("Save")
  expect tab.texts(css(".problems h4")) == ["Mon 19:00 – 19:30"]
  tab.click("Rest, Mon 19:00 – 19:30")
  expect tab.texts(css(".sign strong")) == ["Tue, Feb 23 at 05:45"]
}
