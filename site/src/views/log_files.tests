import test_tabs { css, open_tab }
import ../rules/model { generated_week }
import ./steps { open_in_office, open_with, settle_example, sign }

with test_tabs

fn signed_file() -> Text {
  tab = open_tab("/")
  settle_example(tab)
  sign(tab)
  tab.click("Download as a file")
  download = tab.downloads()[0]
  expect download.name == "duty-log-2027-02-22.json"
  download.text()
}

test "a signed log opens in another browser, with its signature and overruns" {
  office = open_in_office(signed_file())
  expect office.texts(css(".signature")) == ["Dana Kowalski"]
  expect office.texts(css(".overruns b"))
    == ["Daily driving clock, 50m over", "Weekly work clock, 55m over"]
}

test "a signed file that has lost a minute is refused" {
  office = open_in_office(signed_file().replace("10080", "10079"))
  expect office.is_visible("That file isn't a duty log, or it has been damaged.")
  expect office.texts(css(".stamp")) == ["Draft"]
}

test "the office sees the very sheet that was signed, with its limits, time carried in and reopenings" {
  set_time_limit(120s)
  tab = open_with(generated_week(1))
  sign(tab)
  tab.click("Reopen to correct")
  tab.click("Reopen")
  sign(tab)
  tab.click("Download as a file")
  office = open_in_office(tab.downloads()[0].text())
  expect office.is_visible("Reopened 1 time after signing")
  expect office.texts(css(".sheet")) == tab.texts(css(".sheet"))
}
