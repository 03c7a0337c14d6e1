import test_tabs { css, open_tab }
import ./steps { totals }

with test_tabs

test "the keys undo, redo and open the forms, but not while a form is open" {
  tab = open_tab("/")
  tab.click("Rest, Tue 12:10 – 13:00")
  tab.press("ctrl+z")
  expect totals(tab, 1)[0] == "12h 15m"
  tab.press("ctrl+shift+z")
  expect totals(tab, 1)[0] == "13h 5m"

  tab.press("r")
  tab.press("p")
  tab.press("ctrl+z")
  expect tab.texts(css("dialog h2")) == ["Add a receipt"]
  tab.press("escape")
  expect totals(tab, 1)[0] == "13h 5m"
}

test "the help opens and closes" {
  tab = open_tab("/")
  tab.click("Help")
  expect tab.is_visible("How it works")
  tab.click("Close")
  expect not tab.is_visible("How it works")
}
