// Which of the page's tabs is showing.

pub table Tab | label: Str {
  week        | "Week"
  entries     | "Entries"
  clocks      | "Clocks"
  log         | "Log"
}

pub var tab = Tab.week

pub fn go_to(wanted: Tab) { @tab = wanted }
