// Which of the page's tabs is showing.
import icons

pub table Tab | label: Str | icon: icons.Drawing {
  week        | "Week"     | icons.chart_gantt
  entries     | "Entries"  | icons.list
  clocks      | "Clocks"   | icons.timer
  log         | "Log"      | icons.signature
}

pub var tab = Tab.week

pub fn go_to(wanted: Tab) { @tab = wanted }
