import ./firm { opening_reading }
import ./helpers { account, at, period }
import ./review { review }

test "each clock opens the next week just as it closed this one" {
  this_week = account([
    period(:rest, 0, at(6, 12)),
    period(:work, at(6, 12), at(6, 14)),
    period(:driving, at(6, 14), at(6, 17)),
    period(:rest, at(6, 17), at(6, 18)),
    period(:driving, at(6, 18), at(6, 23, 45)),
    period(:rest, at(6, 23, 45), at(7, 0)),
  ])

  findings = review(this_week)
  next = next_week(this_week, findings) else panic("there's a week after this one")
  expect next.carried == Carried { breaks: 345, daily: 525, weekly: 645, rested: 15 }
  expect "{next.first_day}" == "2027-03-01"
  for week in findings.clocks {
    expect opening_reading(week.clock, next.limits, next.carried) == week.closing
  }
}
