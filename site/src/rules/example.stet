// The week that a first visit opens with. It has a problem of each kind to settle, a night's rest
// that's twenty minutes short, and the overrun that follows from it.
import ./duty_log { Account, Details, FirstDay }
import ./periods { Period }
import ./receipts { Receipt }
import ./week { Span, Status, day_minutes }

const mon = 0
const tue = 1
const wed = 2
const thu = 3
const fri = 4
const sat = 5
const sun = 6

// The time is written as on a 24-hour clock, so 1730 is half past five.
fn at(day: Int, time: Int) -> Int { day * day_minutes + time / 100 * 60 + time % 100 }

fn period(status: Status, from: Int, until: Int, note: Str = "") -> Period {
  Period { status, span: Span { from, until }, note }
}

pub fn example_account(monday: FirstDay) -> Account {
  details = Details {
    driver: "Dana Kowalski",
    carrier: "Prairie Line Freight",
    truck: "Unit 214",
    fault: "The logger's screen went black, and its week couldn't be recovered.",
  }

  Account { first_day: monday, details, periods: remembered, receipts: in_the_glove_box }
}

const remembered: List<Period> = [
  period(:rest, at(mon, 0), at(mon, 600), note: "Home"),
  period(:work, at(mon, 600), at(mon, 700), note: "Loading in Joliet"),
  period(:driving, at(mon, 700), at(mon, 1130), note: "I-80 east"),
  period(:rest, at(mon, 1130), at(mon, 1215), note: "Lunch"),
  period(:driving, at(mon, 1215), at(mon, 1700), note: "To Harrisburg"),
  period(:work, at(mon, 1700), at(mon, 1730), note: "Fuel and inspection"),
  period(:rest, at(mon, 1730), at(tue, 530), note: "Truck stop"),
  period(:work, at(tue, 530), at(tue, 645), note: "Swapping loads"),
  period(:driving, at(tue, 645), at(tue, 1210), note: "I-81 south"),
  period(:driving, at(tue, 1300), at(tue, 1715), note: "To Knoxville"),
  period(:rest, at(tue, 1715), at(wed, 700), note: "Motel"),
  period(:driving, at(wed, 700), at(wed, 1030), note: "To Nashville"),
  period(:work, at(wed, 1000), at(wed, 1300), note: "Unloading"),
  period(:rest, at(wed, 1300), at(wed, 1700), note: "Off until the next load"),
  period(:driving, at(wed, 1700), at(wed, 2040), note: "To Memphis"),
  period(:rest, at(wed, 2040), at(thu, 620), note: "Rest area"),
  period(:driving, at(thu, 620), at(thu, 1130), note: "To Fort Smith"),
  period(:work, at(thu, 1130), at(thu, 1230), note: "Swapping loads"),
  period(:rest, at(thu, 1230), at(fri, 600), note: "My sister's place"),
  period(:driving, at(fri, 600), at(fri, 1100), note: "Through Tulsa"),
  period(:rest, at(fri, 1100), at(fri, 1145), note: "Lunch"),
  period(:driving, at(fri, 1145), at(fri, 1530), note: "To St. Louis"),
  period(:work, at(fri, 1530), at(fri, 1630), note: "Unloading"),
  period(:rest, at(fri, 1630), at(sat, 800), note: "Truck stop"),
  period(:work, at(sat, 800), at(sat, 900), note: "Loading"),
  period(:driving, at(sat, 900), at(sat, 1330), note: "To Des Moines"),
  period(:rest, at(sat, 1330), at(sun, 1100), note: "Snowed in"),
  period(:driving, at(sun, 1100), at(sun, 1500), note: "I-80 east"),
  period(:rest, at(sun, 1500), at(sun, 1530), note: "Coffee"),
  period(:driving, at(sun, 1530), at(sun, 1830), note: "Back to Joliet"),
  period(:work, at(sun, 1830), at(sun, 1915), note: "Unloading"),
  period(:rest, at(sun, 1915), at(sun, 2400), note: "Home"),
]

const in_the_glove_box: List<Receipt> = [
  Receipt { source: :dock, minute: at(mon, 642), place: "Joliet depot" },
  Receipt { source: :toll, minute: at(mon, 918), place: "Indiana Toll Road" },
  Receipt { source: :toll, minute: at(mon, 1451), place: "Pennsylvania Turnpike" },
  Receipt { source: :dock, minute: at(wed, 1004), place: "Nashville Cold Storage" },
  Receipt { source: :dock, minute: at(thu, 1207), place: "Fort Smith Paper" },
  Receipt { source: :toll, minute: at(fri, 535), place: "Muskogee Turnpike" },
  Receipt { source: :dock, minute: at(sat, 826), place: "St. Louis Grain" },
  Receipt { source: :dock, minute: at(sun, 1903), place: "Joliet depot" },
]
