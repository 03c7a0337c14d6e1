// The logs, which are saved in the browser. Other files read the open one, and can change it only
// by calling the functions here.
import locale
import storage
import time { Date }
import ./rules/duty_log { DutyLog, FirstDay }
import ./rules/example { example_account }
import ./rules/review { review }
import ./rules/shelf { Filed, Shelf }
import ./rules/week { week_days }
import ./rules/words { Calendar }

var first_visit = Shelf { open: Filed { id: 0, log: example_log(), is_example: true } }

live store = storage.slot("duty-logs", @first_visit)

pub live log = @store.value.open.log
pub live account = @log.account
pub live calendar = Calendar { first_day: @account.first_day }
pub live findings = review(@account)

// The first of the seven days that ended yesterday.
pub fn a_week_ago() -> Date {
  today = locale.local_date(Clock.now()) else panic("the device's clock is out of range")
  today.plus_days(-week_days) else today
}

fn example_log() -> DutyLog {
  monday = FirstDay.of(a_week_ago().monday()) else Date { year: 2000, month: 1, day: 3 }
  DutyLog(example_account(monday))
}
