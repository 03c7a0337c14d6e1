// Another tab can save while a form is open, so a form saves just the fields that it changed.
import ./clocks { Rule }
import ./duty_log { Account, Details }
import ./firm { Carried, Limits }

// The latest account, with each setting that was typed differently than the form opened with.
pub fn merge_settings(opened: Account, typed: Account, latest: Account) -> Account {
  claim result.periods == latest.periods and result.receipts == latest.receipts
  claim if typed == opened { result == latest }
  claim if latest == opened {
    result == Account { ..typed, periods: latest.periods, receipts: latest.receipts }
  }

  Account {
    ..copy latest,
    first_day: merge(opened.first_day, typed.first_day, latest.first_day),
    details: merge_details(opened.details, typed.details, latest.details),
    limits: merge_limits(opened.limits, typed.limits, latest.limits),
    carried: merge_carried(opened.carried, typed.carried, latest.carried),
    remarks: merge(opened.remarks, typed.remarks, latest.remarks),
  }
}

fn merge<T: Equal + Copy + Owned>(opened: T, typed: T, latest: T) -> T {
  if typed == opened { latest } else { typed }
}

fn merge_details(opened: Details, typed: Details, latest: Details) -> Details {
  Details {
    driver: merge(opened.driver, typed.driver, latest.driver),
    carrier: merge(opened.carrier, typed.carrier, latest.carrier),
    truck: merge(opened.truck, typed.truck, latest.truck),
    fault: merge(opened.fault, typed.fault, latest.fault),
  }
}

fn merge_limits(opened: Limits, typed: Limits, latest: Limits) -> Limits {
  Limits {
    breaks: merge_rule(opened.breaks, typed.breaks, latest.breaks),
    daily: merge_rule(opened.daily, typed.daily, latest.daily),
    weekly: merge_rule(opened.weekly, typed.weekly, latest.weekly),
    leeway: merge(opened.leeway, typed.leeway, latest.leeway),
    inspection: merge(opened.inspection, typed.inspection, latest.inspection),
  }
}

fn merge_rule(opened: Rule, typed: Rule, latest: Rule) -> Rule {
  Rule {
    limit: merge(opened.limit, typed.limit, latest.limit),
    reset: merge(opened.reset, typed.reset, latest.reset),
  }
}

fn merge_carried(opened: Carried, typed: Carried, latest: Carried) -> Carried {
  Carried {
    breaks: merge(opened.breaks, typed.breaks, latest.breaks),
    daily: merge(opened.daily, typed.daily, latest.daily),
    weekly: merge(opened.weekly, typed.weekly, latest.weekly),
    rested: merge(opened.rested, typed.rested, latest.rested),
  }
}
