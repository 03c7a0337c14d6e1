import ./clock_week { ShortRest }
import ./duty_log { DutyLog, Signature }
import ./example { example_account }
import ./firm { Carried }
import ./helpers { account, at, mondays_log, period, toll_at }
import ./model { generated_week }
import ./receipts { Leeway, Receipt, Source }
import ./week { Span }

fn span(from: Int, until: Int) -> Span { Span { from, until } }

fn example() -> Account { example_account(account([]).first_day) }

test "an empty week is one gap, with no time to resume" {
  found = review(account([]))
  expect found.problems == [Problem.gap(span(0, week_minutes))]
  expect found.overruns.is_empty() and found.resume is none
}

test "the example has a problem of each kind, in the order of the week" {
  expect review(example()).problems == [
    Problem.gap(span(at(1, 12, 10), at(1, 13))),
    :clash(span(at(2, 10), at(2, 10, 30)), [:driving, :work]),
    :contradiction(example().receipts[5], :rest),
  ]
}

test "the example's short night leaves the daily clock running into Thursday" {
  daily = review(example()).clock(:daily)
  night = span(at(2, 20, 40), at(3, 6, 20))
  expect daily.short_rests == [ShortRest { span: night, length: 580, short_by: 20 }]
  expect daily.overruns == [
    Overrun { clock: :daily, span: span(at(3, 10, 40), at(3, 11, 30)), reset_at: at(3, 22, 30) },
  ]
}

test "overruns on either side of a short rest are listed apart, and wait for the same reset" {
  periods = [
    period(:driving, 0, 481),
    period(:rest, 481, 510),
    period(:driving, 510, 511),
    period(:rest, 511, 541),
    period(:driving, 541, 542),
    period(:rest, 542, week_minutes),
  ]

  breaks = review(account(periods)).clock(:breaks)
  expect breaks.resets == [541, 572]
  expect breaks.overruns == [
    Overrun { clock: :breaks, span: span(480, 481), reset_at: 541 },
    Overrun { clock: :breaks, span: span(510, 511), reset_at: 541 },
  ]
}

test "a rest that's complete at the week's last midnight is a reset" {
  periods = [period(:driving, 0, week_minutes - 30), period(:rest, week_minutes - 30, week_minutes)]
  expect review(account(periods)).overruns.map(overrun => overrun.reset_at)
    == [some(week_minutes), none, none]
}

test "a short rest includes the part before the week, and one still going on isn't short" {
  periods = [
    period(:rest, 0, 60),
    period(:driving, 60, at(6, 15)),
    period(:rest, at(6, 15), week_minutes),
  ]

  found = review(Account { ..account(periods), carried: Carried { daily: 100, rested: 500 } })
  expect found.clock(:daily).short_rests
    == [ShortRest { span: span(0, 60), length: 560, short_by: 40 }]
}

test "a rest that's still going on where the week so far ends isn't short" {
  night = period(:rest, at(0, 19), at(1, 4))
  expect review(mondays_log([night])).clock(:daily).short_rests.is_empty()
  woken = mondays_log([night, period(:work, at(1, 4), at(1, 5))])
  expect review(woken).clock(:daily).short_rests.map(rest => rest.short_by) == [60]
}

test "a week so far has no time to resume while a minute or any receipt is unsettled" {
  expect review(mondays_log()).resume == Resume { wait: 600, driving: 480 }
  unsettled = each(
    mondays_log([period(:rest, at(0, 19, 1), at(0, 20))]),
    mondays_log([period(:rest, at(0, 18, 59), at(0, 20))]),
    mondays_log(receipts: [toll_at(at(0, 3))]),
    mondays_log(receipts: [toll_at(at(6, 23, 59))]),
    account([period(:rest, 1, 60)]),
  )

  expect review(unsettled).resume is none
}

test "a whole week has its time to resume even while a receipt disagrees" {
  expect review(account([period(:rest, 0, week_minutes)], [toll_at(60)])).resume is not none
}

test "a week can be signed after every shift, and no overrun that was signed for changes" {
  week = generated_week(each(0..10))
  var log = DutyLog(Account { ..week, periods: [] }), signed = List<(DutyClock, Int, Int)>()
  for shift in reverse week.periods {
    expect log.revise(Account { ..week, periods: log.account.periods + [shift] })
    expect overruns_before(log.account, shift.span.from) == signed
    expect log.sign(Signature { name: "Ana Reyes", signed_at: Clock.now() })
    signed = overruns_before(log.account, shift.span.until)
  }

  expect log.is_signed_in_full()
    and log.parts.size == week.periods.size - 1
    and not signed.is_empty()
}

fn overruns_before(entered: Account, end: Int) -> List<(DutyClock, Int, Int)> {
  begun = review(entered).overruns.filter(it => it.span.from < end)
  begun.map(it => (it.clock, it.span.from, min(it.span.until, end)))
}

// Generated periods come in whole days, so that they often cover the week or meet.
type Day = Int where 0 <= it < 7

test "there's a problem to show just when the log can't be signed" (
  base: Status,
  days: [(Status, Day)?; 2],
  stamps: [(Source, Day, Bool, Bool?)?; 2],
  has_gap: Bool,
  days_left: Day,
  leeway: Leeway,
) {
  var entered = account([period(base, if has_gap { 1 } else { 0 }, at(7 - days_left, 0))])
  entered.limits.leeway = leeway
  for (status, day) in days.filter_map(it => it) {
    entered.periods.push(period(status, at(day, 0), at(day + 1, 0)))
  }

  for (source, day, is_explained, was_disagreeing) in stamps.filter_map(it => it) {
    explanation = if is_explained { "A wrong stamp" } else { "" }
    entered.receipts.push(Receipt { source, minute: at(day, 0), explanation, was_disagreeing })
  }

  expect find_problems(entered).is_empty() == entered.is_settled()
  expect entered.is_complete() == (entered.is_settled() and not timeline(entered.periods).has(none))
}
