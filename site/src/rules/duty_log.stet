// A driver's account of one week, and the signature that finishes it.
import json { Json }
import time { Date }
import ./firm { Carried, Limits, usual_limits }
import ./periods { Period, latest_end, says_only, timeline }
import ./receipts { Leeway, Receipt, is_borne_out }
import ./week { Status, week_days, week_minutes }

pub type FirstDay = Date where 2000 <= it.year <= 2999, "must be in this millennium"

// Who the log is about, and why it was needed.
pub data Details is Json {
  driver: Text = "",
  carrier: Text = "",
  truck: Text = "",
  fault: Text = "",
}

pub data Account is Json {
  first_day: FirstDay,
  details: Details = Details {},
  limits: Limits = usual_limits,
  carried: Carried = Carried {},
  periods: List<Period> = [],
  receipts: List<Receipt> = [],
  remarks: Text = "",
}

// All that finishing asks of an account. It says nothing of the clocks, so an overrun can't stop
// it.
spec fn is_whole(periods: [Period], receipts: [Receipt], leeway: Leeway) -> Bool {
  (every minute in 0..week_minutes {
    any status: Status { says_only(periods, minute, status) }
  })
    and every receipt in receipts {
      receipt.is_explained() or is_borne_out(receipt, timeline(periods), leeway)
    }
}

// The same for the week so far, which stops where the latest period ends. Later receipts count too.
spec fn is_whole_so_far(periods: [Period], receipts: [Receipt], leeway: Leeway) -> Bool {
  not periods.is_empty()
    and (every minute in 0..latest_end(periods) {
      any status: Status { says_only(periods, minute, status) }
    })
    and every receipt in receipts {
      receipt.is_explained() or is_borne_out(receipt, timeline(periods), leeway)
    }
}

pub fn Account.end(self) -> Int { latest_end(@periods) }

// Whether there's nothing to settle, as far as the account goes.
pub fn Account.is_settled(self) -> Bool {
  claim result == is_whole_so_far(@periods, @receipts, @limits.leeway)

  statuses = timeline(@periods)
  not @periods.is_empty()
    and statuses[..@end()].all(status => status is not none)
    and @receipts.all(it => it.is_explained() or it.check(statuses, @limits.leeway) == :agrees)
}

// Whether the week can be finished.
pub fn Account.is_ready(self) -> Bool {
  claim result == is_whole(@periods, @receipts, @limits.leeway)

  @end() == week_minutes and @is_settled()
}

pub fn Account.is_over(self, today: Date) -> Bool {
  today.day_number() - @first_day.day_number() >= week_days
}

// The sheet's warnings are kept with the signature, so that they last just as long as it does.
pub data Signature {
  name: Text,
  signed_at: Moment,
  // What the week before ended with, if that isn't what was carried in.
  missed_clocks: Carried? = none,
  // Whether the week wasn't over yet, by the signer's own date.
  is_early: Bool = false,
}

pub Signature is Json { omits_defaults = true }

// Other files can't write these fields, and saved text that breaks the claim isn't loaded.
pub type DutyLog {
  pub readonly account: Account,
  pub readonly signature: Signature? = none,
  pub readonly times_reopened: u32 = 0,
}
  claim @signature is none or @account.is_ready()
  claim every method { is_above_board(old self, self) }

// What was signed stays as it is, unless the log says that it was reopened once more. The count
// changes in no other way, and stops at the most that it can hold.
pub spec fn is_above_board(before: DutyLog, after: DutyLog) -> Bool {
  if before.signature is none { return after.times_reopened == before.times_reopened }
  identical(after, before)
    or (after.signature is none
      and after.times_reopened == min(before.times_reopened + 1, u32.max_value()))
}

pub DutyLog is Json

pub fn DutyLog.new(take account: Account) -> DutyLog {
  claim identical(result.account, old account)
  claim result.signature is none and result.times_reopened == 0

  DutyLog { account }
}

pub fn DutyLog.is_signed(self) -> Bool { @signature is not none }

// Returns false, and changes nothing, if the log is signed.
pub fn DutyLog.revise(edit self, take account: Account) -> Bool {
  claim result == (old @signature is none)
  claim identical(
    self,
    if result { DutyLog { ..old self, account: old account } } else { old self },
  )

  if @is_signed() { return false }
  @account = account
  true
}

// Returns false, and changes nothing, if the log isn't ready or is already signed.
pub fn DutyLog.sign(edit self, signature: Signature) -> Bool {
  claim result
    == (old @signature is none
      and is_whole(@account.periods, @account.receipts, @account.limits.leeway))
  claim identical(self, if result { DutyLog { ..old self, signature } } else { old self })

  if @is_signed() or not @account.is_ready() { return false }
  @signature = signature
  true
}

// Withdraws the signature, so that the log can be corrected. The log shows that this was done.
pub fn DutyLog.reopen(edit self) {
  claim @signature is none and identical(@account, old @account)
  claim @times_reopened
    == min(old @times_reopened + if old @signature is none { 0 } else { 1 }, u32.max_value())

  if not @is_signed() { return }
  @signature = none
  @times_reopened = @times_reopened.checked_add(1) else @times_reopened
}

// A signed log has no minute that's unaccounted for, and none that's accounted for in two ways.
pub proof fn signed_minutes_have_one_status(log: DutyLog, minute: Int) {
  require log.signature is not none and 0 <= minute < week_minutes

  spec periods = log.account.periods
  claim any period in periods { period.span.has(minute) }
  claim every a in periods {
    every b in periods {
      if a.span.has(minute) and b.span.has(minute) { a.status == b.status }
    }
  }
}

// No limit, however strict, and no time carried in, however much, makes a log harder to sign.
pub proof fn overruns_never_block_signing(account: Account, limits: Limits, carried: Carried) {
  require limits.leeway == account.limits.leeway
  claim Account { ..account, limits, carried }.is_ready() == account.is_ready()
}
