// A driver's account of one week, and its signatures.
import format { Flat }
import json { Json }
import time { Date }
import ./firm { Carried, Limits, usual_limits }
import ./periods { Period, ignores_later_periods, latest_end, says_only, timeline }
import ./receipts { Leeway, Receipt, is_borne_out }
import ./warnings { ClockWarnings }
import ./week { Status, week_minutes }

pub type FirstDay = Date where 2000 <= it.year <= 2999, "must be in this millennium"

// Who the log is about, and why it was needed.
pub data Details is Json {
  driver: Text = "",
  carrier: Text = "",
  truck: Text = "",
  fault: Text = "",
}

pub data Account is Json {
  first_day: FirstDay,
  details: Details = Details {},
  limits: Limits = usual_limits,
  carried: Carried = Carried {},
  periods: List<Period> = [],
  receipts: List<Receipt> = [],
  remarks: Text = "",
}

// Any explanation will do beyond the log's end. Within it, one that was saved while the receipt
// didn't disagree won't.
spec fn is_accounted_for(receipt: Receipt, periods: [Period], leeway: Leeway) -> Bool {
  is_borne_out(receipt, timeline(periods), leeway)
    or (receipt.is_explained()
      and (receipt.minute >= latest_end(periods) or receipt.timing() != :before_disagreeing))
}

// All that finishing asks of an account. It says nothing of the clocks, so an overrun can't stop
// it.
spec fn is_whole(periods: [Period], receipts: [Receipt], leeway: Leeway) -> Bool {
  (every minute in 0..week_minutes {
    any status: Status { says_only(periods, minute, status) }
  }) and every receipt in receipts { is_accounted_for(receipt, periods, leeway) }
}

// The same for the week so far, which stops where the latest period ends. Later receipts count too.
spec fn is_whole_so_far(periods: [Period], receipts: [Receipt], leeway: Leeway) -> Bool {
  not periods.is_empty()
    and (every minute in 0..latest_end(periods) {
      any status: Status { says_only(periods, minute, status) }
    })
    and every receipt in receipts { is_accounted_for(receipt, periods, leeway) }
}

pub fn Account.end(self) -> Int { latest_end(@periods) }

// Whether there's nothing to settle, as far as the account goes.
pub fn Account.is_settled(self) -> Bool {
  claim result == is_whole_so_far(@periods, @receipts, @limits.leeway)

  statuses = timeline(@periods)
  not @periods.is_empty()
    and statuses[..@end()].all(status => status is not none)
    and @receipts.all(it => it.is_settled(it.check(statuses, @limits.leeway)))
}

// Whether the account is settled, and reaches the end of the week.
pub fn Account.is_complete(self) -> Bool {
  claim result == is_whole(@periods, @receipts, @limits.leeway)

  @end() == week_minutes and @is_settled()
}

// The account without the periods that start at `end` or later, or the receipts from then on.
fn Account.before(self, end: Int) -> Account {
  Account {
    ..copy self,
    periods: @periods.filter(period => period.span.from < end),
    receipts: @receipts.filter(receipt => receipt.minute < end),
  }
}

// The sheet's warnings are kept with the signature, so that they last just as long as it does.
pub data Signature {
  name: Text,
  signed_at: Moment,
  // Its fields are saved as the signature's own.
  clock_warnings: Flat<ClockWarnings> = Flat(ClockWarnings {}),
  // Whether the time that's signed for wasn't over yet, by the signer's own clock.
  is_early: Bool = false,
}

pub Signature is Json { omits_defaults = true }

// A signature on the week so far, which then ended at `until` and had these remarks.
pub data SignedPart is Json { signature: Signature, until: Int, remarks: Text }
  where 0 < until < week_minutes

// Whether the account has a part that ends just where this does, and is settled by itself.
fn SignedPart.fits(self, account: Account) -> Bool {
  signed = account.before(@until)
  signed.end() == @until and signed.is_settled() and account.remarks.starts_with(@remarks)
}

// Whether a change leaves alone all that this signature locks.
spec fn respects(part: SignedPart, before: Account, after: Account) -> Bool {
  after.first_day == before.first_day
    and after.details == before.details
    and after.limits == before.limits
    and after.carried == before.carried
    and after.remarks.starts_with(part.remarks)
    and after.periods.filter(period => period.span.from < part.until)
      == before.periods.filter(period => period.span.from < part.until)
    and after.receipts.filter(receipt => receipt.minute < part.until)
      == before.receipts.filter(receipt => receipt.minute < part.until)
}

// Other files can't write these fields, and saved text that breaks the claims isn't loaded.
pub type DutyLog {
  pub readonly account: Account,
  // The signatures on the week so far, oldest first.
  pub readonly parts: List<SignedPart> = [],
  // The signature that finishes the week.
  pub readonly signature: Signature? = none,
  pub readonly times_reopened: u32 = 0,
}
  claim @signature is none or @account.is_complete()
  claim if @parts.last() is some(part) { part.fits(@account) }
  claim every i in 1..@parts.size { @parts[i - 1].until < @parts[i].until }
  claim every method { is_above_board(old self, self) }

// What was signed stays as it is, unless the log says that it was reopened once more. The count
// changes in no other way, and stops at the most that it can hold.
pub spec fn is_above_board(before: DutyLog, after: DutyLog) -> Bool {
  keeps_what_was_signed(before, after)
    or (before.has_signature()
      and not after.has_signature()
      and after.times_reopened == min(before.times_reopened + 1, u32.max_value()))
}

pub spec fn keeps_what_was_signed(before: DutyLog, after: DutyLog) -> Bool {
  if before.signature is not none { return identical(after, before) }
  after.times_reopened == before.times_reopened
    and after.parts.starts_with(before.parts)
    and after.signed_until() >= before.signed_until()
    and if before.parts.last() is some(part) { respects(part, before.account, after.account) }
}

pub DutyLog is Json

pub fn DutyLog.new(take account: Account) -> DutyLog {
  claim identical(result.account, old account)
  claim result.signature is none and result.parts.is_empty() and result.times_reopened == 0

  DutyLog { account }
}

// How far a log has been signed. One that's signed in part has its latest signature here.
pub type Stage = draft | signed_in_part(latest: SignedPart) | signed_in_full

pub fn DutyLog.stage(self) -> Stage {
  claim (result == :draft) == not @has_signature()
  claim (result == :signed_in_full) == (@signed_until() == week_minutes)
  claim if result is :signed_in_part(latest) { latest.until == @signed_until() }

  if @is_signed_in_full() { return :signed_in_full }
  :signed_in_part(@parts.last() else return :draft)
}

pub fn DutyLog.is_signed_in_full(self) -> Bool { @signature is not none }

pub fn DutyLog.has_signature(self) -> Bool {
  claim result == (@signature is not none or not @parts.is_empty())

  @signed_until() > 0
}

pub fn DutyLog.latest_signature(self) -> Signature? {
  if @is_signed_in_full() { @signature } else { @parts.last()?.signature }
}

// The warnings about clocks on the signed sheet, or none for a draft.
pub fn DutyLog.signed_warnings(self) -> ClockWarnings? { @latest_signature()?.clock_warnings.value }

// The minutes before this one are signed for.
pub fn DutyLog.signed_until(self) -> Int {
  if @is_signed_in_full() { week_minutes } else { @parts.last()?.until else 0 }
}

// Whether the signatures let this account take the place of the log's own.
pub fn DutyLog.allows(self, revised: Account) -> Bool {
  claim result
    == (@signature is none and if @parts.last() is some(part) { respects(part, @account, revised) })

  if @is_signed_in_full() { return false }
  part = @parts.last() else return true
  revised.remarks.starts_with(part.remarks)
    and revised.before(part.until)
      == Account { ..@account.before(part.until), remarks: revised.remarks }
}

// Returns false, and changes nothing, if any of what would change is signed.
pub fn DutyLog.revise(edit self, take account: Account) -> Bool {
  claim result == (old self).allows(old account)
  claim identical(
    self,
    if result { DutyLog { ..old self, account: old account } } else { old self },
  )

  if not @allows(account) { return false }
  @account = account
  true
}

// Whether the log is settled, and reaches further than its signatures do.
pub fn DutyLog.can_sign(self) -> Bool {
  claim result
    == (@signature is none
      and is_whole_so_far(@account.periods, @account.receipts, @account.limits.leeway)
      and if @parts.last() is some(part) { latest_end(@account.periods) > part.until })
  claim if @signature is none and @account.is_complete() { result }

  @account.end() > @signed_until() and @account.is_settled()
}

// Signs as far as the log reaches. Returns false, and changes nothing, if it can't be signed.
pub fn DutyLog.sign(edit self, signature: Signature) -> Bool {
  claim result == (old self).can_sign()
  claim identical(@account, old @account) and @times_reopened == old @times_reopened
  claim if not result {
    identical(self, old self)
  } else if @account.is_complete() {
    identical(self, DutyLog { ..old self, signature })
  } else {
    @signature is none
      and @parts
        == old @parts + [SignedPart { signature, until: @account.end(), remarks: @account.remarks }]
  }

  claim if result { @signed_until() == @account.end() }

  if not @can_sign() { return false }
  until = @account.end()
  if until == week_minutes {
    @signature = signature
  } else {
    @parts.push(SignedPart { signature, until, remarks: @account.remarks })
  }

  true
}

// Withdraws every signature, so that the log can be corrected. The log shows that this was done.
pub fn DutyLog.reopen(edit self) {
  claim not @has_signature() and identical(@account, old @account)
  claim @times_reopened
    == min(old @times_reopened + if (old self).has_signature() { 1 } else { 0 }, u32.max_value())

  if not @has_signature() { return }
  @parts.clear()
  @signature = none
  @times_reopened = @times_reopened.checked_add(1) else @times_reopened
}

// No minute that's signed for is unaccounted for, or accounted for in two ways.
pub proof fn signed_minutes_have_one_status(log: DutyLog, minute: Int) {
  require 0 <= minute < log.signed_until()

  spec periods = log.account.periods
  claim any period in periods { period.span.has(minute) }
  claim every a in periods {
    every b in periods {
      if a.span.has(minute) and b.span.has(minute) { a.status == b.status }
    }
  }
}

// Unless the log is reopened, a minute that's signed for stays so, and keeps its status.
pub proof fn signed_statuses_stay(before: DutyLog, after: DutyLog) {
  require is_above_board(before, after) and after.has_signature()
  claim after.signed_until() >= before.signed_until()
  claim every minute in 0..before.signed_until() {
    timeline(after.account.periods)[minute] == timeline(before.account.periods)[minute]
  }

  if before.signature is none and before.parts.last() is some(part) {
    ignores_later_periods(before.account.periods, part.until)
    ignores_later_periods(after.account.periods, part.until)
  }
}

// A receipt that's signed for has its disagreement explained, or agrees with the log whatever has
// been entered since.
pub proof fn signed_receipts_are_settled(log: DutyLog, receipt: Receipt) {
  require log.account.receipts.has(receipt) and receipt.minute < log.signed_until()
  claim receipt.explains_disagreement()
    or is_borne_out(receipt, timeline(log.account.periods), log.account.limits.leeway)

  if log.signature is none and log.parts.last() is some(part) {
    prove log.account.before(part.until).receipts.has(receipt)
    ignores_later_periods(log.account.periods, part.until)
  }
}

// No limit, however strict, and no time carried in, however much, makes a log harder to sign.
pub proof fn overruns_never_block_signing(account: Account, limits: Limits, carried: Carried) {
  require limits.leeway == account.limits.leeway
  claim Account { ..account, limits, carried }.is_complete() == account.is_complete()
  claim Account { ..account, limits, carried }.is_settled() == account.is_settled()
}
