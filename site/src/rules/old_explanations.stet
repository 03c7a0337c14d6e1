// An earlier release saved explanations with no timing, and those would settle any disagreement.
// So a log is given their timings as it's opened, and its next edit saves them.
import ./duty_log { Account, DutyLog, keeps_what_was_signed }
import ./periods { timeline }
import ./receipts { Receipt }

// The log with each old explanation as if it had been saved just now, so that it settles what it
// did and nothing that's entered later. One that's signed for is locked, and stays as it is.
pub fn with_timings(saved: DutyLog) -> DutyLog {
  claim result.account == Account { ..saved.account, receipts: result.account.receipts }
  claim result.account.is_settled() == saved.account.is_settled()
  claim keeps_what_was_signed(saved, result)
    and result.latest_signature() == saved.latest_signature()
  claim not result.account.receipts.any(receipt => needs_timing(receipt, saved))

  var log = copy saved
  if not saved.account.receipts.any(receipt => needs_timing(receipt, saved)) { return log }
  statuses = timeline(saved.account.periods)
  receipts = saved.account.receipts.map(receipt => {
    if not needs_timing(receipt, saved) { return copy receipt }
    receipt.with_timing(receipt.check(statuses, saved.account.limits.leeway))
  })

  // The last claim shows that this is never refused.
  _ = log.revise(Account { ..copy saved.account, receipts })
  log
}

fn needs_timing(receipt: Receipt, log: DutyLog) -> Bool {
  receipt.timing() == :unrecorded and receipt.minute >= log.signed_until()
}

// Whether a receipt that the page showed earlier is still there, unchanged. Signing is no edit, so
// an old explanation that's signed for is back to having no timing.
pub fn still_has(account: Account, shown: Receipt) -> Bool {
  account.receipts.has(shown) or account.receipts.has(shown.without_timing())
}
