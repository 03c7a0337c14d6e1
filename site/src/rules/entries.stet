// Adding, editing and removing a log's periods and receipts.
import ./duty_log { Account }
import ./periods { timeline }
import ./receipts { Receipt, is_borne_out }

// Saves an entry in place of the one that was being edited, if any. An entry that's already there
// isn't added again.
pub fn save_entry<T: Equal + Copy + Owned>(edit entries: List<T>, edited: T?, entry: T) {
  // Editing never adds an entry, and nor does it touch any but its own.
  claim if edited is not none { entries.size <= old entries.size }
  claim every other in old entries { edited == other or entries.has(other) }

  // If its own has been changed or removed meanwhile, that stands.
  claim if edited is some(before) and not (old entries).has(before) {
    entries == old entries
  } else {
    entries.has(entry) and (edited == entry or not entries.any(other => edited == other))
  }

  if edited is some(before) {
    if before == entry or not entries.has(before) { return }
    remove_entry(edit entries, before)
  }

  if not entries.has(entry) { entries.push(entry) }
}

// Saves a receipt as it was typed, and records whether it then disagreed with the log.
pub fn save_receipt(edit account: Account, edited: Receipt?, typed: Receipt) {
  claim account == Account { ..old account, receipts: account.receipts }
  claim if edited is some(before) {
    account.receipts.size <= old account.receipts.size
      and ((old account.receipts).has(before) or account.receipts == old account.receipts)
  }

  claim every other in old account.receipts {
    edited == other
      or account.receipts.has(other)
      or other.without_timing() == typed.without_timing()
  }

  // No explanation that's saved here settles a disagreement that hasn't come yet.
  spec logged = timeline((old account).periods)
  claim every receipt in account.receipts {
    if receipt.explains_disagreement() and not (old account.receipts).has(receipt) {
      logged[receipt.minute] is not none
        and not is_borne_out(receipt, logged, account.limits.leeway)
    }
  }

  // One that has come is settled by it, even if its words are the same as before.
  claim if edited is none or (edited is some(before) and (old account.receipts).has(before)) {
    any saved in account.receipts {
      saved.without_timing() == typed.without_timing()
        and if typed.is_explained() { saved.is_settled(saved.check(logged, account.limits.leeway)) }
    }
  }

  if edited is some(before) and not account.receipts.has(before) { return }
  saved = typed.with_timing(typed.check(timeline(account.periods), account.limits.leeway))
  save_entry(edit account.receipts, edited, saved)

  // One that reads the same, and differs only in when it was explained, would be a twin.
  as_typed = typed.without_timing()
  account.receipts.retain(it => it == saved or it.without_timing() != as_typed)
}

pub fn remove_entry<T: Equal + Copy + Owned>(edit entries: List<T>, entry: T) {
  entries.retain(other => other != entry)
}
