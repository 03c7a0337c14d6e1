// All the logs that this browser keeps, and which of them is open.
import json { Json }
import ./duty_log { Account, DutyLog, Signature }

pub data Filed is Json { key id: Int, log: DutyLog, is_example: Bool = false }

// The open log is kept apart from the rest, so that there always is one.
pub data Shelf is Json { open: Filed, others: List<Filed> = [], last_id: Int = 0 }

// Changes the open log's account, and returns what it was. That's none if nothing changed, as when
// the log is signed, or another tab has opened a different one than the caller was looking at.
pub fn Shelf.revise(edit self, id: Int, make_change: pure fn(edit Account)) -> Account? {
  if @open.id != id { return none }
  before = copy @open.log.account
  var after = copy before
  make_change(edit after)
  if after != before and @open.log.revise(after) { before } else { none }
}

// Signs the open log, provided that it's still the account that the driver read.
pub fn Shelf.sign(edit self, seen: Account, signature: Signature) -> Bool {
  claim if result { @open.log.account == seen and @open.log.signature == signature }

  @open.log.account == seen and @open.log.sign(signature)
}
