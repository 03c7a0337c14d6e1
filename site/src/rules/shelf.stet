// All the logs that this browser keeps, and which of them is open.
import format { Flat }
import json { Json }
import time { Date, TimeOfDay }
import ./duty_log { Account, DutyLog, Signature, is_above_board, keeps_what_was_signed }
import ./neighbors { are_clocks_in_doubt, has_complete_week_before }
import ./salvage { Damage, Salvage, joined }
import ./warnings { ClockWarnings, is_early, warnings_to_sign }

pub data Filed is Json { key id: Int, log: DutyLog, is_example: Bool = false }

// The open log is kept apart from the rest, so that there always is one. Other files can't write
// these fields, so they can't go round a signed log's lock by putting another in its place.
pub type Shelf {
  pub readonly open: Filed,
  others: List<Filed> = [],
  last_id: Int = 0,
  // This is here so that no save can replace damaged text without also keeping it.
  pub readonly damaged: List<Damage> = [],
}
  claim every method except [delete, apply] { keeps_every_log(old self, self) }
  claim every method except [delete, apply] {
    @others.has(old @open) or keeps_warnings(old self, @open.log)
  }
  claim every method except [discard, apply] {
    every damage in old @damaged { @damaged.has(damage) }
  }

pub Shelf is Json

// No log is lost, only the open one changes, and what's signed changes only by a counted reopening.
spec fn keeps_every_log(before: Shelf, after: Shelf) -> Bool {
  (every filed in before.others { after.open == filed or after.others.has(filed) })
    and (after.others.has(before.open)
      or (after.open.id == before.open.id and is_above_board(before.open.log, after.open.log)))
}

// A warning about clocks leaves the open log's signed sheet only by reopening, or when a complete
// week before answers it.
spec fn keeps_warnings(before: Shelf, after: DutyLog) -> Bool {
  earlier = before.open.log.latest_signature()?.clock_warnings.value else return true
  later = after.latest_signature()?.clock_warnings.value else return true
  has_complete_week_before(before.open.log.account, before.others)
    or ((earlier.missed_clocks is none or later.missed_clocks == earlier.missed_clocks)
      and (not earlier.follows_unfinished_week or later.follows_unfinished_week))
}

pub fn Shelf.new(take first: DutyLog, is_example: Bool = false) -> Shelf {
  Shelf { open: Filed { id: 0, log: first, is_example } }
}

// If the open log was lost, the latest week opens, though the driver's own come before the example.
pub fn Shelf.salvaged(found: Salvage, example: DutyLog) -> Shelf {
  claim every filed in found.others { holds(result, filed) }
  claim if found.open is some(open) { result.open == open }
  claim result.damaged == found.damaged

  var others = copy found.others
  Salvage { last_id, damaged, .. } = found
  if found.open is some(open) { return Shelf { open, others, last_id, damaged } }
  others.sort_by(filed => (not filed.is_example, filed.log.account.first_day.day_number()))
  open = others.pop() else Filed { id: last_id + 1, log: example, is_example: true }
  Shelf { open, others, last_id: max(last_id, open.id), damaged }
}

// Two logs with one id would hide each other, and so would a new one if `last_id` is too low.
pub fn Shelf.has_sound_ids(self) -> Bool {
  ids = @others.map(filed => filed.id) + [@open.id]
  Set.of(ids).size == ids.size and ids.all(id => id <= @last_id)
}

// Replaces the open log's account, provided that its signatures allow that and it's still as the
// driver saw it. Another tab may have changed it, or opened a different one.
pub fn Shelf.revise(edit self, seen: Filed, revised: Account) -> Bool {
  claim result == (old @open == seen and seen.log.allows(revised))
  claim if result {
    @open.log.account == revised
      and @open.log.signature is none
      and @open.log.parts == seen.log.parts
  } else {
    identical(self, old self)
  }

  @open == seen and @open.log.revise(revised)
}

// Signs the open log, provided that it's still the account that the driver read. Its warnings
// are worked out here, since another tab may have changed the week before.
pub fn Shelf.sign(
  edit self,
  seen: Account,
  name: Str,
  signed_at: Moment,
  today: Date,
  time_of_day: TimeOfDay,
) -> Bool {
  claim result == (old @open.log.account == seen and (old @open.log).can_sign())
  claim if result {
    @open.log.account == seen
      and @open.log.signed_until() == seen.end()
      and @open.log.latest_signature() is some(signed)
      and signed.name == name
      and signed.signed_at == signed_at
      and signed.is_early == is_early(seen, today, time_of_day)
      and signed.clock_warnings.value == warnings_to_sign(old @open.log, old @all())
  } else {
    identical(self, old self)
  }

  // Whatever state the week before is in, clocks that it leaves in doubt aren't signed in silence.
  claim if result and are_clocks_in_doubt(seen, old @all()) {
    @open.log.latest_signature() is some(signed) and signed.clock_warnings.value != ClockWarnings {}
  }

  if @open.log.account != seen { return false }
  signature = Signature {
    name,
    signed_at,
    clock_warnings: Flat(warnings_to_sign(@open.log, @all())),
    is_early: is_early(seen, today, time_of_day),
  }

  @open.log.sign(signature)
}

// Reopens the open log, if it has this id.
pub fn Shelf.reopen(edit self, id: Int) {
  claim if old @open.id == id { not @open.log.has_signature() } else { identical(self, old self) }
  claim @open.log.account == old @open.log.account

  if @open.id == id { @open.log.reopen() }
}

// The logs with the latest week first.
pub fn Shelf.all(self) -> List<Filed> {
  claim is_permutation(result, @others + [@open])

  var all = copy @others
  all.push(copy @open)
  all.sort_by(filed => (-filed.log.account.first_day.day_number(), filed.id))
  all
}

// Adds a log and opens it. The one that was open stays on the shelf.
pub fn Shelf.add(edit self, take log: DutyLog) {
  claim @open.log == old log and @others == old @others + [old @open]

  @last_id += 1
  @others.push(replace(edit @open, Filed { id: @last_id, log }))
}

pub fn Shelf.switch_to(edit self, id: Int) {
  claim is_permutation(@others + [@open], old @others + [old @open])
  claim if (old @others).any(filed => filed.id == id) { @open.id == id }

  position = @others.find_where(filed => filed.id == id) else return
  wanted = @others.remove(position)
  @others.push(replace(edit @open, wanted))
}

// Deletes the open log, if it has this id, and opens the one before it or else `blank`.
pub fn Shelf.delete(edit self, id: Int, take blank: DutyLog) {
  claim every filed in old @others { filed == @open or @others.has(filed) }
  claim if old @open.id != id { identical(self, old self) }

  if @open.id != id { return }
  @last_id += 1
  @open = @others.pop() else Filed { id: @last_id, log: blank }
}

// Takes in what was found in another saved text, apart from any log that's here already.
pub fn Shelf.recover(edit self, found: Salvage) {
  claim @open == old @open

  var logs = copy found.others
  if found.open is some(open) { logs.push(open) }
  logs.retain(filed => filed.log != @open.log and not @others.any(it => it.log == filed.log))
  for i, edit filed in logs { filed.id = @last_id + 1 + i }
  @last_id += logs.size
  @others.append(logs)
  @damaged = joined(@damaged, found.damaged)
}

// Damage that has come since the driver was asked stays.
pub fn Shelf.discard(edit self, seen: [Damage]) {
  claim @damaged == (old @damaged).filter(damage => not seen.has(damage))

  @damaged.retain(damage => not seen.has(damage))
}

// All that the page can do to the saved shelf. It's data, since a closure could do anything.
pub type Change =
  | revise(seen: Filed, revised: Account)
  | sign(seen: Account, name: Text, signed_at: Moment, today: Date, time_of_day: TimeOfDay)
  | reopen(id: Int)
  | add(DutyLog)
  | switch_to(id: Int)
  | delete(id: Int, blank: DutyLog)
  | recover(Salvage)
  | discard(seen: List<Damage>)

// Returns false if an edit or a signature is refused.
pub fn Shelf.apply(edit self, change: Change) -> Bool {
  claim every filed in old @others { holds(self, filed) }
  claim every damage in old @damaged {
    @damaged.has(damage) or (change is :discard(seen) and seen.has(damage))
  }

  // The open log goes only if it was to be deleted, and only reopening changes what's signed in it.
  claim holds(self, old @open) or match change {
    :revise(_, _) | :sign(_, _, _, _, _) => @open.id == old @open.id
      and old @open.log.signature is none
      and keeps_what_was_signed(old @open.log, @open.log)
      and keeps_warnings(old self, @open.log)
    :reopen(id) => @open.id == id
      and @open.log.account == old @open.log.account
      and not @open.log.has_signature()
    :delete(id, _) => old @open.id == id
    :add(_) | :switch_to(_) | :recover(_) | :discard(_) => false
  }

  // The rules in app.stet rely on these, to tell which changes need a yes.
  claim before Shelf.reopen(_, _) { change is :reopen(_) }
  claim before Shelf.delete(_, _, _) { change is :delete(_, _) }
  claim before Shelf.discard(_, _) { change is :discard(_) }

  // Nothing is refused here that the method itself would take.
  claim result == match change {
    :revise(seen, revised) => old @open == seen and seen.log.allows(revised)
    :sign(seen, _, _, _, _) => old @open.log.account == seen and (old @open.log).can_sign()
    else => true
  }

  match change {
    :revise(seen, revised) => return @revise(seen, revised)
    :sign(seen, name, signed_at, today, time_of_day) =>
      return @sign(seen, name, signed_at, today, time_of_day)
    :reopen(id) => @reopen(id)
    :add(log) => @add(log)
    :switch_to(id) => @switch_to(id)
    :delete(id, blank) => @delete(id, blank)
    :recover(found) => @recover(found)
    :discard(seen) => @discard(seen)
  }

  true
}

spec fn holds(shelf: Shelf, filed: Filed) -> Bool { shelf.open == filed or shelf.others.has(filed) }
