// The saved text that couldn't be read. The shelf has it, and so does a second key, since whatever
// damages the shelf next may take its copy too.
import storage
import ./logbook
import ./rules/salvage { Damage, joined, read_damage }

live copies = storage.slot(
  "damaged-duty-logs",
  List<Damage>(),
  from_text: text => read_damage(text),
  shows_notice: false,
)

pub live all = joined(@copies.value, logbook.damaged)

// If there was no room, this tries again once a save has succeeded.
task keep_copies {
  restart on logbook.damaged, logbook.has_save_failed

  found = copy logbook.damaged
  if not found.is_empty() { change_copies(kept => kept = joined(kept, found)) }
}

// The shelf's go first, or another tab could copy them again.
pub fn discard(seen: List<Damage>) {
  logbook.discard(seen)
  change_copies(kept => kept.retain(it => not seen.has(it)))
}

// This is the only way to the copies, as app.stet claims.
fn change_copies(make_change: pure fn(edit List<Damage>)) { @copies.change(make_change) }
