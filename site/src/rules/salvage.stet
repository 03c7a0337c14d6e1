// Reads the saved shelf a log at a time, so that damage costs only the logs that it touched.
import json { Json }
import ./duty_log { DutyLog }
import ./shelf { Filed, Shelf }

// If the text around the logs is broken, there's no telling how many it held.
pub type Loss = one_log | some_logs | all_logs

Loss is Json

// Saved text that couldn't be read.
pub data Damage is Json { loss: Loss, text: Text }

// What was found in the saved text. `open` is none if the open log couldn't be read.
pub data Salvage {
  open: Filed? = none,
  others: List<Filed> = [],
  last_id: Int = 0,
  damaged: List<Damage> = [],
}

// `example` opens if no log can be read.
pub fn read_shelf(text: Str, example: DutyLog) -> Shelf {
  read_whole(text) else Shelf.salvaged(salvage(text), example)
}

// This is strict, or damage to the name "others" would read as a shelf with one log.
fn read_whole(text: Str) -> Shelf? {
  whole = json.decode_strict<Shelf>(text) catch _ { return none }
  if whole.has_sound_ids() { whole } else { none }
}

pub fn salvage(text: Str) -> Salvage {
  var found = salvage_json(text) else salvage_broken(text)
  found.mend_ids()
  found
}

// Returns none unless the text is still JSON in a shelf's shape.
fn salvage_json(text: Str) -> Salvage? {
  doc = json.parse(text) catch _ { return none }
  var found = Salvage { last_id: doc.at("last_id").as_int() else 0 }
  if doc.root().get("damaged") is some(earlier) { found.damaged = read_damage(earlier.json()) }
  found.take_entry((try doc.root().get("open")).json(), is_open: true)
  for entry in try doc.at("others").as_list() { found.take_entry(entry.json(), is_open: false) }
  found
}

// An entry is written with its id first and "is_example" last. Nothing that a driver types can look
// like either, since its quotes are escaped.
const entry_start = `{"id":`
const entry_end = `"is_example":`

fn salvage_broken(text: Str) -> Salvage {
  parts = text.split_text(entry_start)
  var found = Salvage {}
  for i, part in parts[1..] {
    entry = match part.cut_text(entry_end) {
      (before, some(after)) => before + entry_end + after.cut('}').0 + "}"
      (_, none) => part
    }

    found.take_entry(entry_start + entry, is_open: i == 0 and not parts[0].contains(`"others"`))
  }

  if found.open is none and found.others.is_empty() {
    return Salvage { damaged: [Damage { loss: :all_logs, text }] }
  }

  found.damaged.push(Damage { loss: :some_logs, text })
  found
}

fn Salvage.take_entry(edit self, entry: Str, is_open: Bool) {
  match read_entry(entry) {
    none => @damaged.push(Damage { loss: :one_log, text: entry })
    some(filed) if is_open => @open = filed
    some(filed) => @others.push(filed)
  }
}

// A log opens even if what's noted beside it is damaged.
fn read_entry(entry: Str) -> Filed? {
  doc = json.parse(entry) catch _ { return none }
  Filed {
    id: doc.at("id").as_int() else 0,
    log: try json.try_decode<DutyLog>(doc.at("log").json()),
    is_example: doc.at("is_example").as_bool() == true,
  }
}

// A log keeps its id if it can, since a form or a question that's open knows it by that.
fn Salvage.mend_ids(edit self) {
  var taken = Set<Int>()
  if @open is some(open) {
    taken.add(open.id)
    @last_id = max(@last_id, open.id)
  }

  for filed in @others { @last_id = max(@last_id, filed.id) }
  for edit filed in @others {
    if taken.has(filed.id) {
      @last_id += 1
      filed.id = @last_id
    }

    taken.add(filed.id)
  }
}

// A list of damage can be damaged too, and is then kept whole.
pub fn read_damage(text: Str) -> List<Damage> {
  json.try_decode<List<Damage>>(text) else [Damage { loss: :some_logs, text }]
}

// The earlier damage, and then any that's new.
pub fn joined(earlier: [Damage], later: [Damage]) -> List<Damage> {
  claim every damage in earlier { result.has(damage) }
  claim every damage in later { result.has(damage) }

  earlier + later.filter(damage => not earlier.has(damage))
}
