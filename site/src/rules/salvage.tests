import ./duty_log { Account }
import ./helpers { restful_week, signed_week }

// One log's remarks look like the text around a log.
fn three_logs() -> Shelf {
  remarks = `"is_example":true},{"id":7,"log":{ é \`
  var shelf = Shelf(DutyLog(restful_week("2027-02-22")), is_example: true)
  shelf.add(signed_week("2027-02-01"))
  shelf.add(DutyLog(Account { ..restful_week("2027-02-08"), remarks }))
  shelf
}

fn read(text: Str) -> Shelf { read_shelf(text, DutyLog(restful_week("2000-01-03"))) }

fn expect_survivors(damaged: Str) {
  (sound, shelf) = (three_logs(), read(damaged))
  for filed in sound.all() {
    if damaged.contains(json.encode(filed)) {
      expect shelf.all().any(it => it.log == filed.log and it.is_example == filed.is_example)
    }
  }

  if damaged.contains(`{"open":` + json.encode(sound.open)) { expect shelf.open == sound.open }
  expect shelf.all().size == 3 or not shelf.damaged.is_empty()
  expect shelf.has_sound_ids() and read(json.encode(shelf)) == shelf
}

test "wherever the text is cut off, each log before that opens, and the text is kept" {
  set_time_limit(120s)
  text = json.encode(three_logs())
  for size in 0..text.size {
    cut_off = text.first_bytes(size)
    expect_survivors(cut_off)
    expect read(cut_off).damaged.any(damage => damage.text == cut_off)
  }
}

test "whichever character is lost or changed, each log that it isn't in opens as it was" {
  set_time_limit(240s)
  (text, stray) = (json.encode(three_logs()), each("", "1", "x", "\"", "}"))
  for at in 0..text.size {
    (before, after) = (text.first_bytes(at), text.first_bytes(at + 1))
    expect_survivors(before + stray + text[after.size..])
  }
}

test "damage beside the logs loses none, and gives each an id of its own" {
  (sound, damaged) = each(
    (`"last_id":2`, `"last_id":"two"`),
    (`"last_id":2`, `"last_id":0`),
    (`{"id":1,`, `{"id":2,`),
    (`{"id":1,`, `{"id":null,`),
    (`"is_example":false`, `"is_example":7`),
  )

  shelf = read(json.encode(three_logs()).replace(sound, damaged))
  expect shelf.all().map(filed => copy filed.log) == three_logs().all().map(filed => copy filed.log)
  expect shelf.open == three_logs().open and shelf.has_sound_ids() and shelf.damaged.is_empty()
}

test "an entry that's no log at all counts as one that couldn't be read" {
  shelf = read(json.encode(three_logs()).replace(`"others":[`, `"others":[null,null,"x",`))
  expect shelf.all() == three_logs().all()
  expect shelf.damaged.count(damage => damage.loss == :one_log) == 3 and shelf.damaged.size == 3
}

test "the driver's own week opens before a later example, which opens before a new one" {
  text = json.encode(three_logs()).replace("2027-02-08", "")
  expect read(text).open.id == 1
  expect read(text.replace("2027-02-01", "")).all() == three_logs().all()[..1]
}

test "recovering a text adds each of its logs that isn't on the shelf, and only once" {
  var shelf = Shelf(signed_week("2027-02-01"))
  for _ in 0..2 { shelf.recover(salvage(json.encode(three_logs()))) }
  expect shelf.all().map(filed => copy filed.log) == three_logs().all().map(filed => copy filed.log)
  expect shelf.has_sound_ids()
}
