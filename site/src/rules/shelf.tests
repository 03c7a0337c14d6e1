import ./helpers { account, period }
import ./week { week_minutes }

// A signed week and a draft, as the page's first release saved them.
const saved = `{"open":{"id":1,"log":{"account":{"first_day":"2027-02-22","details":{"driver":"Ana Reyes","carrier":"","truck":"","fault":""},"limits":{"breaks":{"limit":480,"reset":30},"daily":{"limit":660,"reset":600},"weekly":{"limit":3600,"reset":2040},"leeway":5},"carried":{"breaks":0,"daily":0,"weekly":90,"rested":0},"periods":[{"status":"driving","span":{"from":0,"until":10080},"note":""}],"receipts":[{"source":"dock","minute":5,"place":"","explanation":"Wrong"}],"remarks":""},"signature":{"name":"Ana Reyes","signed_at":"2027-03-01T09:00:00.000Z"},"times_reopened":2},"is_example":false},"others":[{"id":0,"log":{"account":{"first_day":"2027-02-15","details":{"driver":"","carrier":"","truck":"","fault":""},"limits":{"breaks":{"limit":270,"reset":45},"daily":{"limit":540,"reset":660},"weekly":{"limit":3360,"reset":2700},"leeway":0},"carried":{"breaks":0,"daily":0,"weekly":0,"rested":0},"periods":[{"status":"rest","span":{"from":60,"until":120},"note":""}],"receipts":[],"remarks":""},"times_reopened":0},"is_example":true}],"last_id":1}`

test "logs that were saved before are read, and written back the same, with no damage or signed parts" {
  shelf = json.decode<Shelf>(saved)
  expect shelf.open.log.is_signed_in_full() and shelf.open.log.times_reopened == 2
  with_parts = saved.replace(`"remarks":""},`, `"remarks":""},"parts":[],`)
  expect json.encode(shelf) == with_parts.replace(`"last_id":1}`, `"last_id":1,"damaged":[]}`)
}

test "saved text that breaks a rule is refused" {
  damage = [
    (`"until":10080`, `"until":10079`),
    (
      `"periods":[{"status":"driving"`,
      `"periods":[{"status":"rest","span":{"from":7,"until":8}},{"status":"driving"`,
    ),
    (`"explanation":"Wrong"`, `"explanation":" "`),
    (`"until":120`, `"until":60`),
    (`"until":120`, `"until":10081`),
    (`"reset":30`, `"reset":0`),
    (`"weekly":90`, `"weekly":-1`),
    (`"leeway":5`, `"leeway":61`),
    (`"leeway":5`, `"leeway":5,"inspection":61`),
    (`"leeway":5`, `"leeway":5,"inspection":-1`),
  ]

  for (sound, damaged) in damage {
    expect json.try_decode<Shelf>(saved.replace(sound, damaged)) is none
  }
}

test "a tab that was looking at another log, or an older account, changes nothing" {
  restful = account([period(:rest, 0, week_minutes)])
  (now, today) = (Clock.now(), Date { year: 2027, month: 3, day: 1 })
  midnight = TimeOfDay.from_ms_since_midnight(0)
  var shelf = Shelf(DutyLog(restful))
  other = copy shelf.open
  shelf.add(DutyLog(restful))
  older = copy shelf.open
  expect not shelf.revise(other, Account { ..restful, remarks: "Stale" })
  expect shelf.revise(older, Account { ..restful, remarks: "Fresh" })
  expect not shelf.revise(older, Account { ..restful, remarks: "Stale" })
  expect not shelf.sign(restful, "Ana Reyes", now, today, midnight)
  expect shelf.sign(Account { ..restful, remarks: "Fresh" }, "Ana Reyes", now, today, midnight)

  signed = copy shelf
  shelf.reopen(0)
  shelf.delete(0, DutyLog(restful))
  expect not shelf.revise(signed.open, Account { ..restful, remarks: "Late" })
  expect shelf == signed
}
