// The forms that say whose week it is, and which week.
import time { Date }
import ../editing
import ../logbook
import ../navigation
import ../rules/drafts { read_first_day }
import ../rules/duty_log { Account, Details, DutyLog }
import ../rules/firm { usual_limits }
import ./form_parts { FormDialog }

pub view DetailsForm() {
  var opened = logbook.account
  var first_day: Date? = @opened.first_day
  var details = @opened.details
  var remarks = @opened.remarks
  var was_signed = logbook.log.has_signature()

  fn save() {
    editing.submit_settings(@opened, typed => {
      typed.first_day = read_first_day(@first_day)
      (typed.details, typed.remarks) = (@details, @remarks)
    })
  }

  <FormDialog title="Details and remarks" on.submit={save()}>
    is_locked = @was_signed and logbook.log.has_signature()
    if is_locked {
      <p class="hint">
        "You can add to the end of the signed remarks. To change anything else here, reopen the log."
      </p>
    }
    <DetailsFields first_day={edit @first_day} details={edit @details} is_locked={is_locked}/>
    <label>
      "Remarks, such as why a clock ran over"
      <textarea value={edit @remarks} maxlength="2000"></textarea>
    </label>
    if @first_day != @opened.first_day {
      <p class="hint">"Your periods and receipts will move along with the first day."</p>
    }
  </FormDialog>
}

// A new week has the same driver and firm as the open one, unless that's the example.
pub view NewWeekForm() {
  var first_day: Date? = logbook.a_week_ago()
  var details = if logbook.is_example {
    Details {}
  } else {
    Details { ..logbook.account.details, fault: "" }
  }

  var limits = if logbook.is_example { usual_limits } else { logbook.account.limits }

  fn save() {
    day = read_first_day(@first_day)
    logbook.add(DutyLog(Account { first_day: day, details: @details, limits: @limits }))
    navigation.go_to(:week)
    editing.close()
  }

  <FormDialog title="Start a new week" on.submit={editing.submit(() => save())}>
    <DetailsFields first_day={edit @first_day} details={edit @details}/>
    <p class="hint">
      "The clocks start at zero. If you began the week with time on them, enter that under Clocks."
    </p>
  </FormDialog>
}

view DetailsFields(edit first_day: Date?, edit details: Details, is_locked: Bool = false) {
  <div class="pair">
    <label>
      "Driver"
      <input value={edit @details.driver} disabled={is_locked} maxlength="80" autocomplete="name"/>
    </label>
    <label>
      "First day of the week" <input type="date" value={edit @first_day} disabled={is_locked}/>
    </label>
    <label>
      "Carrier" <input value={edit @details.carrier} disabled={is_locked} maxlength="80"/>
    </label>
    <label>"Truck" <input value={edit @details.truck} disabled={is_locked} maxlength="80"/></label>
  </div>
  <label>
    "What happened to the logger"
    <input value={edit @details.fault} disabled={is_locked} maxlength="200"/>
  </label>
}
