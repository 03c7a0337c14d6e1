// The firm's limits and the time carried in from the week before, with the forms that set them.
import icons
import ../editing
import ../logbook
import ../rules/clocks { DutyClock }
import ../rules/limit_drafts { CarriedDraft, LimitsDraft, RuleDraft }
import ../rules/words { length_text }
import ./form_parts { FormDialog, LockHint, OpenButton }

pub view ClockSettings() {
  <section class="panel">
    <h3>"How the clocks are set"</h3>
    <SettingsList/>
    <div class="row">
      <OpenButton form={:limits} icon={icons.sliders_horizontal}>"Firm's limits"</OpenButton>
      <OpenButton form={:carried} icon={icons.history}>"Time carried in"</OpenButton>
    </div>
    <LockHint/>
  </section>
}

pub view SettingsList() {
  live limits = logbook.account.limits
  live carried = logbook.account.carried

  <ul class="facts settings">
    for clock in DutyClock.all {
      rule = @limits.rule(clock)
      <li>
        <b>"{clock.label}: "</b>
        "{length_text(rule.limit)}, reset by {length_text(rule.reset)} of rest. {length_text(@carried.used(clock))} carried in."
      </li>
    }
    <li><b>"Rest under way at the start: "</b>"{length_text(@carried.rested)}."</li>
    <li><b>"Leeway on a receipt's stamp: "</b>"{@limits.leeway}m."</li>
    if @limits.inspection > 0 {
      <li><b>"Pre-trip inspection: "</b>"{length_text(@limits.inspection)}."</li>
    }
  </ul>
}

pub view LimitsForm() {
  var opened = logbook.account
  var draft = LimitsDraft.of(@opened.limits)

  fn save() {
    editing.submit_settings(@opened, typed => typed.limits = @draft.read())
  }

  <FormDialog title="The firm's limits" on.submit={save()}>
    <p class="hint">"Copy these from your safety office's rules. They're printed on the log."</p>
    <div class="pair">
      <RuleFields clock={:breaks} rule={edit @draft.breaks}/>
      <RuleFields clock={:daily} rule={edit @draft.daily}/>
      <RuleFields clock={:weekly} rule={edit @draft.weekly}/>
    </div>
    <label>"Leeway on a receipt's stamp" <input value={edit @draft.leeway}/></label>
    <label>"Pre-trip inspection" <input value={edit @draft.inspection}/></label>
  </FormDialog>
}

view RuleFields(clock: DutyClock, edit rule: RuleDraft) {
  <label>"{clock.label} limit" <input value={edit @rule.limit}/></label>
  <label>
    "Rest that resets it"
    <input aria-label="Rest that resets it: {clock.label}" value={edit @rule.reset}/>
  </label>
}

pub view CarriedForm() {
  var opened = logbook.account
  var draft = CarriedDraft.of(@opened.carried)

  fn save() {
    editing.submit_settings(@opened, typed => typed.carried = @draft.read())
  }

  <FormDialog title="Time carried in" on.submit={save()}>
    <p class="hint">
      "What was on your clocks on {logbook.calendar.dated_moment(0)}? If you were resting then, that rest goes on counting."
    </p>
    <div class="pair">
      <label>"On the break clock" <input value={edit @draft.breaks}/></label>
      <label>"On the daily clock" <input value={edit @draft.daily}/></label>
      <label>"On the weekly clock" <input value={edit @draft.weekly}/></label>
      <label>"Resting for" <input value={edit @draft.rested}/></label>
    </div>
  </FormDialog>
}
