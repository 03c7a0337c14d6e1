// A form for rebuilding a trucker's week after the electronic logger has failed.
import icons { Icon }
import widgets/dialog
import widgets/tabs
import widgets/toasts
import widgets/tooltips
import ./damage
import ./editing
import ./logbook
import ./navigation { Tab }
import ./rules/shelf { Shelf }
import ./views/clocks_tab { ClocksTab }
import ./views/damage_alert { DamageAlert }
import ./views/details_form { DetailsForm, NewWeekForm }
import ./views/entries_tab { EntriesTab }
import ./views/help
import ./views/limit_forms { CarriedForm, LimitsForm }
import ./views/log_tab { LogTab }
import ./views/period_form { CorrectionForm, PeriodForm }
import ./views/receipt_form { ReceiptForm }
import ./views/top_bar { TopBar }
import ./views/week_notices { CarriedNotice, DaylightSavingNotice, UnfinishedWeekNotice }
import ./views/week_tab { WeekTab }

// No handler withdraws a signature, deletes a log or discards damaged text without a yes.
claim before Shelf.reopen(_, _) { dialog.confirm returned true }
claim before Shelf.delete(_, _, _) { dialog.confirm returned true }
claim before Shelf.discard(_, _) { dialog.confirm returned true }

// Nor can one go round the shelf's rules by saving something else in its place.
claim never uses Storage.set except [logbook.save, logbook.forget_copy, damage.change_copies]

view Page() {
  <div class="app" on.keydown={help.press(event)}>
    <TopBar/>
    <main>
      <StorageAlerts/>
      if logbook.is_example { <ExampleNotice/> }
      <CarriedNotice/>
      <UnfinishedWeekNotice/>
      <DaylightSavingNotice/>
      <Heading/>
      <tabs.Panel id="sections" class="sections">
        match navigation.tab {
          :week => <WeekTab/>
          :entries => <EntriesTab/>
          :clocks => <ClocksTab/>
          :log => <LogTab/>
        }
      </tabs.Panel>
    </main>
    if editing.form is some(form) { <OpenForm form={form}/> }
    if help.shows_help { <help.Help/> }
    <dialog.ConfirmDialog/>
    <toasts.ToastList/>
    <tooltips.Tooltips/>
  </div>
}

view StorageAlerts() {
  <DamageAlert/>
  if logbook.has_save_failed {
    <p class="alert danger" role="alert">
      "This browser couldn't save your last change. Download the log as a file, under Log, before you leave."
    </p>
  }
}

view ExampleNotice() {
  <div class="notice">
    <p>
      <b>"Logger died? Rebuild your week here. "</b>
      "This one is an example. Settle what doesn't add up, see how the clocks ran, and sign it."
    </p>
    <button class="primary" on.click={editing.start_new_week()}>"Start my own week"</button>
  </div>
}

view Heading() {
  <div class="heading">
    <h2>{logbook.calendar.week()}</h2>
    <tabs.Tabs
      id="sections"
      aria-label="Sections"
      items={Tab.all}
      selected={navigation.tab}
      on.select={navigation.go_to(value)}
    >
      view label(tab) { <Icon name={tab.icon}/>{tab.label} }
    </tabs.Tabs>
  </div>
}

view OpenForm(form: editing.Form) {
  match form {
    :new_period => <PeriodForm/>
    :period(period) => <PeriodForm edited={period}/>
    :correction(guess) => <CorrectionForm guess={guess}/>
    :new_receipt => <ReceiptForm/>
    :receipt(receipt) => <ReceiptForm edited={receipt}/>
    :limits => <LimitsForm/>
    :carried => <CarriedForm/>
    :details => <DetailsForm/>
    :new_week => <NewWeekForm/>
  }
}
