// A form for rebuilding a trucker's week after the electronic logger has failed.
import widgets/toasts
import widgets/tooltips
import ./editing
import ./logbook
import ./views/period_form { CorrectionForm, PeriodForm }
import ./views/receipt_form { ReceiptForm }
import ./views/top_bar { TopBar }
import ./views/week_tab { WeekTab }

view Page() {
  <div class="app">
    <TopBar/>
    <main>
      <h2>{logbook.calendar.week()}</h2>
      <WeekTab/>
    </main>
    if editing.form is some(form) { <OpenForm form={form}/> }
    <toasts.ToastList/>
    <tooltips.Tooltips/>
  </div>
}

view OpenForm(form: editing.Form) {
  match form {
    :new_period => <PeriodForm/>
    :period(period) => <PeriodForm edited={period}/>
    :correction(guess) => <CorrectionForm guess={guess}/>
    :new_receipt => <ReceiptForm/>
    :receipt(receipt) => <ReceiptForm edited={receipt}/>
  }
}
