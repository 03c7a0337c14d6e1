// Every period and receipt as it was entered, in tables that work from the keyboard too.
import fields
import icons { Icon }
import extra/data_table
import ../editing
import ../logbook
import ../rules/words { length_text }
import ./form_parts { LockHint, OpenButton }

// `index` is the entry's place in the account. The times are Moments, so that they sort.
data PeriodRow { index: Int, from: Moment, length: Int, status: Text, note: Text }
PeriodRow is fields.Fields

data ReceiptRow { index: Int, stamp: Moment, source: Text, place: Text, check: Text }
ReceiptRow is fields.Fields

pub view EntriesTab() {
  <LockHint/>
  <PeriodTable/>
  <ReceiptTable/>
}

fn as_moment(minute: Int) -> Moment { logbook.account.first_day.start_of_day() + 1m * minute }

fn period_rows() -> List<PeriodRow> {
  List.filled_by(logbook.account.periods.size, index => {
    period = logbook.account.periods[index]
    (from, length) = (as_moment(period.span.from), period.span.length())
    PeriodRow { index, from, length, status: period.status.label, note: period.note }
  })
}

view PeriodTable() {
  live columns = [
    data_table.column("from", "When", cell_class: "card-top"),
    data_table.column("length", "Length"),
    data_table.column("status", "Status"),
    data_table.column("note", "Place or note", cell_class: "wrap"),
    data_table.actions_column("Edit"),
  ]
  live table = data_table.table(
    period_rows(),
    row => "{row.index}",
    @columns,
    default_sort: "from",
    is_paged: false,
  )

  <section class="panel periods">
    <header>
      <h3>"Periods"</h3><OpenButton form={:new_period} icon={icons.plus}>"Add period"</OpenButton>
    </header>
    <data_table.Table
      table={@table}
      label="Periods"
      empty="No periods yet."
      style.max-height="27rem"
    >
      view cell(row, field) {
        period = logbook.account.periods.get(row.index) else return
        when = logbook.calendar.span(period.span)
        match field {
          "from" => "{when}"
          "length" => "{length_text(row.length)}"
          "status" => <span class="is-{period.status.name}">
            <i class="swatch"></i>" {row.status}"
          </span>
          "note" => "{row.note}"
          else => <EditButton name="{row.status}, {when}" form={:period(period)}/>
        }
      }
    </data_table.Table>
  </section>
}

fn receipt_rows() -> List<ReceiptRow> {
  List.filled_by(logbook.account.receipts.size, index => {
    receipt = logbook.account.receipts[index]
    check = receipt.report(logbook.verdict_on(receipt))
    ReceiptRow {
      index,
      stamp: as_moment(receipt.minute),
      source: receipt.source.label,
      place: receipt.place,
      check,
    }
  })
}

view ReceiptTable() {
  live columns = [
    data_table.column("stamp", "Stamped", cell_class: "card-top"),
    data_table.column("source", "From"),
    data_table.column("place", "Place", cell_class: "wrap"),
    data_table.column("check", "Against the log", cell_class: "wrap"),
    data_table.actions_column("Edit"),
  ]
  live table = data_table.table(
    receipt_rows(),
    row => "{row.index}",
    @columns,
    default_sort: "stamp",
    is_paged: false,
  )

  <section class="panel receipts">
    <header>
      <h3>"Receipts"</h3>
      <OpenButton form={:new_receipt} icon={icons.plus}>"Add receipt"</OpenButton>
    </header>
    <data_table.Table
      table={@table}
      label="Receipts"
      empty="No receipts yet."
      style.max-height="27rem"
    >
      view cell(row, field) {
        receipt = logbook.account.receipts.get(row.index) else return
        when = logbook.calendar.moment(receipt.minute)
        match field {
          "stamp" => "{when}"
          "actions" => <EditButton name="{row.source} receipt, {when}" form={:receipt(receipt)}/>
          else => "{@table.cell_text(row, field)}"
        }
      }
    </data_table.Table>
  </section>
}

view EditButton(name: Str, form: editing.Form) {
  <button
    class="ghost icon small"
    aria-label="Edit {name}"
    disabled={editing.is_locked(form)}
    on.click={editing.open(form)}
  >
    <Icon name={icons.pencil}/>
  </button>
}
