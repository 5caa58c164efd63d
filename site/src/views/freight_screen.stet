// The shipping bills, each with the share that every request takes of it.
import fields
import icons { Icon }
import locale
import extra/data_table
import ../rules/bills { Basis, Bill, Line, Portion, Quantity }
import ../rules/money { Money }
import ../store
import ./bill_form { BillForm }
import ./payment { PaymentLines }
import ./request_link { RequestLink }
import ./show

data ShareRow { key id: Int, title: Text, measure: Quantity, share: Money, owed: Money }
ShareRow is fields.Fields

// Unpaid bills come first, and then the newest.
live bill_ids = store.current.bills.keys()
  .sorted_by(id => {
    bill = store.current.bills[id]
    (not bill.is_paid(), bill.day, id)
  })
  .reversed()

pub view FreightScreen() {
  var is_adding = false

  <header class="screen-heading">
    <hgroup>
      <h2>"Shipping bills"</h2>
      <p>"Each bill is spread across the requests that it covers, to the cent."</p>
    </hgroup>
    <button class="primary" on.click={@is_adding = true}>
      <Icon name={icons.plus}/>"New bill"
    </button>
  </header>
  if @is_adding { <BillForm id={none} on.close={@is_adding = false}/> }
  if @bill_ids.is_empty() {
    <p class="empty">
      "There are no bills yet. Until one covers a request, its supplier's estimate is used."
    </p>
  }
  <div class="bills">
    for id in @bill_ids {
      if store.current.bills.get(id) is some(bill) { <BillCard id={id} bill={bill}/> }
    }
  </div>
}

view BillCard(id: Int, bill: Bill) {
  var is_editing = false

  total = bill.total(store.current.rates)

  <article class="panel bill">
    <header>
      <hgroup>
        <h3>{bill.name}</h3>
        <p>
          "{bill.kind.label} · {locale.date(bill.day)} · {show.terms(bill.amount, bill.invoice())}"
        </p>
      </hgroup>
      <strong>{show.home(total)}</strong>
    </header>
    <Shares bill={bill}/>
    <ul class="lines">
      <PaymentLines payee={:bill(id)} name={bill.name} invoice={bill.invoice()}/>
    </ul>
    <footer>
      if bill.is_paid() {
        <span class="badge success">"Paid"</span>
      } else if not bill.payments.is_empty() {
        <span class="badge warning">"Partly paid"</span>
      } else {
        <span class="badge warning">"Unpaid"</span>
        <button class="small ghost" aria-label="Edit {bill.name}" on.click={@is_editing = true}>
          <Icon name={icons.pencil}/>"Edit"
        </button>
        <button
          class="small ghost"
          aria-label="Delete {bill.name}"
          on.click={store.change(:remove_bill(id))}
        >
          <Icon name={icons.trash_2}/>"Delete"
        </button>
      }
    </footer>
  </article>
  if @is_editing { <BillForm id={id} on.close={@is_editing = false}/> }
}

fn share_rows(bill: Bill) -> List<ShareRow> {
  portions = bill.portions(store.current.rates)
  List.filled_by(bill.lines.size, i => {
    (Line { request, measure }, Portion { share, owed }) = (bill.lines[i], portions[i])
    ShareRow {
      id: request,
      title: store.current.requests[request].details.title,
      measure,
      share,
      owed,
    }
  })
}

view Shares(bill: Bill) {
  live rows = share_rows(bill)
  live columns = [
    data_table.column("title", "Request", sortable: false, cell_class: "wrap"),
    data_table.column(
      "measure",
      "Shared by {bill.basis.name}",
      sortable: false,
      hidden: bill.basis == :equal,
      width: 150,
    ),
    data_table.column(
      "share",
      if bill.basis == :equal { "Equal share" } else { "Share" },
      sortable: false,
      width: 130,
    ),
  ]
  live table = data_table.table(@rows, row => "{row.id}", @columns, is_paged: false)
  live total = @rows.sum(row => row.share)
  live is_partly_paid = not bill.payments.is_empty() and not bill.is_paid()

  // Each share is drawn as a container, whose length is its part of the bill.
  <div class="cargo" aria-hidden="true">
    for i, row in @rows {
      percent = show.percent_of(row.share, @total)
      <span class="load-{i % 4}" style.width="{percent}%">
        if percent >= 6.0 { "{percent.to_fixed(0)}%" }
      </span>
    }
  </div>
  <data_table.Table table={@table} label="Shares of {bill.name}">
    view cell(row, field) {
      match field {
        "title" => {
          <span class="labeled">
            <span class="swatch load-{(@rows.find(row) else 0) % 4}"></span>
            <RequestLink id={row.id}/>
          </span>
          if @is_partly_paid {
            <small class="paid-and-owed">
              "{show.home(row.share - row.owed)} paid, {show.home(row.owed)} owed"
            </small>
          }
        }
        "measure" => "{measure_text(row.measure, bill.basis)}"
        else => <span class="amount">{show.home(row.share)}</span>
      }
    }
  </data_table.Table>
}

fn measure_text(measure: Quantity, basis: Basis) -> Text {
  if basis == :value {
    locale.number(measure, decimals: 2)
  } else {
    "{locale.number(measure)} {basis.unit}"
  }
}
