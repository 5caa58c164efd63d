// Every payment in one table, to search and download, and to check against the bank's statement.
import fields
import icons { Icon }
import locale
import time
import extra/data_table { DataTable }
import ../rules/money { Money }
import ../rules/outgoings { Outgoing, outgoings_of }
import ../store
import ./csv_file { download_csv }
import ./request_link { RequestLink }
import ./show

// Two payments may be just alike, so a row is told apart by its position.
data Row {
  position: Int,
  day: time.Date,
  reference: Text,
  paid_to: Text,
  request: Int,
  number: Text,
  title: Text,
  budget: Text,
  amount: Money,
}

Row is fields.Fields

fn row_for(position: Int, outgoing: Outgoing) -> Row {
  Outgoing { day, reference, paid_to, request, amount } = outgoing
  paid_for = store.current.requests[request]
  Row {
    position,
    day,
    reference,
    paid_to,
    request,
    number: paid_for.number(),
    title: paid_for.details.title,
    budget: store.current.budgets[paid_for.details.budget].name,
    amount,
  }
}

fn download(rows: [Row]) {
  headings: List<Text> = [
    "Date", "Reference", "Supplier or bill", "Number", "Request", "Budget", "Currency", "Amount",
  ]
  download_csv("payments", headings, rows.map(cells_of))
}

fn cells_of(row: Row) -> List<Text> {
  Row { day, reference, paid_to, number, title, budget, amount, .. } = row
  ["{day}", reference, paid_to, number, title, budget, store.current.rates.home, "{amount}"]
}

pub view PaymentList() {
  live paid = outgoings_of(store.current)
  live rows = List.filled_by(@paid.size, i => row_for(i, @paid[i]))
  live columns = [
    data_table.column("day", "Date"),
    data_table.column("reference", "Reference"),
    data_table.column("paid_to", "Supplier or bill"),
    data_table.column("number", "Request", also_shows: ["title"]),
    data_table.column("budget", "Budget", filter: true),
    data_table.column("amount", "Amount"),
  ]
  live table = data_table.table(@rows, row => "{row.position}", @columns)
  live matching = @table.matching_rows()

  <section class="panel payments">
    <header>
      <h3>"Payments"</h3>
      <button
        class="small"
        aria-label="Download as CSV, the payments"
        on.click={download(@matching)}
      >
        <Icon name={icons.download}/>"Download as CSV"
      </button>
    </header>
    <DataTable table={@table} label="Payments" empty="Nothing has been paid yet.">
      view cell(row, field) {
        match field {
          "day" => "{locale.date(row.day)}"
          "number" => <RequestLink id={row.request}/>
          "amount" => <span class="amount">{show.home(row.amount)}</span>
          else => "{@table.cell_text(row, field)}"
        }
      }
    </DataTable>
    <p class="total" role="status">
      "Total of {@matching.size.with_noun("row", "rows")}: "
      <strong>{show.home(@matching.sum(row => row.amount))}</strong>
    </p>
  </section>
}
