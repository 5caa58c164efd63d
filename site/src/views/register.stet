// Every request in one table, to search, sort and download.
import fields
import icons { Icon }
import extra/data_table { DataTable }
import ../rules/cards { Card }
import ../rules/costs { Standing }
import ../rules/money { Money }
import ../rules/requests { Stage }
import ../store
import ./csv_file { download_csv }
import ./request_link { RequestLink }
import ./show

data Row {
  id: Int,
  number: Text,
  title: Text,
  supplier: Text,
  budget: Text,
  stage: Stage,
  standing: Standing,
  goods: Money,
  freight: Money,
  cost: Money,
  paid: Money,
}

Row is fields.Fields

fn row_for(card: Card) -> Row {
  request = card.request
  Row {
    id: card.id,
    number: request.number(),
    title: request.details.title,
    supplier: request.chosen.supplier,
    budget: store.current.budgets[request.details.budget].name,
    stage: request.stage,
    standing: card.standing,
    goods: card.goods,
    freight: card.shipping(),
    cost: card.cost,
    paid: card.paid,
  }
}

fn download(rows: [Row]) {
  headings: List<Text> = [
    "Number", "Request", "Supplier", "Budget", "Stage", "Counts as", "Currency", "Goods", "Freight",
    "Delivered", "Paid",
  ]
  download_csv("register", headings, rows.map(cells_of))
}

fn cells_of(row: Row) -> List<Text> {
  words: List<Text> = [
    row.number,
    row.title,
    row.supplier,
    row.budget,
    row.stage.name,
    row.standing.name,
    store.current.rates.home,
  ]
  words + [row.goods, row.freight, row.cost, row.paid].map(amount => "{amount}")
}

pub view Register() {
  live rows = store.all_cards.map(row_for)
  live columns = [
    data_table.column("number", "Request", also_shows: ["title"]),
    data_table.column("supplier", "Supplier"),
    data_table.column("budget", "Budget", filter: true),
    data_table.column("stage", "Stage", filter: true),
    data_table.column("standing", "Counts as", filter: true),
    data_table.column("goods", "Goods"),
    data_table.column("freight", "Freight"),
    data_table.column("cost", "Delivered"),
    data_table.column("paid", "Paid"),
  ]
  live table = data_table.table(@rows, row => row.number, @columns)

  <section class="panel register">
    <header>
      <h3>"Register"</h3>
      <button class="small" on.click={download(@table.matching_rows())}>
        <Icon name={icons.download}/>"Download as CSV"
      </button>
    </header>
    <DataTable table={@table} label="Register" empty="There are no requests yet.">
      view cell(row, field) {
        match field {
          "number" => <RequestLink id={row.id}/>
          "goods" => "{show.home(row.goods)}"
          "freight" => "{show.home(row.freight)}"
          "cost" => <span class="amount">{show.home(row.cost)}</span>
          "paid" => "{show.home(row.paid)}"
          else => "{@table.cell_text(row, field)}"
        }
      }
    </DataTable>
  </section>
}
