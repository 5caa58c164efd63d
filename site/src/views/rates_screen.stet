// The exchange rates, with what new ones would do shown before they're saved.
import fields
import icons { Icon }
import locale
import extra/data_table
import widgets/toasts
import ../rules/board { Board }
import ../rules/budgets
import ../rules/cards { cards_of }
import ../rules/effects { unpaid_in }
import ../rules/money { Currency, Foreign, Rate, Ratio }
import ../rules/trials { try_change }
import ../screens
import ../store
import ./budget_bar { BudgetTile }
import ./currency_form { CurrencyForm }
import ./effects_list { EffectsList }
import ./show

data RateRow { key currency: Currency, unpaid: Foreign, rate: Ratio }
RateRow is fields.Fields

fn read_rate(text: Str) -> Rate? { Rate.of(try Ratio.read(text.trim())) }

fn is_mistyped(text: Str) -> Bool { not text.is_blank() and read_rate(text) is none }

fn new_rates(typed: Map<Currency, Text>) -> Map<Currency, Rate> {
  var rates = Map<Currency, Rate>()
  for currency, text in typed {
    if read_rate(text) is some(rate) { rates[currency] = rate }
  }

  rates
}

// These are outside the view, since Ctrl+Z has to find them wherever the focus is.
var typed = Map<Currency, Text>()
var percent = 0

pub live has_unsaved_rates = @percent != 0 or @typed.any((_, text) => not text.is_blank())

pub fn discard() { (@typed, @percent) = (Map(), 0) }

task discard_on_leaving {
  restart on screens.showing

  discard()
}

pub view RatesScreen() {
  var today = store.today()
  var is_adding = false
  live changed = new_rates(@typed)
  live has_mistake = @typed.any((_, text) => is_mistyped(text))

  fn move_every_rate() {
    @typed = Map()
    if @percent == 0 { return }
    for currency, rate in store.current.rates.foreign {
      if rate.mul_div(100 + @percent, 100, :half_up) is some(moved) {
        @typed[currency] = plainly(moved)
      }
    }
  }

  fn save() {
    if not store.change(:set_rates(@changed)) { return }
    discard()
    toasts.show("The new rates are saved.", kind: :success)
  }

  <header class="screen-heading">
    <hgroup>
      <h2>"Exchange rates"</h2>
      <p>
        "New rates change only what's still unpaid."
        if store.current.rates.updated is some(day) { " Last updated {locale.date(day)}." }
      </p>
    </hgroup>
    <button on.click={@is_adding = true}><Icon name={icons.plus}/>"Add a currency"</button>
  </header>
  if @is_adding { <CurrencyForm on.close={@is_adding = false}/> }
  <div class="side-by-side">
    <form class="panel rates" on.submit={save()}>
      <h3>"What one unit costs in {store.current.rates.home}"</h3>
      <RatesTable typed={edit @typed}/>
      if @has_mistake {
        <p class="danger" role="alert">
          "A rate is a number above 0 and up to 1,000, with at most six decimal places."
        </p>
      }
      <label>
        <span>
          "What if every currency moved? "
          <strong>
            {if @percent > 0 { "+" } else { "" }}"{@percent}%"
          </strong>
        </span>
        <input
          type="range"
          aria-label="Move every rate"
          min="-20"
          max="20"
          value={edit @percent}
          on.input={move_every_rate()}
        />
      </label>
      <footer>
        <button type="button" disabled={@typed.is_empty()} on.click={discard()}>"Discard"</button>
        <button class="primary" disabled={@changed.is_empty() or @has_mistake}>
          "Save new rates"
        </button>
      </footer>
    </form>
    // No rates are refused, so this always shows.
    if try_change(store.current, :set_rates(@changed), @today) is :accepted(proposed) {
      <Outlook proposed={proposed} is_changed={not @changed.is_empty()}/>
    }
  </div>
}

// Without the zeros that a Ratio is padded with.
fn plainly(rate: Ratio) -> Text {
  var text = "{rate}"
  while text.ends_with("0") and not text.ends_with(".0") { text.truncate(text.size - 1) }
  text
}

view RatesTable(edit typed: Map<Currency, Text>) {
  live rows = store.current.rates.foreign.map((currency, rate) => {
    RateRow { currency, rate, unpaid: unpaid_in(currency, store.current) }
  })

  live columns = [
    data_table.column("currency", "Currency"),
    data_table.column("unpaid", "Still unpaid", sortable: false),
    data_table.column("rate", "Rate", sortable: false),
    data_table.column("new", "New rate", numeric: true, has_data: false),
  ]
  live table = data_table.table(@rows, row => row.currency, @columns, is_paged: false)

  <data_table.Table
    table={@table}
    label="Exchange rates"
    empty="Add the currencies that your suppliers quote in."
  >
    view cell(row, field) {
      text = @typed.get(row.currency) else ""
      match field {
        "currency" => <strong>{row.currency}</strong>
        "unpaid" => <span class="unpaid">{locale.number(row.unpaid, decimals: 2)}</span>
        "rate" => <span class="rate">{show.rate(row.rate)}</span>
        else => <input
          inputmode="decimal"
          aria-label="New rate for {row.currency}"
          aria-invalid={is_mistyped(text)}
          value={text}
          on.input={@typed[row.currency] = value}
        />
      }
    }
  </data_table.Table>
}

view Outlook(proposed: Board, is_changed: Bool) {
  live budget_lines = budgets.lines_for(proposed.budgets, cards_of(proposed))

  <section class="panel outlook">
    <h3>
      if is_changed { "At the new rates" } else { "At the saved rates" }
    </h3>
    <div class="budget-strip">
      for line in @budget_lines { <BudgetTile name={line.name} balance={line.balance}/> }
    </div>
    if is_changed {
      <EffectsList proposed={proposed}/>
    } else {
      <p class="hint">
        "Type a new rate or move the slider, to see which requests would outgrow their approval. Nothing changes until you save."
      </p>
    }
  </section>
}
