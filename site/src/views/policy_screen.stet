// The purchaser's table of required quotes and signatures.
import editing { Draft }
import fields
import icons { Icon }
import extra/data_table
import widgets/toasts
import ../rules/money { Money }
import ../rules/policy { Band, Days, Margin, Policy }
import ../store
import ./band_form { BandForm }
import ./forms { Field }
import ./show

type Editing = nothing | new_band | band(from: Money)

data Row { level: Size, name: Text, from: Money, quotes: Int }
Row is fields.Fields

pub view PolicyScreen() {
  var editing = Editing.nothing

  <header class="screen-heading">
    <hgroup>
      <h2>"Approval table"</h2>
      <p>
        "The route goes by the full delivered cost. Each band adds its signers to those of the cheaper ones."
      </p>
    </hgroup>
    <button on.click={@editing = :new_band}><Icon name={icons.plus}/>"New band"</button>
  </header>
  <section class="panel bands"><BandsTable on.choose={@editing = :band(value.from)}/></section>
  <Allowances/>
  match @editing {
    :nothing => {}
    :new_band => <BandForm revised={none} on.close={@editing = :nothing}/>
    :band(from) => if store.current.policy.bands.first_where(band => band.from == from)
        is some(band) {
      <BandForm revised={band} on.close={@editing = :nothing}/>
    }
  }
}

fn rows_for(policy: Policy) -> List<Row> {
  policy.bands.map(band => {
    route = policy.route(band.from)
    Row { level: route.level, name: band.name, from: band.from, quotes: route.quotes }
  })
}

view BandsTable(on.choose: Band) {
  live policy = store.current.policy
  live columns = [
    data_table.column("name", "Route", sortable: false),
    data_table.column("range", "Delivered cost", has_data: false),
    data_table.column("quotes", "Quotes", sortable: false),
    data_table.column("signers", "Signatures", cell_class: "wrap", has_data: false),
    data_table.actions_column("Edit"),
  ]
  live table = data_table.table(rows_for(@policy), row => "{row.from}", @columns)

  <data_table.Table table={@table} label="Approval table">
    view cell(row, field) {
      band = @policy.bands.get(row.level) else return
      match field {
        "name" => <strong>{row.name}</strong>
        "range" => <span class="range">{range_of(row.level, @policy)}</span>
        "quotes" => <span class="quote-count">"{row.quotes}"</span>
        "signers" => <span class="signers">
          for signer in @policy.route(row.from).signers {
            <span class="badge" class.primary={band.signers.has(signer)}>{signer}</span>
          }
        </span>
        else => <button
          class="small ghost icon"
          aria-label="Edit {row.name}"
          on.click={on.choose(band)}
        >
          <Icon name={icons.pencil}/>
        </button>
      }
    }
  </data_table.Table>
}

fn range_of(level: Size, policy: Policy) -> Text {
  from = show.home(policy.bands[level].from)
  if policy.bands.get(level + 1) is some(next) {
    "{from} to {show.home(next.from - 0.01)}"
  } else {
    "{from} or more"
  }
}

data Entered { margin: Margin, split_days: Days }

view Allowances() {
  live policy = store.current.policy

  // allow(unchecked-edit): The draft follows the saved table, so another tab's change shows here.
  var draft = Draft.of(Entered { margin: @policy.margin, split_days: @policy.split_days })

  fn save(entered: Entered) {
    if store.change(:set_allowances(entered.margin, entered.split_days)) {
      toasts.show("The margin and the period are saved.", kind: :success)
    }
  }

  <form class="panel" edits={edit @draft} key="allowances" on.submit={save(form)}>
    <div class="side-by-side">
      <div class="field">
        <Field label="Margin on approvals, in percent">
          <input inputmode="numeric" value={edit @draft.margin}/>
        </Field>
        <p class="hint">
          "People sign for the cost plus this margin, so that a small change in a rate doesn't send a request back. It never reaches into the next band."
        </p>
      </div>
      <div class="field">
        <Field label="Period for split orders, in days">
          <input inputmode="numeric" value={edit @draft.split_days}/>
        </Field>
        <p class="hint">
          "Requests for the same kind of goods, or from the same supplier, are flagged if they're raised this close and cross a threshold together."
        </p>
      </div>
    </div>
    <footer><button class="primary">"Save margin and period"</button></footer>
  </form>
}
