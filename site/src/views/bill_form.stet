// Entering a shipping bill, with its shares and their effects shown as it's typed.
import editing { Draft }
import text_search
import time
import widgets/combobox
import widgets/toasts
import ../rules/bills { Basis, Bill, Kind, Line, Lines, Measure }
import ../rules/board { Board, Change }
import ../rules/costs
import ../rules/money { Currency, ForeignAmount }
import ../rules/names { Name }
import ../rules/trials { try_change }
import ../store
import ./effects_list { EffectsList }
import ./forms { CurrencyField, Field, FormButtons, FormDialog }
import ./show

// A measure is typed only for a weight or a volume.
data EnteredLine { key request: Int, measure: Measure? }

data Entered {
  name: Name,
  day: time.Date,
  kind: Kind,
  currency: Currency,
  amount: ForeignAmount,
  basis: Basis,
  lines: List<EnteredLine>,
}

fn is_typed(basis: Basis) -> Bool { basis is :weight | :volume }

fn entered_from(bill: Bill) -> Entered {
  Bill { name, day, kind, currency, amount, basis, .. } = bill
  lines = bill.lines.map(line => {
    EnteredLine {
      request: line.request,
      measure: if is_typed(basis) { line.measure } else { none },
    }
  })

  Entered { name, day, kind, currency, amount, basis, lines }
}

// It's none until the bill covers a request, and each of those has its measure.
fn Entered.bill(self, board: Board) -> Bill? {
  var lines = List<Line>()
  for line in @lines {
    measure = match @basis {
      :weight | :volume => try line.measure
      :value => costs.value_on_bill(try board.requests.get(line.request), board.rates)
      :equal => 1
    }

    lines.push(Line { request: line.request, measure })
  }

  Bill {
    name: @name,
    day: @day,
    kind: @kind,
    currency: @currency,
    amount: @amount,
    basis: @basis,
    lines: try Lines.of(lines),
  }
}

// `id` is none for a new bill.
pub view BillForm(id: Int?, on.close) {
  var today = store.today()
  live saved = if id is some(known) { store.current.bills.get(known) } else { none }

  // allow(unchecked-edit): The draft follows the saved bill, so another tab's change shows here.
  var draft = Draft.of(@saved.map(entered_from)).preset((edit new) => if id is none {
    new.day.set(@today)
    new.kind.set(:freight)
    new.basis.set(:weight)
    new.currency.set(store.current.rates.home)
  })

  var is_revalued = false
  live as_entered = @draft.value()?.bill(store.current)
  live bill = if @is_revalued { @as_entered } else { @as_entered?.replacing(@saved) }

  fn saving(complete: Bill) -> Change {
    if @is_revalued and id is some(known) { return :revalue_bill(known, complete) }
    :save_bill(id, complete)
  }

  fn save(entered: Entered?) {
    complete = entered?.bill(store.current)
      else return toasts.show("Choose the requests that this bill covers.", kind: :error)
    if store.change(saving(complete)) { on.close() }
  }

  <FormDialog
    title={if id is none { "New shipping bill" } else { "Edit shipping bill" }}
    is_wide
    on.close={on.close()}
  >
    <form edits={edit @draft} key="bill" on.submit={save(form)}>
      <BillFields draft={edit @draft}/>
      <CoveredRequests
        lines={edit @draft.lines}
        basis={@draft.basis.value() else :equal}
        bill={@bill}
      />
      if @saved?.basis == :value and @draft.basis.value() == :value {
        <TodaysValues is_taken={edit @is_revalued}/>
      }
      if @bill is some(complete)
          and try_change(store.current, saving(complete), @today) is :accepted(proposed) {
        <div class="preview">
          <h3>"What this would change"</h3><EffectsList proposed={proposed}/>
        </div>
      }
      <FormButtons submit="Save bill" on.cancel={on.close()}/>
    </form>
  </FormDialog>
}

view TodaysValues(edit is_taken: Bool) {
  <div class="row">
    <button type="button" class="small" on.click={@is_taken = true}>"Use today's values"</button>
    <p class="hint" role="status">
      if @is_taken {
        "These shares go by today's values. Nothing changes until you save."
      } else {
        "The bill keeps its saved values while it covers the same requests."
      }
    </p>
  </div>
}

view BillFields(edit draft: Draft<Entered?>) {
  // A measure that's hidden is switched off, or a mistake in it would still stop the form.
  fn follow_basis() {
    is_shown = @draft.basis.value() is some(basis) and is_typed(basis)
    for edit line in @draft.lines { line.measure.switch(is_shown) }
  }

  <div class="fields">
    <Field label="Voyage or invoice"><input autofocus value={edit @draft.name}/></Field>
    <Field label="Charged for">
      <select value={edit @draft.kind}>
        for kind in Kind.all { <option value={kind.name}>{kind.label}</option> }
      </select>
    </Field>
    <Field label="Dated"><input type="date" value={edit @draft.day}/></Field>
  </div>
  <div class="fields">
    <CurrencyField currency={edit @draft.currency}/>
    <Field label="Amount"><input inputmode="decimal" value={edit @draft.amount}/></Field>
    <Field label="Share it out">
      <select value={edit @draft.basis} on.change={follow_basis()}>
        for basis in Basis.all { <option value={basis.name}>{basis.label}</option> }
      </select>
    </Field>
  </div>
  <p class="hint">
    "A freight bill uses up the suppliers' estimates, and replaces them once the goods are received. Duty and port charges come on top."
  </p>
}

fn option_for(id: Int) -> combobox.Option {
  label = if store.current.requests.get(id) is some(request) {
    request.label()
  } else {
    "A deleted request"
  }

  combobox.Option { value: "{id}", label }
}

view CoveredRequests(edit lines: Draft<List<EnteredLine>>, basis: Basis, bill: Bill?) {
  var search = ""
  live ids = @lines.filter_map(line => line.request.value())
  live offered = store.current.requests.keys()
    .filter(id => store.current.requests[id].stage != :withdrawn)
    .reversed()
    .map(option_for)
    .filter(option => text_search.contains(option.label, @search))

  fn cover(chosen: [combobox.Option]) {
    wanted = chosen.filter_map(option => option.value.to_int())
    added = wanted.filter(id => not @ids.has(id))
    @lines.retain(line => wanted.any(id => id == line.request.value()))
    for id in added { @lines.add().request.set(id) }
  }

  <div class="field">
    <label for="covered">"Requests on this bill"</label>
    <combobox.MultiSelect
      id="covered"
      chosen={@ids.map(option_for)}
      options={@offered}
      on.search={@search = value}
      on.change={cover(value)}
    />
  </div>
  <ul class="lines covered">
    for i, id in @ids key id {
      name = option_for(id).label
      <li>
        <div>{name}</div>
        if is_typed(basis) {
          <span class="measure">
            <input
              inputmode="decimal"
              required
              aria-label="{basis.unit} of {name}"
              value={edit @lines[i].measure}
            />
            <span class="unit">{basis.unit}</span>
          </span>
        }
        <span class="amount">
          if bill is some(complete) { {show.home(complete.share_of(id, store.current.rates))} }
        </span>
      </li>
    }
  </ul>
}
