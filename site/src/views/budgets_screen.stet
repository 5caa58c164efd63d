// Each budget's figures, above the register of requests that they're added up from, and the
// payments.
import editing { Draft }
import icons { Icon }
import ../rules/board { Budget }
import ../rules/budgets { BudgetLine }
import ../rules/money { Money }
import ../store
import ./budget_bar { BudgetTile }
import ./forms { Field, FormButtons, FormDialog }
import ./payment_list { PaymentList }
import ./register { Register }
import ./show

pub view BudgetsScreen() {
  var is_adding = false

  <header class="screen-heading">
    <hgroup>
      <h2>"Budgets"</h2>
      <p>
        "A request is reserved until it's ordered, then committed, and spent once it's received and paid in full."
      </p>
    </hgroup>
    <button on.click={@is_adding = true}><Icon name={icons.plus}/>"New budget"</button>
  </header>
  if @is_adding { <BudgetForm line={none} on.close={@is_adding = false}/> }
  if store.budget_lines.is_empty() { <p class="empty">"Add a budget to charge requests to."</p> }
  <div class="budget-panels">
    for line in store.budget_lines { <BudgetPanel line={line}/> }
  </div>
  <Register/>
  <PaymentList/>
}

fn delete(id: Int) { store.change(:remove_budget(id)) }

view BudgetPanel(line: BudgetLine) {
  var is_editing = false

  <article class="panel">
    <BudgetTile name={line.name} balance={line.balance}/>
    <dl class="figures">
      <div><dt>"Allocation"</dt><dd>{show.home(line.balance.allocation)}</dd></div>
      <Figure label="Spent" color="spent" amount={line.balance.spent}/>
      <Figure label="Committed" color="committed" amount={line.balance.committed}/>
      <Figure label="Reserved" color="reserved" amount={line.balance.reserved}/>
    </dl>
    <footer>
      <button class="small ghost" aria-label="Edit {line.name}" on.click={@is_editing = true}>
        <Icon name={icons.pencil}/>"Edit"
      </button>
      <button class="small ghost" aria-label="Delete {line.name}" on.click={delete(line.id)}>
        <Icon name={icons.trash_2}/>"Delete"
      </button>
    </footer>
  </article>
  if @is_editing { <BudgetForm line={line} on.close={@is_editing = false}/> }
}

view Figure(label: Str, color: Literal, amount: Money) {
  <div><dt><span class="swatch {color}"></span>{label}</dt><dd>{show.home(amount)}</dd></div>
}

// `line` is none for a new budget.
pub view BudgetForm(line: BudgetLine?, on.close) {
  live saved = if line is some(known) { store.current.budgets.get(known.id) } else { none }

  // allow(unchecked-edit): The draft follows the saved budget, so another tab's change shows here.
  var draft = Draft.of(@saved).preset((edit new) => new.switch(true))

  fn save(entered: Budget?) {
    budget = entered else panic("the draft is switched on")
    if store.change(:save_budget(line?.id, budget)) { on.close() }
  }

  <FormDialog title={if line is none { "New budget" } else { "Edit budget" }} on.close={on.close()}>
    <form edits={edit @draft} key="budget" on.submit={save(form)}>
      <div class="fields">
        <Field label="Name"><input autofocus value={edit @draft.name}/></Field>
        <Field label="Allocation, in {store.current.rates.home}">
          <input inputmode="decimal" value={edit @draft.allocation}/>
        </Field>
      </div>
      <FormButtons submit="Save budget" on.cancel={on.close()}/>
    </form>
  </FormDialog>
}
