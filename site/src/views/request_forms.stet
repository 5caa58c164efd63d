// The forms that raise a request, and that change its details and its quotes.
import editing { Draft }
import ../rules/costs
import ../rules/requests { Details, Quote, Request }
import ../screens
import ../store
import ./forms { CurrencyField, Field, FormButtons, FormDialog, NameField }
import ./show

data NewRequest { details: Details, quote: Quote }

pub view NewRequestForm(on.close) {
  var today = store.today()
  var draft = Draft<NewRequest>.blank().preset((edit new) => {
    new.details.raised.set(@today)
    new.quote.currency.set(store.current.rates.home)
  })

  fn save(entered: NewRequest) {
    if not store.change(:add_request(entered.details, entered.quote)) { return }

    on.close()
    if store.all_cards.last() is some(card) { screens.open_sheet(card.id) }
  }

  <FormDialog title="New request" on.close={on.close()}>
    <form edits={edit @draft} key="new" on.submit={save(form)}>
      <DetailsFields details={edit @draft.details}/>
      <h3>"First quote"</h3>
      <QuoteFields quote={edit @draft.quote}/>
      <FormButtons submit="Add request" on.cancel={on.close()}/>
    </form>
  </FormDialog>
}

pub view DetailsForm(request: Request, on.close) {
  // allow(unchecked-edit): The draft follows the saved details, so another tab's change shows here.
  var draft = Draft.of(request.details)

  fn save(details: Details) {
    if store.take_step(request.id, :describe(details)) { on.close() }
  }

  <FormDialog title="Edit details" on.close={on.close()}>
    <form edits={edit @draft} key={request.id} on.submit={save(form)}>
      <DetailsFields details={edit @draft}/>
      <p class="hint">
        if request.stage == :quoted {
          "People sign for what is being bought, so a new title or budget clears their signatures."
        } else {
          "It has been approved, so only the kind of goods and the date can change."
        }
      </p>
      <FormButtons submit="Save details" on.cancel={on.close()}/>
    </form>
  </FormDialog>
}

pub view NewQuoteForm(request: Request, on.close) {
  var draft = Draft<Quote>.blank().preset((edit new) => new.currency.set(request.chosen.currency))

  fn save(quote: Quote) {
    if store.take_step(request.id, :add_quote(quote)) { on.close() }
  }

  <FormDialog title="New quote" on.close={on.close()}>
    <form edits={edit @draft} key={request.id} on.submit={save(form)}>
      <QuoteFields quote={edit @draft}/>
      <FormButtons submit="Save quote" on.cancel={on.close()}/>
    </form>
  </FormDialog>
}

pub view QuoteForm(request: Request, saved: Quote, on.close) {
  // allow(unchecked-edit): The draft follows the saved quote, so another tab's change shows here.
  var draft = Draft.of(saved)

  fn save(quote: Quote) {
    if store.take_step(request.id, :revise_quote(saved.supplier, quote)) { on.close() }
  }

  <FormDialog title="Edit quote" on.close={on.close()}>
    <form edits={edit @draft} key={request.id} on.submit={save(form)}>
      <QuoteFields quote={edit @draft}/>
      <FormButtons submit="Save quote" on.cancel={on.close()}/>
    </form>
  </FormDialog>
}

view DetailsFields(edit details: Draft<Details>) {
  <Field label="What is being bought"><input autofocus value={edit @details.title}/></Field>
  <div class="fields">
    <NameField
      label="Kind of goods"
      name={edit @details.category}
      known={store.all_cards.map(card => card.request.details.category)}
    />
    <Field label="Budget">
      <select value={edit @details.budget}>
        <option value="">"Choose…"</option>
        for line in store.budget_lines { <option value="{line.id}">{line.name}</option> }
      </select>
    </Field>
    <Field label="Raised on"><input type="date" value={edit @details.raised}/></Field>
  </div>
}

view QuoteFields(edit quote: Draft<Quote>) {
  live suppliers = store.all_cards.flat_map(card => card.request.quotes().map(it => it.supplier))

  <NameField label="Supplier" name={edit @quote.supplier} known={@suppliers}/>
  <div class="fields">
    <CurrencyField currency={edit @quote.currency}/>
    <Field label="Price"><input inputmode="decimal" value={edit @quote.price}/></Field>
    <Field label="Estimated freight">
      <input inputmode="decimal" value={edit @quote.freight}/>
    </Field>
  </div>
  <output class="preview">
    if @quote.value() is some(entered) and store.current.rates.knows(entered.currency) {
      cost = costs.quoted(entered, store.current.rates)
      route = store.current.policy.route(cost)
      <strong>"{show.home(cost)} delivered."</strong>
      " That's the {route.name} route: {show.needs(route)}."
    } else {
      "Enter the price and the freight, or 0 if there's none, to see the route. Other currencies are added under Exchange rates."
    }
  </output>
}
