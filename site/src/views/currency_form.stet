// Adding a currency that suppliers quote in.
import editing { Draft }
import widgets/toasts
import ../rules/money { Currency, Rate }
import ../store
import ./forms { Field, FormButtons, FormDialog }

data Entered { code: Currency, rate: Rate }

pub view CurrencyForm(on.close) {
  var draft = Draft<Entered>.blank()

  fn save(entered: Entered) {
    if store.current.rates.knows(entered.code) {
      return toasts.show("{entered.code} is already on the board.", kind: :error)
    }

    rates = Map.of([entered], it => (it.code, it.rate))
    if store.change(:set_rates(rates)) { on.close() }
  }

  <FormDialog title="New currency" on.close={on.close()}>
    <form edits={edit @draft} key="currency" on.submit={save(form)}>
      <div class="fields">
        <Field label="Code">
          <input autofocus autocapitalize="characters" placeholder="NZD" value={edit @draft.code}/>
        </Field>
        <Field label="Cost of one unit, in {store.current.rates.home}">
          <input inputmode="decimal" value={edit @draft.rate}/>
        </Field>
      </div>
      <FormButtons submit="Add currency" on.cancel={on.close()}/>
    </form>
  </FormDialog>
}
