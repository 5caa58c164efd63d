// Entering a payment, with what it would leave owed and change shown as it's typed.
import editing { Draft }
import time
import ../rules/invoices { Invoice, Payment, Percent }
import ../rules/money { Amount, Invoiced, Money }
import ../rules/trials { try_change }
import ../store
import ./effects_list { EffectsList }
import ./forms { Field, FormButtons, FormDialog }
import ./payee { Payee }
import ./show

// A percentage is only a way to fill in the part.
data Entered { part: Invoiced, percent: Percent?, amount: Amount, day: time.Date, reference: Text }

fn at_board_rate(part: Invoiced, invoice: Invoice) -> Money {
  store.current.rates.convert(part, invoice.currency)
}

pub view PaymentForm(payee: Payee, name: Str, invoice: Invoice, on.close) {
  var today = store.today()
  var is_amount_typed = false
  var draft = Draft<Entered>.blank().preset((edit new) => {
    new.part.set(invoice.owed())
    new.day.set(@today)
    if Amount.of(invoice.due(store.current.rates)) is some(amount) { new.amount.set(amount) }
  })

  live part_by_percent = @draft.percent.value().map(percent => invoice.part_for(percent))
  live offered = @draft.part.value().map(part => at_board_rate(part, invoice))
  live looks_short = @draft.part.value() is some(part)
    and @draft.amount.value() is some(amount)
    and invoice.looks_short(part, amount, store.current.rates)

  // These are tasks, since another tab may change the invoice or the rate too.
  task follow_percent {
    restart on @part_by_percent

    if @part_by_percent is some(part) { @draft.part.set(part) }
  }

  task follow_part {
    restart on @offered

    if @is_amount_typed { return }
    if @offered is some(sum) and Amount.of(sum) is some(amount) {
      @draft.amount.set(amount)
    } else {
      editing.enter(edit @draft.amount, "")
    }
  }

  fn save(entered: Entered) {
    Entered { part, amount, day, reference, .. } = entered
    payment = Payment { day, part, amount, reference: reference.trim() }
    if store.change(payee.paying(payment)) { on.close() }
  }

  <FormDialog title="Payment for {name}" on.close={on.close()}>
    <form edits={edit @draft} key="payment" on.submit={save(form)}>
      <div class="fields level">
        <Field label="Part settled, in {invoice.currency}">
          <input
            inputmode="decimal"
            value={edit @draft.part}
            on.input={editing.enter(edit @draft.percent, "")}
          />
        </Field>
        <Field label="Or as a percentage of the invoice">
          <input
            inputmode="decimal"
            value={edit @draft.percent}
            on.input={if @draft.percent.text().is_blank() { @draft.part.set(invoice.owed()) }}
          />
        </Field>
      </div>
      <div class="fields">
        <Field label="Amount paid, in {store.current.rates.home}">
          <input
            autofocus
            inputmode="decimal"
            value={edit @draft.amount}
            on.input={@is_amount_typed = not @draft.amount.text().is_blank()}
          />
        </Field>
        <Field label="Date paid">
          <input type="date" value={edit @draft.day} on.input={@today = store.today()}/>
        </Field>
        <Field label="Reference, if any"><input value={edit @draft.reference}/></Field>
      </div>
      if @looks_short {
        <p class="alert warning" role="alert">
          "The part may be wrong: the amount paid is more than 10% below what that part comes to at the board's rate. "
          "If this is a deposit, enter its part or percentage."
        </p>
      }
      <p class="hint">
        if @offered is some(sum) { "At the board's rate it comes to {show.home(sum)}. " }
        "Enter what really left the bank, with its fees. New exchange rates won't change that amount."
      </p>
      if @draft.value() is some(Entered { part, amount, day, .. }) {
        <Preview
          payee={payee}
          invoice={invoice}
          payment={Payment { day, part, amount }}
          today={@today}
        />
      }
      <FormButtons submit="Save payment" on.cancel={on.close()}/>
    </form>
  </FormDialog>
}

view Preview(payee: Payee, invoice: Invoice, payment: Payment, today: time.Date) {
  live trial = try_change(store.current, payee.paying(payment), today)

  <div class="preview">
    match @trial {
      :refused(refusal) => <p class="danger">{refusal.message}</p>
      :accepted(proposed) => {
        <h3>"What this would change"</h3>
        <p class="left-owed">
          "It settles {show.foreign(payment.part, invoice.currency)}, "
          "and leaves {show.foreign(invoice.owed() - payment.part, invoice.currency)} owed."
        </p>
        <EffectsList proposed={proposed}/>
      }
    }
  </div>
}
