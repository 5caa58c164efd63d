// Recording a payment, for a request's goods or for a bill.
import editing { Draft }
import ../rules/money { Amount, Money }
import ../store
import ./forms { Field, FormButtons, FormDialog }
import ./show

data Entered { amount: Amount }

// `due` is the amount at today's rate, which is seldom just what the bank takes.
pub view PaymentButton(name: Str, due: Money, is_paid: Bool, on.pay: Amount, on.take_back) {
  if is_paid {
    <button class="small ghost" aria-label="Take back payment for {name}" on.click={on.take_back()}>
      "Take back payment"
    </button>
  } else {
    <Unpaid name={name} due={due} on.pay={on.pay(value)}/>
  }
}

// The form goes with this view once the payment is saved, and stays open if that's refused.
view Unpaid(name: Str, due: Money, on.pay: Amount) {
  var is_paying = false

  <button class="small" aria-label="Record payment for {name}" on.click={@is_paying = true}>
    "Record payment"
  </button>
  if @is_paying {
    <PaymentForm name={name} due={due} on.close={@is_paying = false} on.pay={on.pay(value)}/>
  }
}

view PaymentForm(name: Str, due: Money, on.pay: Amount, on.close) {
  var draft = Draft<Entered>.blank()
    .preset((edit new) => if Amount.of(due) is some(amount) { new.amount.set(amount) })

  fn save(entered: Entered) { on.pay(entered.amount) }

  <FormDialog title="Payment for {name}" on.close={on.close()}>
    <form edits={edit @draft} key="payment" on.submit={save(form)}>
      <Field label="Amount paid, in {store.current.rates.home}">
        <input autofocus inputmode="decimal" value={edit @draft.amount}/>
      </Field>
      <p class="hint">
        "At the board's rate it comes to {show.home(due)}. Enter what really left the bank, with its fees. "
        "New exchange rates won't change that amount."
      </p>
      <FormButtons submit="Save payment" on.cancel={on.close()}/>
    </form>
  </FormDialog>
}
