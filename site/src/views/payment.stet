// The payments to a supplier or on a bill: showing them, recording one, and taking one back.
import ../rules/invoices { Invoice }
import ../rules/money { Money }
import ../store
import ./payee { Payee }
import ./payment_form { PaymentForm }
import ./show

// A line for each payment, and one for what's still owed.
pub view PaymentLines(payee: Payee, name: Str, invoice: Invoice) {
  count = invoice.payments.size

  // With the count in the key, a double click can't take back the next payment too.
  for at, payment in invoice.payments key (at, count) {
    which = if count == 1 { "payment" } else { "payment {at + 1}" }
    <PartLine text="Paid {show.payment(payment, invoice.currency)}" amount={payment.amount}>
      <button
        class="small ghost"
        aria-label="Take back {which} for {name}"
        on.click={store.change(payee.taking_back(at))}
      >
        "Take back"
      </button>
    </PartLine>
  }
  if not invoice.is_paid() { <Owed payee={payee} name={name} invoice={invoice}/> }
}

pub view PartLine(text: Str, amount: Money, children: view()) {
  <li class="part">
    <div>{text}</div>
    children()
    <span class="sum">{show.home(amount)}</span>
  </li>
}

// The form goes with this view once nothing is owed, even if another tab paid it.
view Owed(payee: Payee, name: Str, invoice: Invoice) {
  var is_paying = false

  <PartLine
    text="{show.foreign(invoice.owed(), invoice.currency)} owed"
    amount={invoice.due(store.current.rates)}
  >
    <button class="small" aria-label="Record payment for {name}" on.click={@is_paying = true}>
      "Record payment"
    </button>
    if @is_paying {
      <PaymentForm payee={payee} name={name} invoice={invoice} on.close={@is_paying = false}/>
    }
  </PartLine>
}
