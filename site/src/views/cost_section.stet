// How a request's delivered cost is made up.
import ../rules/bills { Bill }
import ../rules/cards { Card }
import ../rules/costs
import ../rules/money { Money }
import ../store
import ./cost_bar { CostBar }
import ./payment { PartLine, PaymentLines }
import ./show

pub view CostSection(card: Card) {
  (request, board) = (card.request, store.current)
  quote = request.chosen
  is_unbilled = costs.is_unbilled(request, board.bills)
  is_dropped = not request.expects_freight_bill and not request.is_freight_invoiced

  <section class="delivered">
    <header><h3>"Delivered cost"</h3><strong>{show.home(card.cost)}</strong></header>
    <CostBar card={card}/>
    <ul class="lines">
      <InvoiceLines card={card}/>
      if is_unbilled {
        <CostLine
          name="Freight, as the supplier estimates it"
          amount={card.estimate}
          note={show.at_board_rate(quote.freight, quote.currency)}
        />
      } else if card.estimate > 0 {
        <CostLine
          name="What's left of the freight estimate"
          amount={card.estimate}
          note="{show.at_board_rate(quote.freight, quote.currency)}, less its freight bills"
        />
      }
      for id, bill in board.bills if bill.covers(card.id) key id {
        <CostLine
          name={bill.name}
          amount={bill.share_of(card.id, board.rates)}
          note="Share of {show.terms(bill.amount, bill.invoice())}"
        />
        if not bill.payments.is_empty() { <ShareLines bill={bill} request={card.id}/> }
      }
    </ul>
    if request.may_invoice_freight() {
      <label>
        <input
          type="checkbox"
          checked={request.is_freight_invoiced}
          on.change={store.take_step(card.id, :mark_freight(checked))}
        />
        "The supplier invoices the freight"
      </label>
    }
    if request.stage == :received and (is_unbilled or is_dropped) {
      <label>
        <input
          type="checkbox"
          checked={not request.expects_freight_bill}
          on.change={store.take_step(card.id, :expect_freight_bill(not checked))}
        />
        "No freight bill is coming, so drop the estimate"
      </label>
    }
    <BudgetNote card={card}/>
  </section>
}

view CostLine(name: Str, note: Str, amount: Money, ...li) {
  <li ...>
    <div>{name}<small>{note}</small></div>
    <span class="amount">{show.home(amount)}</span>
  </li>
}

// What the supplier asks for, and once it's ordered, the payments.
view InvoiceLines(card: Card) {
  (request, quote, invoice) = (card.request, card.request.chosen, card.request.invoice())

  <CostLine
    name="Goods from {quote.supplier}"
    amount={card.goods}
    note={show.terms(quote.price, invoice)}
  />
  if request.is_freight_invoiced {
    <CostLine
      class="same-invoice"
      name="Freight, on the supplier's invoice"
      amount={invoice.cost(store.current.rates) - card.goods}
      note={show.terms(quote.freight, invoice)}
    />
  }
  if request.stage.is_placed {
    <PaymentLines
      payee={:supplier(card.id)}
      name={if request.is_freight_invoiced { "the goods and freight" } else { "the goods" }}
      invoice={invoice}
    />
  }
}

// A request's share of each payment on a bill, and of what's still owed.
view ShareLines(bill: Bill, request: Int) {
  invoice = bill.invoice()

  for at, payment in bill.payments key at {
    <PartLine
      text="Share of {show.home(payment.amount)}, paid for {show.payment(payment, bill.currency)}"
      amount={bill.share_in(payment.amount, request)}
    />
  }
  if not invoice.is_paid() {
    <PartLine
      text="Share of {show.foreign(invoice.owed(), bill.currency)} owed"
      amount={bill.share_in(invoice.due(store.current.rates), request)}
    />
  }
}

view BudgetNote(card: Card) {
  line = store.budget_lines.first_where(line => line.id == card.request.details.budget) else return
  left = line.balance.left

  <p class="budget-note" class.danger={left < 0}>
    "Counted as {card.standing.name} in {line.name}, which "
    if left < 0 { "is {show.home(-left)} overdrawn." } else { "has {show.home(left)} left." }
  </p>
}
