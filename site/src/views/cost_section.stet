// How a request's delivered cost is made up.
import locale
import ../rules/cards { Card }
import ../rules/costs
import ../rules/invoices { Invoice, Payment }
import ../rules/money { Currency, Foreign, Money }
import ../store
import ./payment { PaymentButton }
import ./request_card { CostBar }
import ./show

pub view CostSection(card: Card) {
  (request, board) = (card.request, store.current)
  quote = request.chosen
  is_unbilled = costs.is_unbilled(request, board.bills)

  <section class="delivered">
    <header><h3>"Delivered cost"</h3><strong>{show.home(card.cost)}</strong></header>
    <CostBar card={card}/>
    <ul class="lines">
      <CostLine
        name="Goods from {quote.supplier}"
        amount={card.goods}
        note={terms(request.invoice())}
      >
        if request.stage.is_placed {
          <PaymentButton
            name="the goods"
            due={card.goods}
            is_paid={request.invoice().is_paid()}
            on.pay={store.take_step(card.id, :pay(Payment {
              day: store.today(),
              part: quote.price,
              amount: value,
            }))}
            on.take_back={store.take_step(card.id, :take_back_payment(0))}
          />
        }
      </CostLine>
      if is_unbilled {
        <CostLine
          name="Freight, as the supplier estimates it"
          amount={card.estimate}
          note={at_board_rate(quote.freight, quote.currency)}
        />
      } else if card.estimate > 0 {
        <CostLine
          name="What's left of the freight estimate"
          amount={card.estimate}
          note="{at_board_rate(quote.freight, quote.currency)}, less its freight bills"
        />
      }
      for id, bill in board.bills if bill.covers(card.id) key id {
        <CostLine
          name={bill.name}
          amount={bill.share_of(card.id, board.rates)}
          note="Share of {terms(bill.invoice())}"
        />
      }
    </ul>
    if request.stage == :received and (is_unbilled or not request.expects_freight_bill) {
      <label>
        <input
          type="checkbox"
          checked={not request.expects_freight_bill}
          on.change={store.take_step(card.id, :expect_freight_bill(not checked))}
        />
        "No freight bill is coming, so drop the estimate"
      </label>
    }
    <BudgetNote card={card}/>
  </section>
}

view CostLine(name: Str, note: Str, amount: Money, children: view()) {
  <li>
    <div>{name}<small>{note}</small></div>
    children()
    <span class="amount">{show.home(amount)}</span>
  </li>
}

pub fn terms(invoice: Invoice) -> Text {
  last_day = invoice.payments.map(payment => payment.day).max()
    else return at_board_rate(invoice.amount, invoice.currency)
  price = show.foreign(invoice.amount, invoice.currency)
  if invoice.is_paid() { "{price}, paid {locale.date(last_day)}" } else { "{price}, partly paid" }
}

fn at_board_rate(amount: Foreign, currency: Currency) -> Text {
  price = show.foreign(amount, currency)
  rate = store.current.rates.foreign.get(currency) else return price
  "{price} at {show.rate(rate)}"
}

view BudgetNote(card: Card) {
  line = store.budget_lines.first_where(line => line.id == card.request.details.budget) else return
  left = line.balance.left

  <p class="budget-note" class.danger={left < 0}>
    "Counted as {card.standing.name} in {line.name}, which "
    if left < 0 { "is {show.home(-left)} overdrawn." } else { "has {show.home(left)} left." }
  </p>
}
