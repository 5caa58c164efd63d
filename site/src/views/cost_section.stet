// How a request's delivered cost is made up.
import locale
import ../rules/cards { Card }
import ../rules/costs
import ../rules/money { Currency, Foreign, Money, Payment }
import ../store
import ./payment { PaymentButton }
import ./request_card { CostBar }
import ./show

pub view CostSection(card: Card) {
  (request, board) = (card.request, store.current)
  quote = request.chosen
  is_unbilled = costs.is_unbilled(request, board.bills)

  <section class="delivered">
    <header><h3>"Delivered cost"</h3><strong>{show.home(card.cost)}</strong></header>
    <CostBar card={card}/>
    <ul class="lines">
      <CostLine
        name="Goods from {quote.supplier}"
        amount={card.goods}
        note={terms(quote.price, quote.currency, request.payment)}
      >
        if request.stage.is_placed {
          <PaymentButton
            name="the goods"
            due={card.goods}
            is_paid={request.payment is not none}
            on.pay={store.take_step(card.id, :pay(value))}
            on.take_back={store.take_step(card.id, :take_back_payment)}
          />
        }
      </CostLine>
      if is_unbilled {
        <CostLine
          name="Freight, as the supplier estimates it"
          amount={card.estimate}
          note={terms(quote.freight, quote.currency, none)}
        />
      } else if card.estimate > 0 {
        <CostLine
          name="What's left of the freight estimate"
          amount={card.estimate}
          note="{terms(quote.freight, quote.currency, none)}, less its freight bills"
        />
      }
      for id, bill in board.bills if bill.covers(card.id) key id {
        <CostLine
          name={bill.name}
          amount={bill.share_of(card.id, board.rates)}
          note="Share of {terms(bill.amount, bill.currency, bill.payment)}"
        />
      }
    </ul>
    if request.stage == :received and (is_unbilled or not request.expects_freight_bill) {
      <label>
        <input
          type="checkbox"
          checked={not request.expects_freight_bill}
          on.change={store.take_step(card.id, :expect_freight_bill(not checked))}
        />
        "No freight bill is coming, so drop the estimate"
      </label>
    }
    <BudgetNote card={card}/>
  </section>
}

view CostLine(name: Str, note: Str, amount: Money, children: view()) {
  <li>
    <div>{name}<small>{note}</small></div>
    children()
    <span class="amount">{show.home(amount)}</span>
  </li>
}

pub fn terms(amount: Foreign, currency: Currency, payment: Payment?) -> Text {
  price = show.foreign(amount, currency)
  rates = store.current.rates
  if payment is some(paid) { return "{price}, paid {locale.date(paid.day)}" }
  if rates.foreign.get(currency) is some(rate) { "{price} at {show.rate(rate)}" } else { price }
}

view BudgetNote(card: Card) {
  line = store.budget_lines.first_where(line => line.id == card.request.details.budget) else return
  left = line.balance.left

  <p class="budget-note" class.danger={left < 0}>
    "Counted as {card.standing.name} in {line.name}, which "
    if left < 0 { "is {show.home(-left)} overdrawn." } else { "has {show.home(left)} left." }
  </p>
}
