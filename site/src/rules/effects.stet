// What a change does to the requests, for a preview beforehand and a notice afterward.
import ./board { Board }
import ./cards { Card, card_for }
import ./costs
import ./money { Currency, Foreign, Money }
import ./requests { Request }

pub type Outcome = repriced | returned | overran

pub data Effect { key id: Int, card: Card, cost_before: Money, outcome: Outcome }

// Requests that need attention come first, and those that aren't affected are left out.
pub fn effects_of(before: Board, after: Board) -> List<Effect> {
  var found = List<Effect>()
  for id, request in after.requests {
    was = card_for(before.requests.get(id) else continue, before)
    card = card_for(request, after)
    outcome = outcome_of(was, card)
    if outcome != :repriced or card.cost != was.cost {
      found.push(Effect { id, card, cost_before: was.cost, outcome })
    }
  }

  found.sorted_by(effect => effect.outcome == :repriced)
}

fn outcome_of(was: Card, now: Card) -> Outcome {
  if now.was_returned() and not was.was_returned() { return :returned }
  if now.is_overrun() and not was.is_overrun() { :overran } else { :repriced }
}

// The requests whose chosen quote has another price or currency.
pub fn requoted(before: Board, after: Board) -> List<Int> {
  after.requests.keys().filter(id => {
    was = before.requests.get(id)?.chosen else return false
    now = after.requests[id].chosen
    was.price != now.price or was.currency != now.currency
  })
}

// How much of a currency is still to be paid, which is all that a change in its rate can reach.
pub fn unpaid_in(currency: Currency, board: Board) -> Foreign {
  var unpaid: Foreign = 0
  for _, request in board.requests {
    if request.chosen.currency != currency or request.stage == :withdrawn { continue }
    unpaid += request.invoice().owed() + estimate_left(request, board)
  }

  for _, bill in board.bills {
    if bill.currency == currency { unpaid += bill.invoice().owed() }
  }

  unpaid
}

// In the quote's currency. The part that bills have used up is counted with those bills.
fn estimate_left(request: Request, board: Board) -> Foreign {
  proved require request.stage != :withdrawn

  quote = request.chosen
  if costs.is_unbilled(request, board.bills) { return quote.freight }
  if costs.estimate(request, board.bills, board.rates) == 0 { return 0 }
  rate = board.rates.of(quote.currency) else panic("a board has a rate for every quote")
  used = costs.billed_freight(request.id, board.bills, board.rates)
      .mul_div(1_000_000, rate.units, :half_up)
    else panic("it's less than the estimate")
  quote.freight - Foreign.units(used.units)
}
