// What a change does to the requests, for a preview beforehand and a notice afterward.
import ./board { Board }
import ./cards { Card, card_for }
import ./costs
import ./money { Currency, Foreign, Money }

pub type Outcome = repriced | returned | overran

pub data Effect { key id: Int, card: Card, cost_before: Money, outcome: Outcome }

// Requests that need attention come first, and those that aren't affected are left out.
pub fn effects_of(before: Board, after: Board) -> List<Effect> {
  var found = List<Effect>()
  for id, request in after.requests {
    was = card_for(before.requests.get(id) else continue, before)
    card = card_for(request, after)
    outcome = outcome_of(was, card)
    if outcome != :repriced or card.cost != was.cost {
      found.push(Effect { id, card, cost_before: was.cost, outcome })
    }
  }

  found.sorted_by(effect => effect.outcome == :repriced)
}

fn outcome_of(was: Card, now: Card) -> Outcome {
  if now.was_returned() and not was.was_returned() { return :returned }
  if now.is_overrun() and not was.is_overrun() { :overran } else { :repriced }
}

// How much of a currency is still to be paid, which is all that a change in its rate can reach.
pub fn unpaid_in(currency: Currency, board: Board) -> Foreign {
  var unpaid: Foreign = 0
  for _, request in board.requests {
    if request.chosen.currency != currency { continue }
    if request.payment is none { unpaid += request.chosen.price }
    if costs.is_estimated(request, board.bills) { unpaid += request.chosen.freight }
  }

  for _, bill in board.bills {
    if bill.currency == currency and not bill.is_paid() { unpaid += bill.amount }
  }

  unpaid
}
