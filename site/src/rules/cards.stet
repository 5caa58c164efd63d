// A card is a request with its figures worked out. Everything that the page shows comes from these.
part cards_lemmas

import ./approval
import ./bills { charges_add_up }
import ./board { Board }
import ./costs { Breakdown, Standing }
import ./money { Money }
import ./policy { Route }
import ./requests { Request }

// A withdrawn one costs 0, so a budget loses nothing by leaving it out of its three figures.
pub data Card {
  key id: Int,
  request: Request,
  goods: Money,
  cost: Money,
  paid: Money,
  estimate: Money,  // What's left of the supplier's estimate of the freight.
  standing: Standing,
  route: Route,
} where standing != :withdrawn or cost == 0

pub fn card_for(request: Request, board: Board) -> Card {
  spec parts = costs.breakdown(request, board.bills, board.rates)
  claim result.request == request and result.id == request.id
  claim result.goods == parts.goods
  claim result.cost == costs.delivered(request, board.bills, board.rates)
  claim result.estimate == parts.estimate
  claim result.paid == costs.paid(request, board.bills)
  claim result.standing == costs.standing(request, board.bills)

  // The route goes by the delivered cost, and not by the price of the goods.
  claim result.route == board.policy.route(result.cost)

  Breakdown { goods, estimate, delivered } = costs.breakdown(request, board.bills, board.rates)
  Card {
    id: request.id,
    request,
    goods,
    cost: delivered,
    paid: costs.paid(request, board.bills),
    estimate,
    standing: costs.standing(request, board.bills),
    route: board.policy.route(delivered),
  }
}

pub fn cards_of(board: Board) -> List<Card> {
  claim result.size == board.requests.size
  claim every i, card in result { card == card_for(board.requests.values()[i], board) }
  claim every card in result { board.budgets.has(card.request.details.budget) }

  // The cards are charged the whole of each bill and of each payment on it, and their costs hold
  // nothing but those bills, their goods and their estimates.
  claim every _, bill in board.bills {
    result.sum(card => bill.charge_to(card.id, board.rates)) == bill.cents(board.rates)
  }

  claim every _, bill in board.bills {
    every payment in bill.payments {
      result.sum(card => bill.cents_in(payment.amount, card.id)) == payment.amount.units
    }
  }

  claim result.sum(card => card.cost.units)
    == result.sum(card => costs.unshared_cents(card.request, board.bills, board.rates))
      + board.bills.values().sum(bill => bill.cents(board.rates))

  cards = board.requests.values().map(request => card_for(request, board))
  proof bills_are_charged_in_full(board)
  proof withdrawn_requests_have_no_shares(board)
  cards
}

// No money is left on a withdrawn request, and it's never returned or over approval.
pub proof fn withdrawn_cards_are_empty(board: Board, id: Int) {
  claim if board.requests.get(id) is some(request)
      and request.stage == :withdrawn
      and card_for(request, board) returns card {
    card.standing == :withdrawn
      and card.cost == 0
      and card.goods == 0
      and card.estimate == 0
      and card.paid == 0
      and not card.is_overrun()
      and not card.was_returned()
  }

  if board.requests.get(id)?.stage == :withdrawn {
    prove every bill in board.bills.values() { not bill.lists(id) and bill.paid_cents_of(id) == 0 }
  }
}

// Freight and other charges, whether they're billed or estimated.
pub fn Card.shipping(self) -> Money { @cost - @goods }

pub fn Card.is_overrun(self) -> Bool { approval.is_overrun(@request, @cost) }

pub fn Card.missing_quotes(self) -> Int { max(@route.quotes - @request.quote_count(), 0) }

pub fn Card.missing_signers(self) -> List<Text> {
  @route.signers.filter(signer => not approval.is_signed(@request, signer, @cost))
}

pub fn Card.is_ready_to_approve(self) -> Bool {
  @missing_signers().is_empty()
    and (@is_overrun() or (@request.stage == :quoted and @missing_quotes() == 0))
}

// Whether the board sent it back, and nobody has approved or withdrawn it since.
pub fn Card.was_returned(self) -> Bool {
  if @request.stage == :withdrawn { return false }
  for entry in reverse @request.history {
    if entry.event is :approved(_) { return false }
    if entry.event is :outgrew(_, _) | :route_changed { return true }
  }

  false
}
