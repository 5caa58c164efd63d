// A card is a request with its figures worked out. Everything that the page shows comes from these.
import ./approval
import ./board { Board }
import ./costs { Standing }
import ./money { Money }
import ./policy { Route }
import ./requests { Request }

pub data Card {
  key id: Int,
  request: Request,
  goods: Money,
  cost: Money,
  paid: Money,
  is_estimated: Bool,
  standing: Standing,
  route: Route,
}

pub fn card_for(request: Request, board: Board) -> Card {
  claim result.request == request and result.id == request.id
  claim result.cost == costs.delivered(request, board.bills, board.rates)
  claim result.standing == costs.standing(request, board.bills)

  // The route goes by the delivered cost, and not by the price of the goods.
  claim result.route == board.policy.route(result.cost)

  cost = board.cost_of(request)
  Card {
    id: request.id,
    request,
    goods: costs.goods(request, board.rates),
    cost,
    paid: costs.paid(request, board.bills, board.rates),
    is_estimated: costs.is_estimated(request, board.bills),
    standing: costs.standing(request, board.bills),
    route: board.policy.route(cost),
  }
}

pub fn cards_of(board: Board) -> List<Card> {
  claim result.size == board.requests.size
  claim every i, card in result { card == card_for(board.requests.values()[i], board) }

  board.requests.values().map(request => card_for(request, board))
}

// Freight and other charges, whether they're billed or estimated.
pub fn Card.shipping(self) -> Money { @cost - @goods }

pub fn Card.is_overrun(self) -> Bool { approval.is_overrun(@request, @cost) }

pub fn Card.missing_quotes(self) -> Int { max(@route.quotes - @request.quote_count(), 0) }

pub fn Card.missing_signers(self) -> List<Text> {
  @route.signers.filter(signer => not approval.is_signed(@request, signer, @cost))
}

pub fn Card.is_ready_to_approve(self) -> Bool {
  @missing_signers().is_empty()
    and (@is_overrun() or (@request.stage == :quoted and @missing_quotes() == 0))
}

// Whether the board sent it back, and nobody has approved it since.
pub fn Card.was_returned(self) -> Bool {
  for entry in reverse @request.history {
    if entry.event is :approved(_) { return false }
    if entry.event is :outgrew(_, _) | :route_changed { return true }
  }

  false
}
