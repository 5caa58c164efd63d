// How a board is saved. What's read back may have been edited by hand, so it's checked first.
part of board

pub data Saved {
  ministry: Text,
  rates: Rates,
  policy: Policy,
  budgets: Map<Int, Budget>,
  requests: Map<Int, Request>,
  bills: Bills,
  card_order: List<Int>,
  last_request: Int,
}

// With `is_saved`, a backup has the versions of its records, as the board in the browser does.
pub Saved is Json { is_saved = true }
pub Board is Json { is_saved = true }

pub Board is StandIn {
  rejection = "breaks the board's rules"

  fn stand_in(self) -> Saved {
    Saved {
      ministry: @ministry,
      rates: @rates,
      policy: @policy,
      budgets: @budgets,
      requests: @requests,
      bills: @bills,
      card_order: @card_order,
      last_request: @last_request,
    }
  }

  fn from_stand_in(take saved: Saved) -> Board? {
    Saved { ministry, rates, policy, budgets, requests, bills, card_order, last_request } =
      take saved
    is_sound = last_request >= 0
      and requests.all((id, request) => request.id == id and 1 <= id <= last_request)
      and requests.all((_, request) => request.is_sound())
      and bills.all((_, bill) => bill.is_sound() and not lists_withdrawn(bill, requests))
      and not ministry.is_blank()
      and policy.has_names()
      and not rates.foreign.has(rates.home)
      and is_complete(requests, bills, budgets, rates)
    if not is_sound { return none }
    for _, request in requests {
      if request.stage != :approved { continue }
      if approval.may_be_ordered(request, costs.delivered(request, bills, rates), policy) {
        continue
      }

      cost = cost_in_earlier_versions(request, bills, rates)
      if not approval.may_be_ordered(request, cost, policy) { return none }
    }

    // A saved board has to read the same in every tab and on every day, so this takes no date.
    var reviewed = requests
    review_all(edit reviewed, bills, rates, policy, :of_last_entry)
    orders = Set.of(reviewed.keys().filter(id => reviewed[id].stage.is_placed))
    Board {
      ministry,
      rates,
      policy,
      budgets,
      requests: reviewed,
      bills,
      card_order,
      last_request,
      orders,
    }
  }
}

// This serves only old boards. They were approved when any freight bill replaced the whole
// estimate, as one now does only once the goods are received.
fn cost_in_earlier_versions(request: Request, bills: Bills, rates: Rates) -> Money {
  claim if request.stage != :withdrawn and costs.delivered(request, bills, rates) returns cost {
    result <= cost
  }

  costs.delivered(Request { ..request, stage: :received }, bills, rates)
}

// The checks never cost the purchaser her work: any board that the page can hold passes them.
pub proof fn every_board_is_accepted(board: Board) {
  claim if Board.from_stand_in(board.stand_in()) returns found { found == board }

  if Board.from_stand_in(board.stand_in()) returns some(found) {
    prove found.requests == board.requests
    prove every id: Int { found.orders.has(id) == board.orders.has(id) }
    prove found.orders == board.orders
  }
}
