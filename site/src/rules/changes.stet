// What no change to a board may do. Each rule compares the board before a change with the board
// after it, and the Board type claims it of every method, including any that's added later.
part of board

// No order is placed above the cost that had been approved for it, or without the quotes and
// signatures that the table asks for.
spec fn places_only_approved_orders(was: Board, now: Board) -> Bool {
  every id, order in now.requests {
    if order.stage.is_placed {
      was.requests.get(id) is some(request)
        and if not request.stage.is_placed {
          cost = costs.delivered(order, now.bills, now.rates)
          cost <= request.approved_cost
            and approval.has_quotes(order, cost, now.policy)
            and approval.has_signatures(order, cost, now.policy)
        }
    }
  }
}

// An approved cost goes up only to an amount that everyone on its route had already signed for, and
// never past the margin. So a change can't bring its own signatures, or its own table.
spec fn approves_only_signed_costs(was: Board, now: Board) -> Bool {
  every id, request in now.requests {
    if was.requests.get(id) is some(before) {
      if request.approved_cost > before.approved_cost {
        approval.has_signatures(before, request.approved_cost, was.policy)
          and was.policy.is_within_margin(request.approved_cost, was.cost_of(before))
      }
    } else {
      request.approved_cost == 0 and request.signatures.is_empty()
    }
  }
}

// No cost is approved with fewer quotes than its route asks for, unless a reason is recorded.
spec fn approves_only_quoted_costs(was: Board, now: Board) -> Bool {
  every id, request in now.requests {
    if was.requests.get(id) is some(before) and request.approved_cost > before.approved_cost {
      approval.has_quotes_or_waiver(before, request, was.policy)
    }
  }
}

// A new signature is for no more than the cost and its margin, and none carries over to another
// title, supplier or budget.
spec fn signs_only_for_what_was_shown(was: Board, now: Board) -> Bool {
  every id, request in now.requests {
    if was.requests.get(id) is some(before) {
      every signature in request.signatures {
        request.is_same_purchase(before)
          and (before.signatures.has(signature)
            or was.policy.is_within_margin(signature.up_to, was.cost_of(before)))
      }
    }
  }
}

// A new rate, bill or table returns just the approved requests that have outgrown their approval.
spec fn returns_only_what_outgrew(was: Board, now: Board) -> Bool {
  every id, request in now.requests {
    if was.requests.get(id) is some(before) and request.stage != before.stage {
      before.stage == :approved
        and request.stage == :quoted
        and not approval.may_be_ordered(
          before,
          costs.delivered(before, now.bills, now.rates),
          now.policy,
        )
    }
  }
}

// An order can't be deleted. From its approval on, a request keeps its title, quotes and budget.
spec fn keeps_orders(was: Board, now: Board) -> Bool {
  every id, before in was.requests {
    if now.requests.get(id) is some(request) {
      if before.stage != :quoted {
        request.chosen == before.chosen
          and request.other_quotes == before.other_quotes
          and request.details.title == before.details.title
          and request.details.budget == before.details.budget
      }
    } else {
      not before.stage.is_placed
    }
  }
}

// A request is withdrawn only before it's received. It keeps its number, details, quotes and
// signatures, and its history gains the reason, with the stage and the cost that it had.
spec fn withdraws_on_record(was: Board, now: Board) -> Bool {
  every id, request in now.requests {
    if request.stage == :withdrawn {
      was.requests.get(id) is some(before)
        and (before.stage == :withdrawn or request.is_withdrawal_of(before, was.cost_of(before)))
    }
  }
}

// Nothing changes or deletes a withdrawn request, so it's never approved or ordered.
spec fn keeps_withdrawn(was: Board, now: Board) -> Bool {
  every id, before in was.requests { before.stage != :withdrawn or now.requests.get(id) == before }
}

// A request's quotes keep the amounts, the order and the badge that they had just before it was
// ordered or withdrawn, unless it's sent back. If those weren't recorded, none are made up later.
spec fn keeps_rankings(was: Board, now: Board) -> Bool {
  every id, request in now.requests {
    if request.stage.is_decided() and was.requests.get(id) is some(before) {
      (not before.stage.is_decided() or request.comparison == before.comparison)
        and (before.lacks_comparison() or offers.ranks_alike(before, was.rates, request, now.rates))
    }
  }
}

spec fn keeps_requests(was: Board, now: Board) -> Bool {
  every id, _ in was.requests { now.requests.has(id) }
}

// A history is only added to, and has each edit. A number isn't given to a second request.
spec fn keeps_records(was: Board, now: Board) -> Bool {
  now.last_request >= was.last_request and every id, request in now.requests {
    if was.requests.get(id) is some(before) {
      request.history.starts_with(before.history) and request.records_edits_since(before)
    } else {
      id > was.last_request
    }
  }
}

spec fn keeps_payments_for_goods(was: Board, now: Board) -> Bool {
  every id, request in now.requests {
    if was.requests.get(id) is some(before) {
      request.payments == before.payments
        and request.is_freight_invoiced == before.is_freight_invoiced
    } else {
      request.payments.is_empty()
    }
  }
}

// A bill with a payment keeps its payments and its lines, and so each share of those. No other
// bill gains one.
spec fn keeps_paid_bills(was: Board, now: Board) -> Bool {
  every id, bill in was.bills { bill.payments.is_empty() or now.bills.get(id) == bill }
    and every id, bill in now.bills { bill.payments.is_empty() or was.bills.get(id) == bill }
}

// One bill gains a payment, and nothing else about any bill changes.
spec fn adds_payment(was: Board, now: Board, id: Int, payment: Payment) -> Bool {
  was.bills.get(id) is some(bill)
    and now.bills.get(id) is some(paid)
    and paid.payments == bill.payments + [payment]
    and paid == Bill { ..bill, payments: paid.payments }
    and every other: Int { other == id or now.bills.get(other) == was.bills.get(other) }
}

// One bill loses a payment, and nothing else about any bill changes.
spec fn drops_payment(was: Board, now: Board, id: Int, at: Int) -> Bool {
  was.bills.get(id) is some(bill)
    and now.bills.get(id) is some(rest)
    and 0 <= at < bill.payments.size
    and rest.payments == bill.payments.without(at)
    and rest == Bill { ..bill, payments: rest.payments }
    and every other: Int { other == id or now.bills.get(other) == was.bills.get(other) }
}

// A bill that's shared by value keeps its values until it gains or loses a request, or is shared
// another way. So no new rate or price moves money between its requests.
spec fn keeps_values_on_bills(was: Board, now: Board) -> Bool {
  every id, bill in now.bills {
    if was.bills.get(id) is some(before) and before.basis == :value and bill.basis == :value {
      bill.lines == before.lines
        or any line in bill.lines { not before.lists(line.request) }
        or any line in before.lines { not bill.lists(line.request) }
    }
  }
}
