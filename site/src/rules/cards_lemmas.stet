// The steps of the proof that a board's cards are charged the whole of each bill, and no more.
part of cards

proof fn bills_are_charged_in_full(board: Board) {
  spec (ids, bills, rates) = (board.requests.keys(), board.bills, board.rates)

  require every request in board.requests.values() {
    costs.delivered(request, bills, rates) returns _
  }

  claim every _, bill in bills {
    ids.sum(id => bill.charge_to(id, rates)) == bill.cents(rates)
      and every payment in bill.payments {
        ids.sum(id => bill.cents_in(payment.amount, id)) == payment.amount.units
      }
  }

  claim board.requests.values().sum(request => costs.shared_cents(request.id, bills, rates))
    == bills.values().sum(bill => bill.cents(rates))

  prove every id in ids {
    every bill in bills.values() {
      if bill.lists(id) { bill.share_of(id, rates) returns _ }
    }
  }

  prove every bill in bills.values() {
    ids.sum(id => bill.charge_to(id, rates)) == bill.cents(rates)
      and every payment in bill.payments {
        ids.sum(id => bill.cents_in(payment.amount, id)) == payment.amount.units
      }
  } by {
    prove every line in bill.lines { board.requests.has(line.request) }
    prove every line in bill.lines { ids.count(id => id == line.request) == 1 }
    charges_add_up(bill, rates, ids)
  }

  // Adding the charges up request by request comes to the same as adding them bill by bill.
  sum_by_rows_or_columns(
    ids,
    bills.values(),
    (id, bill) => bill.charge_to(id, rates),
    id => costs.shared_cents(id, bills, rates),
    bill => bill.cents(rates),
  )
}

proof fn withdrawn_requests_have_no_shares(board: Board) {
  claim every request in board.requests.values() {
    if request.stage == :withdrawn {
      costs.shared_cents(request.id, board.bills, board.rates) == 0
    }
  }
}
