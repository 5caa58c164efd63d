// All that has left the bank, request by request, to check against its statement.
import time
import ./bills { Bill }
import ./board { Board }
import ./costs { Bills }
import ./invoices { Payment }
import ./money { Money }
import ./requests { Request }

// A payment to a supplier, or one request's share of a payment on a bill.
pub data Outgoing { day: time.Date, reference: Text, paid_to: Text, request: Int, amount: Money }

pub fn outgoings_of(board: Board) -> List<Outgoing> {
  // They add up to what the cards say is paid.
  claim result.sum(outgoing => outgoing.amount.units)
    == board.requests.values().sum(request => costs.paid_cents(request, board.bills))

  // The latest date is first, and then the lowest request number.
  claim every i in 1..result.size {
    result[i - 1].day > result[i].day
      or (result[i - 1].day == result[i].day and result[i - 1].request <= result[i].request)
  }

  board.requests.values()
    .flat_map(request => outgoings_for(request, board.bills))
    .sorted_by(outgoing => (outgoing.day, -outgoing.request))
    .reversed()
}

fn outgoings_for(request: Request, bills: Bills) -> List<Outgoing> {
  claim result.sum(outgoing => outgoing.amount.units) == costs.paid_cents(request, bills)

  request.payments.map(paid => outgoing(paid, request.chosen.supplier, request.id, paid.amount))
    + bills.values().flat_map(bill => shares_paid(bill, request.id))
}

fn shares_paid(bill: Bill, request: Int) -> List<Outgoing> {
  claim result.sum(outgoing => outgoing.amount.units) == bill.paid_cents_of(request)

  if not bill.covers(request) { return [] }
  bill.payments.map(paid => outgoing(paid, bill.name, request, bill.share_in(paid.amount, request)))
}

fn outgoing(payment: Payment, paid_to: Str, request: Int, amount: Money) -> Outgoing {
  Outgoing { day: payment.day, reference: payment.reference, paid_to, request, amount }
}
