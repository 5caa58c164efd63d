// What differs between two versions of a board, so that Undo and Redo can say what they changed.
import ./board { Board }
import ./invoices { Payment }

// The ids of whatever was added, removed or altered.
pub fn changed_ids<T: Equal>(was: Map<Int, T>, now: Map<Int, T>) -> List<Int> {
  claim every id: Int { result.has(id) == (was.get(id) != now.get(id)) }

  was.keys().filter(id => was.get(id) != now.get(id)) + now.keys().filter(id => not was.has(id))
}

// The payments that `was` has and `now` lacks, to a supplier or on a bill.
pub fn payments_lost(was: Board, now: Board) -> List<Payment> {
  claim every id, request in was.requests {
    every payment in request.payments {
      result.has(payment) or (now.requests.get(id) is some(kept) and kept.payments.has(payment))
    }
  }

  claim every id, bill in was.bills {
    every payment in bill.payments {
      result.has(payment) or (now.bills.get(id) is some(kept) and kept.payments.has(payment))
    }
  }

  var lost = List<Payment>()
  for id, request in was.requests {
    lost += missing(request.payments, now.requests.get(id)?.payments else [])
  }

  for id, bill in was.bills {
    lost += missing(bill.payments, now.bills.get(id)?.payments else [])
  }

  lost
}

// Two payments may be just alike, so they're counted.
fn missing(was: [Payment], now: [Payment]) -> List<Payment> {
  claim every payment in was { result.has(payment) or now.has(payment) }
  claim every payment: Payment {
    result.count(it => it == payment)
      == max(was.count(it => it == payment) - now.count(it => it == payment), 0)
  }

  var left: List<Payment> = was
  for payment in now {
    if left.find(payment) is some(at) { _ = left.remove(at) }
  }

  left
}

// The card that was dragged, or both if two neighbors swapped. Without it, the two orders agree.
pub fn moved_cards(was: Board, now: Board) -> List<Int> {
  (before, after) = (in_order(was), in_order(now))
  for at in 0..min(before.size, after.size) {
    if before[at] == after[at] { continue }
    return [before[at], after[at]].filter(
      id => before.filter(it => it != id) == after.filter(it => it != id)
    )
  }

  []
}

fn in_order(board: Board) -> List<Int> { board.requests.keys().sorted_by(id => board.place_of(id)) }
