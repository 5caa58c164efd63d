// Values that the tests of the rules share.
import time
import ./bills { Bill, Kind, Line, Measure }
import ./board { Board, Budget }
import ./invoices { Payment }
import ./money { Amount, Currency, ForeignAmount, Invoiced, Rate, Rates }
import ./requests { Details, Quote }

pub const today = time.Date.of(2027, 1, 8) else panic("that's a date")

pub fn nzd_at(rate: Rate) -> Rates {
  var rates = Rates { home: "TOP" }
  rates.foreign["NZD"] = rate
  rates
}

pub fn details(title: Str, budget: Int = 1) -> Details {
  Details { title, category: title, budget, raised: today }
}

pub fn nzd_quote(supplier: Str, price: ForeignAmount, freight: ForeignAmount = 0) -> Quote {
  Quote { supplier, currency: "NZD", price, freight }
}

pub fn nzd_bill(amount: ForeignAmount, weights: [(Int, Measure)], kind: Kind = :freight) -> Bill {
  lines = weights.map(((request, measure)) => Line { request, measure })
  Bill { name: "Voyage 12", day: today, kind, currency: "NZD", amount, basis: :weight, lines }
}

pub fn payment(part: Invoiced, amount: Amount) -> Payment { Payment { day: today, part, amount } }

pub fn nzd_rate(rate: Rate) -> Map<Currency, Rate> { nzd_at(rate).foreign }

// A board with two budgets, on which a New Zealand dollar costs 2.
pub fn clinic() -> Board {
  var board = Board("Clinic", "TOP")
  board.set_rates(nzd_rate(2), today)
  board.save_budget(1, Budget { name: "Equipment", allocation: 10_000 })
  board.save_budget(2, Budget { name: "Repairs", allocation: 500 })
  board
}

pub fn approve(edit board: Board, id: Int) {
  for signer in board.policy.route(board.cost_of(board.requests[id])).signers {
    board.take_step(id, :sign(signer), today)
  }

  board.take_step(id, :move(:approved), today)
}
