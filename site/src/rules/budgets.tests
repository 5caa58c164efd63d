import ./cards { cards_of }
import ./fixtures { approve, clinic, details, nzd_quote, nzd_rate, payment, today }

test "a request's whole cost moves from reserved to committed to spent" {
  var board = clinic()
  pump = board.add_request(details("Pump"), nzd_quote("Kiwi", 1000))
  _ = board.add_request(details("Hose"), nzd_quote("Kiwi", 50))
  _ = board.add_request(details("Paint", budget: 2), nzd_quote("Kiwi", 300))
  approve(edit board, pump)
  expect balance(1, 10_000, cards_of(board))
    == Balance { allocation: 10_000, reserved: 2100, committed: 0, spent: 0, left: 7900 }

  board.take_step(pump, :move(:ordered), today)
  board.take_step(pump, :pay(payment(board.requests[pump].chosen.price, 2010)), today)
  expect balance(1, 10_000, cards_of(board))
    == Balance { allocation: 10_000, reserved: 100, committed: 2010, spent: 0, left: 7890 }

  board.take_step(pump, :move(:received), today)
  board.set_rates(nzd_rate(3), today)
  expect balance(1, 10_000, cards_of(board))
    == Balance { allocation: 10_000, reserved: 150, committed: 0, spent: 2010, left: 7840 }
  expect balance(2, 500, cards_of(board)).left == -400
}

test "each budget has a line of its own, even with nothing charged to it" {
  var board = clinic()
  _ = board.add_request(details("Paint", budget: 2), nzd_quote("Kiwi", 300))
  expect lines_for(board.budgets, cards_of(board)).map(line => (line.name[..], line.balance.left))
    == [("Equipment", 10_000), ("Repairs", -100)]
}

expect balance(1, 500, [])
  == Balance { allocation: 500, reserved: 0, committed: 0, spent: 0, left: 500 }
