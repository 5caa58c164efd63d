import ./fixtures { approve, clinic, details, nzd_bill, nzd_quote, nzd_rate, payment, today }
import ./requests { Comparison, Entry, Stage, Withdrawal }
import ./sample { sample_board }

// Request 1 costs 2,000 and 800 of estimated freight, and is approved for 2,940.
fn with_approved_pump() -> Board {
  var board = clinic()
  approve(edit board, board.add_request(details("Pump"), nzd_quote("Kiwi", 1000, freight: 400)))
  board
}

test "a rate that outgrows an approval returns the request, which then can't be ordered" {
  var board = with_approved_pump()
  board.set_rates(nzd_rate(2.1), today)
  expect board.requests[1].stage == :approved
  board.set_rates(nzd_rate(2.10001), today)
  expect board.requests[1].stage == :quoted
  expect board.take_step(1, :move(:ordered), today) fails Refusal.not_approved
}

test "a bill returns a request whether it's added or paid dearly" {
  var added = with_approved_pump()
  added.save_bill(1, nzd_bill(471, [(1, 1)]), today)
  expect added.requests[1].stage == :quoted

  var paid = with_approved_pump()
  paid.save_bill(1, nzd_bill(470, [(1, 1)]), today)
  expect paid.requests[1].stage == :approved
  paid.pay_bill(1, payment(470, 940.01), today)
  expect paid.requests[1].stage == :quoted
}

test "a small freight bill doesn't lower what's approved, so removing it returns nothing" {
  var board = clinic()
  id = board.add_request(details("Pump"), nzd_quote("Kiwi", 1000, freight: 400))
  board.save_bill(1, nzd_bill(10, [(id, 1)]), today)
  approve(edit board, id)
  board.remove_bill(1, today)
  expect (board.requests[id].stage, board.requests[id].approved_cost) == (:approved, 2940)
}

test "a stricter table returns a request that's approved, and leaves one that's ordered" {
  var board = with_approved_pump()
  hose = board.add_request(details("Hose"), nzd_quote("Kiwi", 10))
  approve(edit board, hose)
  board.take_step(hose, :move(:ordered), today)
  bands = [Band { from: 0, name: "All", quotes: 2, signers: [] }]
  board.set_policy(Policy { ..board.policy, bands }, today)
  expect board.requests.values().map(request => request.stage) == [:quoted, :ordered]
}

test "canceling an order that has overrun doesn't leave it approved" {
  var board = with_approved_pump()
  board.take_step(1, :move(:ordered), today)
  board.set_rates(nzd_rate(3), today)
  board.take_step(1, :move(:approved), today)
  expect board.requests[1].stage == :quoted
}

test "a paid bill can't be changed, paid again or removed" {
  var board = with_approved_pump()
  board.save_bill(1, nzd_bill(100, [(1, 1)]), today)
  board.pay_bill(1, payment(100, 205), today)
  expect board.pay_bill(1, payment(100, 205), today) fails Refusal.already_paid
  expect board.save_bill(1, nzd_bill(5, [(1, 1)]), today) fails Refusal.already_paid
  expect board.remove_bill(1, today) fails Refusal.already_paid
  board.take_back_bill_payment(1, 0, today)
  expect (board.bills[1].total(board.rates), board.cost_of(board.requests[1])) == (200, 2800)
}

test "a bill is locked while any payment stands, and can't be saved with one" {
  var board = with_approved_pump()
  bill = nzd_bill(100, [(1, 1)])
  expect board.save_bill(1, Bill { ..bill, payments: [payment(30, 61)] }, today) fails Refusal(_)
  board.save_bill(1, bill, today)
  for paid in [payment(30, 61), payment(70, 144)] { board.pay_bill(1, paid, today) }
  expect board.take_back_bill_payment(1, each(-1, 2), today) fails Refusal.gone
  board.take_back_bill_payment(1, 0, today)
  expect board.bills[1].payments == [payment(70, 144)]
  expect board.save_bill(1, bill, today) fails Refusal.partly_paid
  expect board.revalue_bill(1, bill, today) fails Refusal.partly_paid
  expect board.remove_bill(1, today) fails Refusal.partly_paid
  board.take_back_bill_payment(1, 0, today)
  expect board.remove_bill(1, today) succeeds
}

test "a bill can't list a request twice, or call unequal shares equal" {
  var board = with_approved_pump()
  hose = board.add_request(details("Hose"), nzd_quote("Kiwi", 10))
  expect board.save_bill(
    1,
    nzd_bill(9, [(1, 1), (hose, 1), (1, 1)]),
    today,
  ) fails Refusal.unsound_bill
  unequal = Bill { ..nzd_bill(9, [(1, 1), (hose, 2)]), basis: :equal }
  expect board.save_bill(1, unequal, today) fails Refusal.unsound_bill
}

test "nothing that holds money can be removed, and a number isn't used again" {
  var board = with_approved_pump()
  board.save_bill(1, nzd_bill(100, [(1, 1)]), today)
  expect board.remove_request(1) fails Refusal.on_a_bill
  expect board.remove_budget(1) fails Refusal.budget_in_use
  board.remove_bill(1, today)
  board.remove_request(1)
  expect board.add_request(details("Hose"), nzd_quote("Kiwi", 10)) == 2
  approve(edit board, 2)
  board.take_step(2, :move(:ordered), today)
  expect board.remove_request(2) fails Refusal.already_ordered
}

test "a saved board reads back, unless it has been edited to break a rule" {
  board = with_approved_pump()
  text = json.encode(board)
  expect json.try_decode<Board>(text) == board
  (honest, edited) = each(
    (`"price":1000.00`, `"price":5000.00`),
    (`"currency":"NZD"`, `"currency":"EUR"`),
    (`"budget":1`, `"budget":7`),
    (`"last_request":1`, `"last_request":0`),
  )
  expect text.contains(honest) and json.try_decode<Board>(text.replace(honest, edited)) is none
}

test "the sample's outboard can't be deleted until its order is canceled" {
  var board = sample_board(today)
  expect board.apply(:remove_request(5), today) fails Refusal.already_ordered
  board.apply(:take_step(5, :move(:approved)), today)
  board.apply(:remove_request(5), today)
  expect not board.requests.has(5) and json.try_decode<Board>(json.encode(board)) == board
}

test "a withdrawn request keeps its record, and takes no further change" {
  var board = with_approved_pump()
  stage = each(Stage.quoted, :approved, :ordered, :shipped)
  board.take_step(1, :move(stage), today)
  was = copy board.requests[1]
  board.take_step(1, :withdraw("No stock"), today)
  entry = Entry {
    day: today,
    event: :withdrawn(Withdrawal { reason: "No stock", stage, cost: 2800 }),
  }

  comparison = Comparison { day: today, amounts: [2800] }
  expect board.requests[1] == Request {
    ..was,
    stage: :withdrawn,
    approved_cost: 0,
    comparison,
    history: was.history + [entry],
  }

  withdrawn = copy board
  changes: List<Change> = Stage.all.map(to => Change.take_step(1, :move(to))) + [
    Change.take_step(1, :describe(Details { ..was.details, category: "Hose" })),
    :take_step(1, :sign("Head of Division")),
    :take_step(1, :unsign("Head of Division")),
    :take_step(1, :pay(payment(1, 1))),
    :take_step(1, :withdraw("Again")),
    :remove_request(1),
    :save_bill(none, nzd_bill(100, [(1, 1)])),
  ]
  for change in changes { expect board.apply(change, today) fails Refusal.withdrawn }
  expect board == withdrawn and json.try_decode<Board>(json.encode(board)) == board
}

test "a request isn't withdrawn while it's received, on a bill or paid for at all" {
  var board = with_approved_pump()
  withdraw = Step.withdraw("No stock")
  board.take_step(1, :move(:received), today)
  expect board.take_step(1, withdraw, today) fails Refusal.already_received
  board.take_step(1, :move(:shipped), today)
  board.take_step(1, :pay(payment(300, 600)), today)
  board.save_bill(1, nzd_bill(100, [(1, 1)]), today)
  expect board.take_step(1, withdraw, today) fails Refusal.partly_paid
  board.take_step(1, :take_back_payment(0), today)
  expect board.take_step(1, withdraw, today) fails Refusal.on_a_bill
  board.remove_bill(1, today)
  expect board.take_step(1, :move(:withdrawn), today) fails Refusal.not_a_move
  expect board.take_step(1, withdraw, today) succeeds
}
