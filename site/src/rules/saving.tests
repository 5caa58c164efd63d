// A backup is a file that anyone can edit, so it has to keep every rule that the page does.
import ./fixtures { approve, clinic, details, nzd_bill, nzd_quote, payment, today }
import ./money { Foreign }

// The pump is quoted, the hose is approved for 21, the tank is ordered and paid, and a bill covers
// the pump and the tank.
fn worked_board() -> Board {
  var board = clinic()
  pump = board.add_request(details("Pump"), nzd_quote("Kiwi", 11_000, freight: 400))
  hose = board.add_request(details("Hose"), nzd_quote("Kiwi", 10))
  tank = board.add_request(details("Tank"), nzd_quote("Moa", 500))
  board.save_bill(1, nzd_bill(30, [(pump, 1), (tank, 2)], kind: :charges), today)
  approve(edit board, hose)
  approve(edit board, tank)
  board.take_step(tank, :move(:ordered), today)
  board.take_step(tank, :pay(payment(500, 1003)), today)
  board
}

test "a backup is refused if it holds what no form would take" {
  text = json.encode(worked_board())
  expect json.try_decode<Board>(text) == worked_board()
  (honest, edited) = each(
    (`"request":3`, `"request":1`),
    (`"basis":"weight"`, `"basis":"equal"`),
    (`"name":"Voyage 12"`, `"name":" "`),
    (`"name":"Major"`, `"name":""`),
    (`"Chief Executive"`, `" "`),
    (`"ministry":"Clinic"`, `"ministry":""`),
    (`"foreign":{`, `"foreign":{"TOP":0.5,`),
  )
  expect text.contains(honest) and json.try_decode<Board>(text.replace(honest, edited)) is none
}

fn is_accepted_after(id: Int, tamper: fn(edit Request)) -> Bool {
  var saved = worked_board().stand_in()
  tamper(edit saved.requests[id])
  json.try_decode<Board>(json.encode(saved)) is not none
}

test "a backup can't count one supplier's quote twice" {
  (first, second, is_fair) = each(
    ("Moa", "Tasman", true),
    ("Kiwi", "Kiwi", false),
    ("Moa", " KIWI", false),
    ("Moa", "moa ", false),
  )
  quotes = [nzd_quote(first, 11_000), nzd_quote(second, 11_000)]
  expect is_accepted_after(1, pump => pump.other_quotes = quotes) == is_fair
}

test "a backup can't make a request cheaper by a payment or by dropping its estimate" {
  id = each(1, 2)
  expect is_accepted_after(id, request => request.note(today, :signatures_cleared))
  expect not is_accepted_after(id, request => {
    request.payments = [payment(10, 1)]
    request.note(today, :part_paid(payment(10, 1), "NZD"))
  })

  expect not is_accepted_after(each(1, 2, 3), request => request.expects_freight_bill = false)
}

test "a backup's approved costs and payments have to be those in its histories" {
  expect not is_accepted_after(each(1, 2, 3), request => request.approved_cost = 9_000_000)
  expect not is_accepted_after(1, pump => pump.stage = :ordered)
  expect not is_accepted_after(3, tank => tank.payments = [])
  (paid, other) = (payment(500, 1003), each(payment(500, 1), payment(499, 1003)))
  expect not is_accepted_after(3, tank => tank.payments = [copy other])
  expect not is_accepted_after(3, tank => tank.note(today, :part_taken_back(copy paid, "NZD")))
  expect not is_accepted_after(3, tank => {
    tank.approved_cost = -1
    tank.note(today, :approved(-1))
  })
}

test "a backup's parts are above 0, and settle no more than the invoice" {
  (cents, is_fair) = each((2999, true), (3000, true), (3001, false), (0, false))
  part = Foreign.units(cents)
  var saved = worked_board().stand_in()
  saved.bills[1].payments = [payment(part, 1)]
  expect (json.try_decode<Board>(json.encode(saved)) is not none) == is_fair
  expect not is_accepted_after(3, tank => {
    tank.payments.push(payment(part, 1))
    tank.note(today, :part_paid(payment(part, 1), "NZD"))
  })
}

test "a backup's mark has to be in its history, and on an order with quoted freight" {
  (id, freight, is_noted, is_fair) =
    each((3, 9, true, true), (3, 9, false, false), (3, 0, true, false), (1, 9, true, false))
  expect is_fair == is_accepted_after(id, request => {
    request.chosen.freight = Foreign.units(freight)
    request.is_freight_invoiced = true
    if is_noted { request.note(today, :freight_marked(true)) }
  })
}

test "a backup can't revive a withdrawn request, or have one with no reason or with a bill" {
  var board = worked_board()
  board.take_step(2, :withdraw("No stock"), today)
  text = json.encode(board)
  expect json.try_decode<Board>(text) == board
  (honest, edited) = each(
    (`"No stock"`, `" "`),
    (`"No stock"`, `"\u200b"`),
    (`"stage":"withdrawn"`, `"stage":"quoted"`),
    (`"request":1`, `"request":2`),
  )
  expect text.contains(honest) and json.try_decode<Board>(text.replace(honest, edited)) is none
}

test "a backup's withdrawals have to be those in its histories" {
  expect not is_accepted_after(2, hose => (hose.stage, hose.approved_cost) = (:withdrawn, 0))
  withdrawal = requests.Withdrawal { reason: "No stock", stage: :approved, cost: 20 }
  expect not is_accepted_after(
    each(2, 3),
    request => request.note(today, :withdrawn(copy withdrawal)),
  )
}

test "a backup's comparison has an amount for each quote, of a request that's decided" {
  (id, count, cents, is_fair) =
    each((3, 1, 0, true), (3, 0, 0, false), (3, 2, 0, false), (3, 1, -1, false), (2, 1, 0, false))
  kept = requests.Comparison { day: today, amounts: List.filled(count, Money.units(cents)) }
  expect is_accepted_after(id, request => request.comparison = copy kept) == is_fair
}

test "a backup can't list a signer twice, or lead to a number below 1" {
  expect not is_accepted_after(2, hose => hose.signatures.push(copy hose.signatures[0]))
  expect Board.from_stand_in(Saved { ..clinic().stand_in(), last_request: -1 }) is none
}

// The page's first version wrote this file. If it stops reading, so will boards that are in use.
const first_backup: Str = embed "first_backup.json"

test "a backup from the first version still reads" {
  board = json.decode<Board>(first_backup)
  expect board.requests.values().map(request => board.cost_of(request))
    == [16_316.39, 7545.61, 21_041.54, 13_389.15, 22_041, 50_694, 20_847.50, 2971.50, 2688, 8248.50]
}

test "an old payment settles its whole invoice, and isn't converted twice" {
  board = json.decode<Board>(first_backup)
  expect board.requests[4].payments.map(it => (it.part, it.amount)) == [(8900, 12_402.15)]
  expect board.bills[1].payments.map(it => (it.part, it.amount)) == [(3280, 4575.60)]
  expect json.try_decode<Board>(json.encode(board)) == board
}

test "an old backup's payment has to be the last one in its history" {
  entry = `"event":{"paid":12402.15}}`
  taken_back = `,{"day":"2027-01-01","event":"payment_taken_back"}`
  earlier = `"event":{"paid":5.00}}` + taken_back + `,{"day":"2026-12-02",`
  expect json.try_decode<Board>(first_backup.replace(entry, earlier + entry)) is some(board)
    and board.requests[4].history.any(it => it.event == :paid(5))
    and board.requests[4].payments.size == 1

  (honest, edited) = each(
    (entry[..], entry + taken_back),
    (`"amount":12402.15`, `"amount":1.00`),
    (`"payment":{"day":"2026-12-02","amount":12402.15},`, ""),
  )
  expect first_backup.contains(honest)
  expect json.try_decode<Board>(first_backup.replace(honest, edited)) is none
}

test "a saved board with two suppliers that only look alike still reads, and can be mended" {
  var saved = worked_board().stand_in()
  saved.requests[1].other_quotes = [nzd_quote("Ki wi", 11_000)]
  var board = json.decode<Board>(json.encode(saved))
  respelled = Step.revise_quote("Ki wi", nzd_quote("Kiwi", 11_000))
  expect board.take_step(1, respelled, today) fails Refusal.supplier_has_quoted
  expect board.take_step(1, :remove_quote("Ki wi"), today) succeeds
}

test "two saved quotes that differ only in a mark still count, and a price can be corrected" {
  var saved = worked_board().stand_in()
  saved.requests[1].chosen = nzd_quote("Vava'u Trading", 3000)
  saved.requests[1].other_quotes = [nzd_quote("Vava`u Trading", 3100)]
  var board = json.decode<Board>(json.encode(saved))
  supplier = each("Vava'u Trading", "Vava`u Trading")
  board.take_step(1, :revise_quote(supplier, nzd_quote(supplier, 3200)), today)
  approve(edit board, 1)
  expect board.requests[1].quote_count() == 2 and board.requests[1].approved_cost > 5000
}

const huge = [999_999_998, 999_999_999, 1_000_000_000, Int.max_value() - 1, Int.max_value()]

test "whatever number a saved board has reached, the next request is added or refused" {
  last_request = each(huge)
  var board = json.decode<Board>(json.encode(Saved { ..worked_board().stand_in(), last_request }))
  if last_request < 999_999_999 {
    expect board.add_request(details("Rope"), nzd_quote("Kiwi", 1)) == last_request + 1
  } else {
    expect board.add_request(details("Rope"), nzd_quote("Kiwi", 1)) fails Refusal(_)
  }
}

test "whatever ids a saved board's budgets and bills have, there's one for the next" {
  var saved = worked_board().stand_in()
  id = each(huge[..] + [Int.min_value(), -1, 0])
  saved.budgets[id] = copy saved.budgets[1]
  saved.bills[id] = copy saved.bills[1]
  board = json.decode<Board>(json.encode(saved))
  expect not board.budgets.has(board.unused_budget_id())
  expect not board.bills.has(board.unused_bill_id())
}
