import ./fixtures { details, nzd_at, nzd_bill, nzd_quote, payment }
import ./requests { Stage }

const pump = Request {
  id: 1,
  details: details("Pump"),
  chosen: nzd_quote("Kiwi", 1000, freight: 400),
}

test "a larger freight bill replaces the estimate, and other charges add to it" {
  var bills = Bills()
  expect delivered(pump, bills, nzd_at(1.5)) == 2100
  bills[1] = nzd_bill(100, [(1, 1)], kind: :charges)
  expect delivered(pump, bills, nzd_at(1.5)) == 2250
  bills[2] = nzd_bill(5000, [(2, 1)])
  expect delivered(pump, bills, nzd_at(1.5)) == 2250
  bills[3] = nzd_bill(3000, [(1, 10), (2, 20)])
  expect delivered(pump, bills, nzd_at(1.5)) == 3150
}

test "small freight bills use up the estimate, and replace it only once the goods are received" {
  var bills = Bills()
  bills[1] = nzd_bill(10, [(1, 1)])
  bills[2] = nzd_bill(90, [(1, 1), (2, 2)])
  bills[3] = nzd_bill(100, [(1, 1)], kind: :charges)
  request = Request { ..pump, stage: each(requests.board_stages) }
  expect (estimate(request, bills, nzd_at(1.5)), delivered(request, bills, nzd_at(1.5)))
    == if request.stage == :received { (0, 1710) } else { (540, 2250) }
}

test "a new rate moves the unpaid freight, and not the paid goods" {
  bought = Request { ..pump, stage: :ordered, payments: [payment(1000, 1490)] }
  expect delivered(bought, Bills(), nzd_at(1.5)) == 2090
  expect delivered(bought, Bills(), nzd_at(2)) == 2290
  expect paid(bought, Bills()) == 1490
}

test "a request is spent only when it's received, and its goods and bills are paid" {
  var request = copy pump, bills = Bills()
  expect standing(request, bills) == :reserved
  request.stage = :approved
  expect standing(request, bills) == :reserved
  request.stage = :received
  expect standing(request, bills) == :committed
  request.payments = [payment(1000, 1500)]
  expect standing(request, bills) == :committed
  expect standing(Request { ..request, expects_freight_bill: false }, bills) == :spent
  bills[1] = nzd_bill(300, [(1, 1)])
  expect standing(request, bills) == :committed
  bills[1].payments.push(payment(299.99, 450))
  expect standing(request, bills) == :committed
  bills[1].payments.push(payment(0.01, 0))
  expect standing(request, bills) == :spent
  expect standing(Request { ..request, stage: :shipped }, bills) == :committed
  expect standing(Request { ..request, payments: [] }, bills) == :committed
  expect standing(Request { ..request, payments: [payment(999.99, 1500)] }, bills) == :committed
}

test "an invoice with the freight is divided as price to freight, and the goods round half up" {
  var marked = Request { ..pump, chosen: nzd_quote("Kiwi", 1, freight: 1), stage: :ordered }
  marked.is_freight_invoiced = true
  marked.payments = [payment(2, 3.01)]
  expect (goods(marked, nzd_at(2)), delivered(marked, Bills(), nzd_at(2))) == (1.51, 3.01)
  marked.chosen = nzd_quote("Kiwi", 0, freight: 2)
  expect (goods(marked, nzd_at(2)), delivered(marked, Bills(), nzd_at(2))) == (0, 3.01)
}

test "the largest price and freight make one invoice, at the largest rate" {
  chosen = nzd_quote("Kiwi", 9_999_999_999, freight: 9_999_999_999)
  marked = Request { ..pump, chosen, stage: :ordered, is_freight_invoiced: true }
  expect delivered(marked, Bills(), nzd_at(1000)) == 19_999_999_998_000
  expect goods(marked, nzd_at(1000)) == 9_999_999_999_000
}

test "a request's value on a bill is its goods to the cent, or the least measure if that's 0" {
  expect value_on_bill(pump, nzd_at(1.23457)) == 1234.57
  expect value_on_bill(Request { ..pump, chosen: nzd_quote("Kiwi", 0) }, nzd_at(2)) == 0.001
  expect value_on_bill(Request { ..pump, stage: :withdrawn }, nzd_at(2)) == 0.001
}
