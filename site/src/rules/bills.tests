import ./fixtures { nzd_at, nzd_bill, payment }
import ./money { Amount }

fn amounts(total: Money, measures: [Measure]) -> List<Money> {
  lines = List.filled_by(measures.size, i => Line { request: i, measure: measures[i] })
  share_out(total, lines).map(share => share.amount)
}

test "a bill is shared in proportion, and the odd cents aren't lost" {
  expect amounts(900, [100, 200]) == [300, 600]
  expect amounts(100, [1, 1, 1]) == [33.34, 33.33, 33.33]
  expect amounts(0.10, [1, 2, 4]) == [0.01, 0.03, 0.06]
  expect amounts(0.01, [5, 5, 5]) == [0.01, 0, 0]
  expect amounts(0, [3, 4]) == [0, 0]
}

test "the largest bill can be shared by the largest measures" {
  most: Measure = 9_999_999_999_000
  expect amounts(9_999_999_999_000, [most, most, 0.001])
    == [4_999_999_999_500, 4_999_999_999_500, 0]
}

test "any bill's shares add up to it" (total: Amount, lines: Lines) {
  expect share_out(total, lines).sum(share => share.amount) == total
}

test "a bill follows the rate until it's paid" {
  day = time.Date.of(2027, 1, 8) else panic("that's a date")
  var rates = Rates { home: "TOP" }
  rates.foreign["NZD"] = 1.5
  var bill = Bill {
    name: "Voyage 12",
    day,
    kind: :freight,
    currency: "NZD",
    amount: 1000,
    basis: :weight,
    lines: [Line { request: 7, measure: 10 }, Line { request: 9, measure: 40 }],
  }

  expect [7, 8, 9].map(id => bill.share_of(id, rates)) == [300, 0, 1200]
  bill.payments = [payment(1000, 1510)]
  rates.foreign["NZD"] = 2
  expect [7, 8, 9].map(id => bill.share_of(id, rates)) == [302, 0, 1208]
}

test "each payment is shared out on its own, and so is what's owed" {
  var bill = nzd_bill(1.50, [(1, 1), (2, 1), (3, 1)])
  bill.payments = [payment(0.50, 1), payment(0.50, 1)]
  expect [1, 2, 3].map(id => bill.share_of(id, nzd_at(2))) == [1.02, 0.99, 0.99]
  expect [1, 2, 3].map(id => bill.paid_share(id)) == [0.68, 0.66, 0.66]
  expect bill.portions(nzd_at(2)).map(it => (it.share, it.owed))
    == [(1.02, 0.34), (0.99, 0.33), (0.99, 0.33)]
}
