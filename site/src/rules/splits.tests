import ./cards { cards_of }
import ./fixtures { clinic, details, nzd_quote, nzd_rate, today }
import ./requests { Details, Explanation }

type Word = paper | toner | paint
type Day = Int where 0 <= it <= 70
type Thousands = Int where 0 <= it <= 24
data Order { category: Word, supplier: Word, day: Day, thousands: Thousands }

// Each order is a category, a supplier, a day and a cost in thousands.
fn splits_of(orders: [(Str, Str, Int, Int)]) -> List<Split> {
  var board = clinic()
  for (category, supplier, day, thousands) in orders {
    raised = today.plus_days(day) else panic("that's a date")
    quote = nzd_quote(supplier, money.Foreign(thousands * 500))
    _ = board.add_request(Details { ..details(category), raised }, quote)
  }

  find_splits(cards_of(board), board.policy)
}

test "two small orders of one kind that just reach a threshold are flagged, however they're spelled" {
  expect splits_of([("Toner", "A", 30, 3), (" toner", "B", 0, 2)])
    == [Split { ids: [1, 2], likeness: :category, name: " toner", total: 5000, threshold: 5000 }]
}

test "orders that are too small, too far apart or unalike aren't flagged" {
  expect splits_of([]).is_empty()
  expect splits_of([("Toner", "A", 0, 2), ("Toner", "A", 1, 2)]).is_empty()
  expect splits_of([("Toner", "A", 0, 3), ("Toner", "A", 31, 3)]).is_empty()
  expect splits_of([("Toner", "A", 0, 3), ("Paint", "B", 0, 3)]).is_empty()
  expect splits_of([("Toner", "A", 0, 3), ("Toner", "A", 0, 6)]).is_empty()
}

test "a large order doesn't hide the small ones from the same supplier" {
  found = splits_of([("Toner", "A", 0, 3), ("Truck", "A", 1, 90), ("Paint", "A", 2, 3)])
  expect found
    == [Split { ids: [1, 3], likeness: :supplier, name: "A", total: 6000, threshold: 5000 }]
}

test "orders that share both a kind and a supplier get one flag" {
  expect splits_of([("Toner", "A", 0, 3), ("Toner", "A", 1, 3), ("Toner", "A", 2, 3)]).size == 1
}

fn is_split(group: [Order]) -> Bool {
  are_close = group.all(one => group.all(other => (one.day - other.day).abs() <= 30))
  are_alike = group.all(it => it.category == group[0].category)
    or group.all(it => it.supplier == group[0].supplier)
  crosses = [5, 20, 75].any(limit => {
    group.all(it => it.thousands < limit) and group.sum(it => it.thousands) >= limit
  })

  are_close and are_alike and crosses
}

test "the flags agree with trying every group of orders" (orders: [Order; 6]) {
  found = splits_of(
    orders.map(it => (it.category.name, it.supplier.name, Int(it.day), Int(it.thousands)))
  )
  for split in found { expect is_split(split.ids.map(id => orders[id - 1])) }

  for choice in 1..64 {
    ids = [1, 2, 3, 4, 5, 6].filter(id => (choice >> (id - 1)) % 2 == 1)
    if is_split(ids.map(id => orders[id - 1])) {
      expect found.any(split => ids.all(id => split.ids.has(id)))
    }
  }
}

test "an explanation doesn't cover a higher threshold" {
  var board = clinic()
  ids = [1, 2].map(_ => board.add_request(details("Toner"), nzd_quote("Kiwi", 1500)))
  board.take_step(
    1,
    :explain_split(Explanation { ids, threshold: 5000, reason: "Two sites" }),
    today,
  )
  expect find_splits(cards_of(board), board.policy)[0].is_explained(cards_of(board))
  board.set_rates(nzd_rate(8), today)
  expect not find_splits(cards_of(board), board.policy)[0].is_explained(cards_of(board))
}

test "a withdrawn request leaves its flag to the others" {
  var board = clinic()
  for _ in 0..3 {
    _ = board.add_request(details("Toner"), nzd_quote("Kiwi", 1500))
  }

  board.take_step(1, :withdraw("Raised twice"), today)
  expect find_splits(cards_of(board), board.policy).map(it => (it.ids, it.total))
    == [([2, 3], 6000)]
  board.take_step(3, :withdraw("Raised twice"), today)
  expect find_splits(cards_of(board), board.policy).is_empty()
}
