// Random days of work, done both on a board and in a plain ledger, and compared card by card.
import json
import random { Rng }
import ./bills { Bill, Kind, Line, Quantity }
import ./board { Board }
import ./budgets { lines_for }
import ./cards { cards_of }
import ./effects { effects_of, unpaid_in }
import ./fixtures { clinic, details, nzd_bill, payment, today }
import ./invoices { Payment }
import ./ledger { Coin, Invoice, Ledger, Paid, Purchase, Tender, level_of, signed_for }
import ./money { Foreign, Money, Ratio }
import ./offers { ranking }
import ./outgoings { outgoings_of }
import ./refusals { Refusal }
import ./requests { Quote, Stage }
import ./steps { Step }

// Each action below does its work twice, and expects a refusal just where the ledger would refuse.
type Office { rng: Rng, board: Board = clinic(), ledger: Ledger = Ledger {} }

fn Office.pick<T: Copy>(edit self, choices: [T]) -> T { choices[@rng.below(choices.size)] }

// From nothing to past the last threshold.
fn Office.some_cents(edit self) -> Int { @rng.below(@pick([1, 10, 300_000, 300_000, 6_000_000])) }

fn Office.attempt(edit self, is_allowed: Bool, change: fn(edit Board) fails Refusal) -> Bool {
  change(edit @board) catch _ {
    expect not is_allowed
    return false
  }

  expect is_allowed
  true
}

fn Office.step(edit self, id: Int, is_allowed: Bool, step: Step) -> Bool {
  @attempt(is_allowed, board => board.take_step(id, step, today))
}

fn quote_for(supplier: Str, purchase: Purchase) -> Quote {
  (price, freight) = (Foreign.units(purchase.price), Foreign.units(purchase.freight))
  Quote { supplier, currency: purchase.coin.code, price, freight }
}

fn Office.note_tender(edit self, id: Int, supplier: Text, offered: Purchase) {
  Purchase { coin, price, freight, .. } = offered
  @ledger.tenders[(id, supplier)] = Tender { coin, price, freight }
}

fn Office.some_purchase(edit self) -> Purchase {
  (budget, coin) = (@pick([1, 2]), @pick(Coin.all))
  Purchase { budget, coin, price: @some_cents(), freight: @some_cents() }
}

fn Office.raise(edit self) {
  purchase = @some_purchase()
  id = @board.add_request(details("Pump", budget: purchase.budget), quote_for("Kiwi", purchase))
  @note_tender(id, "Kiwi", purchase)
  for supplier in ["Moa", "Tui"] {
    other = @some_purchase()
    _ = @step(id, true, :add_quote(quote_for(supplier, other)))
    @note_tender(id, supplier, other)
  }

  @ledger.purchases[id] = purchase
}

fn Office.revise(edit self, id: Int) {
  revised = @some_purchase()
  is_quoted = @ledger.purchases[id].stage == :quoted
  if not @step(id, is_quoted, :revise_quote("Kiwi", quote_for("Kiwi", revised))) { return }
  _ = @step(id, true, :describe(details("Pump", budget: revised.budget)))
  @note_tender(id, "Kiwi", revised)
  @ledger.purchases[id] = revised
}

fn Office.delete(edit self, id: Int) {
  is_free = @ledger.standing(id) == :reserved and @ledger.invoices.all((_, it) => not it.lists(id))
  if @attempt(is_free, board => board.remove_request(id)) {
    @ledger.purchases.retain((other, _) => other != id)
  }
}

fn Office.withdraw(edit self, id: Int) {
  was = copy @ledger.purchases[id]
  is_free = was.stage is not :received | :withdrawn
    and was.paid.is_empty()
    and @ledger.invoices.all((_, it) => not it.lists(id))
  if @step(id, is_free, :withdraw("No stock")) { @ledger.withdraw(id) }
}

fn Office.approve(edit self, id: Int) {
  cost = @ledger.cost(id)
  is_quoted = @ledger.purchases[id].stage == :quoted
  is_open = is_quoted or cost > @ledger.purchases[id].approved
  signers = ["Head of Division", "Finance Officer", "Chief Executive", "Tender Board", "Minister"]
  needed = [1, 2, 3, 5][level_of(cost)]
  for i, signer in signers { _ = @step(id, is_open and i < needed, :sign(signer)) }

  if not @step(id, is_open, if is_quoted { :move(:approved) } else { :approve_overrun("") }) {
    return
  }

  @ledger.purchases[id].approved = signed_for(cost)
  if is_quoted { @ledger.purchases[id].stage = :approved }
}

fn Office.move(edit self, id: Int, to: Stage) {
  was = copy @ledger.purchases[id]
  if was.stage == :quoted and to == :approved { return @approve(id) }
  is_allowed = match to {
    _ if was.stage == :withdrawn => false
    :withdrawn => false
    :quoted | :approved => was.paid.is_empty()
    else => was.stage != :quoted
  }

  if not @step(id, is_allowed, :move(to)) or to == was.stage { return }
  approved = if to == :quoted { 0 } else { was.approved }
  is_marked = was.is_marked and to is not :quoted | :approved
  @ledger.purchases[id] = Purchase { ..was, stage: to, approved, is_marked, is_bill_coming: true }
}

// It's often all that's owed, and sometimes a cent too much.
fn Office.some_payment(edit self, owed: Int) -> Paid {
  part = @pick([owed, owed, owed + 1, 0, @rng.below(owed + 1), @rng.below(owed + 1)])
  Paid { part, bank: @some_cents() }
}

fn Paid.payment(self) -> Payment { payment(Foreign.units(@part), Money.units(@bank)) }

fn Paid.fits(self, owed: Int, earlier: [Paid]) -> Bool {
  0 < @part <= owed or (@part == 0 and owed == 0 and earlier.is_empty())
}

fn Office.pay(edit self, id: Int) {
  was = copy @ledger.purchases[id]
  paid = @some_payment(was.owed())
  is_due = @ledger.is_ordered(id) and paid.fits(was.owed(), was.paid)
  if @step(id, is_due, :pay(paid.payment())) { @ledger.purchases[id].paid.push(paid) }
}

fn Office.take_back_payment(edit self, id: Int) {
  count = @ledger.purchases[id].paid.size
  at = @rng.below(max(count, 1))
  if @step(id, at < count, :take_back_payment(at)) { _ = @ledger.purchases[id].paid.remove(at) }
}

fn Office.mark(edit self, id: Int, is_marked: Bool) {
  was = copy @ledger.purchases[id]
  is_open = @ledger.is_ordered(id) and was.freight > 0 and was.paid.is_empty()
  if @step(id, is_open, :mark_freight(is_marked)) { @ledger.purchases[id].is_marked = is_marked }
}

fn Office.expect_bill(edit self, id: Int, is_coming: Bool) {
  if @step(id, @ledger.purchases[id].stage == :received, :expect_freight_bill(is_coming)) {
    @ledger.purchases[id].is_bill_coming = is_coming
  }
}

fn Office.enter_bill(edit self, number: Int) {
  var ids = @ledger.purchases.keys()
  @rng.shuffle(edit ids)
  ids.truncate(1 + @rng.below(4))
  weights = ids.map(id => (id, 1 + @rng.below(@pick([2, 900_000]))))
  invoice = Invoice { kind: @pick(Kind.all), coin: @pick(Coin.all), amount: @some_cents(), weights }
  bill = Bill {
    ..nzd_bill(Foreign.units(invoice.amount), [(0, 1)], kind: invoice.kind),
    currency: invoice.coin.code,
    lines: invoice.weights.map(((request, grams)) => Line {
      request,
      measure: Quantity.units(grams),
    }),
  }

  is_allowed = @payments_on(number) == 0 and not ids.any(id => @ledger.is_withdrawn(id))
  if @attempt(is_allowed, board => board.save_bill(number, bill, today)) {
    @ledger.invoices[number] = invoice
  }
}

fn Office.payments_on(self, number: Int) -> Int { @ledger.invoices.get(number)?.paid.size else 0 }

fn Office.pay_bill(edit self, number: Int) {
  paid = @some_payment(@ledger.invoices.get(number)?.owed() else 1)
  is_due = @ledger.invoices.get(number) is some(invoice) and paid.fits(invoice.owed(), invoice.paid)
  if @attempt(is_due, board => board.pay_bill(number, paid.payment(), today)) {
    @ledger.invoices[number].paid.push(paid)
  }
}

fn Office.take_back_bill_payment(edit self, number: Int) {
  count = @payments_on(number)
  at = @rng.below(max(count, 1))
  if @attempt(at < count, board => board.take_back_bill_payment(number, at, today)) {
    _ = @ledger.invoices[number].paid.remove(at)
  }
}

fn Office.remove_bill(edit self, number: Int) {
  is_unpaid = @payments_on(number) == 0
  if @attempt(is_unpaid, board => board.remove_bill(number, today)) {
    @ledger.invoices.retain((other, _) => other != number)
  }
}

// A rate moves by up to a tenth either way, so that some approvals hold and some don't.
fn Office.set_rate(edit self, coin: Coin) {
  usual = [1_000_000, 1_410_000, 2_380_000, 15_800][Int(coin)]
  millionths = usual * 9 / 10 + @rng.below(usual / 5)
  @board.set_rates(Map.of([coin], it => (it.code, Ratio.units(millionths))), today)
  @ledger.millionths[coin] = millionths
}

fn Office.do_something(edit self) {
  if @ledger.purchases.count((_, it) => it.stage != :withdrawn) < 6 { return @raise() }
  (id, number) = (@pick(@ledger.purchases.keys()), @pick([1, 2, 3, 4]))
  match @rng.below(32) {
    0 => @delete(id)
    1 => @revise(id)
    2..=6 => @approve(id)
    7..=11 => @move(id, @pick(Stage.all[..] + [Stage.received, :received]))
    12..=15 => @pay(id)
    16 => @take_back_payment(id)
    17 => @expect_bill(id, @pick([true, false, false]))
    18..=19 => @enter_bill(number)
    20..=23 => @pay_bill(number)
    24 => @take_back_bill_payment(number)
    25 => @remove_bill(number)
    26..=28 => @mark(id, @pick([true, true, false]))
    29 => @withdraw(id)
    else => @set_rate(@pick(Coin.all))
  }
}

fn expect_same_figures(board: Board, ledger: Ledger) {
  cards = cards_of(board)
  expect cards.map(card => card.id) == ledger.purchases.keys()
  for card in cards {
    (id, purchase) = (card.id, ledger.purchases[card.id])
    expect (card.goods.units, card.cost.units) == (ledger.goods(id), ledger.cost(id))
    expect (card.paid.units, card.standing) == (ledger.paid(id), ledger.standing(id))
    expect card.estimate.units == ledger.estimate_left(id)
    expect card.request.stage == purchase.stage
    expect card.request.approved_cost.units == purchase.approved
    expect card.route.level == level_of(ledger.cost(id))
    expect card.is_overrun() == (ledger.is_ordered(id) and ledger.cost(id) > purchase.approved)
    suppliers: List<Text> = ["Kiwi", "Moa", "Tui"]
    expect ranking(card.request, board.rates).offers
        .map(it => (it.cost.units, Text(it.quote.supplier)))
      == suppliers.map(supplier => (ledger.tendered(id, supplier), supplier)).sorted()
  }

  for line in lines_for(board.budgets, cards) {
    expect line.balance.reserved.units == ledger.counted(line.id, :reserved)
    expect line.balance.committed.units == ledger.counted(line.id, :committed)
    expect line.balance.spent.units == ledger.counted(line.id, :spent)
  }

  listed = outgoings_of(board)
  for id, purchase in ledger.purchases {
    own = listed.filter(row => row.request == id)
    shares = ledger.invoices.values().sum(it => if it.lists(id) { it.paid.size } else { 0 })
    expect (own.size, own.sum(row => row.amount.units))
      == (purchase.paid.size + shares, ledger.paid(id))
  }

  for coin in Coin.all {
    expect unpaid_in(coin.code, board).units == ledger.unpaid(coin)
  }
}

test "every card and budget agrees with a plain ledger" (seed: u64) {
  set_time_limit(2m)
  var office = Office { rng: random.new(seed) }
  for coin in Coin.all { office.set_rate(coin) }

  for _ in 0..120 {
    before = copy office.board
    office.do_something()
    returned = office.ledger.return_outgrown()
    office.ledger.hold_tenders()
    expect_same_figures(office.board, office.ledger)
    announced = effects_of(before, office.board).filter(effect => effect.outcome == :returned)
    expect announced.map(effect => effect.id) == returned
  }

  expect json.try_decode<Board>(json.encode(office.board)) == office.board
}
