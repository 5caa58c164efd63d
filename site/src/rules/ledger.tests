// A clerk's ledger in whole cents, written from README.md. It keeps its own records and calls none
// of the rules, so that it can judge them.
import ./bills { Kind }
import ./costs { Standing }
import ./requests { Stage }

pub table Coin | code: Str {
  home         | "TOP"
  nzd          | "NZD"
  usd          | "USD"
  jpy          | "JPY"
}

// `part` is in the invoice's cents, and `bank` in home cents.
pub data Paid { part: Int, bank: Int }

pub data Purchase {
  budget: Int,
  coin: Coin,
  price: Int,
  freight: Int,
  stage: Stage = :quoted,
  approved: Int = 0,
  paid: List<Paid> = [],
  is_marked: Bool = false,  // The supplier invoices the freight.
  is_bill_coming: Bool = true,
}

// Each weight is beside the id of its purchase.
pub data Invoice {
  kind: Kind,
  coin: Coin,
  amount: Int,
  weights: List<(Int, Int)>,
  paid: List<Paid> = [],
}

// `held` is what it came to in home cents, once its purchase is ordered or withdrawn.
pub data Tender { coin: Coin, price: Int, freight: Int, held: Int? = none }

pub data Ledger {
  millionths: Map<Coin, Int> = Map(),
  purchases: Map<Int, Purchase> = Map(),
  invoices: Map<Int, Invoice> = Map(),
  tenders: Map<(Int, Text), Tender> = Map(),  // By purchase and supplier.
}

const thresholds = [500_000, 2_000_000, 7_500_000]

pub fn level_of(cost: Int) -> Int { thresholds.count(threshold => threshold <= cost) }

pub fn signed_for(cost: Int) -> Int {
  with_margin = cost * 105 / 100
  if thresholds.get(level_of(cost)) is some(next) {
    min(with_margin, next - 1)
  } else {
    with_margin
  }
}

fn Ledger.at_home(self, cents: Int, coin: Coin) -> Int {
  if coin == :home { cents } else { (cents * @millionths[coin] + 500_000) / 1_000_000 }
}

pub fn Invoice.lists(self, id: Int) -> Bool { @weights.any(line => line.0 == id) }

pub fn Purchase.owed(self) -> Int {
  @price + (if @is_marked { @freight } else { 0 }) - @paid.sum(it => it.part)
}

pub fn Invoice.owed(self) -> Int { @amount - @paid.sum(it => it.part) }

fn Ledger.share(self, invoice: Invoice, id: Int) -> Int {
  invoice.paid.sum(it => share_in(it.bank, invoice, id))
    + share_in(@at_home(invoice.owed(), invoice.coin), invoice, id)
}

// Each line gets its proportion rounded down, and the lines that lost most get a cent more.
fn share_in(total: Int, invoice: Invoice, id: Int) -> Int {
  at = invoice.weights.find_where(line => line.0 == id) else return 0
  whole = invoice.weights.sum(line => line.1)
  floors = invoice.weights.map(line => total * line.1 / whole)
  lost = invoice.weights.map(line => total * line.1 % whole)
  ahead = lost.count(other => other > lost[at]) + lost[..at].count(other => other == lost[at])
  floors[at] + if ahead < total - floors.sum() { 1 } else { 0 }
}

pub fn Ledger.is_withdrawn(self, id: Int) -> Bool { @purchases[id].stage == :withdrawn }

pub fn Ledger.is_ordered(self, id: Int) -> Bool {
  @purchases[id].stage is :ordered | :shipped | :received
}

// Nothing is bought after all, so nothing is owed and nothing is shipped.
pub fn Ledger.withdraw(edit self, id: Int) {
  Purchase { budget, coin, .. } = @purchases[id]
  @purchases[id] = Purchase { budget, coin, price: 0, freight: 0, stage: :withdrawn }
}

pub fn Ledger.goods(self, id: Int) -> Int {
  Purchase { price, freight, is_marked, .. } = @purchases[id]
  if not is_marked { return @invoiced(id) }
  (2 * @invoiced(id) * price + price + freight) / (2 * (price + freight))
}

fn Ledger.invoiced(self, id: Int) -> Int {
  purchase = @purchases[id]
  purchase.paid.sum(it => it.bank) + @at_home(purchase.owed(), purchase.coin)
}

// The estimate that counts, in the purchase's own currency.
fn Ledger.estimate(self, id: Int) -> Int {
  purchase = @purchases[id]
  is_billed = @invoices.any((_, invoice) => invoice.kind == :freight and invoice.lists(id))
  is_replaced = purchase.stage == :received and (is_billed or not purchase.is_bill_coming)
  if is_replaced or purchase.is_marked { 0 } else { purchase.freight }
}

fn Ledger.shares(self, id: Int, kind: Kind) -> Int {
  @invoices.values().filter(invoice => invoice.kind == kind).sum(invoice => @share(invoice, id))
}

fn Ledger.freight(self, id: Int) -> Int {
  max(@at_home(@estimate(id), @purchases[id].coin), @shares(id, :freight))
}

pub fn Ledger.estimate_left(self, id: Int) -> Int { @freight(id) - @shares(id, :freight) }

pub fn Ledger.cost(self, id: Int) -> Int { @invoiced(id) + @freight(id) + @shares(id, :charges) }

pub fn Ledger.paid(self, id: Int) -> Int {
  @purchases[id].paid.sum(it => it.bank)
    + @invoices.values().sum(invoice => invoice.paid.sum(it => share_in(it.bank, invoice, id)))
}

pub fn Ledger.standing(self, id: Int) -> Standing {
  purchase = @purchases[id]
  if purchase.stage == :withdrawn { return :withdrawn }
  if purchase.stage is :quoted | :approved { return :reserved }
  is_owing = purchase.paid.is_empty()
    or purchase.owed() > 0
    or @estimate(id) > 0
    or @invoices.any(
      (_, invoice) => invoice.lists(id) and (invoice.paid.is_empty() or invoice.owed() > 0)
    )
  if purchase.stage == :received and not is_owing { :spent } else { :committed }
}

pub fn Ledger.counted(self, budget: Int, standing: Standing) -> Int {
  @purchases.keys()
    .filter(id => @purchases[id].budget == budget and @standing(id) == standing)
    .sum(id => @cost(id))
}

// The estimate less its freight bills, in the purchase's own currency.
fn Ledger.unbilled(self, id: Int) -> Int {
  (coin, billed) = (@purchases[id].coin, @shares(id, :freight))
  is_billed = @invoices.any((_, invoice) => invoice.kind == :freight and invoice.lists(id))
  if is_billed and @estimate_left(id) == 0 { return 0 }
  rate = if coin == :home { 1_000_000 } else { @millionths[coin] }
  @estimate(id) - (2_000_000 * billed + rate) / (2 * rate)
}

pub fn Ledger.unpaid(self, coin: Coin) -> Int {
  ids = @purchases.keys().filter(id => @purchases[id].coin == coin)
  ids.sum(id => @unbilled(id) + @purchases[id].owed())
    + @invoices.values().filter(it => it.coin == coin).sum(it => it.owed())
}

// Returns the ids of those that it sent back.
pub fn Ledger.return_outgrown(edit self) -> List<Int> {
  ids = @purchases.keys()
    .filter(id => @purchases[id].stage == :approved and @cost(id) > @purchases[id].approved)
  for id in ids {
    @purchases[id] = Purchase { ..@purchases[id], stage: :quoted, approved: 0 }
  }

  ids
}

pub fn Ledger.tendered(self, id: Int, supplier: Text) -> Int {
  Tender { coin, price, freight, held } = @tenders[(id, supplier)]
  held else (@at_home(price, coin) + @at_home(freight, coin))
}

pub fn Ledger.hold_tenders(edit self) {
  for (id, supplier) in @tenders.keys() {
    is_held = @purchases.has(id) and @standing(id) != :reserved
    held = if is_held { some(@tendered(id, supplier)) } else { none }
    @tenders[(id, supplier)].held = held
  }
}
