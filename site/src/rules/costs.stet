// What a request costs once it's delivered, and which part of a budget it counts in.
import ./bills { Bill, Measure, Quantity }
import ./money { Money, Rates }
import ./requests { Quote, Request }

pub type Bills = Map<Int, Bill>

pub type Standing = reserved | committed | spent | withdrawn

// `estimate` is what's left of the supplier's estimate of the freight.
pub data Breakdown { goods: Money, estimate: Money, delivered: Money }

// A withdrawn request costs nothing. That's decided here, so the parts needn't look for one.
pub fn breakdown(request: Request, bills: Bills, rates: Rates) -> Breakdown {
  claim if request.stage == :withdrawn {
    result == Breakdown { goods: 0, estimate: 0, delivered: 0 }
  } else {
    result.goods == goods(request, rates) and result.estimate == estimate(request, bills, rates)
  }

  if request.stage == :withdrawn { return Breakdown { goods: 0, estimate: 0, delivered: 0 } }
  left = estimate(request, bills, rates)
  Breakdown {
    goods: goods(request, rates),
    estimate: left,
    delivered: request.invoice().cost(rates) + left + billed(request.id, bills, rates),
  }
}

pub fn delivered(request: Request, bills: Bills, rates: Rates) -> Money {
  claim result.units
    == if request.stage == :withdrawn {
      0
    } else {
      unshared_cents(request, bills, rates) + shared_cents(request.id, bills, rates)
    }

  claim result >= 0

  // Before the goods are here, no bill takes the cost below the invoice and the whole estimate.
  claim if request.stage is not :received | :withdrawn {
    result.units >= invoice_cents(request, rates) + estimate_cents(request, rates)
  }

  breakdown(request, bills, rates).delivered
}

// The supplier's invoice, and the part of the freight that no bill has charged. Until the goods are
// received, the freight is the larger of its estimate and its shares of freight bills.
pub spec fn unshared_cents(request: Request, bills: Bills, rates: Rates) -> Int {
  if request.stage == :withdrawn { return 0 }
  estimated = estimate_cents(request, rates)
  charged = freight_cents(request.id, bills, rates)
  invoice_cents(request, rates)
    + if request.stage != :received {
      max(estimated, charged) - charged
    } else if awaits_freight_bill(request, bills) {
      estimated
    } else {
      0
    }
}

// What has left the bank, and what's still owed at today's rate.
spec fn invoice_cents(request: Request, rates: Rates) -> Int { request.invoice().cents(rates) }

spec fn estimate_cents(request: Request, rates: Rates) -> Int {
  if request.is_freight_invoiced { return 0 }
  rates.cents(request.chosen.freight.units, request.chosen.currency)
}

spec fn freight_cents(id: Int, bills: Bills, rates: Rates) -> Int {
  bills.values().sum(bill => if bill.kind == :freight { bill.charge_to(id, rates) } else { 0 })
}

// The request's share of each bill that lists it, whatever that bill is for.
pub spec fn shared_cents(id: Int, bills: Bills, rates: Rates) -> Int {
  bills.values().sum(bill => bill.charge_to(id, rates))
}

spec fn awaits_freight_bill(request: Request, bills: Bills) -> Bool {
  request.expects_freight_bill
    and not request.is_freight_invoiced
    and every _, bill in bills { bill.kind != :freight or not bill.lists(request.id) }
}

// What a quote would cost delivered, going by its supplier's own estimate.
pub fn quoted(quote: Quote, rates: Rates) -> Money {
  rates.convert(quote.price, quote.currency) + rates.convert(quote.freight, quote.currency)
}

// The goods' own value. An invoice that has the freight too is divided as price to freight.
fn goods(request: Request, rates: Rates) -> Money {
  spec cents = invoice_cents(request, rates)
  spec whole = request.chosen.price.units + request.chosen.freight.units
  claim 0 <= result.units <= cents
  claim if request.is_freight_invoiced and request.chosen.freight > 0 {
    // It's the nearest cent, and half a cent rounds up.
    -whole < 2 * (result.units * whole - cents * request.chosen.price.units) <= whole
  } else {
    result.units == cents
  }

  invoice = request.invoice()
  cost = invoice.cost(rates)
  if invoice.amount == request.chosen.price { return cost }
  cost.mul_div(request.chosen.price.units, invoice.amount.units, :half_up)
    else panic("the price is a part of the invoice")
}

// A request's measure on a bill that's shared by value is its goods, whatever bills it's already
// on. Donated goods have no price, and a measure can't be 0, so they count as the least there is.
pub fn value_on_bill(request: Request, rates: Rates) -> Measure {
  value = Quantity.from_decimal(breakdown(request, Bills(), rates).goods, :half_up)
    else panic("a measure has room for any amount of money")
  max(value, 0.001)
}

// What's left of the supplier's estimate. Freight bills use it up, since more of them may come.
// Once the goods are received, any freight bill replaces all of it.
pub fn estimate(request: Request, bills: Bills, rates: Rates) -> Money {
  proved require request.stage != :withdrawn

  if request.is_freight_invoiced { return 0 }
  if request.stage == :received { return unbilled_estimate(request, bills, rates) }
  whole = rates.convert(request.chosen.freight, request.chosen.currency)
  max(whole - billed_freight(request.id, bills, rates), 0)
}

fn unbilled_estimate(request: Request, bills: Bills, rates: Rates) -> Money {
  if not is_unbilled(request, bills) { return 0 }
  rates.convert(request.chosen.freight, request.chosen.currency)
}

// Whether it has an estimate, and its first freight bill is still to come.
pub fn is_unbilled(request: Request, bills: Bills) -> Bool {
  request.expects_freight_bill
    and not request.is_freight_invoiced
    and request.chosen.freight > 0
    and not bills.any((_, bill) => bill.kind == :freight and bill.covers(request.id))
}

pub fn billed(id: Int, bills: Bills, rates: Rates) -> Money {
  bills.values().sum(bill => if bill.covers(id) { bill.share_of(id, rates) } else { 0 })
}

pub fn billed_freight(id: Int, bills: Bills, rates: Rates) -> Money {
  bills.values().sum(bill => {
    if bill.kind == :freight and bill.covers(id) { bill.share_of(id, rates) } else { 0 }
  })
}

// The part of the delivered cost that has left the bank. No rate comes into it.
pub fn paid(request: Request, bills: Bills) -> Money {
  claim result.units == paid_cents(request, bills)

  request.invoice().paid() + bills.values()
    .sum(bill => if bill.covers(request.id) { bill.paid_share(request.id) } else { 0 })
}

pub spec fn paid_cents(request: Request, bills: Bills) -> Int {
  request.invoice().paid_cents() + bills.values().sum(bill => bill.paid_cents_of(request.id))
}

// The whole of a request counts in one place. It's spent only once nothing is left to pay.
pub fn standing(request: Request, bills: Bills) -> Standing {
  spec is_settled = request.invoice().is_settled()
    and (request.chosen.freight == 0 or not awaits_freight_bill(request, bills))
    and every _, bill in bills { bill.invoice().is_settled() or not bill.lists(request.id) }
  claim result == match request.stage {
    :quoted | :approved => Standing.reserved
    :ordered | :shipped => :committed
    :received => if is_settled { :spent } else { :committed }
    :withdrawn => :withdrawn
  }

  if request.stage == :withdrawn { return :withdrawn }
  if not request.stage.is_placed { return :reserved }
  if request.stage == :received and is_fully_paid(request, bills) { :spent } else { :committed }
}

fn is_fully_paid(request: Request, bills: Bills) -> Bool {
  request.invoice().is_paid()
    and not is_unbilled(request, bills)
    and bills.all((_, bill) => bill.is_paid() or not bill.covers(request.id))
}

pub proof fn rates_change_only_unpaid_amounts(
  request: Request,
  bills: Bills,
  was: Rates,
  now: Rates,
) {
  claim if goods(request, was) returns before and goods(request, now) returns after {
    if request.invoice().is_paid() { after == before }
  }

  // A share of a bill moves only by as much as the share of what's still owed.
  claim every _, bill in bills {
    if bill.share_of(request.id, was) returns before
        and bill.share_of(request.id, now) returns after {
      after.units - bill.cents_in(bill.invoice().due(now), request.id)
          == before.units - bill.cents_in(bill.invoice().due(was), request.id)
        and if bill.is_paid() { after == before }
    }
  }

  // All of a spent request's cost has been paid, so no rate can move it.
  claim if delivered(request, bills, now) returns cost and paid(request, bills) returns amount {
    if standing(request, bills) == :spent { cost == amount }
  }
}

// An approved request can be moved straight to Received, where its cost may be another one.
pub proof fn placing_raises_no_cost(was: Request, now: Request, bills: Bills, rates: Rates) {
  claim if was.stage == :approved
      and now
        == Request { ..was, stage: now.stage, comparison: now.comparison, history: now.history }
      and delivered(was, bills, rates) returns before
      and delivered(now, bills, rates) returns after {
    after <= before
  }
}
