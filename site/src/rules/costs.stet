// What a request costs once it's delivered, and which part of a budget it counts in.
import ./bills { Bill }
import ./money { Money, Rates }
import ./requests { Quote, Request }

pub type Bills = Map<Int, Bill>

pub type Standing = reserved | committed | spent

pub fn delivered(request: Request, bills: Bills, rates: Rates) -> Money {
  goods(request, rates) + estimate(request, bills, rates) + billed(request.id, bills, rates)
}

// What a quote would cost delivered, going by its supplier's own estimate.
pub fn quoted(quote: Quote, rates: Rates) -> Money {
  rates.convert(quote.price, quote.currency) + rates.convert(quote.freight, quote.currency)
}

pub fn goods(request: Request, rates: Rates) -> Money {
  if request.payment is some(paid) { return paid.amount }
  rates.convert(request.chosen.price, request.chosen.currency)
}

// The supplier's estimate of the freight stands in until a freight bill covers the request.
pub fn estimate(request: Request, bills: Bills, rates: Rates) -> Money {
  if not is_estimated(request, bills) { return 0 }
  rates.convert(request.chosen.freight, request.chosen.currency)
}

pub fn is_estimated(request: Request, bills: Bills) -> Bool {
  request.expects_freight_bill
    and request.chosen.freight > 0
    and not bills.any((_, bill) => bill.kind == :freight and bill.covers(request.id))
}

pub fn billed(id: Int, bills: Bills, rates: Rates) -> Money {
  bills.values().sum(bill => if bill.covers(id) { bill.share_of(id, rates) } else { 0 })
}

// The part of the delivered cost that has left the bank.
pub fn paid(request: Request, bills: Bills, rates: Rates) -> Money {
  shares = bills.values().sum(bill => {
    if bill.is_paid() and bill.covers(request.id) { bill.share_of(request.id, rates) } else { 0 }
  })

  shares + if request.payment is some(payment) { payment.amount } else { 0 }
}

// The whole of a request counts in one place. It's spent only once nothing is left to pay.
pub fn standing(request: Request, bills: Bills) -> Standing {
  if not request.stage.is_placed { return :reserved }
  if request.stage == :received and is_fully_paid(request, bills) { :spent } else { :committed }
}

fn is_fully_paid(request: Request, bills: Bills) -> Bool {
  request.payment is not none
    and not is_estimated(request, bills)
    and bills.all((_, bill) => bill.is_paid() or not bill.covers(request.id))
}

pub proof fn rates_change_only_unpaid_amounts(
  request: Request,
  bills: Bills,
  was: Rates,
  now: Rates,
) {
  claim paid(request, bills, now) == paid(request, bills, was)
  claim if request.payment is not none { goods(request, now) == goods(request, was) }
  claim every _, bill in bills {
    if bill.is_paid() {
      bill.share_of(request.id, now) == bill.share_of(request.id, was)
    }
  }

  // All of a spent request's cost has been paid, so no rate can move it.
  claim if delivered(request, bills, now) returns cost
      and paid(request, bills, was) returns amount {
    if standing(request, bills) == :spent { cost == amount }
  }
}
