// A shipping bill, and how it's shared among the requests that it covers.
part bills_lemmas

import json { Json }
import time
import ./invoices { Invoice, Payment, WholePayment }
import ./money { Currency, ForeignAmount, Money, Rates }

// A freight bill uses up a supplier's estimate. Other charges come on top of it.
pub table Kind | label: Str {
  freight      | "Freight"
  charges      | "Duty and port charges"
}

pub table Basis | label: Str              | unit: Str {
  weight        | "By weight"             | "kg"
  volume        | "By volume"             | "m³"
  value         | "By value of the goods" | ""
  equal         | "Equally"               | ""
}

pub type Quantity = Decimal(3)
pub type Measure = Quantity where 0 < it <= 9_999_999_999_000, "Enter a number above 0."

// The measure is kept on the bill, so a later change to a request or a rate can't shift a share.
pub data Line is Json { request: Int, measure: Measure }
pub type Lines = List<Line> where it.size > 0, "A bill has to cover a request."

pub data Bill {
  name: Text,
  day: time.Date,
  kind: Kind,
  currency: Currency,
  amount: ForeignAmount,
  basis: Basis,
  lines: Lines,
  payments: List<Payment> = [],  // In the order that they were recorded.
}

pub Bill is Json {
  version = 2

  fn upgrade(take old: BillV1) -> Bill {
    BillV1 { name, day, kind, currency, amount, basis, lines, payment } = take old
    payments = invoices.settling(amount, payment)
    Bill { name, day, kind, currency, amount, basis, lines, payments }
  }
}

data BillV1 {
  name: Text,
  day: time.Date,
  kind: Kind,
  currency: Currency,
  amount: ForeignAmount,
  basis: Basis,
  lines: Lines,
  payment: WholePayment? = none,
}

pub BillV1 is Json

pub data Share { request: Int, amount: Money }

// A request's share of a whole bill, and the part of that which is still owed.
pub data Portion { share: Money, owed: Money }

pub fn Bill.invoice(self) -> Invoice {
  Invoice { amount: @amount, currency: @currency, payments: @payments }
}

pub fn Bill.is_paid(self) -> Bool { @invoice().is_paid() }

pub fn Bill.covers(self, request: Int) -> Bool { @lines.any(line => line.request == request) }

pub fn Bill.is_sound(self) -> Bool {
  not @name.is_blank()
    and every i in 0..@lines.size {
      every j in 0..i { @lines[i].request != @lines[j].request }
    }
    and (@basis != :equal or @lines.all(line => line.measure == 1))
    and @invoice().is_sound()
}

// The bill as it's saved in place of `saved`. If both are shared by value among the same requests,
// the saved values stand, in their own order, which decides who gets an odd cent.
pub fn Bill.replacing(self, saved: read Bill?) -> Bill {
  before = saved else return self
  keeps_values = @basis == :value
    and before.basis == :value
    and @lines.all(line => before.covers(line.request))
    and before.lines.all(line => @covers(line.request))
  if keeps_values { Bill { ..self, lines: before.lines } } else { self }
}

// What the bill comes to in home money.
pub fn Bill.total(self, rates: Rates) -> Money {
  claim result.units == @cents(rates) and result >= 0

  @invoice().cost(rates)
}

pub spec fn Bill.cents(self, rates: Rates) -> Int { @invoice().cents(rates) }

pub spec fn Bill.lists(self, request: Int) -> Bool {
  any line in @lines { line.request == request }
}

// Each payment is shared out on its own, and so is what's still owed. So nothing that happens to
// the rest of the bill can move a share of a payment.
pub fn Bill.share_of(self, request: Int, rates: Rates) -> Money {
  claim result.units == @paid_cents_of(request) + @cents_in(@invoice().due(rates), request)
  claim result >= 0 and (@lists(request) or result == 0)

  @paid_share(request) + @share_in(@invoice().due(rates), request)
}

// Each line's `share_of`, in order. Calling that for each would share the whole bill out again for
// every line, which is slow on a long one.
pub fn Bill.portions(self, rates: Rates) -> List<Portion> {
  claim result.size == @lines.size
  claim every i, line in @lines {
    if @is_sound() and @share_of(line.request, rates) returns share {
      result[i].share == share
        and result[i].owed.units == @cents_in(@invoice().due(rates), line.request)
    }
  }

  paid = @payments.map(payment => @shares_in(payment.amount))
  owed = @shares_in(@invoice().due(rates))
  List.filled_by(@lines.size, i => {
    Portion { share: paid.sum(shares => shares[i]) + owed[i], owed: owed[i] }
  })
}

// Each line's `share_in`, in order.
fn Bill.shares_in(self, total: Money) -> List<Money> {
  require total >= 0
  claim result.size == @lines.size
  claim every i, line in @lines {
    if @is_sound() and @share_in(total, line.request) returns share { result[i] == share }
  }

  shares = share_out(total, @lines)
  proof each_request_has_one_share(shares)
  shares.map(share => share.amount)
}

pub fn Bill.paid_share(self, request: Int) -> Money {
  claim result.units == @paid_cents_of(request)

  @payments.sum(payment => @share_in(payment.amount, request))
}

// A request's share of one payment, or of what's still owed.
pub fn Bill.share_in(self, total: Money, request: Int) -> Money {
  require total >= 0
  spec whole = @lines.sum(line => line.measure.units)
  claim result.units == if total == 0 { 0 } else { cents_for(request, share_out(total, @lines)) }

  // A request is charged for its own line, to within a cent, and for no other.
  claim result >= 0 and (@lists(request) or result == 0)
  claim every line in @lines {
    if line.request == request and @is_sound() {
      -whole < result.units * whole - total.units * line.measure.units < whole
    }
  }

  // Most bills owe nothing, and sharing that out would double the work for each.
  if total == 0 { return 0 }
  shares = share_out(total, @lines)
  proof each_request_has_one_share(shares)
  shares.sum(share => if share.request == request { share.amount } else { 0 })
}

// The cents of this bill that go into a request's delivered cost.
pub spec fn Bill.charge_to(self, request: Int, rates: Rates) -> Int {
  if @lists(request) { @share_of(request, rates).units } else { 0 }
}

// The cents of one payment, or of what's owed, that go to a request.
pub spec fn Bill.cents_in(self, total: Money, request: Int) -> Int {
  if @lists(request) { @share_in(total, request).units } else { 0 }
}

pub spec fn Bill.paid_cents_of(self, request: Int) -> Int {
  @payments.sum(payment => @cents_in(payment.amount, request))
}

spec fn cents_for(request: Int, shares: [Share]) -> Int {
  shares.sum(share => if share.request == request { share.amount.units } else { 0 })
}

// The cents that rounding leaves over go to the lines that lost the most by it.
pub fn share_out(total: Money, lines: Lines) -> List<Share> {
  require total >= 0
  spec whole = lines.sum(line => line.measure.units)
  claim result.sum(share => share.amount) == total
  claim result.size == lines.size
  claim every i, share in result { share.request == lines[i].request }

  // Nobody is given a negative share, or one that's a cent or more from the exact proportion.
  claim every share in result { share.amount >= 0 }
  claim every i, share in result {
    -whole < share.amount.units * whole - total.units * lines[i].measure.units < whole
  }

  amounts = total.split_by_weights(lines.map(line => line.measure.units))
    else panic("a bill has a line, and each measure is positive")
  List.filled_by(lines.size, i => Share { request: lines[i].request, amount: amounts[i] })
}

// A share of a payment takes no rate, and the bill's other payments don't come into it either.
pub proof fn other_payments_move_no_share(was: Bill, now: Bill, payment: Payment, request: Int) {
  claim if now == Bill { ..was, payments: now.payments }
      and was.share_in(payment.amount, request) returns before
      and now.share_in(payment.amount, request) returns after {
    after == before
  }
}

// What the requests are charged for a bill adds up to it, if each one that it covers is listed
// once.
pub proof fn charges_add_up(bill: Bill, rates: Rates, requests: [Int]) {
  require every line in bill.lines { requests.count(id => id == line.request) == 1 }
  require every id in requests {
    if bill.lists(id) { bill.share_of(id, rates) returns _ }
  }

  claim requests.sum(id => bill.charge_to(id, rates)) == bill.cents(rates)

  // So do their shares of each payment.
  claim every payment in bill.payments {
    requests.sum(id => bill.cents_in(payment.amount, id)) == payment.amount.units
  }

  prove bill.lists(bill.lines[0].request) and requests.has(bill.lines[0].request)
  prove bill.share_of(bill.lines[0].request, rates) returns _

  due = bill.invoice().due(rates)
  shares_add_up(bill, due, requests)
  prove every payment in bill.payments {
    requests.sum(id => bill.cents_in(payment.amount, id)) == payment.amount.units
  } by {
    shares_add_up(bill, payment.amount, requests)
  }

  // Adding the payments up request by request comes to the same as adding them one by one.
  sum_by_rows_or_columns(
    requests,
    bill.payments,
    (id, payment) => bill.cents_in(payment.amount, id),
    id => bill.paid_cents_of(id),
    payment => payment.amount.units,
  )
  prove every id in requests {
    bill.charge_to(id, rates) == bill.paid_cents_of(id) + bill.cents_in(due, id)
  }
}
