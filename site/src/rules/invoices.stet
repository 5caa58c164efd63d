// What a supplier or a shipping bill asks for, and the payments that settle it part by part.
import json { Json }
import time
import ./money { Amount, Currency, Foreign, Invoiced, Money, Rates, Ratio }
import ./refusals { Refusal }

// `part` is what it settles, in the invoice's currency. `amount` is what really left the bank, so
// no later rate has a say in it.
pub data Payment is Json { day: time.Date, part: Invoiced, amount: Amount, reference: Text = "" }

// How a payment was saved when everything was paid whole.
pub data WholePayment is Json { day: time.Date, amount: Amount }

pub fn settling(whole: Invoiced, payment: WholePayment?) -> List<Payment> {
  WholePayment { day, amount } = payment else return []
  [Payment { day, part: whole, amount }]
}

pub type Percent = Ratio where 0 <= it <= 100, "Enter a percentage above 0, and no more than 100."

pub data Invoice { amount: Invoiced, currency: Currency, payments: List<Payment> }

pub fn Invoice.is_sound(self) -> Bool {
  @settled_units() <= @amount.units
    and if @amount == 0 { @payments.size <= 1 } else { @payments.all(payment => payment.part > 0) }
}

// However many parts a backup has, adding them up can't overflow.
fn Invoice.settled_units(self) -> i128 {
  claim never panics
  claim result == @amount.units - @owed_units()

  @payments.sum(payment => i128(payment.part.units))
}

pub fn Invoice.owed(self) -> Foreign {
  claim result.units == @owed_units()

  @amount - @payments.sum(payment => payment.part)
}

pub spec fn Invoice.owed_units(self) -> Int {
  @amount.units - @payments.sum(payment => payment.part.units)
}

// An invoice for 0 waits for its one payment, since the bank may still take something.
pub fn Invoice.is_paid(self) -> Bool {
  claim result == @is_settled()

  not @payments.is_empty() and @settled_units() == @amount.units
}

pub spec fn Invoice.is_settled(self) -> Bool { @payments.size > 0 and @owed_units() == 0 }

// What has left the bank.
pub fn Invoice.paid(self) -> Money {
  claim result.units == @paid_cents() and result >= 0

  @payments.sum(payment => payment.amount)
}

pub spec fn Invoice.paid_cents(self) -> Int { @payments.sum(payment => payment.amount.units) }

// What's still owed, in home money.
pub fn Invoice.due(self, rates: Rates) -> Money {
  claim result.units == rates.cents(@owed_units(), @currency) and result >= 0

  rates.convert(@owed(), @currency)
}

pub fn Invoice.cost(self, rates: Rates) -> Money {
  claim result.units == @cents(rates) and result >= 0

  @paid() + @due(rates)
}

pub spec fn Invoice.cents(self, rates: Rates) -> Int {
  @paid_cents() + rates.cents(@owed_units(), @currency)
}

// A percentage is of the whole invoice, whatever has been paid.
pub fn Invoice.part_for(self, percent: Percent) -> Invoiced {
  // The result is the nearest cent, and half a cent rounds up.
  claim -50_000_000 < result.units * 100_000_000 - @amount.units * percent.units <= 50_000_000

  @amount.mul_div(percent.units, 100_000_000, :half_up) else panic("it's no more than the whole")
}

// Whether the bank amount is more than 10% below what the part comes to at the board's rate.
pub fn Invoice.looks_short(self, part: Invoiced, amount: Amount, rates: Rates) -> Bool {
  spec expected = rates.cents(part.units, @currency)
  claim result == (100 * (expected - amount.units) > 10 * expected)

  amount * 10 < rates.convert(part, @currency) * 9
}

pub fn Invoice.check_takes(self, payment: Payment, today: time.Date) {
  claim succeeds == @takes(payment, today)
  claim if succeeds and @is_sound() {
    Invoice { ..self, payments: @payments + [payment] }.is_sound()
  }

  if @is_paid() { fail Refusal.already_paid }
  if payment.part > @owed() { fail Refusal.more_than_owed }
  if payment.part == 0 and @amount > 0 { fail Refusal.settles_nothing }
  if payment.day > today { fail Refusal.paid_after_today }
}

pub spec fn Invoice.takes(self, payment: Payment, today: time.Date) -> Bool {
  payment.day <= today
    and if @amount == 0 {
      not @is_settled() and payment.part.units <= @owed_units()
    } else {
      0 < payment.part.units <= @owed_units()
    }
}

// Any payment locks what it's for.
pub fn Invoice.check_is_unlocked(self) {
  claim succeeds == @payments.is_empty()

  if @is_paid() { fail Refusal.already_paid }
  if not @payments.is_empty() { fail Refusal.partly_paid }
}
