// Home money, foreign prices, and the exchange rates between them.
import json { Json }
import time

// Home and foreign amounts have different types, so one can't be added to the other by mistake.
pub type Money = Decimal(2)
pub type Foreign = Decimal(2)
pub type Ratio = Decimal(6)

// What a person enters has an upper limit, which keeps every total far from overflowing.
pub type Amount = Money where 0 <= it <= 9_999_999_999, "Enter an amount from 0 to 9,999,999,999."

pub type ForeignAmount = Foreign
  where 0 <= it <= 9_999_999_999, "Enter an amount from 0 to 9,999,999,999."

// An invoice, or a part of one. A supplier's may be for both a price and its freight.
pub type Invoiced = Foreign
  where 0 <= it <= 19_999_999_998, "Enter an amount above 0, and no more than is owed."

// A rate is what one unit of a foreign currency costs in home money.
pub type Rate = Ratio where 0 < it <= 1000, "Enter a rate above 0, and no more than 1,000."

pub type Currency = Text
  where it.size == 3 and it.bytes.all(letter => letter is 'A'..='Z'),
    "Use a code of three capital letters, such as NZD."

pub data Rates is Json {
  home: Currency,
  foreign: Map<Currency, Rate> = Map(),
  updated: time.Date? = none,
}

pub fn Rates.of(self, currency: Currency) -> Rate? {
  if currency == @home { 1 } else { @foreign.get(currency) }
}

pub fn Rates.knows(self, currency: Currency) -> Bool { @of(currency) is not none }

pub fn Rates.currencies(self) -> List<Currency> { [@home] + @foreign.keys() }

pub fn Rates.convert(self, amount: Invoiced, currency: Currency) -> Money {
  require @knows(currency)
  claim result.units == @cents(amount.units, currency) and result >= 0

  at_rate(amount, @of(currency) else panic("the currency has a rate"))
}

// What some foreign cents come to in home cents, for claims. Half a cent rounds up.
pub spec fn Rates.cents(self, units: Int, currency: Currency) -> Int {
  if currency == @home { return units }
  millionths = @foreign.get(currency)?.units else 0
  (units * millionths + 500_000) / 1_000_000
}

pub fn at_rate(amount: Invoiced, rate: Rate) -> Money {
  // The result is the nearest cent, and half a cent rounds up.
  claim -500_000 < result.units * 1_000_000 - amount.units * rate.units <= 500_000
  claim result >= 0

  Money.units(amount.units).mul(rate, :half_up) else panic("the limits keep the product in range")
}
