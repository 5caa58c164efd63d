// Values that the tests of the rules share.
import time
import ./bills { Bill, Kind, Line, Measure }
import ./money { ForeignAmount, Rate, Rates }
import ./requests { Details, Quote }

pub const today = time.Date.of(2027, 1, 8) else panic("that's a date")

pub fn nzd_at(rate: Rate) -> Rates {
  var rates = Rates { home: "TOP" }
  rates.foreign["NZD"] = rate
  rates
}

pub fn details(title: Str, budget: Int = 1) -> Details {
  Details { title, category: title, budget, raised: today }
}

pub fn nzd_quote(supplier: Str, price: ForeignAmount, freight: ForeignAmount = 0) -> Quote {
  Quote { supplier, currency: "NZD", price, freight }
}

pub fn nzd_bill(amount: ForeignAmount, weights: [(Int, Measure)], kind: Kind = :freight) -> Bill {
  lines = weights.map(((request, measure)) => Line { request, measure })
  Bill { name: "Voyage 12", day: today, kind, currency: "NZD", amount, basis: :weight, lines }
}
