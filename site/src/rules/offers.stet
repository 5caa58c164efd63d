// How a request's quotes compare, by what each would cost delivered.
import time
import ./costs
import ./money { Money, Rates }
import ./requests { Comparison, Quote, Request }

pub data Offer { quote: Quote, cost: Money }

// The cheapest is first, and `has_lowest` says whether it gets the badge.
pub data Ranking { offers: List<Offer>, has_lowest: Bool }

pub fn ranking(request: Request, rates: Rates) -> Ranking {
  // The badge never goes to a dearer quote, nor by today's rates once it's too late to choose.
  claim every offer in result.offers { result.offers[0].cost <= offer.cost }
  claim result.has_lowest
    == (request.other_quotes.size > 0
      and (request.stage is :quoted | :approved or request.comparison is not none))

  Ranking {
    offers: cheapest_first(request.quotes(), amounts_of(request, rates)),
    has_lowest: request.quote_count() > 1 and not request.lacks_comparison(),
  }
}

fn amounts_of(request: Request, rates: Rates) -> List<Money> {
  request.comparison?.amounts else amounts_at(request, rates)
}

fn amounts_at(request: Request, rates: Rates) -> List<Money> {
  claim are_amounts_at(result, request, rates) and result.all(amount => amount >= 0)

  request.quotes().map(quote => costs.quoted(quote, rates))
}

spec fn are_amounts_at(amounts: [Money], request: Request, rates: Rates) -> Bool {
  amounts.size == 1 + request.other_quotes.size and every i, amount in amounts {
    quote = if i == 0 { request.chosen } else { request.other_quotes[i - 1] }
    amount.units
      == rates.cents(quote.price.units, quote.currency)
        + rates.cents(quote.freight.units, quote.currency)
  }
}

fn cheapest_first(quotes: [Quote], amounts: [Money]) -> List<Offer> {
  List
    .filled_by(quotes.size, i => Offer { quote: quotes[i], cost: amounts[i] })
    .sorted_by(offer => (offer.cost, offer.quote.supplier[..]))
}

// Records the comparison as a request is ordered or withdrawn. The step that sends it back drops
// it.
pub fn record_comparison(edit request: Request, was: Request, rates: Rates, today: time.Date) {
  proved require was.is_sound() and request.is_sound()
  proved require if request.stage.is_decided() {
    request.chosen == was.chosen
      and request.other_quotes == was.other_quotes
      and request.comparison == was.comparison
  }

  claim request.is_sound()
  claim if request.stage.is_decided() and was.stage.is_decided() {
    request.comparison == was.comparison
  }

  claim if request.stage.is_decided() and not was.lacks_comparison() {
    ranks_alike(was, rates, request, rates)
  }

  if request.stage.is_decided() and not was.stage.is_decided() {
    request.comparison = Comparison { day: today, amounts: amounts_at(request, rates) }
  }
}

pub spec fn ranks_alike(was: Request, old_rates: Rates, now: Request, new_rates: Rates) -> Bool {
  if ranking(was, old_rates) returns before and ranking(now, new_rates) returns after {
    after == before
  }
}
