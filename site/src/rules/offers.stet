// How a request's quotes compare, by what each would cost delivered.
import time
import ./costs
import ./money { Money, Rates }
import ./requests { Comparison, Quote, Request, Stage }

pub data Offer { quote: Quote, cost: Money }

// The cheapest is first, and `has_lowest` says whether it gets the badge.
pub data Ranking { offers: List<Offer>, has_lowest: Bool }

pub fn ranking(request: Request, rates: Rates) -> Ranking {
  // The badge never goes to a dearer quote, nor by today's rates once it's too late to choose.
  claim every offer in result.offers { result.offers[0].cost <= offer.cost }
  claim result.has_lowest
    == (request.other_quotes.size > 0
      and (request.stage is :quoted | :approved or request.comparison is not none))

  amounts = request.comparison?.amounts else amounts_at(request, rates)
  Ranking {
    offers: cheapest_first(request.quotes(), amounts),
    has_lowest: request.quote_count() > 1 and not request.lacks_comparison(),
  }
}

fn amounts_at(request: Request, rates: Rates) -> List<Money> {
  request.quotes().map(quote => costs.quoted(quote, rates))
}

fn cheapest_first(quotes: [Quote], amounts: [Money]) -> List<Offer> {
  List
    .filled_by(quotes.size, i => Offer { quote: quotes[i], cost: amounts[i] })
    .sorted_by(offer => (offer.cost, offer.quote.supplier[..]))
}

// Records the comparison as a request is ordered or withdrawn, and drops it if it's sent back.
pub fn follow_stage(edit request: Request, was: Stage, rates: Rates, today: time.Date) {
  if not request.stage.is_decided() {
    request.comparison = none
  } else if not was.is_decided() {
    request.comparison = Comparison { day: today, amounts: amounts_at(request, rates) }
  }
}
