// How a request's quotes compare, by what each would cost delivered.
import ./costs
import ./money { Money, Rates }
import ./requests { Quote, Request }

pub data Offer { quote: Quote, cost: Money }

// The cheapest is first, and `has_lowest` says whether it gets the badge.
pub data Ranking { offers: List<Offer>, has_lowest: Bool }

pub fn ranking(request: Request, rates: Rates) -> Ranking {
  offers = request.quotes().map(quote => Offer { quote, cost: costs.quoted(quote, rates) })
  Ranking {
    offers: offers.sorted_by(offer => (offer.cost, offer.quote.supplier[..])),
    has_lowest: offers.size > 1,
  }
}
