// The purchaser's table of required quotes and signatures.
import json { Json }
import ./money { Amount, Money }
import ./refusals { Refusal }

pub type QuoteCount = Int where 1 <= it <= 20, "Ask for 1 to 20 quotes."
pub type Margin = Int where 0 <= it <= 100, "Enter a whole number from 0 to 100."
pub type Days = Int where 0 <= it <= 3660, "Enter a whole number of days, up to 3,660."

// A band applies to every delivered cost that reaches `from`. So its signers are needed as well as
// those of the bands below, and a dearer request can never need less than a cheaper one.
pub data Band is Json { from: Amount, name: Text, quotes: QuoteCount, signers: List<Text> }

pub type Bands = List<Band> where are_in_order(it), "The bands have to start at 0 and go up."

fn are_in_order(bands: [Band]) -> Bool {
  bands.size > 0
    and bands[0].from == 0
    and every i in 1..bands.size { bands[i - 1].from < bands[i].from }
}

// `margin` is the percentage that signers allow on top of the cost, for rates and freight to move
// in. Similar requests count as one purchase if they're raised within `split_days` of each other.
pub data Policy is Json { bands: Bands, margin: Margin, split_days: Days }

pub data Route { name: Text, level: Size, quotes: Int, signers: List<Text> }

pub fn Policy.has_names(self) -> Bool {
  @bands.all(band => not band.name.is_blank() and band.signers.all(signer => not signer.is_blank()))
}

pub fn Policy.route(self, cost: Money) -> Route {
  // The route asks for all that the bands it reaches do, and for nobody else.
  claim every band in @bands {
    if band.from <= cost {
      result.quotes >= band.quotes and every signer in band.signers { result.signers.has(signer) }
    }
  }

  claim result.quotes == 1 or @bands.any(band => band.from <= cost and band.quotes == result.quotes)
  claim every signer in result.signers {
    @bands.any(band => band.from <= cost and band.signers.has(signer))
  }

  var route = Route { name: @bands[0].name, level: 0, quotes: 1, signers: [] }
  for level, band in @bands {
    if band.from > cost { continue }
    (route.name, route.level) = (band.name, level)
    route.quotes = max(route.quotes, band.quotes)
    for signer in band.signers {
      if not route.signers.has(signer) { route.signers.push(signer) }
    }
  }

  route
}

// The amount that people sign for: the cost and its margin, but short of the next band.
pub fn Policy.ceiling(self, cost: Money) -> Money {
  require cost >= 0
  claim cost <= result and result * 100 <= cost * (100 + @margin)
  claim (result + 0.01) * 100 > cost * (100 + @margin)
    or @bands.any(band => band.from == result + 0.01)

  // The margin never lets anyone approve an amount that needs more than they were asked for.
  claim every band in @bands { (band.from <= result) == (band.from <= cost) }

  var ceiling = cost + (cost * @margin).div(100, :down)
  for band in @bands {
    if cost < band.from <= ceiling { ceiling = band.from - 0.01 }
  }

  ceiling
}

pub spec fn Policy.is_within_margin(self, amount: Money, cost: Money) -> Bool {
  cost <= amount and amount * 100 <= cost * (100 + @margin)
}

// Takes one band out and puts another in its proper place. Either may be none.
pub fn Policy.replacing(self, removed: Band?, added: Band?) -> Policy {
  var bands = @bands.filter(band => band.from != removed?.from)
  if added is some(band) { bands.push(band) }
  bands.sort_by(band => band.from)
  Policy { ..self, bands: Bands.of(bands) else fail Refusal.bands_clash }
}

// The table that a new board starts with. Its figures are invented.
pub fn starting_policy() -> Policy {
  Policy {
    bands: [
      Band { from: 0, name: "Small purchase", quotes: 1, signers: ["Head of Division"] },
      Band { from: 5000, name: "Standard", quotes: 2, signers: ["Finance Officer"] },
      Band { from: 20_000, name: "Major", quotes: 3, signers: ["Chief Executive"] },
      Band { from: 75_000, name: "Tender", quotes: 3, signers: ["Tender Board", "Minister"] },
    ],
    margin: 5,
    split_days: 30,
  }
}
