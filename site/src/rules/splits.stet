// Finds similar small requests that together cross a threshold which none of them crosses alone.
import time
import ./cards { Card }
import ./money { Money }
import ./names { name_key }
import ./policy { Policy }
import ./requests { Request }

pub type Likeness = category | supplier

// `name` is the category or the supplier, and `threshold` is the highest that the total reaches.
pub data Split { ids: List<Int>, likeness: Likeness, name: Text, total: Money, threshold: Money }

// A group that's part of a larger one is left out, since the larger one's flag covers it.
pub fn find_splits(cards: [Card], policy: Policy) -> List<Split> {
  var found = List<Split>()
  on_board = cards.filter(card => card.standing != :withdrawn)
  for likeness in Likeness.all {
    for _, alike in on_board.group_by(card => name_key(name_on(card, likeness))) {
      found.append(splits_among(alike, likeness, policy))
    }
  }

  var largest = List<Split>()
  for split in found.sorted_by(split => -split.ids.size) {
    if not largest.any(other => split.ids.all(id => other.ids.has(id))) { largest.push(split) }
  }

  largest
}

fn name_on(card: Card, likeness: Likeness) -> Text {
  match likeness {
    :category => card.request.details.category
    :supplier => card.request.chosen.supplier
  }
}

// Each threshold is tried by itself, so that one large order can't hide the small ones beside it.
fn splits_among(alike: [Card], likeness: Likeness, policy: Policy) -> List<Split> {
  var found = List<Split>()
  for band in policy.bands {
    small = alike.filter(card => card.cost < band.from)
    for first in small {
      ids = small.filter_map(card => if is_soon_after(first, card, policy) {
        card.id
      } else {
        none
      })

      total = small.sum(card => if is_soon_after(first, card, policy) { card.cost } else { 0 })
      if total < band.from { continue }
      threshold = policy.bands[policy.route(total).level].from
      found.push(Split { ids, likeness, name: name_on(first, likeness), total, threshold })
    }
  }

  found
}

fn is_soon_after(first: Card, card: Card, policy: Policy) -> Bool {
  0
    <= time.days_between(first.request.details.raised, card.request.details.raised)
    <= policy.split_days
}

// They go by the latest date raised among their requests, and then by their highest number.
pub fn newest_first(splits: [Split], requests: Map<Int, Request>) -> List<Split> {
  splits
    .sorted_by(split => {
      latest = split.ids.map(id => requests[id].details.raised).max()
      (
        latest else panic("a split has requests"),
        split.ids.max() else panic("a split has requests"),
      )
    })
    .reversed()
}

// An explanation doesn't stretch to a request that has joined since, or to a higher threshold.
pub fn Split.is_explained(self, cards: [Card]) -> Bool {
  cards.any(
    card => @ids.has(card.id) and card.request.history.any(entry => {
      entry.event is :split_explained(given)
        and given.threshold >= @threshold
        and @ids.all(id => given.ids.has(id))
    })
  )
}
