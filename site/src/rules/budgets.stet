// What each budget has reserved, committed and spent, and what it has left.
import ./cards { Card }
import ./costs { Standing }
import ./money { Money }

pub data Balance { allocation: Money, reserved: Money, committed: Money, spent: Money, left: Money }

pub fn balance(budget: Int, allocation: Money, cards: [Card]) -> Balance {
  claim result.reserved == counted(cards, budget, :reserved)
  claim result.committed == counted(cards, budget, :committed)
  claim result.spent == counted(cards, budget, :spent)

  // Each of the budget's requests is counted once: none twice, and none left out.
  spec charged =
    cards.sum(card => if card.request.details.budget == budget { card.cost } else { 0 })
  claim result.reserved + result.committed + result.spent == charged
  claim result.allocation == allocation and result.left == allocation - charged

  var balance = Balance { allocation, reserved: 0, committed: 0, spent: 0, left: allocation }
  for card in cards {
    if card.request.details.budget != budget { continue }
    balance.left -= card.cost
    match card.standing {
      :reserved => balance.reserved += card.cost
      :committed => balance.committed += card.cost
      :spent => balance.spent += card.cost
    }
  }

  balance
}

spec fn counted(cards: [Card], budget: Int, standing: Standing) -> Money {
  cards.sum(card => if card.request.details.budget == budget and card.standing == standing {
    card.cost
  } else {
    0
  })
}
