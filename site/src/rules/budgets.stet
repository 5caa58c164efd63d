// What each budget has reserved, committed and spent, and what it has left.
part budgets_lemmas

import ./board { Budget }
import ./cards { Card }
import ./costs { Standing }
import ./money { Money }

pub data Balance { allocation: Money, reserved: Money, committed: Money, spent: Money, left: Money }

pub data BudgetLine { key id: Int, name: Text, balance: Balance }

pub fn lines_for(budgets: Map<Int, Budget>, cards: [Card]) -> List<BudgetLine> {
  claim result.map(line => line.id) == budgets.keys()
  claim every line in result {
    line.balance == balance(line.id, budgets[line.id].allocation, cards)
  }

  // Across all the budgets, too, every request is counted once.
  claim if every card in cards { budgets.has(card.request.details.budget) } {
    result.sum(line => line.balance.reserved + line.balance.committed + line.balance.spent)
      == cards.sum(card => card.cost)
  }

  lines = budgets.map((id, budget) => {
    BudgetLine { id, name: budget.name, balance: balance(id, budget.allocation, cards) }
  })

  proof each_card_has_one_budget(lines, cards)
  lines
}

pub fn balance(budget: Int, allocation: Money, cards: [Card]) -> Balance {
  claim result.reserved == counted(cards, budget, :reserved)
  claim result.committed == counted(cards, budget, :committed)
  claim result.spent == counted(cards, budget, :spent)

  // Each of the budget's requests is counted once: none twice, and none left out.
  spec charged =
    cards.sum(card => if card.request.details.budget == budget { card.cost } else { 0 })
  claim result.reserved + result.committed + result.spent == charged
  claim result.allocation == allocation and result.left == allocation - charged

  var balance = Balance { allocation, reserved: 0, committed: 0, spent: 0, left: allocation }
  for card in cards {
    if card.request.details.budget != budget { continue }
    balance.left -= card.cost
    match card.standing {
      :reserved => balance.reserved += card.cost
      :committed => balance.committed += card.cost
      :spent => balance.spent += card.cost
      :withdrawn => {}
    }
  }

  balance
}

spec fn counted(cards: [Card], budget: Int, standing: Standing) -> Money {
  cards.sum(card => if card.request.details.budget == budget and card.standing == standing {
    card.cost
  } else {
    0
  })
}
