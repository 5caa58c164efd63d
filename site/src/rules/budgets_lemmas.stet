// The steps of the proof that the budgets together count every card once.
part of budgets

proof fn each_card_has_one_budget(lines: [BudgetLine], cards: [Card]) {
  claim if every card in cards {
    lines.count(line => line.id == card.request.details.budget) == 1
  } {
    lines.sum(line => cards.sum(card => charged_to(line.id, card)))
      == cards.sum(card => card.cost.units)
  }

  if every card in cards {
    lines.count(line => line.id == card.request.details.budget) == 1
  } {
    sum_by_rows_or_columns(
      lines,
      cards,
      (line, card) => charged_to(line.id, card),
      line => cards.sum(card => charged_to(line.id, card)),
      card => card.cost.units,
    )
  }
}

spec fn charged_to(budget: Int, card: Card) -> Int {
  if card.request.details.budget == budget { card.cost.units } else { 0 }
}
