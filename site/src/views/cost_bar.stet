// The goods and the freight side by side, with a mark at the approved cost.
import ../rules/cards { Card }
import ./show

pub view CostBar(card: Card) {
  whole = max(card.cost, card.request.approved_cost)
  billed = card.shipping() - card.estimate

  <div class="bar" aria-hidden="true">
    <span class="goods" style.width="{show.percent_of(card.goods, whole)}%"></span>
    if billed > 0 {
      <span class="freight" style.width="{show.percent_of(billed, whole)}%"></span>
    }
    if card.estimate > 0 {
      <span class="freight estimated" style.width="{show.percent_of(card.estimate, whole)}%"></span>
    }
    if card.request.stage != :quoted {
      <span class="limit" style.left="{show.percent_of(card.request.approved_cost, whole)}%"></span>
    }
  </div>
}
