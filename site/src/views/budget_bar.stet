// What a budget has left, over a bar of what's spent, committed and reserved.
import ../rules/budgets { Balance }
import ./show

pub view BudgetTile(name: Str, balance: Balance) {
  <div class="budget" class.overdrawn={balance.left < 0}>
    <h3>{name}</h3>
    <p>
      <strong>{show.home(balance.left.abs())}</strong>
      if balance.left < 0 { " overdrawn" } else { " left" }
    </p>
    <BudgetBar balance={balance}/>
  </div>
}

pub view BudgetBar(balance: Balance) {
  // An overdrawn budget's bar runs on past the mark of its allocation.
  whole = max(balance.allocation, balance.allocation - balance.left)

  <div class="bar" aria-hidden="true">
    <span class="spent" style.width="{show.percent_of(balance.spent, whole)}%"></span>
    <span class="committed" style.width="{show.percent_of(balance.committed, whole)}%"></span>
    <span class="reserved" style.width="{show.percent_of(balance.reserved, whole)}%"></span>
    if balance.left < 0 {
      <span class="limit" style.left="{show.percent_of(balance.allocation, whole)}%"></span>
    }
  </div>
}
