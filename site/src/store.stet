// The board that's saved in this browser, and the figures that follow from it.
import locale
import storage
import time
import ./rules/board { Board }
import ./rules/budgets { Balance }
import ./rules/cards { Card, cards_of }
import ./rules/sample { sample_board }

pub data BudgetLine { key id: Int, name: Text, balance: Balance }

var sample = sample_board(today())

live slot = storage.slot("board", @sample, area: :unsent)

pub live current = @slot.value
pub live all_cards = cards_of(@current)

pub live budget_lines = @current.budgets.map((id, budget) => {
  BudgetLine { id, name: budget.name, balance: budgets.balance(id, budget.allocation, @all_cards) }
})

pub fn today() -> time.Date {
  locale.local_date(Clock.now()) else panic("the clock gives a date")
}
