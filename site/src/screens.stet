// Which screen is showing.
pub table Screen | label: Str {
  board          | "Board"
  freight        | "Shipping bills"
  rates          | "Exchange rates"
  budgets        | "Budgets"
  policy         | "Approval table"
}

pub var showing = Screen.board

pub fn go_to(screen: Screen) { @showing = screen }
