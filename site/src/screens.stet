// Which screen is showing, and which request's sheet is open over it.
pub table Screen | label: Str {
  board          | "Board"
  freight        | "Shipping bills"
  rates          | "Exchange rates"
  budgets        | "Budgets"
  policy         | "Approval table"
}

pub var showing = Screen.board

pub fn go_to(screen: Screen) { @showing = screen }

pub var sheet_id: Int? = none

pub fn open_sheet(id: Int) { @sheet_id = id }

pub fn close_sheet() { @sheet_id = none }
