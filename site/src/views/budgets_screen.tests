import json
import test_tabs { BrowserTab, css, open_tab, role, wait }
import ../rules/fixtures { approve, clinic, details, nzd_quote, today }
import ./helpers { budgets_left, has_toast, open_board }

with test_tabs

fn open_budgets() -> BrowserTab {
  tab = open_tab("/")
  tab.click("Budgets")
  tab
}

test "each budget shows its allocation, and what's spent, committed and reserved" {
  expect open_budgets().texts(css(".figures dd")).chunks(4).map(figures => figures.join(" ")) == [
    "T$140,000.00 T$16,316.39 T$0.00 T$71,541.50",
    "T$75,000.00 T$0.00 T$41,976.30 T$8,248.50",
    "T$18,000.00 T$0.00 T$0.00 T$5,659.50",
    "T$40,000.00 T$0.00 T$22,041.00 T$0.00",
  ]
}

test "a budget is added and changed, and deleted only while nothing is charged to it" {
  tab = open_budgets()
  tab.click("New budget")
  tab.type("Name", "Cyclone repairs")
  tab.type("Allocation, in TOP", "9000")
  tab.click("Save budget")
  tab.click("Edit Office and IT")
  tab.type("Allocation, in TOP", "5000")
  tab.click("Save budget")
  expect tab.texts(css(".budget p"))[2..]
    == ["T$659.50 overdrawn", "T$17,959.00 left", "T$9,000.00 left"]
  tab.click("Delete Cyclone repairs")
  tab.click("Delete Office and IT")
  expect has_toast(tab, "Requests are charged to this budget, so it has to stay.")
  tab.click("Board")
  expect budgets_left(tab).size == 4
}

test "the register downloads the rows that a search leaves" {
  tab = open_budgets()
  tab.type(css(".register input[type=search]"), "solar")
  wait(1s)
  expect tab.texts(css(".register .amount")) == ["T$16,316.39", "T$13,389.15"]
  tab.click("Download as CSV")
  expect tab.downloads()[0].text().lines()[1..] == [
    "PR-001,Solar vaccine fridges,Kauri Medical,Medical equipment,received,spent,TOP,13655.40,2660.99,16316.39,16316.39",
    "PR-004,Clinic solar batteries,Hauraki Solar,Outer island clinics,shipped,committed,TOP,12402.15,987.00,13389.15,12402.15",
  ]
}

test "the register's file is marked as UTF-8, so that Excel keeps the macrons in a name" {
  tab = open_budgets()
  tab.click("Edit Medical equipment")
  tab.type("Name", "Haʻapai pāsese")
  tab.click("Save budget")
  tab.click("Download as CSV")
  text = tab.downloads()[0].text()
  expect text.starts_with("\u{feff}Number,") and text.contains(",Haʻapai pāsese,")
}

test "a board's only budget can't be deleted from under its order" {
  var board = clinic()
  board.remove_budget(2)
  approve(edit board, board.add_request(details("Pump"), nzd_quote("Kiwi", 10)))
  board.take_step(1, :move(:ordered), today)
  tab = open_board(board)
  for label in ["Budgets", "Delete Equipment"] { tab.click(label) }
  expect has_toast(tab, "Requests are charged to this budget, so it has to stay.")
  expect tab.stored(:unsent, "board") == json.encode(board)
}
