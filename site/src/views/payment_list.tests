import test_tabs { BrowserTab, css, open_tab, wait }
import ../rules/fixtures { clinic, payment, today }
import ../rules/sample { sample_board }
import ./helpers { open_board, pay_deposit, pay_part_of_voyage }

with test_tabs

fn rows(tab: BrowserTab) -> List<Text> {
  tab.texts(css(".payments tbody td")).chunks(6).map(cells => cells.join(" | "))
}

fn total(tab: BrowserTab) -> Text { tab.texts(css(".payments .total")).join("") }

fn search(tab: BrowserTab, words: Str) {
  tab.type(css(".payments input[type=search]"), words)
  wait(1s)
}

test "the sample's payments are listed by the latest date, and then the lowest number" {
  tab = open_tab("/")
  tab.click("Budgets")
  expect rows(tab) == [
    "Jan 23, 2027 |  | Hauraki Solar | PR-004 Clinic solar batteries | Outer island clinics | T$12,402.15",
    "Jan 16, 2027 |  | Southern Trader 41, Auckland | PR-001 Solar vaccine fridges | Medical equipment | T$2,660.99",
    "Jan 16, 2027 |  | Southern Trader 41, Auckland | PR-002 Examination couches | Outer island clinics | T$1,914.61",
    "Dec 3, 2026 |  | Kauri Medical | PR-001 Solar vaccine fridges | Medical equipment | T$13,655.40",
    "Dec 3, 2026 |  | Southern Clinic Supply | PR-002 Examination couches | Outer island clinics | T$5,446.00",
  ]
  expect total(tab) == "Total of 5 rows: T$36,079.15"
}

test "the total and the download have just the rows that a search leaves" {
  set_time_limit(2m)
  tab = open_tab("/")
  pay_deposit(tab)
  tab.click("Close")
  pay_part_of_voyage(tab)
  tab.click("Budgets")
  expect tab.texts(css(".payments .amount"))[..4]
    == ["T$5,215.38", "T$434.62", "T$5,620.00", "T$12,402.15"]
  expect total(tab) == "Total of 8 rows: T$47,349.15"
  search(tab, "TV-101")
  expect rows(tab).size == 1 and total(tab) == "Total of 1 row: T$5,620.00"
  tab.click("Download as CSV, the payments")
  text = tab.downloads()[0].text()
  expect text.starts_with("\u{feff}")
    and text.lines() == [
      "Date,Reference,Supplier or bill,Number,Request,Budget,Currency,Amount",
      "2027-02-28,TV-101,Setouchi Marine,PR-005,Ambulance boat outboard,Boats and vehicles,TOP,5620.00",
    ]
}

test "the total counts rows that are alike, and those on later pages" {
  var board = sample_board(today)
  for _ in 0..60 { board.take_step(5, :pay(payment(100, 2)), today) }
  tab = open_board(board)
  tab.click("Budgets")
  expect rows(tab).size < 60 and total(tab) == "Total of 65 rows: T$36,199.15"
}

test "a board with no payments says so" {
  tab = open_board(clinic())
  tab.click("Budgets")
  expect tab.is_visible("Nothing has been paid yet.") and total(tab) == "Total of 0 rows: T$0.00"
}
