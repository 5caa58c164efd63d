import json
import test_tabs { BrowserTab, css, open_tab, wait }
import time
import ../rules/board { Board }
import ../rules/fixtures { clinic, details, nzd_quote }
import ../rules/requests { Details }
import ./helpers { enter_request, open_board }

with test_tabs

test "the two lots of toner are flagged on the board, on their cards and in their sheets" {
  tab = open_tab("/")
  expect tab.texts(css(".split-flag .reason")) == [
    "Each is for Printer supplies. Together they cost T$5,659.50, which reaches the T$5,000.00 threshold of the Standard route.",
  ]
  expect tab.texts(css(".request:has(.progress .warning) h3"))
    == ["Toner for the hospital", "Toner for head office"]
  tab.click("PR-009 Toner for the hospital")
  expect tab.count(css("dialog .split-flag")) == 1
}

test "an explanation clears the flag, until another request joins the group" {
  tab = open_tab("/")
  tab.click("Explain")
  tab.click("Clear the flag")
  expect tab.count(css(".field-error")) == 1
  tab.type("Why they're separate purchases", "Different printers")
  tab.click("Clear the flag")
  expect tab.count(css(".split-flag")) == 0
  tab.click("Toner for head office")
  expect tab.texts(css(".history span"))[0]
    == "Possible split order of PR-008 and PR-009 explained: Different printers"
  tab.click("Close")

  enter_request(
    tab,
    "Paper",
    price: "100",
    freight: "0",
    supplier: "suva office mart",
    kind: "Stationery",
    budget: "Office and IT",
  )
  tab.click("Add request")
  expect tab.texts(css("dialog .split-flag .reason")) == [
    "Each is from Suva Office Mart. Together they cost T$5,759.50, which reaches the T$5,000.00 threshold of the Standard route.",
  ]
}

test "a shorter period leaves the toner unflagged" {
  tab = open_tab("/")
  tab.click("Approval table")
  tab.type("Period for split orders, in days", "11")
  tab.click("Save margin and period")
  tab.click("Board")
  expect tab.count(css(".split-flag")) == 0
}

// Each request is a kind of goods, a supplier and a day in June, and costs 3,000.
fn board_with(requests: [(Str, Str, Int)]) -> Board {
  var board = clinic()
  for (kind, supplier, day) in requests {
    raised = time.Date.of(2026, 6, day) else panic("that's a date")
    _ = board.add_request(Details { ..details(kind), raised }, nzd_quote(supplier, 1500))
  }

  board
}

// A pair of requests for each day, which is named by its letter.
fn pairs(days: [Int]) -> List<(Str, Str, Int)> {
  names = ["A", "B", "C", "D", "E"]
  days.flat_map(day => List.filled(2, (names[day - 1], names[day - 1], day)))
}

// What the requests of each flag have in common.
fn flags(tab: BrowserTab, place: Str = ".flags") -> Text {
  tab.texts(css("{place} .reason")).map(text => text.cut('.').0.words().list()[3]).join(" ")
}

test "the board shows the three newest flags and counts them all" {
  tab = open_board(board_with(pairs(each([1, 2, 3, 4, 5], [4, 1, 5, 3, 2]))))
  expect flags(tab) == "E D C" and tab.is_visible("5 possible split orders")
  tab.click("Show all")
  expect flags(tab) == "E D C B A"
  tab.click("Show only the newest")
  for left in [("D C B", "4 possible split orders"), ("C B A", "3 possible split orders")] {
    expect tab.is_visible("Show all")
    wait(1s)
    tab.click(css(".split-flag:first-child > button"))
    tab.type("Why they're separate purchases", "Two islands")
    tab.click("Clear the flag")
    expect flags(tab) == left.0 and tab.is_visible(left.1)
  }

  expect not tab.is_visible("Show all")
}

test "a flag goes by its latest date, and on a tie by its highest number" {
  tab = open_board(board_with([
    ("A", "A", 9), ("A", "A", 1),
    ("B", "B", 5), ("C", "C", 5), ("C", "C", 4), ("B", "B", 2),
  ]))
  expect flags(tab) == "A B C"
}

test "a request's sheet shows all of its flags, even those that the board has no room for" {
  shared = [("Paint", "Kiwi", 1), ("Paint", "Moa", 1), ("Nails", "Kiwi", 2)]
  tab = open_board(board_with(pairs([3, 4, 5]) + shared))
  expect flags(tab) == "E D C"
  tab.click("Show all")
  tab.click("PR-008 Paint")
  expect flags(tab, place: "dialog") == "Paint"
  for label in ["Close", "Show only the newest"] { tab.click(label) }
  tab.click(css(".stage-quoted li:nth-child(7) h3 button"))
  expect flags(tab, place: "dialog") == "Kiwi Paint"
}

test "an explanation that's being typed outlasts another tab's newer flag" {
  tab = open_board(board_with(pairs([1, 2, 3])))
  tab.click(css(".split-flag:last-child > button"))
  tab.type("Why they're separate purchases", "Two islands")
  tab.store(:unsent, "board", json.encode(board_with(pairs([1, 2, 3, 4]))))
  wait(1s)
  expect flags(tab) == "D C B" and tab.is_visible("4 possible split orders")
  tab.click("Clear the flag")
  expect flags(tab) == "D C B" and tab.is_visible("3 possible split orders")
}
