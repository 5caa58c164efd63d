import test_tabs { css, open_tab }
import ../rules/fixtures { payment, today }
import ../rules/sample { sample_board }
import ./helpers { budgets_left, enter_bill, open_board, parts, pay }

with test_tabs

test "the bills show their shares, unpaid ones first" {
  tab = open_tab("/")
  tab.click("Shipping bills")
  expect tab.texts(css(".bill header strong")) == ["T$11,491.50", "T$185.00", "T$4,575.60"]
  expect tab.texts(css(".bill .amount"))
    == ["T$10,607.54", "T$883.96", "T$185.00", "T$2,660.99", "T$1,914.61"]
  expect tab.texts(css(".cargo span")) == ["92%", "8%", "100%", "58%", "42%"]
  expect tab.is_visible("26.4 m³") and tab.is_visible("410 kg")
}

test "paying the last bill makes a received request spent" {
  tab = open_tab("/")
  tab.click("Shipping bills")
  tab.click("Record payment for Wharf storage, 9 days")
  tab.type("Amount paid, in TOP", "190")
  tab.click("Save payment")
  expect not tab.is_visible("Delete Wharf storage, 9 days")
  tab.click("Board")
  expect tab.texts(css(".stage-received .cost")) == ["T$16,316.39 spent", "T$7,550.61 spent"]
  expect budgets_left(tab)[1] == "T$24,770.20 left"
}

test "deleting a freight bill brings the suppliers' estimates back" {
  tab = open_tab("/")
  tab.click("Shipping bills")
  tab.click("Delete Southern Trader 44, Auckland")
  tab.click("Board")
  expect tab.texts(css(".stage-shipped .cost"))
    == ["T$14,946.00 committed", "T$13,389.15 committed"]
}

test "a bill whose payment is taken back follows the rate again" {
  tab = open_tab("/")
  tab.click("Shipping bills")
  tab.click("Take back payment for Southern Trader 41, Auckland")
  expect tab.texts(css(".bill header strong")) == ["T$11,491.50", "T$185.00", "T$4,624.80"]
  tab.click("Board")
  expect tab.texts(css(".stage-received .cost"))[0] == "T$16,345.00 committed"
}

test "a bill and a sheet show each payment and what's owed, and any one can be taken back" {
  var board = sample_board(today)
  for paid in [payment(1000, 1430), payment(2000, 2860), payment(3000, 4290)] {
    board.pay_bill(3, paid, today)
  }

  tab = open_board(board)
  tab.click("Shipping bills")
  tab.double_click("Take back payment 2 for Southern Trader 44, Auckland")
  expect parts(tab, ".bill:first-child") == [
    "Paid NZD 1,000.00 on Jan 8, 2027: T$1,430.00",
    "Paid NZD 3,000.00 on Jan 8, 2027: T$4,290.00",
    "NZD 4,150.00 owed: T$5,851.50",
  ]
  expect tab.texts(css(".bill .badge")) == ["Partly paid", "Unpaid", "Paid"]
  tab.click("PR-003 Rainwater tanks, 5,000 L")
  expect parts(tab, ".delivered") == [
    "NZD 7,400.00 owed: T$10,434.00",
    "Share of T$1,430.00, paid for NZD 1,000.00 on Jan 8, 2027: T$1,320.00",
    "Share of T$4,290.00, paid for NZD 3,000.00 on Jan 8, 2027: T$3,960.00",
    "Share of NZD 4,150.00 owed: T$5,401.38",
  ]
}

test "a payment moves a bill's odd cents, and a request's sheet agrees with its row" {
  set_time_limit(2m)
  tab = open_tab("/")
  requests = [
    "PR-008 Toner for head office",
    "PR-009 Toner for the hospital",
    "PR-010 Clinic roofing iron",
  ]
  enter_bill(tab, "Wharfage", "100", requests, kind: "Duty and port charges", basis: "Equally")
  tab.click("Save bill")
  expect tab.texts(css(".bill:first-child .amount")) == ["T$33.34", "T$33.33", "T$33.33"]
  pay(tab, "Wharfage", [
    ("Or as a percentage of the invoice", "50"),
    ("Amount paid, in TOP", "50.00"),
  ])
  expect tab.texts(css(".bill:first-child .amount")) == ["T$33.34", "T$33.34", "T$33.32"]
  expect tab.texts(css(".paid-and-owed"))[2] == "T$16.66 paid, T$16.66 owed"
  tab.click("PR-010 Clinic roofing iron")
  expect tab.texts(css(".delivered .amount")).last() == "T$33.32"
  expect parts(tab, ".delivered") == [
    "Share of T$50.00, paid for TOP 50.00 on Mar 1, 2027: T$16.66",
    "Share of TOP 50.00 owed: T$16.66",
  ]
}
