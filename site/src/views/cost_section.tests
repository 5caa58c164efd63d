import test_tabs { BrowserTab, css, open_tab }
import ./helpers {
  add_bill, enter_bill, enter_request, has_toast, next_step, parts, pay, pay_deposit, put_on_bill,
}

with test_tabs

// The delivered cost, and then each of its lines.
fn figures(tab: BrowserTab) -> List<Text> {
  tab.texts(css(".delivered header strong")) + tab.texts(css(".delivered .amount"))
}

test "freight bills use up the estimate, and duty comes on top" {
  set_time_limit(2m)
  tab = open_tab("/")
  enter_request(tab, "Pump", price: "4000", freight: "18000", budget: "Medical equipment")
  for label in ["Add request", "Close"] { tab.click(label) }

  add_bill(tab, "PR-011 Pump", "Freight", "10")
  expect tab.texts(css(".stage-quoted .estimate-left")) == ["T$17,990.00 of the estimate left"]
  tab.click("Pump")
  expect figures(tab) == ["T$22,000.00", "T$4,000.00", "T$17,990.00", "T$10.00"]
  expect next_step(tab) == "It still needs 2 quotes, 3 signatures."
  tab.click("Close")

  add_bill(tab, "PR-011 Pump", "Freight", "19000")
  expect tab.count(css(".stage-quoted .estimate-left")) == 0
  expect tab.texts(css(".stage-quoted .cost")).last() == "T$23,010.00 reserved"
  add_bill(tab, "PR-011 Pump", "Duty and port charges", "500")
  tab.click("Pump")
  expect figures(tab) == ["T$23,510.00", "T$4,000.00", "T$10.00", "T$19,000.00", "T$500.00"]
}

test "what's left of an estimate goes when the goods are received, and comes back if they aren't" {
  tab = open_tab("/")
  expect tab.texts(css(".estimate-left")) == ["T$103.04 of the estimate left"]
  tab.click("Clinic solar batteries")
  expect figures(tab) == ["T$13,389.15", "T$12,402.15", "T$103.04", "T$883.96"]
  expect tab.is_visible("NZD 700.00 at 1.41, less its freight bills")
  tab.click("Mark as received")
  expect figures(tab) == ["T$13,286.11", "T$12,402.15", "T$883.96"]
  for label in ["More for this request", "Send back to Shipped"] { tab.click(label) }
  expect figures(tab)[0] == "T$13,389.15"
}

const mark = "The supplier invoices the freight"

fn open_marked_outboard() -> BrowserTab {
  tab = open_tab("/")
  for label in ["Ambulance boat outboard", mark] { tab.click(label) }
  tab
}

test "freight on the supplier's invoice is paid with the goods, and counted once" {
  set_time_limit(2m)
  tab = open_marked_outboard()
  expect parts(tab, ".delivered") == ["JPY 1,395,000.00 owed: T$22,041.00"]
  expect figures(tab) == ["T$22,041.00", "T$18,644.00", "T$3,397.00"]
  pay(tab, "the goods and freight", [("Amount paid, in TOP", "22100")])
  for label in ["Mark as shipped", "Mark as received"] { tab.click(label) }
  expect tab.texts(css(".delivered label")) == [mark]
  tab.click("Close")
  expect tab.texts(css(".stage-received .cost")).last() == "T$22,100.00 spent"
  tab.click("Budgets")
  expect tab.texts(css(".register tbody tr:nth-child(5) td"))[5..]
    == ["T$18,693.91", "T$3,406.09", "T$22,100.00", "T$22,100.00"]
  add_bill(tab, "PR-005 Ambulance boat outboard", "Freight", "300")
  expect tab.texts(css(".stage-received .cost")).last() == "T$22,400.00 committed"
}

test "a bill that's shared by value leaves out the freight on a supplier's invoice" {
  tab = open_marked_outboard()
  tab.click("Close")
  enter_bill(tab, "100", "100", [], basis: "By value of the goods")
  put_on_bill(tab, "PR-005 Ambulance boat outboard", search: "outboard")
  tab.click("Save bill")
  expect tab.is_visible("18,644.00")
}

test "the mark is cleared by hand or by canceling the order, and the history has each change" {
  tab = open_marked_outboard()
  presses: List<Text> = each(
    [Text(mark)],
    ["More for this request", "Send back to Approved"],
    ["More for this request", "Send back to Quoted"],
  )
  for label in presses { tab.click(label) }
  expect tab.is_visible("Freight, as the supplier estimates it")
  expect tab.texts(css(".history span")).filter(entry => entry.contains("invoices")) == [
    "Unmarked: the supplier no longer invoices the freight",
    "Marked: the supplier invoices the freight",
  ]
  expect tab.is_visible(mark) == (presses.size == 1)
}

test "the mark can't change once the supplier has had a payment" {
  tab = open_tab("/")
  pay_deposit(tab)
  before = tab.stored(:unsent, "board")
  tab.click(mark)
  expect has_toast(tab, "It's partly paid. Take its payments back first.")
  expect not tab.is_checked(mark) and tab.stored(:unsent, "board") == before
}
