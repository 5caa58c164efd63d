import test_tabs { BrowserTab, css, open_tab }
import ./helpers {
  budgets_left, has_toast, next_step, parts, pay, pay_deposit, pay_part_of_voyage, set_rate,
}

with test_tabs

test "a payment counts as what the bank took, and can be taken back" {
  tab = open_tab("/")
  tab.click("Ambulance boat outboard")
  tab.click("Record payment for the goods")
  expect tab.value("Amount paid, in TOP") == "18644.00"
  tab.type("Amount paid, in TOP", "18700")
  tab.click("Save payment")
  expect next_step(tab) == "T$18,700.00 is paid, and T$3,397.00 is still to pay."
  expect budgets_left(tab)[3] == "T$17,903.00 left"
  tab.click("Take back payment for the goods")
  expect budgets_left(tab)[3] == "T$17,959.00 left"
}

test "a payment above the approved cost is recorded, and flagged" {
  tab = open_tab("/")
  tab.click("Ambulance boat outboard")
  tab.click("Record payment for the goods")
  tab.type("Amount paid, in TOP", "20000")
  tab.click("Save payment")
  expect has_toast(tab, "Already ordered, and now over approval: PR-005.")
}

test "a request whose freight is never billed is spent once its estimate is dropped" {
  tab = open_tab("/")
  tab.click("Ambulance boat outboard")
  for label in [
    "Record payment for the goods",
    "Save payment",
    "Mark as shipped",
    "Mark as received",
  ] {
    tab.click(label)
  }

  expect tab.texts(css(".stage-received .cost")).has("T$22,041.00 committed")
  tab.click("No freight bill is coming, so drop the estimate")
  expect tab.texts(css(".stage-received .cost")).has("T$18,644.00 spent")
}

test "a request that isn't ordered offers no payment" {
  tab = open_tab("/")
  tab.click("Theatre autoclave")
  expect not tab.is_visible("Record payment for the goods")
}

fn cost(tab: BrowserTab) -> Text { tab.texts(css(".delivered header strong")).join("") }

test "a deposit counts as just its part, and the order stays committed" {
  tab = open_tab("/")
  pay_deposit(tab)
  expect parts(tab, ".delivered") == [
    "Paid JPY 354,000.00 on Feb 28, 2027 (TV-101): T$5,620.00",
    "JPY 826,000.00 owed: T$13,050.80",
  ]
  tab.click("Close")
  tab.reload()
  expect tab.texts(css(".stage-ordered .cost")) == ["T$22,067.80 committed"]
  expect tab.texts(css(".stage-ordered .progress")) == ["T$16,447.80 to pay"]
  expect budgets_left(tab)[3] == "T$17,932.20 left"
  tab.click("Exchange rates")
  expect tab.texts(css(".unpaid")).last() == "1,041,000.00"
}

test "new rates move only the balance, and the deposit can be taken back alone" {
  set_time_limit(2m)
  tab = open_tab("/")
  pay_deposit(tab)
  tab.click("Close")
  set_rate(tab, "JPY", "0.017")
  expect tab.texts(css(".stage-ordered .progress")) == ["T$466.90 over approval"]
  tab.click("Ambulance boat outboard")
  expect cost(tab) == "T$23,317.00"
    and tab.texts(css(".part .sum")) == ["T$5,620.00", "T$14,042.00"]
  pay(tab, "the goods", [("Amount paid, in TOP", "14100")])
  expect cost(tab) == "T$23,375.00"
  tab.click("Close")
  set_rate(tab, "JPY", "0.015")
  tab.click("Ambulance boat outboard")
  expect cost(tab) == "T$22,945.00"
  tab.click("Take back payment 1 for the goods")
  expect parts(tab, ".delivered")
    == ["Paid JPY 826,000.00 on Mar 1, 2027: T$14,100.00", "JPY 354,000.00 owed: T$5,310.00"]
  expect cost(tab) == "T$22,635.00"
  expect next_step(tab) == "T$14,100.00 is paid, and T$8,535.00 is still to pay."
  expect tab.texts(css(".history span"))[..3] == [
    "Payment taken back: T$5,620.00 for JPY 354,000.00 on Feb 28, 2027 (TV-101)",
    "Paid T$14,100.00 for JPY 826,000.00 on Mar 1, 2027",
    "Paid T$5,620.00 for JPY 354,000.00 on Feb 28, 2027 (TV-101)",
  ]
}

test "a deposit stops an order from being sent back" {
  tab = open_tab("/")
  pay_deposit(tab)
  before = tab.stored(:unsent, "board")
  for label in ["More for this request", "Send back to Approved"] { tab.click(label) }
  expect has_toast(tab, "It's partly paid. Take its payments back first.")
  expect tab.stored(:unsent, "board") == before
}

test "a new rate moves the shares of what a bill still owes, and not of its payment" {
  set_time_limit(2m)
  tab = open_tab("/")
  pay_part_of_voyage(tab)
  expect tab.texts(css(".bill header strong"))[0] == "T$11,501.50"
  expect tab.texts(css(".bill .amount"))[..2] == ["T$10,616.76", "T$884.74"]
  expect tab.texts(css(".paid-and-owed"))
    == ["T$5,215.38 paid, T$5,401.38 owed", "T$434.62 paid, T$450.12 owed"]
  for verb in ["Edit", "Delete"] {
    expect tab.is_visible("{verb} Wharf storage, 9 days")
    expect not tab.is_visible("{verb} Southern Trader 44, Auckland")
  }

  tab.click("Board")
  expect tab.texts(css(".stage-shipped .cost"))
    == ["T$21,050.76 committed", "T$13,389.15 committed"]
  expect tab.texts(css(".estimate-left")) == ["T$102.26 of the estimate left"]
  tab.click("Clinic solar batteries")
  expect next_step(tab) == "T$12,836.77 is paid, and T$552.38 is still to pay."
  tab.click("Close")
  set_rate(tab, "NZD", "1.50")
  tab.click("Shipping bills")
  expect tab.texts(css(".bill .amount"))[..2] == ["T$10,961.53", "T$913.47"]
  expect tab.texts(css(".paid-and-owed"))
    == ["T$5,215.38 paid, T$5,746.15 owed", "T$434.62 paid, T$478.85 owed"]
}

// The couches' cost and what their card waits for. It leaves the bills showing.
fn couches(tab: BrowserTab) -> List<Text> {
  tab.click("Board")
  found = [".cost", ".progress"].map(part => tab.texts(css(".stage-received {part}"))[1])
  tab.click("Shipping bills")
  found
}

test "a request is spent only while nothing is owed on its bills" {
  set_time_limit(2m)
  (tab, wharf) = (open_tab("/"), "Wharf storage, 9 days")
  tab.click("Shipping bills")
  pay(tab, wharf, [("Part settled, in TOP", "100")])
  expect couches(tab) == ["T$7,545.61 committed", "T$85.00 to pay"]
  pay(tab, wharf, [("Amount paid, in TOP", "87")])
  expect couches(tab) == ["T$7,547.61 spent", "Paid in full"]
  tab.click("Take back payment 1 for {wharf}")
  expect couches(tab) == ["T$7,547.61 committed", "T$100.00 to pay"]
}
