import test_tabs { BrowserTab, css, open_tab }
import ./helpers { lowest, pay, quotes, restore_text, set_rate, withdraw }

with test_tabs

const outboard = "Ambulance boat outboard"

const as_ordered: List<Text> = [
  "Setouchi Marine T$21,762.00",
  "Bay Outboards T$23,074.00",
  "Reef Marine T$24,045.00",
]

test "a new rate doesn't move the badge on an order that's paid and received" {
  tab = open_tab("/")
  tab.click(outboard)
  pay(tab, "the goods", [])
  for label in ["Mark as shipped", "Mark as received", "Close"] { tab.click(label) }
  set_rate(tab, "JPY", "0.017")
  tab.click(outboard)
  expect lowest(tab) == ["Setouchi Marine"]
  expect quotes(tab) == as_ordered
}

fn note(tab: BrowserTab) -> Text { tab.texts(css(".quotes .hint")).join("") }

fn expect_as_ordered(tab: BrowserTab) {
  for label in ["Budgets", "PR-005 {outboard}"] { tab.click(label) }
  expect quotes(tab) == as_ordered and lowest(tab) == ["Setouchi Marine"]
  expect note(tab) == "These amounts are at the rates of Feb 9, 2027, when it was ordered."
}

test "an order's quotes read the same after a new rate, a withdrawal, a reload and a restore" {
  set_time_limit(2m)
  tab = open_tab("/")
  expect_as_ordered(tab)
  expect tab.texts(css(".delivered header strong")) == ["T$22,041.00"]
  tab.click("Close")
  set_rate(tab, "JPY", "0.017")
  expect_as_ordered(tab)
  withdraw(tab)
  tab.click("Close")
  expect_as_ordered(tab)
  tab.reload()
  expect_as_ordered(tab)
  for label in ["Close", "Back up or start over", "Download a backup"] { tab.click(label) }
  other = open_tab("/", browser: "other")
  restore_text(other, tab.downloads()[0].text())
  expect_as_ordered(other)
}

test "an order that's sent back follows the rates, until it's ordered again" {
  tab = open_tab("/")
  for label in [outboard, "More for this request", "Send back to Approved"] { tab.click(label) }
  sent_back = quotes(tab)
  expect sent_back
    == ["Setouchi Marine T$22,041.00", "Bay Outboards T$23,406.00", "Reef Marine T$24,045.00"]
  expect note(tab) == ""
  for label in ["Place the order", "Close"] { tab.click(label) }
  set_rate(tab, "JPY", "0.017")
  tab.click(outboard)
  expect quotes(tab) == sent_back and lowest(tab) == ["Setouchi Marine"]
  expect note(tab) == "These amounts are at the rates of Mar 1, 2027, when it was ordered."
  for label in ["More for this request", "Send back to Quoted"] { tab.click(label) }
  expect quotes(tab)[1] == "Setouchi Marine T$23,715.00" and lowest(tab) == ["Bay Outboards"]
}

test "a request that's withdrawn before it's ordered keeps the amounts of its withdrawal" {
  tab = open_tab("/")
  tab.click("Maternity ward beds")
  withdraw(tab)
  tab.click("Close")
  set_rate(tab, "USD", "2.60")
  for label in ["Budgets", "PR-006 Maternity ward beds"] { tab.click(label) }
  expect quotes(tab) == [
    "Westcoast Hospital Co. T$50,694.00",
    "Kauri Medical T$53,157.00",
    "Coral Sea Health T$54,715.00",
  ]
  expect lowest(tab) == ["Westcoast Hospital Co."]
  expect note(tab) == "These amounts are at the rates of Mar 1, 2027, when it was withdrawn."
}

test "an order that's sent back from Shipped to Ordered keeps the amounts of its order" {
  tab = open_tab("/")
  for label in [outboard, "Mark as shipped", "Close"] { tab.click(label) }
  set_rate(tab, "JPY", "0.017")
  for label in [outboard, "More for this request", "Send back to Ordered"] { tab.click(label) }
  expect tab.texts(css(".stages [aria-current]")) == ["Ordered"]
  tab.click("Close")
  expect_as_ordered(tab)
}

test "a request's quotes follow the rates again once its withdrawal is undone" {
  tab = open_tab("/")
  tab.click("Maternity ward beds")
  withdraw(tab)
  for label in ["Close", "Undo"] { tab.click(label) }
  set_rate(tab, "USD", "2.60")
  tab.click("Maternity ward beds")
  expect quotes(tab) == [
    "Kauri Medical T$53,157.00",
    "Coral Sea Health T$54,715.00",
    "Westcoast Hospital Co. T$55,380.00",
  ]
  expect lowest(tab) == ["Kauri Medical"] and note(tab) == ""
}
