import test_tabs { BrowserTab, css, open_tab }
import ./helpers { add_bill, next_step }

with test_tabs

// The delivered cost, and then each of its lines.
fn figures(tab: BrowserTab) -> List<Text> {
  tab.texts(css(".delivered header strong")) + tab.texts(css(".delivered .amount"))
}

test "freight bills use up the estimate, and duty comes on top" {
  set_time_limit(2m)
  tab = open_tab("/")
  tab.click("New request")
  for field in ["What is being bought", "Kind of goods", "Supplier"] { tab.type(field, "Pump") }
  tab.type("Budget", "Medical equipment")
  tab.type("Price", "4000")
  tab.type("Estimated freight", "18000")
  for label in ["Add request", "Close"] { tab.click(label) }

  add_bill(tab, "PR-011 Pump", "Freight", "10")
  expect tab.texts(css(".stage-quoted .estimate-left")) == ["T$17,990.00 of the estimate left"]
  tab.click("Pump")
  expect figures(tab) == ["T$22,000.00", "T$4,000.00", "T$17,990.00", "T$10.00"]
  expect next_step(tab) == "It still needs 2 quotes, 3 signatures."
  tab.click("Close")

  add_bill(tab, "PR-011 Pump", "Freight", "19000")
  expect tab.count(css(".stage-quoted .estimate-left")) == 0
  expect tab.texts(css(".stage-quoted .cost")).last() == "T$23,010.00 reserved"
  add_bill(tab, "PR-011 Pump", "Duty and port charges", "500")
  tab.click("Pump")
  expect figures(tab) == ["T$23,510.00", "T$4,000.00", "T$10.00", "T$19,000.00", "T$500.00"]
}

test "what's left of an estimate goes when the goods are received, and comes back if they aren't" {
  tab = open_tab("/")
  expect tab.texts(css(".estimate-left")) == ["T$103.04 of the estimate left"]
  tab.click("Clinic solar batteries")
  expect figures(tab) == ["T$13,389.15", "T$12,402.15", "T$103.04", "T$883.96"]
  expect tab.is_visible("NZD 700.00 at 1.41, less its freight bills")
  tab.click("Mark as received")
  expect figures(tab) == ["T$13,286.11", "T$12,402.15", "T$883.96"]
  for label in ["More for this request", "Send back to Shipped"] { tab.click(label) }
  expect figures(tab)[0] == "T$13,389.15"
}
