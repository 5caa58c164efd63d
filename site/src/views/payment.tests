import test_tabs { css, open_tab }
import ./helpers { budgets_left, has_toast, next_step }

with test_tabs

test "a payment counts as what the bank took, and can be taken back" {
  tab = open_tab("/")
  tab.click("Ambulance boat outboard")
  tab.click("Record payment for the goods")
  expect tab.value("Amount paid, in TOP") == "18644.00"
  tab.type("Amount paid, in TOP", "18700")
  tab.click("Save payment")
  expect next_step(tab) == "T$18,700.00 is paid, and T$3,397.00 is still to pay."
  expect budgets_left(tab)[3] == "T$17,903.00 left"
  tab.click("Take back payment for the goods")
  expect budgets_left(tab)[3] == "T$17,959.00 left"
}

test "a payment above the approved cost is recorded, and flagged" {
  tab = open_tab("/")
  tab.click("Ambulance boat outboard")
  tab.click("Record payment for the goods")
  tab.type("Amount paid, in TOP", "20000")
  tab.click("Save payment")
  expect has_toast(tab, "Already ordered, and now over approval: PR-005.")
}

test "a request whose freight is never billed is spent once its estimate is dropped" {
  tab = open_tab("/")
  tab.click("Ambulance boat outboard")
  for label in [
    "Record payment for the goods",
    "Save payment",
    "Mark as shipped",
    "Mark as received",
  ] {
    tab.click(label)
  }

  expect tab.texts(css(".stage-received .cost")).has("T$22,041.00 committed")
  tab.click("No freight bill is coming, so drop the estimate")
  expect tab.texts(css(".stage-received .cost")).has("T$18,644.00 spent")
}

test "a request that isn't ordered offers no payment" {
  tab = open_tab("/")
  tab.click("Theatre autoclave")
  expect not tab.is_visible("Record payment for the goods")
}
