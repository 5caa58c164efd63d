import test_tabs { open_tab }
import ./helpers { lowest, pay, quotes, set_rate }

with test_tabs

const outboard = "Ambulance boat outboard"

const as_ordered: List<Text> = [
  "Setouchi Marine T$21,762.00",
  "Bay Outboards T$23,074.00",
  "Reef Marine T$24,045.00",
]

test "a new rate doesn't move the badge on an order that's paid and received" {
  tab = open_tab("/")
  tab.click(outboard)
  pay(tab, "the goods", [])
  for label in ["Mark as shipped", "Mark as received", "Close"] { tab.click(label) }
  set_rate(tab, "JPY", "0.017")
  tab.click(outboard)
  expect lowest(tab) == ["Setouchi Marine"]
  expect quotes(tab) == as_ordered
}
