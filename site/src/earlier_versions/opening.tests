// Boards that earlier versions of the page wrote still open. The files are just as they wrote them,
// so don't edit one. The very first version's is with the tests in rules/saving.tests.
import test_tabs { BrowserTab, css, open_tab }
import ../views/helpers {
  budgets_left, lowest, open_saved, parts, quotes, restore_text, titles, withdraw,
}

with test_tabs

// An earlier version's board arrives either as a backup, or as what's saved in the browser.
fn open_earlier(text: Str, is_backup: Bool) -> BrowserTab {
  if not is_backup { return open_saved(text) }
  tab = open_tab("/")
  restore_text(tab, text)
  tab
}

// The version in which any freight bill replaced the estimate wrote this. Two pumps of 4,000, with
// 18,000 of estimated freight and a bill of 10 each, were approved up to 4,210.50. One was ordered.
const before_bills_used_up_estimates: Str = embed "before_bills_used_up_estimates.json"

test "an earlier version's board opens, and marks what now costs more than was approved" {
  tab = open_earlier(before_bills_used_up_estimates, each(true, false))
  expect tab.count(css(".alert")) == 0
  expect titles(tab, "approved") == ["Theatre autoclave", "Toner for head office"]
  expect tab.texts(css(".stage-quoted .cost")).last() == "T$22,000.00 reserved"
  expect tab.texts(css(".stage-quoted .troubled h3")) == ["Maternity ward beds", "Pump"]
  expect tab.texts(css(".stage-ordered .progress .danger")) == ["T$17,789.50 over approval"]

  // It can be worked on, and the return is saved just once.
  tab.click(css(".stage-quoted h3 button", text: "Pump"))
  tab.click("Record signature of Finance Officer")
  tab.reload()
  tab.click(css(".stage-quoted h3 button", text: "Pump"))
  expect tab.texts(css(".history span"))[..3] == [
    "Finance Officer signed for up to T$23,100.00",
    "Returned: T$22,000.00 is over the T$4,210.50 approved",
    "Approved up to T$4,210.50",
  ]
}

// The last version that paid everything whole wrote this. It's the sample, with some donated linen
// that was priced at 0, and for which the bank took 12.
const before_part_payments: Str = embed "before_part_payments.json"

test "a board from when everything was paid whole opens with every figure as it was" {
  tab = open_earlier(before_part_payments, each(true, false))
  expect tab.texts(css(".cost")) == [
    "T$50,694.00 reserved",
    "T$2,688.00 reserved",
    "T$8,248.50 reserved",
    "T$20,847.50 reserved",
    "T$2,971.50 reserved",
    "T$22,041.00 committed",
    "T$21,041.54 committed",
    "T$13,389.15 committed",
    "T$16,316.39 spent",
    "T$7,545.61 committed",
    "T$12.00 spent",
  ]
  expect budgets_left(tab)
    == ["T$52,142.11 left", "T$24,763.20 left", "T$12,340.50 left", "T$17,959.00 left"]
  tab.click("Donated linen")
  expect not tab.is_visible("Record payment for the goods")
  for label in ["Close", "Clinic solar batteries"] { tab.click(label) }
  expect parts(tab, ".delivered") == ["Paid NZD 8,900.00 on Jan 23, 2027: T$12,402.15"]
  tab.click("Take back payment for the goods")
  expect parts(tab, ".delivered") == ["NZD 8,900.00 owed: T$12,549.00"]
  expect tab.texts(css(".delivered header strong")) == ["T$13,536.00"]
}

// The last version that couldn't withdraw a request wrote this. It's the sample, with a deposit on
// the outboard and its freight, and part of the latest voyage paid.
const before_withdrawals: Str = embed "before_withdrawals.json"

test "a board from before requests could be withdrawn opens with every figure as it was" {
  tab = open_earlier(before_withdrawals, each(true, false))
  expect tab.texts(css(".cost")) == [
    "T$50,694.00 reserved",
    "T$2,688.00 reserved",
    "T$8,248.50 reserved",
    "T$20,847.50 reserved",
    "T$2,971.50 reserved",
    "T$22,078.70 committed",
    "T$21,050.76 committed",
    "T$13,389.15 committed",
    "T$16,316.39 spent",
    "T$7,545.61 committed",
  ]
  expect budgets_left(tab)
    == ["T$52,142.11 left", "T$24,765.98 left", "T$12,340.50 left", "T$17,921.30 left"]
  tab.click("Exchange rates")
  expect tab.texts(css(".unpaid"))
    == ["17,472.52", "13,450.00", "21,300.00", "5,390.00", "976,500.00"]
}

// The last version that didn't record how an order's quotes compared wrote this, of the sample.
const before_recorded_comparisons: Str = embed "before_recorded_comparisons.json"

test "a board from before comparisons were recorded opens with every figure as it was" {
  tab = open_earlier(before_recorded_comparisons, each(true, false))
  expect tab.count(css(".alert")) == 0 and not tab.is_visible("Start your own")
  expect tab.texts(css(".cost")) == [
    "T$50,694.00 reserved",
    "T$2,688.00 reserved",
    "T$8,248.50 reserved",
    "T$20,847.50 reserved",
    "T$2,971.50 reserved",
    "T$22,041.00 committed",
    "T$21,041.54 committed",
    "T$13,389.15 committed",
    "T$16,316.39 spent",
    "T$7,545.61 committed",
  ]
  expect budgets_left(tab)
    == ["T$52,142.11 left", "T$24,775.20 left", "T$12,340.50 left", "T$17,959.00 left"]
}

test "an order from then has no badge and says that it's at today's rates, even once withdrawn" {
  tab = open_earlier(before_recorded_comparisons, each(true, false))
  tab.click("Maternity ward beds")
  expect lowest(tab) == ["Westcoast Hospital Co."]
  for label in ["Close", "Ambulance boat outboard"] { tab.click(label) }
  if each(true, false) {
    tab.click("Mark as shipped")
    withdraw(tab)
  }

  expect quotes(tab)
    == ["Setouchi Marine T$22,041.00", "Bay Outboards T$23,406.00", "Reef Marine T$24,045.00"]
  expect lowest(tab).is_empty()
  expect tab.texts(css(".quotes .hint"))
    == ["These amounts are at today's rates. They weren't recorded when it was ordered."]
}
