import json
import test_tabs { css, open_tab, wait }
import ./views/helpers { has_toast, next_step, titles }

with test_tabs

test "undoing a mistyped rate brings back the approvals that it returned" {
  tab = open_tab("/")
  expect tab.is_disabled("Undo")
  tab.click("Exchange rates")
  tab.type("New rate for AUD", "15.5")
  tab.click("Save new rates")
  tab.click("Board")
  expect titles(tab, "approved") == ["Toner for head office"]
  tab.click("Undo")
  expect titles(tab, "approved") == ["Theatre autoclave", "Toner for head office"]
  tab.click("Redo")
  expect titles(tab, "approved") == ["Toner for head office"]
  tab.press("control+z")
  tab.reload()
  expect titles(tab, "approved") == ["Theatre autoclave", "Toner for head office"]
}

test "a refused change leaves nothing to undo" {
  tab = open_tab("/")
  tab.click("Budgets")
  tab.click("Delete Office and IT")
  expect tab.is_disabled("Undo")
}

test "two tabs share one board, and neither can undo the other's work" {
  (first, second) = (open_tab("/"), open_tab("/"))
  first.click("Maternity ward beds")
  second.click("Maternity ward beds")
  first.click("Record signature of Head of Division")
  second.click("Record signature of Finance Officer")
  wait(1s)
  expect next_step(first).ends_with("It still needs 1 signature.")
  first.click("Close")
  expect first.is_disabled("Undo")
}

test "a tab that hasn't heard of a new rate still can't order above the approved cost" {
  tab = open_tab("/")
  tab.click("Theatre autoclave")
  var newer = sample_board(time.Date.of(2027, 3, 1) else panic("that's a date"))
  var rates = copy newer.rates.foreign
  rates["AUD"] = 2
  newer.set_rates(rates, newer.requests[1].details.raised)
  tab.store(:unsent, "board", json.encode(newer), is_heard: false)
  tab.click("Place the order")
  expect has_toast(tab, "It has to be approved before it's ordered.")
  expect tab.texts(css(".stages [aria-current]")) == ["Quoted"]
}
