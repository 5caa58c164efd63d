import json
import test_tabs { BrowserTab, open_tab }
import ../rules/fixtures { approve, clinic, details, nzd_quote, payment, today }
import ./helpers { has_toast, open_board, pay_deposit, restore_text, set_rate, take_toasts }

with test_tabs

fn undo(tab: BrowserTab) -> List<Text> {
  _ = take_toasts(tab)
  tab.press("control+z")
  take_toasts(tab)
}

test "of three payments, two of them alike, Undo gives just the one that it brings back" {
  var board = clinic()
  approve(edit board, board.add_request(details("Pump"), nzd_quote("Kiwi", 100)))
  board.take_step(1, :move(:ordered), today)
  for paid in [payment(10, 21), payment(30, 62), payment(10, 21)] {
    board.take_step(1, :pay(paid), today)
  }

  tab = open_board(board)
  (which, amount) = each((1, "T$21.00"), (2, "T$62.00"), (3, "T$21.00"))
  tab.click("Pump")
  tab.click("Take back payment {which} for the goods")
  expect undo(tab) == ["Undid a change to PR-001 Pump. That brought back a payment of {amount}."]
}

test "a rate that returned many requests is named first, and the last of them are counted" {
  var board = clinic()
  for _ in 0..9 {
    approve(edit board, board.add_request(details("Oar"), nzd_quote("Kiwi", 1)))
  }

  tab = open_board(board)
  set_rate(tab, "NZD", "3")
  expect undo(tab) == [
    "Undid a change to the exchange rates, PR-001 Oar, PR-002 Oar, PR-003 Oar, PR-004 Oar, PR-005 Oar, and 4 more.",
  ]
}

test "only a restore is called the whole board, and nothing is said when there's nothing to undo" {
  tab = open_tab("/")
  set_rate(tab, "NZD", "1.4")
  restore_text(tab, json.encode(clinic()))
  tab.click("Replace it")
  set_rate(tab, "NZD", "3")
  expect undo(tab) == ["Undid a change to the exchange rates."]
  expect undo(tab)[0].starts_with("Undid a change to the whole board. That brought back payments")
  expect undo(tab) == ["Undid a change to the exchange rates."]
  expect undo(tab).is_empty()
}

test "the message about a payment stays in sight through more presses" {
  tab = open_tab("/")
  for rate in ["1.4", "1.39", "1.38", "1.37"] { set_rate(tab, "NZD", rate) }
  pay_deposit(tab)
  for _ in 0..5 { tab.press("control+z") }
  expect has_toast(tab, "That removed a payment of T$5,620.00.")
}
