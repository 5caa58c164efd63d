import test_tabs { BrowserTab, css, open_tab }
import ./helpers { budgets_left, has_toast, pay, take_toasts, titles }

with test_tabs

fn open_rates() -> BrowserTab {
  tab = open_tab("/")
  tab.click("Exchange rates")
  tab
}

test "each currency shows its rate, and how much of it is still unpaid" {
  tab = open_rates()
  expect tab.texts(css(".rate")) == ["1.41", "1.55", "2.38", "1.05", "0.0158"]
  expect tab.texts(css(".unpaid"))
    == ["21,473.08", "13,450.00", "21,300.00", "5,390.00", "1,395,000.00"]
}

test "a new rate changes the unpaid amounts, and none that are paid" {
  tab = open_rates()
  tab.type("New rate for NZD", "2")
  expect tab.texts(css(".effects .subject")) == [
    "PR-003 Rainwater tanks, 5,000 L",
    "PR-004 Clinic solar batteries",
    "PR-010 Clinic roofing iron",
  ]
  expect budgets_left(tab)[1] == "T$12,106.09 left"
  tab.click("Save new rates")
  expect tab.value("New rate for NZD") == ""
  tab.click("Board")
  expect tab.texts(css(".stage-shipped .cost"))
    == ["T$29,846.15 committed", "T$13,802.15 committed"]
  expect tab.texts(css(".stage-received .cost")) == ["T$16,316.39 spent", "T$7,545.61 committed"]
}

test "the slider only previews, and saving returns what it said it would" {
  tab = open_rates()
  tab.type("Move every rate", "5")
  expect tab.value("New rate for AUD") == "1.6275"
  expect tab.texts(css(".effects li:has(.badge) .subject")) == [
    "PR-005 Ambulance boat outboard",
    "PR-007 Theatre autoclave",
    "PR-008 Toner for head office",
  ]
  tab.click("Discard")
  expect budgets_left(tab)[0] == "T$52,142.11 left"
  tab.type("Move every rate", "5")
  tab.click("Save new rates")
  expect has_toast(tab, "Returned for a new approval: PR-007 and PR-008.")
  expect has_toast(tab, "Already ordered, and now over approval: PR-005.")
  tab.click("Board")
  expect titles(tab, "approved").is_empty()
}

test "one mistyped rate stops them all from being saved" {
  tab = open_rates()
  tab.type("New rate for AUD", "1.612")
  for mistake in ["0", "-1", "1,4", "1.2345678", "1001"] {
    tab.type("New rate for NZD", mistake)
    expect tab.is_disabled("Save new rates")
  }

  tab.type("New rate for NZD", "")
  expect tab.is_enabled("Save new rates")
}

test "a currency is added once, and can then be quoted in" {
  tab = open_rates()
  tab.click("Add a currency")
  tab.type("Code", "TOP")
  tab.type("Cost of one unit, in TOP", "2.612")
  tab.click("Add currency")
  expect has_toast(tab, "TOP is already on the board.")
  tab.type("Code", "EUR")
  tab.click("Add currency")
  expect tab.texts(css(".rate")).last() == "2.612"
  tab.click("New request")
  tab.type("Currency", "EUR")
}

fn add_currency(tab: BrowserTab, code: Str) {
  tab.click("Add a currency")
  tab.type("Code", code)
  tab.type("Cost of one unit, in TOP", "0.33")
  tab.click("Add currency")
}

fn last_updated(tab: BrowserTab) -> Text {
  tab.texts(css(".screen-heading p"))[0]
    .replace("New rates change only what's still unpaid.", "")
    .trim()
}

test "adding a currency doesn't pass the other rates off as today's" {
  tab = open_rates()
  expect last_updated(tab) == "Last updated Feb 27, 2027."
  add_currency(tab, "CNY")
  expect last_updated(tab) == "Last updated Feb 27, 2027."
  tab.type("New rate for NZD", "1.41")
  tab.click("Save new rates")
  expect last_updated(tab) == "Last updated Mar 1, 2027."
}

test "a board's first currency gives its rates a date" {
  tab = open_tab("/")
  tab.click("Start your own")
  tab.type("Ministry", "Fisheries")
  tab.type("Home currency", "TOP")
  for label in ["Start the board", "Exchange rates"] { tab.click(label) }
  expect last_updated(tab) == ""
  add_currency(tab, "CNY")
  expect last_updated(tab) == "Last updated Mar 1, 2027."
}

test "Ctrl+Z on the slider leaves a payment alone, and the next one says that it took it" {
  tab = open_tab("/")
  tab.click("Ambulance boat outboard")
  pay(tab, "the goods", [])
  paid = tab.stored(:unsent, "board")
  for label in ["Close", "Exchange rates"] { tab.click(label) }
  tab.type("Move every rate", "1")
  tab.press_in("Move every rate", "control+z")
  expect tab.value("Move every rate") == "0" and tab.value("New rate for JPY") == ""
  expect tab.stored(:unsent, "board") == paid

  tab.press("control+z")
  expect tab.texts(css(".unpaid"))[4] == "1,395,000.00"
  expect take_toasts(tab)
    == ["Undid a change to PR-005 Ambulance boat outboard. That removed a payment of T$18,644.00."]
  tab.click("Redo")
  expect tab.stored(:unsent, "board") == paid
  expect take_toasts(tab) == [
    "Redid a change to PR-005 Ambulance boat outboard. That brought back a payment of T$18,644.00.",
  ]
}

// The rates are showing, and there's an order for Undo to take back.
fn open_rates_after_an_order() -> BrowserTab {
  tab = open_tab("/")
  for label in ["Theatre autoclave", "Place the order", "Close", "Exchange rates"] {
    tab.click(label)
  }

  tab
}

test "Ctrl+Z only discards unsaved rates, however they were entered and wherever the focus is" {
  set_time_limit(2m)
  tab = open_rates_after_an_order()
  ordered = tab.stored(:unsent, "board")
  for (field, text) in [
    ("Move every rate", "-3"), ("New rate for NZD", "2"), ("New rate for NZD", "x"),
  ] {
    for control in ["Move every rate", "Discard", "Add a currency", "Exchange rates", "Undo"] {
      tab.type(field, text)
      tab.press_in(control, "control+z")
      expect tab.value("Move every rate") == "0" and tab.value("New rate for NZD") == ""
      expect tab.stored(:unsent, "board") == ordered
    }
  }
}

test "Ctrl+Z in a text box discards no other rate, and undoes nothing that's saved" {
  tab = open_rates_after_an_order()
  tab.type("Move every rate", "5")
  tab.press_in("New rate for NZD", "control+z")
  expect tab.value("New rate for AUD") == "1.6275" and tab.is_disabled("Redo")
}

test "Ctrl+Z undoes again once the unsaved rates are rubbed out, or left behind" {
  tab = open_rates_after_an_order()
  tab.type("New rate for NZD", "2")
  if each(true, false) { tab.type("New rate for NZD", "") } else { tab.click("Board") }
  tab.press_in("Undo", "control+z")
  expect has_toast(tab, "Undid a change to PR-007 Theatre autoclave.")
  tab.click("Exchange rates")
  expect tab.value("New rate for NZD") == ""
}
