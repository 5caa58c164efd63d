import test_tabs { BrowserTab, css, open_tab, wait }
import ../rules/fixtures { clinic, details, nzd_bill, nzd_quote, payment, today }
import ../rules/requests { Quote }
import ./helpers {
  enter_bill, enter_request, has_toast, open_board, pay, put_on_bill, take_toasts, titles,
}

with test_tabs

const autoclave = "PR-007 Theatre autoclave"
const toner = "PR-008 Toner for head office"
const outboard = "PR-005 Ambulance boat outboard"

test "a bill's shares and effects show first, and saving it returns what it outgrows" {
  tab = open_tab("/")
  enter_bill(tab, "Voyage 45", "3000", [autoclave, toner], currency: "AUD")
  tab.type("kg of {autoclave}", "600")
  tab.type("kg of {toner}", "40")
  expect tab.texts(css(".covered .amount")) == ["T$4,359.38", "T$290.62"]

  // The toner's share is within its estimate of 399.00, so its cost stays.
  expect tab.texts(css(".effects small")) == ["T$20,847.50 → T$22,649.38"]
  expect tab.texts(css(".effects .amount")) == ["+T$1,801.88"]
  expect tab.texts(css(".effects .badge")) == ["Would be returned"]
  tab.click("Save bill")
  expect has_toast(tab, "Returned for a new approval: PR-007.")
  tab.click("Board")
  expect titles(tab, "approved") == ["Toner for head office"]
}

test "charges can be shared equally or by value, on top of the estimates" {
  tab = open_tab("/")
  enter_bill(tab, "Voyage 45", "100", [autoclave, toner, outboard])
  tab.type("Charged for", "Duty and port charges")
  tab.type("Share it out", "Equally")
  expect tab.texts(css(".covered .amount")) == ["T$33.34", "T$33.33", "T$33.33"]
  tab.type("Share it out", "By value of the goods")
  expect tab.texts(css(".covered .amount")) == ["T$46.30", "T$6.51", "T$47.19"]
  expect tab.texts(css(".effects .amount")) == ["+T$47.19", "+T$46.30", "+T$6.51"]
}

test "a bill isn't saved without a request, or without its weight" {
  tab = open_tab("/")
  enter_bill(tab, "Voyage 45", "100", [])
  tab.click("Save bill")
  expect has_toast(tab, "Choose the requests that this bill covers.")
  put_on_bill(tab, toner)
  for weight in ["", "0"] {
    tab.type("kg of {toner}", weight)
    tab.click("Save bill")
    expect tab.count(css(".field-error")) == 1
  }

  tab.click("Cancel")
  expect tab.count(css(".bill")) == 3
}

test "an edited bill is shared again, in place of the old one" {
  tab = open_tab("/")
  tab.click("Shipping bills")
  tab.click("Edit Southern Trader 44, Auckland")
  tab.type("Amount", "2860")
  tab.click("Save bill")
  expect tab.texts(css(".bill .amount"))
    == ["T$3,722.40", "T$310.20", "T$185.00", "T$2,660.99", "T$1,914.61"]
}

test "a request that's taken off a bill leaves the rest to the others, with their own measures" {
  tab = open_tab("/")
  tab.click("Shipping bills")
  tab.click("Edit Southern Trader 44, Auckland")
  tab.click("Remove: PR-003 Rainwater tanks, 5,000 L")
  expect tab.value("m³ of PR-004 Clinic solar batteries") == "2.200"
  tab.click("Save bill")
  tab.click("Board")
  expect tab.texts(css(".stage-shipped .cost"))
    == ["T$14,946.00 committed", "T$23,893.65 committed"]
}

test "a bill can be shared equally after a weight of 0 was turned down" {
  tab = open_tab("/")
  enter_bill(tab, "Voyage 45", "100", [autoclave, toner])
  tab.type("kg of {toner}", "0")
  tab.type("Share it out", "Equally")
  expect tab.texts(css(".covered .amount")) == ["T$50.00", "T$50.00"]
  tab.click("Save bill")
  expect tab.count(css(".bill")) == 4
}

test "what was typed for a weight counts just while its field shows" {
  set_time_limit(5m)
  tab = open_tab("/")
  enter_bill(tab, "Voyage 45", "100", [autoclave, toner])
  tab.type("kg of {autoclave}", "3")
  typed = each("1", "", "0", "heavy")
  tab.type("kg of {toner}", typed)
  for (basis, shares) in [
    ("Equally", "T$50.00 T$50.00"),
    ("By value of the goods", "T$87.67 T$12.33"),
    ("By weight", if typed == "1" { "T$75.00 T$25.00" } else { "" }),
  ] {
    tab.type("Share it out", basis)
    expect tab.texts(css(".covered .amount")).join(" ").trim() == shares
  }

  expect tab.value("kg of {autoclave}") == "3"
}

test "a bill loses its preview, and isn't saved, once another tab deletes one of its requests" {
  (first, second) = (open_tab("/"), open_tab("/"))
  (hospital, roofing) = ("PR-009 Toner for the hospital", "PR-010 Clinic roofing iron")
  enter_bill(first, "Voyage 45", "10", [hospital, roofing], basis: "Equally")
  expect first.count(css(".preview")) == 1
  for label in ["Clinic roofing iron", "More for this request", "Delete request"] {
    second.click(label)
  }

  wait(1s)
  expect first.texts(css(".covered li > div")) == [hospital, "A deleted request"]
  expect first.count(css(".preview")) == 0
  first.click("Save bill")
  expect take_toasts(first) == ["That's no longer on the board."]
  first.click("Cancel")
  expect first.count(css(".bill")) == 3
}

const batteries = "PR-004 Clinic solar batteries"

// The duty is shared by value, and the yen has risen since.
fn duty_before_a_new_rate() -> BrowserTab {
  tab = open_tab("/")
  enter_bill(tab, "Voyage 45", "1000", [outboard, batteries])
  tab.type("Charged for", "Duty and port charges")
  tab.type("Share it out", "By value of the goods")
  for label in ["Save bill", "Exchange rates"] { tab.click(label) }
  tab.type("New rate for JPY", "0.02")
  for label in ["Save new rates", "Shipping bills"] { tab.click(label) }
  tab
}

fn newest_shares(tab: BrowserTab) -> List<Text> { tab.texts(css(".bill:first-child .amount")) }

test "a bill that's shared by value keeps its values through a new rate, name or amount" {
  set_time_limit(2m)
  tab = duty_before_a_new_rate()
  for label in ["Edit Voyage 45", "Save bill"] { tab.click(label) }
  expect newest_shares(tab) == ["T$600.53", "T$399.47"]
  tab.click("Edit Voyage 45")
  tab.type("Voyage or invoice", "Duty")
  tab.click("Save bill")
  expect newest_shares(tab) == ["T$600.53", "T$399.47"]
  tab.click("Edit Duty")
  tab.type("Amount", "2000")
  expect tab.texts(css(".covered .amount")) == ["T$1,201.05", "T$798.95"]
  tab.click("Save bill")
  expect newest_shares(tab) == ["T$1,201.05", "T$798.95"]
}

test "a bill takes today's values when it gains a request, or has been saved shared another way" {
  set_time_limit(2m)
  tab = duty_before_a_new_rate()
  tab.click("Edit Voyage 45")
  if each(true, false) {
    put_on_bill(tab, toner)
    tab.click("Save bill")
    expect newest_shares(tab) == ["T$611.80", "T$321.51", "T$66.69"]
    for label in ["Edit Voyage 45", "Remove: {toner}"] { tab.click(label) }
  } else {
    tab.type("Share it out", "Equally")
    tab.type("Share it out", "By value of the goods")
    expect tab.texts(css(".covered .amount")) == ["T$600.53", "T$399.47"]
    tab.type("Share it out", "Equally")
    for label in ["Save bill", "Edit Voyage 45"] { tab.click(label) }
    tab.type("Share it out", "By value of the goods")
  }

  tab.click("Save bill")
  expect newest_shares(tab) == ["T$655.52", "T$344.48"]
}

// The pump's price was meant to be 3,000, as the pipes' is. It leaves the bills showing.
fn cargo_with_a_mistyped_price() -> BrowserTab {
  tab = open_tab("/")
  for (title, price) in [("Pump", "30000"), ("Pipes", "3000")] {
    enter_request(tab, title, price: price, freight: "0", supplier: "{title} Co.")
    for label in ["Add request", "Close"] { tab.click(label) }
  }

  enter_bill(tab, "Cargo", "2200", ["PR-011 Pump", "PR-012 Pipes"], basis: "By value of the goods")
  tab.click("Save bill")
  tab
}

// Returns the warnings, and goes back to the bills.
fn correct_the_price(tab: BrowserTab) -> List<Text> {
  for label in ["Board", "Pump", "Edit quote from Pump Co."] { tab.click(label) }
  tab.type("Price", "3000")
  tab.click("Save quote")
  warnings = take_toasts(tab)
  for label in ["Close", "Shipping bills"] { tab.click(label) }
  warnings
}

const stale = "The price of PR-011 has changed, but not its value on the bill “Cargo”."

test "a corrected price gets a warning, and its bill takes today's values only when it's told to" {
  set_time_limit(2m)
  tab = cargo_with_a_mistyped_price()
  expect correct_the_price(tab) == ["{stale} Edit the bill to use today's values."]
  expect newest_shares(tab) == ["T$2,000.00", "T$200.00"]
  for label in ["Edit Cargo", "Use today's values"] { tab.click(label) }
  expect tab.texts(css(".covered .amount")) == ["T$1,100.00", "T$1,100.00"]
  expect tab.texts(css(".effects small")) == ["T$5,000.00 → T$4,100.00", "T$3,200.00 → T$4,100.00"]
  tab.click("Cancel")
  expect newest_shares(tab) == ["T$2,000.00", "T$200.00"]
  for label in ["Edit Cargo", "Save bill"] { tab.click(label) }
  expect newest_shares(tab) == ["T$2,000.00", "T$200.00"]
  for label in ["Edit Cargo", "Use today's values", "Save bill"] { tab.click(label) }
  expect newest_shares(tab) == ["T$1,100.00", "T$1,100.00"]
  tab.click("Board")
  expect tab.texts(css(".stage-quoted .cost"))[3] == "T$4,100.00 reserved"
  expect tab.texts(css(".stage-quoted .route"))[3] == "Small purchase route"
}

test "a paid bill is named in the warning too, and keeps its shares" {
  set_time_limit(2m)
  tab = cargo_with_a_mistyped_price()
  pay(tab, "Cargo", [])
  expect correct_the_price(tab) == ["{stale} The bill has a payment, so it can't be edited."]
  expect not tab.is_visible("Edit Cargo") and tab.is_visible("Edit Wharf storage, 9 days")
  expect tab.texts(css(".bill:nth-child(3) .amount")) == ["T$2,000.00", "T$200.00"]
}

// Of these, just Duty and Levy share the pump by value, and Levy is partly paid.
fn pump_among_bills() -> Board {
  var board = clinic()
  for title in ["Pump", "Hose"] {
    _ = board.add_request(details(title), nzd_quote("Kiwi", 100))
  }

  in_paanga = Quote { ..nzd_quote("Local", 100), currency: "TOP" }
  for quote in [nzd_quote("Dear", 300), nzd_quote("Alike", 100, freight: 9), in_paanga] {
    board.take_step(1, :add_quote(quote), today)
  }

  (both, hose) = (nzd_bill(60, [(1, 1), (2, 1)]), nzd_bill(60, [(2, 1)]))
  for id, bill in [
    Bill { ..both, name: "Levy", basis: :value },
    Bill { ..both, name: "Voyage", basis: :weight },
    Bill { ..both, name: "Storage", basis: :equal },
    Bill { ..hose, name: "Hose duty", basis: :value },
    Bill { ..both, name: "Duty", basis: :value },
  ] {
    board.save_bill(id, bill, today)
  }

  board.pay_bill(0, payment(1, 2), today)
  board
}

// `share` is the pump's of the duty at today's values, which is T$60.00 if its price is the same.
data Requoting { press: Text, entry: (Text, Text)? = none, share: Text }

const requotings: List<Requoting> = [
  Requoting { press: "Edit quote from Kiwi", entry: ("Price", "0"), share: "T$0.00" },
  Requoting { press: "Edit quote from Kiwi", entry: ("Currency", "TOP"), share: "T$40.00" },
  Requoting { press: "Choose Dear", share: "T$90.00" },
  Requoting { press: "Choose Local", share: "T$40.00" },
  Requoting { press: "Choose Alike", share: "T$60.00" },
  Requoting { press: "Edit quote from Kiwi", entry: ("Estimated freight", "5"), share: "T$60.00" },
  Requoting { press: "Edit quote from Dear", entry: ("Price", "5"), share: "T$60.00" },
]

test "whatever is done to the quotes, just the bills that are left with an old value are named" {
  set_time_limit(5m)
  requoting = each(requotings)
  tab = open_board(pump_among_bills())
  for label in ["Pump", requoting.press] { tab.click(label) }
  if requoting.entry is some((field, text)) {
    tab.type(field, text)
    tab.click("Save quote")
  }

  warning = "The price of PR-001 has changed, but not its value on the bill"
  expected: List<Text> = if requoting.share == "T$60.00" {
    []
  } else {
    [
      "{warning} “Duty”. Edit the bill to use today's values.",
      "{warning} “Levy”. The bill has a payment, so it can't be edited.",
    ]
  }

  expect take_toasts(tab) == expected
  for label in ["Close", "Shipping bills", "Edit Duty", "Use today's values", "Save bill"] {
    tab.click(label)
  }

  expect newest_shares(tab)[0] == requoting.share
}

test "today's values take in a new rate too, and are offered only on a saved bill that has values" {
  set_time_limit(2m)
  tab = duty_before_a_new_rate()
  for label in ["Edit Voyage 45", "Use today's values"] { tab.click(label) }
  tab.type("Amount", "2000")
  tab.click("Save bill")
  expect newest_shares(tab) == ["T$1,311.03", "T$688.97"]
  for (opener, basis) in [
    ("Edit Voyage 45", "Equally"),
    ("Edit Wharf storage, 9 days", "By value of the goods"),
    ("New bill", "By value of the goods"),
  ] {
    tab.click(opener)
    tab.type("Share it out", basis)
    expect not tab.is_visible("Use today's values")
    tab.click("Cancel")
  }
}
