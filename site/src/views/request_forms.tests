import test_tabs { BrowserTab, css, open_tab }
import ../rules/fixtures { approve, clinic, details, nzd_quote }
import ./helpers {
  budgets_left, enter_quote, enter_request, has_toast, next_step, open_board, take_toasts, titles,
}

with test_tabs

fn generator_form() -> BrowserTab {
  tab = open_tab("/")
  enter_request(
    tab,
    "Generator",
    price: "3,000.50",
    freight: "6000",
    currency: "AUD",
    supplier: "Tasman Power",
    kind: "Power",
    budget: "Office and IT",
  )
  tab
}

test "a new request is routed by its delivered cost, and reserves it" {
  tab = generator_form()
  expect tab.texts(css(".preview")) == [
    "T$13,950.78 delivered. That's the Standard route: 2 quotes, signed by Head of Division and Finance Officer.",
  ]
  tab.click("Add request")
  expect next_step(tab) == "It still needs 1 quote, 2 signatures."
  expect tab.is_visible("Counted as reserved in Office and IT, which is T$1,610.28 overdrawn.")
  tab.click("Close")
  expect budgets_left(tab)[2] == "T$1,610.28 overdrawn"
}

test "a request with a blank or impossible entry isn't added" {
  mistakes = [
    ("What is being bought", "  "),
    ("Supplier", ""),
    ("Price", "-5"),
    ("Price", "1.234"),
    ("Estimated freight", ""),
  ]
  tab = generator_form()
  for (field, mistake) in mistakes {
    entered = tab.value(field)
    tab.type(field, mistake)
    tab.click("Add request")
    expect tab.count(css(".field-error")) == 1
    tab.type(field, entered)
  }

  tab.click("Cancel")
  expect titles(tab, "quoted").size == 3
}

test "quotes are ranked by delivered cost, and choosing another clears the signatures" {
  tab = open_tab("/")
  tab.click("Clinic roofing iron")
  tab.click("Add a quote")
  enter_quote(tab, "northland steel", "FJD", "5000", "1000")
  tab.click("Save quote")
  expect has_toast(tab, "That supplier has already quoted for this request.")
  tab.type("Supplier", "Viti Steel")
  tab.click("Save quote")
  expect tab.texts(css(".quotes .supplier")) == ["Viti Steel", "Northland Steel"]
  expect tab.texts(css(".quotes .amount")) == ["T$6,300.00", "T$8,248.50"]
  expect tab.texts(css(".quotes li:has(.success) .supplier")) == ["Viti Steel"]
  expect tab.texts(css(".quotes li:has(.badge.primary) .supplier")) == ["Northland Steel"]
  expect next_step(tab) == "It still needs 1 signature."
  tab.click("Choose Viti Steel")
  expect next_step(tab) == "It still needs 2 signatures."
  tab.click("Edit quote from Viti Steel")
  tab.type("Price", "3000")
  tab.click("Save quote")
  tab.click("Remove quote from Northland Steel")
  expect tab.texts(css(".quotes .amount")) == ["T$4,200.00"]
  expect next_step(tab) == "It still needs 1 signature."
}

test "a request moves to another budget, and deleting it frees the money" {
  tab = open_tab("/")
  tab.click("Toner for the hospital")
  tab.click("More for this request")
  tab.click("Edit details")
  tab.type("Budget", "Boats and vehicles")
  tab.click("Save details")
  expect budgets_left(tab)[2..] == ["T$15,028.50 left", "T$15,271.00 left"]
  tab.click("More for this request")
  tab.click("Delete request")
  expect budgets_left(tab)[2..] == ["T$15,028.50 left", "T$17,959.00 left"]
  expect tab.count(css("dialog")) == 0
}

test "a doubled space doesn't turn one supplier into the second quote that a route needs" {
  tab = open_tab("/")
  tab.click("Clinic roofing iron")
  tab.click("Add a quote")
  enter_quote(tab, "Northland  Steel", "NZD", "3100", "2950")
  tab.click("Save quote")
  expect next_step(tab) == "It still needs 1 quote, 1 signature."
  expect has_toast(tab, "That supplier has already quoted for this request.")
}

test "another mark for the glottal stop, or none, doesn't make a second supplier" {
  tab = open_tab("/")
  enter_request(tab, "Rope", price: "6000", freight: "0", supplier: "Vava'u Trading")
  tab.click("Add request")
  tab.click("Add a quote")
  for mark in ["`", "´", "ʽ", "ꞌ", ""] {
    enter_quote(tab, "Vava{mark}u Trading", "TOP", "6100", "0")
    tab.click("Save quote")
    expect take_toasts(tab) == ["That supplier has already quoted for this request."]
  }

  tab.type("Supplier", "Vava'u Timber")
  tab.click("Save quote")
  expect tab.texts(css(".quotes .supplier")) == ["Vava'u Trading", "Vava'u Timber"]
}

test "a backtick in a supplier's name doesn't hide a split order" {
  tab = open_tab("/")
  enter_request(tab, "Paint", price: "3000", freight: "0", supplier: "Ha'apai Hardware")
  tab.click("Add request")
  tab.click("Close")
  enter_request(tab, "Timber", price: "3000", freight: "0", supplier: "Ha`apai Hardware")
  tab.click("Add request")
  expect tab.texts(css(".request-sheet .split-flag p:first-child"))
    == ["Possible split order: PR-011 Paint + PR-012 Timber"]
}

// The request's sheet has to be open.
fn edit_detail(tab: BrowserTab, field: Str, text: Str) {
  for label in ["More for this request", "Edit details"] { tab.click(label) }
  tab.type(field, text)
  tab.click("Save details")
}

test "an approved request can't be renamed" {
  tab = open_tab("/")
  tab.click("Theatre autoclave")
  edit_detail(tab, "What is being bought", "Minister's car")
  expect has_toast(tab, "It's already approved. Send it back to Quoted to change that.")
  tab.reload()
  expect titles(tab, "approved") == ["Theatre autoclave", "Toner for head office"]
}

test "a new title clears the signatures unless it's the same name, and the history has each" {
  tab = open_tab("/")
  tab.click("Clinic roofing iron")
  edit_detail(tab, "What is being bought", "clinic roofing IRON")
  expect next_step(tab) == "It still needs 1 quote, 1 signature."
  edit_detail(tab, "What is being bought", "Minister's car")
  expect next_step(tab) == "It still needs 1 quote, 2 signatures."
  edit_detail(tab, "Kind of goods", "Vehicles")
  expect tab.texts(css(".history span"))[..4] == [
    "Kind of goods changed from “Building” to “Vehicles”",
    "Title changed from “clinic roofing IRON” to “Minister's car”",
    "Signatures cleared, since the title, the supplier or the budget changed",
    "Title changed from “Clinic roofing iron” to “clinic roofing IRON”",
  ]
}

test "a new date leaves a request approved, and its history shows how the flag was cleared" {
  tab = open_tab("/")
  tab.click("Toner for head office")
  raised = tab.texts(css(".history time")).last() else panic("it was raised")
  expect tab.count(css(".split-flag")) == 2
  edit_detail(tab, "Raised on", "2026-01-01")
  expect tab.texts(css(".stages [aria-current]")) == ["Approved"]
  expect tab.count(css(".split-flag")) == 0
  expect tab.texts(css(".history span"))[0] == "Date raised changed from {raised} to Jan 1, 2026"
}

test "spaces around a saved title don't count as an edit of it" {
  var board = clinic()
  approve(edit board, board.add_request(details(" Pump "), nzd_quote("Kiwi", 10)))
  tab = open_board(board)
  tab.click("Pump")
  edit_detail(tab, "Raised on", "2026-01-01")
  expect tab.texts(css(".history span"))[..2]
    == ["Date raised changed from Jan 8, 2027 to Jan 1, 2026", "Approved up to T$21.00"]
}
