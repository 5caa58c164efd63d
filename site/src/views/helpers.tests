// Steps and readings that the page's tests share.
import json
import test_tabs { BrowserTab, css, open_tab, role, wait }
import ../rules/board { Board }

pub fn open_board(board: Board) -> BrowserTab {
  tab = open_tab("/")
  tab.store(:unsent, "board", json.encode(board))
  tab.reload()
  tab
}

pub fn titles(tab: BrowserTab, stage: Str) -> List<Text> { tab.texts(css(".stage-{stage} h3")) }

pub fn budgets_left(tab: BrowserTab) -> List<Text> { tab.texts(css(".budget-strip .budget p")) }

pub fn next_step(tab: BrowserTab) -> Text { tab.texts(css(".next-step p")).join("") }

// Each payment that's listed inside `place`, and what's owed.
pub fn parts(tab: BrowserTab, place: Str) -> List<Text> {
  (texts, sums) = (tab.texts(css("{place} .part > div")), tab.texts(css("{place} .part > .sum")))
  List.filled_by(texts.size, i => "{texts[i]}: {sums[i]}")
}

// The open sheet's quotes as they're ranked, and the suppliers that have the badge.
pub fn quotes(tab: BrowserTab) -> List<Text> {
  (names, costs) = (tab.texts(css(".quotes .supplier")), tab.texts(css(".quotes .amount")))
  List.filled_by(names.size, i => "{names[i]} {costs[i]}")
}

pub fn lowest(tab: BrowserTab) -> List<Text> {
  tab.texts(css(".quotes li:has(.success) .supplier"))
}

pub fn pay(tab: BrowserTab, name: Str, entries: [(Str, Str)]) {
  tab.click("Record payment for {name}")
  for (field, text) in entries { tab.type(field, text) }
  tab.click("Save payment")
}

// From the sample: 30% of the outboard, paid yesterday. It leaves the outboard's sheet open.
pub fn pay_deposit(tab: BrowserTab) {
  tab.click("Ambulance boat outboard")
  pay(tab, "the goods", [
    ("Or as a percentage of the invoice", "30"),
    ("Amount paid, in TOP", "5620"),
    ("Date paid", "2027-02-28"),
    ("Reference, if any", "TV-101"),
  ])
}

// From the sample: about half of the latest voyage. It leaves the bills showing.
pub fn pay_part_of_voyage(tab: BrowserTab) {
  tab.click("Shipping bills")
  pay(tab, "Southern Trader 44, Auckland", [
    ("Part settled, in NZD", "4000"),
    ("Amount paid, in TOP", "5650"),
  ])
}

// Saves a new rate, and goes back to the board.
pub fn set_rate(tab: BrowserTab, currency: Str, rate: Str) {
  tab.click("Exchange rates")
  tab.type("New rate for {currency}", rate)
  for label in ["Save new rates", "Board"] { tab.click(label) }
}

pub fn has_toast(tab: BrowserTab, text: Str) -> Bool { tab.has_text(css(".toasts"), text) }

// Returns the messages that are showing, and waits for them to go.
pub fn take_toasts(tab: BrowserTab) -> List<Text> {
  texts = tab.texts(css(".toast")).map(text => text.replace(" ×", ""))
  wait(1m)
  texts
}

pub fn sign(tab: BrowserTab, signers: [Str]) {
  for signer in signers { tab.click("Record signature of {signer}") }
}

// These two start from a request's sheet, and leave it open.
pub fn begin_withdrawing(tab: BrowserTab) {
  for label in ["More for this request", "Withdraw"] { tab.click(label) }
}

pub fn withdraw(tab: BrowserTab, why: Str = "Supplier has no stock") {
  begin_withdrawing(tab)
  tab.type("Reason for withdrawing it", why)
  tab.click("Withdraw the request")
}

// Saves a bill in home money that covers one request, and goes back to the board.
pub fn add_bill(tab: BrowserTab, request: Str, kind: Str, amount: Str) {
  for label in ["Shipping bills", "New bill"] { tab.click(label) }
  tab.type("Voyage or invoice", "{kind} of {amount}")
  tab.type("Charged for", kind)
  tab.type("Amount", amount)
  tab.type("Share it out", "Equally")
  tab.type("Requests on this bill", request)
  tab.click(role(:option, request))
  for label in ["Amount", "Save bill", "Board"] { tab.click(label) }
}

pub fn restore_text(tab: BrowserTab, text: Str) {
  tab.add_file("backup.json", "application/json", text.bytes)
  tab.click("Back up or start over")
  tab.type(css("input[type=file]"), "backup.json")
}

pub fn submit_request(tab: BrowserTab, title: Str) {
  tab.click("New request")
  for field in ["What is being bought", "Kind of goods", "Supplier"] { tab.type(field, title) }
  for field in ["Price", "Estimated freight"] { tab.type(field, "90") }
  tab.type("Budget", "Boats and vehicles")
  tab.click("Add request")
}

// Raises a request in home money with no freight, and leaves its sheet open.
pub fn raise_from(tab: BrowserTab, supplier: Str, title: Str, price: Str) {
  tab.click("New request")
  for field in ["What is being bought", "Kind of goods"] { tab.type(field, title) }
  tab.type("Budget", "Boats and vehicles")
  tab.type("Supplier", supplier)
  tab.type("Price", price)
  tab.type("Estimated freight", "0")
  tab.click("Add request")
}

// Raises a request, and returns the number that's on its sheet.
pub fn raise(tab: BrowserTab, title: Str) -> Text {
  submit_request(tab, title)
  number = Text(tab.texts(css(".request-sheet hgroup p"))[0].cut(' ').0)
  tab.click("Close")
  number
}
