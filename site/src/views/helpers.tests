// Steps and readings that the page's tests share.
import json
import test_tabs { BrowserTab, css, open_tab, role, wait }
import ../rules/board { Board }

// A way to save: the presses and entries that lead up to it, and the press that does it.
pub data Saving { path: List<Text>, entries: List<(Text, Text)> = [], press: Text }

// Opens the page in a browser that has saved this text as its board.
pub fn open_saved(text: Str) -> BrowserTab {
  tab = open_tab("/")
  tab.store(:unsent, "board", text)
  tab.reload()
  tab
}

pub fn open_board(board: Board) -> BrowserTab { open_saved(json.encode(board)) }

pub fn titles(tab: BrowserTab, stage: Str) -> List<Text> { tab.texts(css(".stage-{stage} h3")) }

pub fn budgets_left(tab: BrowserTab) -> List<Text> { tab.texts(css(".budget-strip .budget p")) }

pub fn next_step(tab: BrowserTab) -> Text { tab.texts(css(".next-step p")).join("") }

// Each payment that's listed inside `place`, and what's owed.
pub fn parts(tab: BrowserTab, place: Str) -> List<Text> {
  (texts, sums) = (tab.texts(css("{place} .part > div")), tab.texts(css("{place} .part > .sum")))
  List.filled_by(texts.size, i => "{texts[i]}: {sums[i]}")
}

// The open sheet's quotes as they're ranked, and the suppliers that have the badge.
pub fn quotes(tab: BrowserTab) -> List<Text> {
  (names, costs) = (tab.texts(css(".quotes .supplier")), tab.texts(css(".quotes .amount")))
  List.filled_by(names.size, i => "{names[i]} {costs[i]}")
}

pub fn lowest(tab: BrowserTab) -> List<Text> {
  tab.texts(css(".quotes li:has(.success) .supplier"))
}

pub fn pay(tab: BrowserTab, name: Str, entries: [(Str, Str)]) {
  tab.click("Record payment for {name}")
  for (field, text) in entries { tab.type(field, text) }
  tab.click("Save payment")
}

// From the sample: 30% of the outboard, paid yesterday. It leaves the outboard's sheet open.
pub fn pay_deposit(tab: BrowserTab) {
  tab.click("Ambulance boat outboard")
  pay(tab, "the goods", [
    ("Or as a percentage of the invoice", "30"),
    ("Amount paid, in TOP", "5620"),
    ("Date paid", "2027-02-28"),
    ("Reference, if any", "TV-101"),
  ])
}

// From the sample: about half of the latest voyage. It leaves the bills showing.
pub fn pay_part_of_voyage(tab: BrowserTab) {
  tab.click("Shipping bills")
  pay(tab, "Southern Trader 44, Auckland", [
    ("Part settled, in NZD", "4000"),
    ("Amount paid, in TOP", "5650"),
  ])
}

// Saves a new rate, and goes back to the board.
pub fn set_rate(tab: BrowserTab, currency: Str, rate: Str) {
  tab.click("Exchange rates")
  tab.type("New rate for {currency}", rate)
  for label in ["Save new rates", "Board"] { tab.click(label) }
}

pub fn has_toast(tab: BrowserTab, text: Str) -> Bool { tab.has_text(css(".toasts"), text) }

// Returns the messages that are showing, and waits for them to go.
pub fn take_toasts(tab: BrowserTab) -> List<Text> {
  texts = tab.texts(css(".toast")).map(text => text.replace(" ×", ""))
  wait(1m)
  texts
}

pub fn sign(tab: BrowserTab, signers: [Str]) {
  for signer in signers { tab.click("Record signature of {signer}") }
}

// These two start from a request's sheet, and leave it open.
pub fn begin_withdrawing(tab: BrowserTab) {
  for label in ["More for this request", "Withdraw"] { tab.click(label) }
}

pub fn withdraw(tab: BrowserTab, why: Str = "Supplier has no stock") {
  begin_withdrawing(tab)
  tab.type("Reason for withdrawing it", why)
  tab.click("Withdraw the request")
}

// Fills in a new bill, and doesn't save it. A choice that's left out stays as the form has it.
pub fn enter_bill(
  tab: BrowserTab,
  name: Str,
  amount: Str,
  requests: [Str],
  currency: Str? = none,
  kind: Str? = none,
  basis: Str? = none,
) {
  for label in ["Shipping bills", "New bill"] { tab.click(label) }
  tab.type("Voyage or invoice", name)
  if kind is some(choice) { tab.type("Charged for", choice) }
  if currency is some(choice) { tab.type("Currency", choice) }
  tab.type("Amount", amount)
  if basis is some(choice) { tab.type("Share it out", choice) }
  for request in requests { put_on_bill(tab, request) }
}

// The last click only closes the list of requests.
pub fn put_on_bill(tab: BrowserTab, request: Str, search: Str? = none) {
  tab.type("Requests on this bill", search else request)
  tab.click(role(:option, request))
  tab.click("Amount")
}

// Saves a bill in home money that covers one request, and goes back to the board.
pub fn add_bill(tab: BrowserTab, request: Str, kind: Str, amount: Str) {
  enter_bill(tab, "{kind} of {amount}", amount, [request], kind: kind, basis: "Equally")
  for label in ["Save bill", "Board"] { tab.click(label) }
}

pub fn start_board(tab: BrowserTab, ministry: Str) {
  tab.click("Back up or start over")
  tab.type("Ministry", ministry)
  tab.type("Home currency", "VUV")
  tab.click("Start the board")
}

pub fn restore_text(tab: BrowserTab, text: Str) {
  tab.add_file("backup.json", "application/json", text.bytes)
  tab.click("Back up or start over")
  tab.type(css("input[type=file]"), "backup.json")
}

// Fills in a new request, and doesn't add it. Its kind of goods and its supplier are named after it
// unless they're given, and its currency stays as the form has it.
pub fn enter_request(
  tab: BrowserTab,
  title: Str,
  price: Str = "90",
  freight: Str = "90",
  currency: Str? = none,
  supplier: Str? = none,
  kind: Str? = none,
  budget: Str = "Boats and vehicles",
) {
  tab.click("New request")
  tab.type("What is being bought", title)
  tab.type("Kind of goods", kind else title)
  tab.type("Budget", budget)
  enter_quote(tab, supplier else title, currency, price, freight)
}

pub fn enter_quote(tab: BrowserTab, supplier: Str, currency: Str?, price: Str, freight: Str) {
  tab.type("Supplier", supplier)
  if currency is some(choice) { tab.type("Currency", choice) }
  tab.type("Price", price)
  tab.type("Estimated freight", freight)
}

// Raises a request, and returns the number that's on its sheet.
pub fn raise(tab: BrowserTab, title: Str) -> Text {
  enter_request(tab, title)
  tab.click("Add request")
  number = Text(tab.texts(css(".request-sheet hgroup p"))[0].cut(' ').0)
  tab.click("Close")
  number
}
