import test_tabs { BrowserTab, css, open_tab, role, wait }
import ./helpers {
  begin_withdrawing, budgets_left, has_toast, pay_deposit, raise, restore_text, titles, withdraw,
}

with test_tabs

const outboard = "Ambulance boat outboard"
const reason = "Reason for withdrawing it"

fn sample_without(title: Str) -> BrowserTab {
  tab = open_tab("/")
  tab.click(css(".request h3 button", text: title))
  withdraw(tab)
  tab.click("Close")
  tab
}

fn menu(tab: BrowserTab) -> List<Text> {
  tab.click("More for this request")
  items = tab.texts(role(:menuitem))
  tab.press("escape")
  items
}

fn history(tab: BrowserTab) -> List<Text> { tab.texts(css(".history span")) }

type Since = nothing | reloaded | restored

test "a withdrawn order frees its money and keeps its record, even after a reload or a restore" {
  set_time_limit(3m)
  var tab = sample_without(outboard)
  match each(Since.all) {
    :nothing => {}
    :reloaded => tab.reload()
    :restored => {
      for label in ["Back up or start over", "Download a backup"] { tab.click(label) }
      backup = tab.downloads()[0].text()
      tab = open_tab("/", browser: "other")
      restore_text(tab, backup)
    }
  }

  expect titles(tab, "ordered").is_empty() and tab.count(css(".request")) == 9
  expect tab.texts(css(".stage-ordered > header :is(small, p)")) == ["0", "T$0.00"]
  expect budgets_left(tab)[3] == "T$40,000.00 left"
  tab.click("Exchange rates")
  expect tab.texts(css(".unpaid"))[4] == "0.00"
  tab.click("Budgets")
  expect tab.texts(css(".figures dd"))[12..] == ["T$40,000.00", "T$0.00", "T$0.00", "T$0.00"]
  expect tab.count(css(".register tbody tr")) == 10
  expect tab.texts(css(".register tbody tr:nth-child(5) > *"))[3..]
    == ["Withdrawn", "Withdrawn", "T$0.00", "T$0.00", "T$0.00", "T$0.00"]
  tab.click("Download as CSV")
  expect tab.downloads()[tab.downloads().size - 1].text().lines()[5]
    == "PR-005,Ambulance boat outboard,Setouchi Marine,Boats and vehicles,withdrawn,withdrawn,TOP,0.00,0.00,0.00,0.00"

  tab.click("PR-005 {outboard}")
  expect tab.texts(css(".withdrawal p"))
    == ["Withdrawn: Supplier has no stock", "It was Ordered, at T$22,041.00. It now costs T$0.00."]
  expect tab.texts(css(".quotes .supplier")) == ["Setouchi Marine", "Bay Outboards", "Reef Marine"]
  expect tab.count(css(".approval .signed")) == 3
  expect history(tab)[..2] == [
    "Withdrawn from Ordered, at T$22,041.00: Supplier has no stock",
    "Ordered at T$21,762.00, within the T$22,850.10 approved",
  ]
  expect menu(tab) == ["Print"]
  expect tab.count(css(".request-sheet > :not(header) :is(button, input)")) == 0
  tab.click("Close")
  expect raise(tab, "Anchor") == "PR-011"
}

test "a withdrawn request prints with its reason at the top, and its signatures as they stood" {
  tab = open_tab("/")
  tab.click("Maternity ward beds")
  withdraw(tab)
  tab.set_printing(true)
  expect tab.texts(css(".request-sheet section > header")) == ["Quotes", "Signatures", "History"]
  expect tab.bounding_box(css(".withdrawal")).y < tab.bounding_box(css(".quotes")).y
  expect tab.is_visible("Withdrawn: Supplier has no stock")
  expect tab.texts(css(".approval small"))[0] == "Lapsed: signed for only T$50,097.60"
}

test "Ctrl+Z brings a request back in the sheet where it was withdrawn" {
  tab = open_tab("/")
  tab.click(outboard)
  withdraw(tab)
  tab.press("control+z")
  expect tab.texts(css(".stages [aria-current]")) == ["Ordered"]
  expect tab.count(css(".form-dialog")) == 0
}

test "withdrawing half of a split order clears the flag, and Undo brings both back" {
  tab = sample_without("Toner for the hospital")
  expect tab.count(css(".split-flag")) == 0
  expect tab.texts(css(".stage-quoted > header :is(small, p)")) == ["2", "T$58,942.50"]
  expect budgets_left(tab)[2] == "T$15,028.50 left"
  tab.click("Undo")
  expect tab.count(css(".split-flag")) == 1 and titles(tab, "quoted").has("Toner for the hospital")
  expect budgets_left(tab)[2] == "T$12,340.50 left"
}

test "a new rate doesn't return a request that was approved and then withdrawn" {
  tab = sample_without("Theatre autoclave")
  expect budgets_left(tab)[0] == "T$72,989.61 left"
  tab.click("Exchange rates")
  tab.type("New rate for AUD", "2.00")
  expect tab.is_visible("No request's cost or approval would change.")
  for label in ["Save new rates", "Board"] { tab.click(label) }
  expect budgets_left(tab)[0] == "T$72,989.61 left"
  for label in ["Budgets", "PR-007 Theatre autoclave"] { tab.click(label) }
  expect history(tab)[0] == "Withdrawn from Approved, at T$20,847.50: Supplier has no stock"
}

test "a blank reason is refused, and changes nothing" {
  tab = open_tab("/")
  tab.click("Clinic roofing iron")
  withdraw(tab, why: each("", "   ", "\u{a0}\u{200b}\n"))
  expect tab.count(css(".field-error")) == 1 and tab.stored(:unsent, "board") is none
}

test "Withdraw is on the menu until the goods are received" {
  tab = open_tab("/")
  for label in [outboard, "Mark as shipped"] { tab.click(label) }
  expect menu(tab).has("Withdraw")
  tab.click("Mark as received")
  expect menu(tab).has("Print") and not menu(tab).has("Withdraw")
}

test "a shipped order whose supplier invoices the freight is withdrawn at its whole cost" {
  tab = open_tab("/")
  for label in [outboard, "The supplier invoices the freight", "Mark as shipped"] {
    tab.click(label)
  }

  withdraw(tab)
  expect history(tab)[0] == "Withdrawn from Shipped, at T$22,041.00: Supplier has no stock"
  tab.click("Close")
  tab.reload()
  expect budgets_left(tab)[3] == "T$40,000.00 left"
}

test "the form says at once that a payment or a bill is in the way, and saves nothing" {
  tab = open_tab("/")
  pay_deposit(tab)
  before = tab.stored(:unsent, "board")
  (title, why) = each(
    (outboard[..], "It's partly paid. Take its payments back first."),
    ("Rainwater tanks, 5,000 L", "It has a share of a shipping bill. Take it off that bill first."),
  )
  for label in ["Close", title] { tab.click(label) }
  begin_withdrawing(tab)
  expect tab.texts(css(".form-dialog .alert")) == [why]
  tab.type(reason, "Lost at sea")
  tab.click("Withdraw the request")
  expect has_toast(tab, why) and tab.stored(:unsent, "board") == before
}

test "a bill doesn't offer a withdrawn request, or take one that another tab has just withdrawn" {
  tab = open_tab("/")
  for label in ["Shipping bills", "Edit Wharf storage, 9 days"] { tab.click(label) }
  tab.type("Requests on this bill", "toner")
  tab.click(role(:option, "PR-009 Toner for the hospital"))
  before = sample_without("Toner for the hospital").stored(:unsent, "board")
  wait(1s)
  tab.type("Requests on this bill", "toner")
  expect tab.texts(css("[role=option]")) == ["PR-008 Toner for head office"]
  for label in ["Amount", "Save bill"] { tab.click(label) }
  expect has_toast(tab, "That request has been withdrawn, so it can't be changed or put on a bill.")
  expect tab.stored(:unsent, "board") == before
}
