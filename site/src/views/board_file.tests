import test_tabs { BrowserTab, css, open_tab, wait }
import ../rules/fixtures
import ../rules/sample { sample_board }
import ./helpers {
  budgets_left, enter_request, has_toast, lowest, open_saved, parts, pay_deposit, quotes, raise,
  restore_text, titles, withdraw,
}

with test_tabs

fn start_board(tab: BrowserTab, ministry: Str) {
  tab.click("Back up or start over")
  tab.type("Ministry", ministry)
  tab.type("Home currency", "VUV")
  tab.click("Start the board")
}

test "an empty board leads the way to its first request" {
  tab = open_tab("/")
  start_board(tab, "Fisheries")
  tab.click("New request")
  expect has_toast(tab, "Add a budget first, to charge requests to.")
  tab.click("New budget")
  tab.type("Name", "Nets")
  tab.type("Allocation, in VUV", "900000")
  tab.click("Save budget")
  tab.click("Shipping bills")
  expect tab.count(css(".bill")) == 0 and tab.count(css("p.empty")) == 1
  tab.click("Exchange rates")
  expect tab.is_visible("Add the currencies that your suppliers quote in.")
  tab.click("Board")
  expect budgets_left(tab) == ["VUV 900,000.00 left"]
  expect tab.count(css(".first-steps .signed")) == 1
}

test "a board that has been worked on is replaced only after a yes, and a backup restores it" {
  tab = open_tab("/")
  tab.click("Theatre autoclave")
  tab.click("Place the order")
  tab.click("Close")
  start_board(tab, "Fisheries")
  tab.click("Cancel")
  tab.click("Download a backup")
  expect titles(tab, "ordered").size == 2
  tab.click("Start the board")
  tab.click("Replace it")
  expect titles(tab, "ordered").is_empty()
  restore_text(tab, tab.downloads()[0].text())
  tab.click("Replace it")
  expect titles(tab, "ordered") == ["Ambulance boat outboard", "Theatre autoclave"]
}

test "a file that isn't a backup changes nothing" {
  tab = open_tab("/")
  restore_text(tab, `{"ministry": "Nobody"}`)
  expect has_toast(tab, "That file isn't a sound backup of a board, so nothing has changed.")
  expect titles(tab, "quoted").size == 3
}

test "a backup that was edited to drop the freight estimates changes nothing" {
  tab = open_tab("/")
  before = budgets_left(tab)
  tab.click("Back up or start over")
  tab.click("Download a backup")
  tab.click("Close")
  backup = tab.downloads()[0].text()
  restore_text(tab, backup.replace(`"expects_freight_bill":true`, `"expects_freight_bill":false`))
  expect has_toast(tab, "That file isn't a sound backup of a board, so nothing has changed.")
  expect budgets_left(tab) == before
}

test "a backup that settles more than an invoice is refused" {
  tab = open_tab("/")
  pay_deposit(tab)
  tab.click("Close")
  before = tab.stored(:unsent, "board") else panic("it's saved")
  if each(true, false) {
    restore_text(tab, before.replace("354000.00", "1180000.01"))
    expect has_toast(tab, "That file isn't a sound backup of a board, so nothing has changed.")
    expect tab.stored(:unsent, "board") == before
  } else {
    restore_text(tab, before.replace("354000.00", "1180000.00"))
    tab.click("Replace it")
    expect tab.texts(css(".stage-ordered .cost")) == ["T$9,017.00 committed"]
  }
}

test "a saved board that can't be read is reported, and not passed off as the sample" {
  tab = open_tab("/")
  expect tab.count(css(".alert")) == 0
  tab.store(:unsent, "board", "damaged")
  tab.reload()
  expect tab.has_text(css(".alert"), "The board that's saved in this browser can't be read")
}

test "a saved board that can't be read isn't lost to a click on the sample, and can be downloaded" {
  tab = open_saved("a year's work, damaged")
  for label in ["Theatre autoclave", "Place the order", "Close"] { tab.click(label) }
  expect tab.has_text(css(".alert"), "The board that's saved in this browser can't be read")
  for label in ["Back up or start over", "Download a backup"] { tab.click(label) }
  expect tab.downloads()[0].text() == "a year's work, damaged"
}

test "a board that can't be read gives way to a new one, after a question that names it" {
  tab = open_saved("damaged")
  start_board(tab, "Fisheries")
  expect tab.is_visible("Replace the board that can't be read?")
  tab.click("Replace it")
  expect tab.count(css(".alert")) == 0 and tab.is_disabled("Undo")
  expect tab.texts(css(".identity p")) == ["Fisheries"]
}

test "Undo doesn't give a request's number to the next one" {
  tab = open_tab("/")
  expect raise(tab, "Anchor") == "PR-011"
  tab.click("Undo")
  expect raise(tab, "Rope") == "PR-012"
}

type Removal = undone | partly_redone | deleted | deleted_and_all_undone | backup_restored

test "numbers go on from the highest, however the last requests left the board" {
  set_time_limit(5m)
  tab = open_tab("/")
  for label in ["Back up or start over", "Download a backup", "Close"] { tab.click(label) }
  expect [raise(tab, "Anchor"), raise(tab, "Rope")] == ["PR-011", "PR-012"]
  delete: List<Text> = ["Rope", "More for this request", "Delete request"]
  presses: List<Text> = match each(Removal.all) {
    :undone => ["Undo", "Undo"]
    :partly_redone => ["Undo", "Undo", "Redo"]
    :deleted => delete
    :deleted_and_all_undone => delete + ["Undo", "Undo", "Undo"]
    :backup_restored => {
      restore_text(tab, tab.downloads()[0].text())
      ["Replace it"]
    }
  }

  for label in presses { tab.click(label) }
  tab.reload()
  expect not tab.is_visible("Rope") and raise(tab, "Buoy") == "PR-013"
}

// A tab that has worked on the sample, and downloaded a backup.
fn open_backed_up() -> BrowserTab {
  tab = open_tab("/")
  for label in ["Theatre autoclave", "Place the order", "Close"] { tab.click(label) }
  for label in ["Back up or start over", "Download a backup", "Close"] { tab.click(label) }
  tab
}

test "a number that another tab gives out while a restore is asking isn't given out again" {
  first = open_backed_up()
  restore_text(first, first.downloads()[0].text())
  expect raise(open_tab("/"), "Rope") == "PR-011"
  wait(1s)
  first.click("Replace it")
  expect not first.is_visible("Rope") and raise(first, "Anchor") == "PR-012"
}

type Meanwhile =
  | undo
  | delete
  | restore_too
  | start_afresh
  | start_other_ministry
  | restore_other_ministry

test "no number is given out twice, whatever another tab does during a restore" {
  set_time_limit(10m)
  (first, second) = (open_backed_up(), open_tab("/"))
  backup = first.downloads()[0].text()
  expect raise(second, "Buoy") == "PR-011"
  wait(1s)
  restore_text(first, backup)
  expect raise(second, "Rope") == "PR-012"
  meanwhile = each(Meanwhile.all)
  match meanwhile {
    :undo => second.click("Undo")
    :delete => for label in ["Rope", "More for this request", "Delete request"] {
      second.click(label)
    }
    :restore_too => restore_text(second, backup)
    :start_afresh => start_board(second, "Sample Ministry of Health")
    :start_other_ministry => start_board(second, "Fisheries")
    :restore_other_ministry =>
      restore_text(second, sample_numbered_to(40).replace("of Health", "of Works"))
  }

  if meanwhile is not :undo | :delete { second.click("Replace it") }
  wait(1s)
  first.click("Replace it")
  expect raise(first, "Anchor") == "PR-013"
}

test "a restore saves nothing over a number that its tab hasn't heard of, and can be tried again" {
  tab = open_backed_up()
  restore_text(tab, tab.downloads()[0].text())
  tab.store(:unsent, "board", sample_numbered_to(11), is_heard: false)
  tab.click("Replace it")
  expect tab.stored(:unsent, "board") == sample_numbered_to(11)
  tab.click("Close")
  restore_text(tab, tab.downloads()[0].text())
  tab.click("Replace it")
  expect raise(tab, "Anchor") == "PR-012"
}

test "a board that was given up before a restore began has no say in its numbers" {
  tab = open_saved(sample_numbered_to(500))
  start_board(tab, "Sample Ministry of Health")
  tab.click("Replace it")
  restore_text(tab, sample_numbered_to(10))
  tab.click("Replace it")
  expect raise(tab, "Anchor") == "PR-011"
}

test "a new ministry's numbers start at 1, even after Undo and Redo" {
  tab = open_tab("/")
  start_board(tab, "Fisheries")
  for label in ["Undo", "Redo", "Budgets", "New budget"] { tab.click(label) }
  tab.type("Name", "Boats and vehicles")
  tab.type("Allocation, in VUV", "9000")
  tab.click("Save budget")
  expect raise(tab, "Anchor") == "PR-001"
}

// The version in which any freight bill replaced the estimate wrote this. Two pumps of 4,000, with
// 18,000 of estimated freight and a bill of 10 each, were approved up to 4,210.50. One was ordered.
const cartage_backup: Str = embed "cartage_backup.json"

// An earlier version's board arrives either as a backup, or as what's saved in the browser.
fn open_earlier(text: Str, is_backup: Bool) -> BrowserTab {
  if not is_backup { return open_saved(text) }
  tab = open_tab("/")
  restore_text(tab, text)
  tab
}

test "an earlier version's board opens, and marks what now costs more than was approved" {
  tab = open_earlier(cartage_backup, each(true, false))
  expect tab.count(css(".alert")) == 0
  expect titles(tab, "approved") == ["Theatre autoclave", "Toner for head office"]
  expect tab.texts(css(".stage-quoted .cost")).last() == "T$22,000.00 reserved"
  expect tab.texts(css(".stage-quoted .troubled h3")) == ["Maternity ward beds", "Pump"]
  expect tab.texts(css(".stage-ordered .progress .danger")) == ["T$17,789.50 over approval"]

  // It can be worked on, and the return is saved just once.
  tab.click(css(".stage-quoted h3 button", text: "Pump"))
  tab.click("Record signature of Finance Officer")
  tab.reload()
  tab.click(css(".stage-quoted h3 button", text: "Pump"))
  expect tab.texts(css(".history span"))[..3] == [
    "Finance Officer signed for up to T$23,100.00",
    "Returned: T$22,000.00 is over the T$4,210.50 approved",
    "Approved up to T$4,210.50",
  ]
}

// The last version that paid everything whole wrote this. It's the sample, with some donated linen
// that was priced at 0, and for which the bank took 12.
const linen_backup: Str = embed "linen_backup.json"

test "a board from when everything was paid whole opens with every figure as it was" {
  tab = open_earlier(linen_backup, each(true, false))
  expect tab.texts(css(".cost")) == [
    "T$50,694.00 reserved",
    "T$2,688.00 reserved",
    "T$8,248.50 reserved",
    "T$20,847.50 reserved",
    "T$2,971.50 reserved",
    "T$22,041.00 committed",
    "T$21,041.54 committed",
    "T$13,389.15 committed",
    "T$16,316.39 spent",
    "T$7,545.61 committed",
    "T$12.00 spent",
  ]
  expect budgets_left(tab)
    == ["T$52,142.11 left", "T$24,763.20 left", "T$12,340.50 left", "T$17,959.00 left"]
  tab.click("Donated linen")
  expect not tab.is_visible("Record payment for the goods")
  for label in ["Close", "Clinic solar batteries"] { tab.click(label) }
  expect parts(tab, ".delivered") == ["Paid NZD 8,900.00 on Jan 23, 2027: T$12,402.15"]
  tab.click("Take back payment for the goods")
  expect parts(tab, ".delivered") == ["NZD 8,900.00 owed: T$12,549.00"]
  expect tab.texts(css(".delivered header strong")) == ["T$13,536.00"]
}

// The last version that couldn't withdraw a request wrote this. It's the sample, with a deposit on
// the outboard and its freight, and part of the latest voyage paid.
const deposit_backup: Str = embed "deposit_backup.json"

test "a board from before requests could be withdrawn opens with every figure as it was" {
  tab = open_earlier(deposit_backup, each(true, false))
  expect tab.texts(css(".cost")) == [
    "T$50,694.00 reserved",
    "T$2,688.00 reserved",
    "T$8,248.50 reserved",
    "T$20,847.50 reserved",
    "T$2,971.50 reserved",
    "T$22,078.70 committed",
    "T$21,050.76 committed",
    "T$13,389.15 committed",
    "T$16,316.39 spent",
    "T$7,545.61 committed",
  ]
  expect budgets_left(tab)
    == ["T$52,142.11 left", "T$24,765.98 left", "T$12,340.50 left", "T$17,921.30 left"]
  tab.click("Exchange rates")
  expect tab.texts(css(".unpaid"))
    == ["17,472.52", "13,450.00", "21,300.00", "5,390.00", "976,500.00"]
}

// The last version that didn't record how an order's quotes compared wrote this, of the sample.
const sample_backup: Str = embed "sample_backup.json"

test "a board from before comparisons were recorded opens with every figure as it was" {
  tab = open_earlier(sample_backup, each(true, false))
  expect tab.count(css(".alert")) == 0 and not tab.is_visible("Start your own")
  expect tab.texts(css(".cost")) == [
    "T$50,694.00 reserved",
    "T$2,688.00 reserved",
    "T$8,248.50 reserved",
    "T$20,847.50 reserved",
    "T$2,971.50 reserved",
    "T$22,041.00 committed",
    "T$21,041.54 committed",
    "T$13,389.15 committed",
    "T$16,316.39 spent",
    "T$7,545.61 committed",
  ]
  expect budgets_left(tab)
    == ["T$52,142.11 left", "T$24,775.20 left", "T$12,340.50 left", "T$17,959.00 left"]
}

test "an order from then has no badge and says that it's at today's rates, even once withdrawn" {
  tab = open_earlier(sample_backup, each(true, false))
  tab.click("Maternity ward beds")
  expect lowest(tab) == ["Westcoast Hospital Co."]
  for label in ["Close", "Ambulance boat outboard"] { tab.click(label) }
  if each(true, false) {
    tab.click("Mark as shipped")
    withdraw(tab)
  }

  expect quotes(tab)
    == ["Setouchi Marine T$22,041.00", "Bay Outboards T$23,406.00", "Reef Marine T$24,045.00"]
  expect lowest(tab).is_empty()
  expect tab.texts(css(".quotes .hint"))
    == ["These amounts are at today's rates. They weren't recorded when it was ordered."]
}

fn sample_numbered_to(last: Int) -> Text {
  json.encode(sample_board(fixtures.today)).replace(`"last_request":10`, "\"last_request\":{last}")
}

test "a backup that's numbered past the limit is refused" {
  tab = open_tab("/")
  restore_text(tab, sample_numbered_to(each(1_000_000_000, Int.max_value())))
  expect has_toast(tab, "Request numbers stop at 999,999,999.")
  tab.click("Close")
  expect raise(tab, "Anchor") == "PR-011"
}

test "the last number is given out, and a request after it is refused" {
  tab = open_tab("/")
  restore_text(tab, sample_numbered_to(999_999_998))
  expect raise(tab, "Anchor") == "PR-999999999"
  full = tab.stored(:unsent, "board") else panic("it's saved")
  enter_request(tab, "Rope")
  tab.click("Add request")
  expect has_toast(tab, "Request numbers stop at 999,999,999, so this board can't take another.")
  expect tab.stored(:unsent, "board") == full

  other = open_tab("/", browser: "other")
  restore_text(other, full)
  expect titles(other, "quoted").has("Anchor")
}

test "a saved board that's already past the limit opens, and a sound backup mends it" {
  tab = open_saved(sample_numbered_to(Int.max_value()))
  expect tab.count(css(".alert")) == 0
  enter_request(tab, "Rope")
  tab.click("Add request")
  expect has_toast(tab, "Request numbers stop at 999,999,999, so this board can't take another.")
  tab.click("Cancel")
  restore_text(tab, json.encode(Board("Sample Ministry of Health", "TOP")))
  for label in ["Replace it", "Budgets", "New budget"] { tab.click(label) }
  tab.type("Name", "Boats and vehicles")
  tab.type("Allocation, in TOP", "9000")
  tab.click("Save budget")
  expect raise(tab, "Rope") == "PR-011"
}
