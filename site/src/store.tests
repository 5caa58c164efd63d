import json
import test_tabs { BrowserTab, css, open_tab, wait }
import ./rules/fixtures
import ./rules/money { Rate }
import ./views/helpers { Saving, has_toast, next_step, open_saved, titles }

with test_tabs

test "two tabs share one board, and neither can undo the other's work" {
  (first, second) = (open_tab("/"), open_tab("/"))
  first.click("Maternity ward beds")
  second.click("Maternity ward beds")
  first.click("Record signature of Head of Division")
  second.click("Record signature of Finance Officer")
  wait(1s)
  expect next_step(first).ends_with("It still needs 1 signature.")
  first.click("Close")
  expect first.is_disabled("Undo")
}

test "a tab that hasn't heard of a new rate still can't order above the approved cost" {
  tab = open_tab("/")
  tab.click("Theatre autoclave")
  var newer = sample_board(time.Date.of(2027, 3, 1) else panic("that's a date"))
  var rates = copy newer.rates.foreign
  rates["AUD"] = 2
  newer.set_rates(rates, newer.requests[1].details.raised)
  tab.store(:unsent, "board", json.encode(newer), is_heard: false)
  tab.click("Place the order")
  expect has_toast(tab, "It has to be approved before it's ordered.")
  expect tab.texts(css(".stages [aria-current]")) == ["Quoted"]
}

// The saved board, once another tab has raised the Fiji dollar without this one hearing of it.
fn change_unheard(tab: BrowserTab, rate: Rate) -> Text {
  saved = tab.stored(:unsent, "board") else json.encode(sample_board(fixtures.today))
  var newer = json.decode<Board>(saved)
  var rates = copy newer.rates.foreign
  rates["FJD"] = rate
  newer.set_rates(rates, fixtures.today)
  tab.store(:unsent, "board", json.encode(newer), is_heard: false)
  json.encode(newer)
}

test "Undo doesn't erase work that this tab hasn't heard of yet" {
  tab = open_tab("/")
  for label in ["Theatre autoclave", "Place the order", "Close"] { tab.click(label) }
  _ = change_unheard(tab, 1.8)
  tab.click("Undo")
  tab.click("Exchange rates")
  expect tab.texts(css(".rate"))[3] == "1.8"
}

test "nobody is recorded as signing for more than the page showed" {
  tab = open_tab("/")
  tab.click("Toner for the hospital")
  expect tab.is_visible("A signature given now is good for up to T$2,822.40.")
  _ = change_unheard(tab, 1.8)
  tab.click("Record signature of Head of Division")
  expect tab.texts(css(".approval small")) == ["Not signed yet"]
  expect tab.is_visible("A signature given now is good for up to T$4,838.40.")
}

// Each way to save.
const savings: List<Saving> = [
  Saving { path: ["Theatre autoclave"], press: "Place the order" },
  Saving { path: ["Theatre autoclave", "Place the order", "Close"], press: "Undo" },
  Saving { path: ["Theatre autoclave", "Place the order", "Close", "Undo"], press: "Redo" },
  Saving {
    path: ["Back up or start over"],
    entries: [("Ministry", "Fisheries"), ("Home currency", "VUV")],
    press: "Start the board",
  },
  Saving {
    path: ["Ambulance boat outboard", "Record payment for the goods"],
    entries: [("Amount paid, in TOP", "18700")],
    press: "Save payment",
  },
  Saving {
    path: ["Explain"],
    entries: [("Why they're separate purchases", "Different printers")],
    press: "Clear the flag",
  },
  Saving {
    path: ["Exchange rates"],
    entries: [("New rate for NZD", "1.5")],
    press: "Save new rates",
  },
  Saving {
    path: ["Exchange rates", "Add a currency"],
    entries: [("Code", "EUR"), ("Cost of one unit, in TOP", "2.6")],
    press: "Add currency",
  },
  Saving {
    path: ["Approval table"],
    entries: [("Margin on approvals, in percent", "9")],
    press: "Save margin and period",
  },
]

test "a tab that's behind saves nothing, says so, and keeps what was typed" {
  set_time_limit(5m)
  saving = each(savings)
  tab = open_tab("/")
  for label in saving.path { tab.click(label) }
  for (field, text) in saving.entries { tab.type(field, text) }
  newer = change_unheard(tab, 1.5)
  tab.click(saving.press)
  expect tab.stored(:unsent, "board") == newer
  expect has_toast(tab, "The board has changed in another tab, so look again before you save.")
  expect not has_toast(tab, "are saved")
  for (field, text) in saving.entries { expect tab.value(field) == text }
}

test "work goes on while the storage is full, and is saved once there's room" {
  tab = open_tab("/")
  for label in ["Theatre autoclave", "Place the order"] { tab.click(label) }
  tab.set_storage_full(true)
  tab.click("Mark as shipped")
  expect tab.has_text(css("body"), "Your changes couldn't be saved on this device.")
  tab.click("Mark as received")
  tab.set_storage_full(false)
  for label in ["Record payment for the goods", "Save payment"] { tab.click(label) }
  tab.reload()
  expect titles(tab, "received").has("Theatre autoclave")
}

test "nothing is saved over a board that can't be read, without a yes" {
  set_time_limit(5m)
  saving = each(savings.filter(saving => saving.press is not "Undo" | "Redo"))
  tab = open_saved("damaged")
  for label in saving.path { tab.click(label) }
  for (field, text) in saving.entries { tab.type(field, text) }
  tab.click(saving.press)
  expect tab.stored(:unsent, "board") == "damaged"
}
