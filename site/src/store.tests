import json
import test_tabs { BrowserTab, css, open_tab, wait }
import ./rules/fixtures
import ./rules/money { Rate }
import ./views/helpers { has_toast, next_step, open_saved, take_toasts, titles }

with test_tabs

test "undoing a mistyped rate brings back the approvals that it returned" {
  tab = open_tab("/")
  expect tab.is_disabled("Undo")
  tab.click("Exchange rates")
  tab.type("New rate for AUD", "15.5")
  tab.click("Save new rates")
  tab.click("Board")
  expect titles(tab, "approved") == ["Toner for head office"]
  tab.click("Undo")
  expect titles(tab, "approved") == ["Theatre autoclave", "Toner for head office"]
  tab.click("Redo")
  expect titles(tab, "approved") == ["Toner for head office"]
  tab.press("control+z")
  tab.reload()
  expect titles(tab, "approved") == ["Theatre autoclave", "Toner for head office"]
}

test "Undo goes back 100 changes, and no more" {
  set_time_limit(5m)
  tab = open_tab("/")
  tab.click("Exchange rates")
  for thousandths in 100..=200 {
    tab.type("New rate for FJD", "1.{thousandths}")
    tab.click("Save new rates")
  }

  expect tab.texts(css(".rate"))[3] == "1.2"
  for _ in 0..100 { tab.click("Undo") }
  expect tab.texts(css(".rate"))[3] == "1.1" and tab.is_disabled("Undo")
}

test "a refused change leaves nothing to undo" {
  tab = open_tab("/")
  tab.click("Budgets")
  tab.click("Delete Office and IT")
  expect tab.is_disabled("Undo")
}

test "two tabs share one board, and neither can undo the other's work" {
  (first, second) = (open_tab("/"), open_tab("/"))
  first.click("Maternity ward beds")
  second.click("Maternity ward beds")
  first.click("Record signature of Head of Division")
  second.click("Record signature of Finance Officer")
  wait(1s)
  expect next_step(first).ends_with("It still needs 1 signature.")
  first.click("Close")
  expect first.is_disabled("Undo")
}

test "a tab that hasn't heard of a new rate still can't order above the approved cost" {
  tab = open_tab("/")
  tab.click("Theatre autoclave")
  var newer = sample_board(time.Date.of(2027, 3, 1) else panic("that's a date"))
  var rates = copy newer.rates.foreign
  rates["AUD"] = 2
  newer.set_rates(rates, newer.requests[1].details.raised)
  tab.store(:unsent, "board", json.encode(newer), is_heard: false)
  tab.click("Place the order")
  expect has_toast(tab, "It has to be approved before it's ordered.")
  expect tab.texts(css(".stages [aria-current]")) == ["Quoted"]
}

// The saved board, once another tab has raised the Fiji dollar without this one hearing of it.
fn change_unheard(tab: BrowserTab, rate: Rate) -> Text {
  saved = tab.stored(:unsent, "board") else json.encode(sample_board(fixtures.today))
  var newer = json.decode<Board>(saved)
  var rates = copy newer.rates.foreign
  rates["FJD"] = rate
  newer.set_rates(rates, fixtures.today)
  tab.store(:unsent, "board", json.encode(newer), is_heard: false)
  json.encode(newer)
}

test "Undo doesn't erase work that this tab hasn't heard of yet" {
  tab = open_tab("/")
  for label in ["Theatre autoclave", "Place the order", "Close"] { tab.click(label) }
  _ = change_unheard(tab, 1.8)
  tab.click("Undo")
  tab.click("Exchange rates")
  expect tab.texts(css(".rate"))[3] == "1.8"
}

test "nobody is recorded as signing for more than the page showed" {
  tab = open_tab("/")
  tab.click("Toner for the hospital")
  expect tab.is_visible("A signature given now is good for up to T$2,822.40.")
  _ = change_unheard(tab, 1.8)
  tab.click("Record signature of Head of Division")
  expect tab.texts(css(".approval small")) == ["Not signed yet"]
  expect tab.is_visible("A signature given now is good for up to T$4,838.40.")
}

// Each way to save: the presses and entries that lead up to it, and the press that does it.
data Saving { path: List<Text>, entries: List<(Text, Text)> = [], press: Text }

const savings: List<Saving> = [
  Saving { path: ["Theatre autoclave"], press: "Place the order" },
  Saving { path: ["Theatre autoclave", "Place the order", "Close"], press: "Undo" },
  Saving { path: ["Theatre autoclave", "Place the order", "Close", "Undo"], press: "Redo" },
  Saving {
    path: ["Back up or start over"],
    entries: [("Ministry", "Fisheries"), ("Home currency", "VUV")],
    press: "Start the board",
  },
  Saving {
    path: ["Ambulance boat outboard", "Record payment for the goods"],
    entries: [("Amount paid, in TOP", "18700")],
    press: "Save payment",
  },
  Saving {
    path: ["Explain"],
    entries: [("Why they're separate purchases", "Different printers")],
    press: "Clear the flag",
  },
  Saving {
    path: ["Exchange rates"],
    entries: [("New rate for NZD", "1.5")],
    press: "Save new rates",
  },
  Saving {
    path: ["Exchange rates", "Add a currency"],
    entries: [("Code", "EUR"), ("Cost of one unit, in TOP", "2.6")],
    press: "Add currency",
  },
  Saving {
    path: ["Approval table"],
    entries: [("Margin on approvals, in percent", "9")],
    press: "Save margin and period",
  },
]

test "a tab that's behind saves nothing, says so, and keeps what was typed" {
  set_time_limit(5m)
  saving = each(savings)
  tab = open_tab("/")
  for label in saving.path { tab.click(label) }
  for (field, text) in saving.entries { tab.type(field, text) }
  newer = change_unheard(tab, 1.5)
  tab.click(saving.press)
  expect tab.stored(:unsent, "board") == newer
  expect has_toast(tab, "The board has changed in another tab, so look again before you save.")
  expect not has_toast(tab, "are saved")
  for (field, text) in saving.entries { expect tab.value(field) == text }
}

test "work goes on while the storage is full, and is saved once there's room" {
  tab = open_tab("/")
  for label in ["Theatre autoclave", "Place the order"] { tab.click(label) }
  tab.set_storage_full(true)
  tab.click("Mark as shipped")
  expect tab.has_text(css("body"), "Your changes couldn't be saved on this device.")
  tab.click("Mark as received")
  tab.set_storage_full(false)
  for label in ["Record payment for the goods", "Save payment"] { tab.click(label) }
  tab.reload()
  expect titles(tab, "received").has("Theatre autoclave")
}

test "nothing is saved over a board that can't be read, without a yes" {
  set_time_limit(5m)
  saving = each(savings.filter(saving => saving.press is not "Undo" | "Redo"))
  tab = open_saved("damaged")
  for label in saving.path { tab.click(label) }
  for (field, text) in saving.entries { tab.type(field, text) }
  tab.click(saving.press)
  expect tab.stored(:unsent, "board") == "damaged"
}

test "the keys undo and redo a change wherever it leaves the focus" {
  set_time_limit(5m)
  presses: List<Text> = each(
    ["Toner for the hospital", "Record signature of Head of Division"],
    ["Ambulance boat outboard", "Record payment for the goods", "Save payment"],
    ["Theatre autoclave", "More for this request", "Send back to Quoted"],
    ["Shipping bills", "Delete Wharf storage, 9 days"],
    ["Approval table", "Edit Tender", "Remove band"],
  )
  tab = open_tab("/")
  for label in ["Clinic roofing iron", "Remove signature of Head of Division", "Close"] {
    tab.click(label)
  }

  before = tab.stored(:unsent, "board")
  for label in presses { tab.click(label) }
  after = tab.stored(:unsent, "board")
  tab.press("control+z")
  expect before != after and tab.stored(:unsent, "board") == before
  tab.press("control+shift+z")
  expect tab.stored(:unsent, "board") == after
}

// Each kind of change: what it changes, and the payments that it makes or removes.
data Undoing { saving: Saving, subject: Text, made: Text = "", removed: Text = "" }

const undoings: List<Undoing> = [
  Undoing {
    saving: Saving { path: ["Theatre autoclave"], press: "Place the order" },
    subject: "PR-007 Theatre autoclave",
  },
  Undoing {
    saving: Saving {
      path: ["Clinic roofing iron", "More for this request"],
      press: "Delete request",
    },
    subject: "PR-010 Clinic roofing iron",
  },
  Undoing {
    saving: Saving { path: ["Clinic solar batteries"], press: "Take back payment for the goods" },
    subject: "PR-004 Clinic solar batteries",
    removed: "a payment of T$12,402.15",
  },
  Undoing {
    saving: Saving {
      path: ["Shipping bills", "Record payment for Wharf storage, 9 days"],
      press: "Save payment",
    },
    subject: "the bill “Wharf storage, 9 days”",
    made: "a payment of T$185.00",
  },
  Undoing {
    saving: Saving { path: ["Shipping bills"], press: "Delete Wharf storage, 9 days" },
    subject: "the bill “Wharf storage, 9 days”",
  },
  Undoing {
    saving: Saving {
      path: ["Budgets", "Edit Office and IT"],
      entries: [("Allocation, in TOP", "9000")],
      press: "Save budget",
    },
    subject: "the budget “Office and IT”",
  },
  Undoing {
    saving: Saving {
      path: ["Exchange rates"],
      entries: [("New rate for AUD", "2")],
      press: "Save new rates",
    },
    subject: "the exchange rates and PR-007 Theatre autoclave",
  },
  Undoing {
    saving: Saving { path: ["Approval table", "Edit Tender"], press: "Remove band" },
    subject: "the approval table",
  },
  Undoing {
    saving: Saving {
      path: ["Back up or start over"],
      entries: [("Ministry", "Fisheries"), ("Home currency", "VUV")],
      press: "Start the board",
    },
    subject: "the whole board",
    removed: "payments of T$13,655.40, T$5,446.00, T$12,402.15, and T$4,575.60, or T$36,079.15 in all",
  },
]

fn message(verb: Str, subject: Str, gone: Str, back: Str) -> Text {
  var text = "{verb} a change to {subject}."
  if not gone.is_empty() { text += " That removed {gone}." }
  if not back.is_empty() { text += " That brought back {back}." }
  text
}

test "Undo and Redo say what they changed, by key or by button, and give each payment" {
  set_time_limit(5m)
  Undoing { saving, subject, made, removed } = each(undoings)
  (undone, redone) =
    (message("Undid", subject, made, removed), message("Redid", subject, removed, made))
  tab = open_tab("/")
  for label in saving.path { tab.click(label) }
  for (field, text) in saving.entries { tab.type(field, text) }
  tab.click(saving.press)
  _ = take_toasts(tab)
  tab.press("control+z")
  expect take_toasts(tab) == [undone]
  tab.press("control+shift+z")
  expect take_toasts(tab) == [redone]
  tab.press("escape")
  tab.click("Undo")
  expect take_toasts(tab) == [undone]
  tab.click("Redo")
  expect take_toasts(tab) == [redone]
}
