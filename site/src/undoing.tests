import test_tabs { css, open_tab }
import ./views/helpers { Saving, take_toasts, titles }

with test_tabs

test "undoing a mistyped rate brings back the approvals that it returned" {
  tab = open_tab("/")
  expect tab.is_disabled("Undo")
  tab.click("Exchange rates")
  tab.type("New rate for AUD", "15.5")
  tab.click("Save new rates")
  tab.click("Board")
  expect titles(tab, "approved") == ["Toner for head office"]
  tab.click("Undo")
  expect titles(tab, "approved") == ["Theatre autoclave", "Toner for head office"]
  tab.click("Redo")
  expect titles(tab, "approved") == ["Toner for head office"]
  tab.press("control+z")
  tab.reload()
  expect titles(tab, "approved") == ["Theatre autoclave", "Toner for head office"]
}

test "Undo goes back 100 changes, and no more" {
  set_time_limit(5m)
  tab = open_tab("/")
  tab.click("Exchange rates")
  for thousandths in 100..=200 {
    tab.type("New rate for FJD", "1.{thousandths}")
    tab.click("Save new rates")
  }

  expect tab.texts(css(".rate"))[3] == "1.2"
  for _ in 0..100 { tab.click("Undo") }
  expect tab.texts(css(".rate"))[3] == "1.1" and tab.is_disabled("Undo")
}

test "a refused change leaves nothing to undo" {
  tab = open_tab("/")
  tab.click("Budgets")
  tab.click("Delete Office and IT")
  expect tab.is_disabled("Undo")
}

test "the keys undo and redo a change wherever it leaves the focus" {
  set_time_limit(5m)
  presses: List<Text> = each(
    ["Toner for the hospital", "Record signature of Head of Division"],
    ["Ambulance boat outboard", "Record payment for the goods", "Save payment"],
    ["Theatre autoclave", "More for this request", "Send back to Quoted"],
    ["Shipping bills", "Delete Wharf storage, 9 days"],
    ["Approval table", "Edit Tender", "Remove band"],
  )
  tab = open_tab("/")
  for label in ["Clinic roofing iron", "Remove signature of Head of Division", "Close"] {
    tab.click(label)
  }

  before = tab.stored(:unsent, "board")
  for label in presses { tab.click(label) }
  after = tab.stored(:unsent, "board")
  tab.press("control+z")
  expect before != after and tab.stored(:unsent, "board") == before
  tab.press("control+shift+z")
  expect tab.stored(:unsent, "board") == after
}

// Each kind of change: what it changes, and the payments that it makes or removes.
data Undoing { saving: Saving, subject: Text, made: Text = "", removed: Text = "" }

const undoings: List<Undoing> = [
  Undoing {
    saving: Saving { path: ["Theatre autoclave"], press: "Place the order" },
    subject: "PR-007 Theatre autoclave",
  },
  Undoing {
    saving: Saving {
      path: ["Clinic roofing iron", "More for this request"],
      press: "Delete request",
    },
    subject: "PR-010 Clinic roofing iron",
  },
  Undoing {
    saving: Saving { path: ["Clinic solar batteries"], press: "Take back payment for the goods" },
    subject: "PR-004 Clinic solar batteries",
    removed: "a payment of T$12,402.15",
  },
  Undoing {
    saving: Saving {
      path: ["Shipping bills", "Record payment for Wharf storage, 9 days"],
      press: "Save payment",
    },
    subject: "the bill “Wharf storage, 9 days”",
    made: "a payment of T$185.00",
  },
  Undoing {
    saving: Saving { path: ["Shipping bills"], press: "Delete Wharf storage, 9 days" },
    subject: "the bill “Wharf storage, 9 days”",
  },
  Undoing {
    saving: Saving {
      path: ["Budgets", "Edit Office and IT"],
      entries: [("Allocation, in TOP", "9000")],
      press: "Save budget",
    },
    subject: "the budget “Office and IT”",
  },
  Undoing {
    saving: Saving {
      path: ["Exchange rates"],
      entries: [("New rate for AUD", "2")],
      press: "Save new rates",
    },
    subject: "the exchange rates and PR-007 Theatre autoclave",
  },
  Undoing {
    saving: Saving { path: ["Approval table", "Edit Tender"], press: "Remove band" },
    subject: "the approval table",
  },
  Undoing {
    saving: Saving {
      path: ["Back up or start over"],
      entries: [("Ministry", "Fisheries"), ("Home currency", "VUV")],
      press: "Start the board",
    },
    subject: "the whole board",
    removed: "payments of T$13,655.40, T$5,446.00, T$12,402.15, and T$4,575.60, or T$36,079.15 in all",
  },
]

fn message(verb: Str, subject: Str, gone: Str, back: Str) -> Text {
  var text = "{verb} a change to {subject}."
  if not gone.is_empty() { text += " That removed {gone}." }
  if not back.is_empty() { text += " That brought back {back}." }
  text
}

test "Undo and Redo say what they changed, by key or by button, and give each payment" {
  set_time_limit(5m)
  Undoing { saving, subject, made, removed } = each(undoings)
  (undone, redone) =
    (message("Undid", subject, made, removed), message("Redid", subject, removed, made))
  tab = open_tab("/")
  for label in saving.path { tab.click(label) }
  for (field, text) in saving.entries { tab.type(field, text) }
  tab.click(saving.press)
  _ = take_toasts(tab)
  tab.press("control+z")
  expect take_toasts(tab) == [undone]
  tab.press("control+shift+z")
  expect take_toasts(tab) == [redone]
  tab.press("escape")
  tab.click("Undo")
  expect take_toasts(tab) == [undone]
  tab.click("Redo")
  expect take_toasts(tab) == [redone]
}
