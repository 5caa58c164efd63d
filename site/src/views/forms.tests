// A form may stay open for an hour, while the same thing is changed in another tab.
import test_tabs { BrowserTab, css, open_tab, wait }

with test_tabs

test "renaming a bill doesn't put back the amount that another tab has corrected" {
  (first, second) = (open_tab("/"), open_tab("/"))
  first.click("Shipping bills")
  first.click("Edit Wharf storage, 9 days")
  first.type("Voyage or invoice", "Wharf storage")
  second.click("Shipping bills")
  second.click("Edit Wharf storage, 9 days")
  second.type("Amount", "900")
  second.click("Save bill")
  wait(1s)
  first.click("Save bill")
  expect first.texts(css(".bill h3"))[1] == "Wharf storage"
  expect first.texts(css(".bill header strong"))[1] == "T$900.00"
}

// Every form that changes something that's saved: the presses that open it, and two of its fields.
data Editor { path: List<Text>, save: Text, entries: [(Text, Text); 2] }

const editors: List<Editor> = [
  Editor {
    path: ["Budgets", "Edit Office and IT"],
    save: "Save budget",
    entries: [("Name", "Office"), ("Allocation, in TOP", "9000")],
  },
  Editor {
    path: ["Shipping bills", "Edit Southern Trader 44, Auckland"],
    save: "Save bill",
    entries: [
      ("m³ of PR-003 Rainwater tanks, 5,000 L", "20"),
      ("m³ of PR-004 Clinic solar batteries", "3"),
    ],
  },
  Editor {
    path: ["Approval table", "Edit Major"],
    save: "Save band",
    entries: [("Quotes needed", "4"), ("Signers that it adds, one on each line", "Auditor")],
  },
  Editor {
    path: ["Approval table"],
    save: "Save margin and period",
    entries: [("Margin on approvals, in percent", "9"), ("Period for split orders, in days", "60")],
  },
  Editor {
    path: ["Clinic roofing iron", "Edit quote from Northland Steel"],
    save: "Save quote",
    entries: [("Price", "3100"), ("Estimated freight", "4000")],
  },
  Editor {
    path: ["Clinic roofing iron", "More for this request", "Edit details"],
    save: "Save details",
    entries: [("What is being bought", "Roofing"), ("Budget", "Office and IT")],
  },
]

fn Editor.begin(self, browser: Str, fields: [Int]) -> BrowserTab {
  tab = open_tab("/", browser: browser)
  for label in @path { tab.click(label) }
  for field in fields { tab.type(@entries[field].0, @entries[field].1) }
  tab
}

test "two tabs that each change a field of a form save the same as one that changes both" {
  set_time_limit(5m)
  (editor, field) = (each(editors), each(0, 1))
  (slow, quick) = (editor.begin("shared", [field]), editor.begin("shared", [1 - field]))
  quick.click(editor.save)
  wait(1s)
  slow.click(editor.save)
  alone = editor.begin("alone", [0, 1])
  alone.click(editor.save)
  expect alone.stored(:unsent, "board") is some(board) and slow.stored(:unsent, "board") == board
}

test "a form doesn't bring back a band that another tab has moved" {
  editor = editors[2]
  (slow, quick) = (editor.begin("shared", [0]), editor.begin("shared", []))
  quick.type("From, in TOP", "30000")
  quick.click(editor.save)
  wait(1s)
  if slow.is_visible(editor.save) { slow.click(editor.save) }
  expect slow.texts(css(".range"))[1..3]
    == ["T$5,000.00 to T$29,999.99", "T$30,000.00 to T$74,999.99"]
}

test "a form that adds something says what's missing when it's sent blank" {
  (screen, opener, save) = each(
    ("Budgets", "New budget", "Save budget"),
    ("Approval table", "New band", "Save band"),
    ("Shipping bills", "New bill", "Save bill"),
  )
  tab = open_tab("/")
  for label in [screen, opener, save] { tab.click(label) }
  expect tab.count(css(".field-error")) > 0 and tab.is_disabled("Undo")
}
