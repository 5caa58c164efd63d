import test_tabs { css, open_tab }

with test_tabs

test "the two lots of toner are flagged on the board, on their cards and in their sheets" {
  tab = open_tab("/")
  expect tab.texts(css(".split-flag .reason")) == [
    "Each is for Printer supplies. Together they cost T$5,659.50, which reaches the T$5,000.00 threshold of the Standard route.",
  ]
  expect tab.texts(css(".request:has(.progress .warning) h3"))
    == ["Toner for the hospital", "Toner for head office"]
  tab.click("PR-009 Toner for the hospital")
  expect tab.count(css("dialog .split-flag")) == 1
}

test "an explanation clears the flag, until another request joins the group" {
  tab = open_tab("/")
  tab.click("Explain")
  tab.click("Clear the flag")
  expect tab.count(css(".field-error")) == 1
  tab.type("Why they're separate purchases", "Different printers")
  tab.click("Clear the flag")
  expect tab.count(css(".split-flag")) == 0
  tab.click("Toner for head office")
  expect tab.texts(css(".history span"))[0]
    == "Possible split order of PR-008 and PR-009 explained: Different printers"
  tab.click("Close")

  tab.click("New request")
  tab.type("What is being bought", "Paper")
  tab.type("Kind of goods", "Stationery")
  tab.type("Budget", "Office and IT")
  tab.type("Supplier", "suva office mart")
  tab.type("Price", "100")
  tab.type("Estimated freight", "0")
  tab.click("Add request")
  expect tab.texts(css("dialog .split-flag .reason")) == [
    "Each is from Suva Office Mart. Together they cost T$5,759.50, which reaches the T$5,000.00 threshold of the Standard route.",
  ]
}

test "a shorter period leaves the toner unflagged" {
  tab = open_tab("/")
  tab.click("Approval table")
  tab.type("Period for split orders, in days", "11")
  tab.click("Save margin and period")
  tab.click("Board")
  expect tab.count(css(".split-flag")) == 0
}
