import test_tabs { BrowserTab, css, open_tab }
import ./helpers { has_toast, next_step, take_toasts, titles }

with test_tabs

fn open_table() -> BrowserTab {
  tab = open_tab("/")
  tab.click("Approval table")
  tab
}

test "the table shows each band's range, quotes and signers" {
  tab = open_table()
  expect tab.texts(css(".range")) == [
    "T$0.00 to T$4,999.99",
    "T$5,000.00 to T$19,999.99",
    "T$20,000.00 to T$74,999.99",
    "T$75,000.00 or more",
  ]
  expect tab.texts(css(".quote-count")) == ["1", "2", "3", "3"]
  expect tab.texts(css("tr:has(.quote-count):nth-child(2) .badge"))
    == ["Head of Division", "Finance Officer"]
}

test "a new band returns the approved requests that lack its signature" {
  tab = open_table()
  tab.click("New band")
  tab.type("Name of the route", "Audited")
  tab.type("From, in TOP", "10000")
  tab.type("Quotes needed", "1")
  tab.type("Signers that it adds, one on each line", " Auditor \n\n")
  expect tab.texts(css(".effects .subject")) == ["PR-007 Theatre autoclave"]
  tab.click("Save band")
  expect tab.texts(css(".quote-count")) == ["1", "2", "2", "3", "3"]
  tab.click("Board")
  expect titles(tab, "approved") == ["Toner for head office"]
  tab.click("Theatre autoclave")
  expect next_step(tab).ends_with("It still needs 1 signature.")
  expect tab.is_visible("Record signature of Auditor")
}

test "no band can share a threshold, or leave small costs without a route" {
  tab = open_table()
  for (band, from) in [("Small purchase", "100"), ("Major", "5000")] {
    tab.click("Edit {band}")
    tab.type("From, in TOP", from)
    tab.click("Save band")
    tab.click("Cancel")
  }

  expect has_toast(tab, "One band has to start at 0, and no two can start at the same cost.")
  tab.click("Edit Tender")
  tab.click("Remove band")
  expect tab.texts(css(".range"))
    == ["T$0.00 to T$4,999.99", "T$5,000.00 to T$19,999.99", "T$20,000.00 or more"]
}

test "a new margin applies to the signatures that follow" {
  tab = open_table()
  tab.type("Margin on approvals, in percent", "10")
  tab.click("Save margin and period")
  tab.click("Board")
  expect tab.is_visible("Up to T$3,120.07")
  tab.click("Toner for the hospital")
  expect tab.is_visible("A signature given now is good for up to T$2,956.80.")
}

test "a band's preview changes nothing, and goes without a word if the band would be refused" {
  tab = open_table()
  tab.click("Edit Small purchase")
  tab.type("Quotes needed", "2")
  expect tab.texts(css(".effects :is(.subject, small, .badge)"))
    == ["PR-008 Toner for head office", "T$2,971.50", "Would be returned"]
  tab.type("From, in TOP", "100")
  expect tab.count(css(".form-dialog :is(.preview, .field-error, .alert)")) == 0
  expect take_toasts(tab).is_empty()
  for label in ["Cancel", "Board"] { tab.click(label) }
  expect titles(tab, "approved") == ["Theatre autoclave", "Toner for head office"]
  expect tab.is_disabled("Undo")
}
