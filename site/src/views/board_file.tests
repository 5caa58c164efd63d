import test_tabs { css, open_tab }
import ./helpers {
  budgets_left, has_toast, open_saved, pay_deposit, restore_text, start_board, titles,
}

with test_tabs

test "an empty board leads the way to its first request" {
  tab = open_tab("/")
  start_board(tab, "Fisheries")
  tab.click("New request")
  expect has_toast(tab, "Add a budget first, to charge requests to.")
  tab.click("New budget")
  tab.type("Name", "Nets")
  tab.type("Allocation, in VUV", "900000")
  tab.click("Save budget")
  tab.click("Shipping bills")
  expect tab.count(css(".bill")) == 0 and tab.count(css("p.empty")) == 1
  tab.click("Exchange rates")
  expect tab.is_visible("Add the currencies that your suppliers quote in.")
  tab.click("Board")
  expect budgets_left(tab) == ["VUV 900,000.00 left"]
  expect tab.count(css(".first-steps .signed")) == 1
}

test "each of an empty board's first steps opens its screen" {
  tab = open_tab("/")
  start_board(tab, "Fisheries")
  for screen in ["Budgets", "Exchange rates", "Approval table"] {
    tab.click("Go to {screen}")
    expect tab.texts(css(".screen-heading h2")) == [screen]
    tab.click("Board")
  }
}

test "a board that has been worked on is replaced only after a yes, and a backup restores it" {
  tab = open_tab("/")
  tab.click("Theatre autoclave")
  tab.click("Place the order")
  tab.click("Close")
  start_board(tab, "Fisheries")
  tab.click("Cancel")
  tab.click("Download a backup")
  expect titles(tab, "ordered").size == 2
  tab.click("Start the board")
  tab.click("Replace it")
  expect titles(tab, "ordered").is_empty()
  restore_text(tab, tab.downloads()[0].text())
  tab.click("Replace it")
  expect titles(tab, "ordered") == ["Ambulance boat outboard", "Theatre autoclave"]
}

test "a file that isn't a backup changes nothing" {
  tab = open_tab("/")
  restore_text(tab, `{"ministry": "Nobody"}`)
  expect has_toast(tab, "That file isn't a sound backup of a board, so nothing has changed.")
  expect titles(tab, "quoted").size == 3
}

test "a backup that was edited to drop the freight estimates changes nothing" {
  tab = open_tab("/")
  before = budgets_left(tab)
  tab.click("Back up or start over")
  tab.click("Download a backup")
  tab.click("Close")
  backup = tab.downloads()[0].text()
  restore_text(tab, backup.replace(`"expects_freight_bill":true`, `"expects_freight_bill":false`))
  expect has_toast(tab, "That file isn't a sound backup of a board, so nothing has changed.")
  expect budgets_left(tab) == before
}

test "a backup that settles more than an invoice is refused" {
  tab = open_tab("/")
  pay_deposit(tab)
  tab.click("Close")
  before = tab.stored(:unsent, "board") else panic("it's saved")
  if each(true, false) {
    restore_text(tab, before.replace("354000.00", "1180000.01"))
    expect has_toast(tab, "That file isn't a sound backup of a board, so nothing has changed.")
    expect tab.stored(:unsent, "board") == before
  } else {
    restore_text(tab, before.replace("354000.00", "1180000.00"))
    tab.click("Replace it")
    expect tab.texts(css(".stage-ordered .cost")) == ["T$9,017.00 committed"]
  }
}

test "a saved board that can't be read is reported, and not passed off as the sample" {
  tab = open_tab("/")
  expect tab.count(css(".alert")) == 0
  tab.store(:unsent, "board", "damaged")
  tab.reload()
  expect tab.has_text(css(".alert"), "The board that's saved in this browser can't be read")
}

test "a saved board that can't be read isn't lost to a click on the sample, and can be downloaded" {
  tab = open_saved("a year's work, damaged")
  for label in ["Theatre autoclave", "Place the order", "Close"] { tab.click(label) }
  expect tab.has_text(css(".alert"), "The board that's saved in this browser can't be read")
  for label in ["Back up or start over", "Download a backup"] { tab.click(label) }
  expect tab.downloads()[0].text() == "a year's work, damaged"
}

test "a board that can't be read gives way to a new one, after a question that names it" {
  tab = open_saved("damaged")
  start_board(tab, "Fisheries")
  expect tab.is_visible("Replace the board that can't be read?")
  tab.click("Replace it")
  expect tab.count(css(".alert")) == 0 and tab.is_disabled("Undo")
  expect tab.texts(css(".identity p")) == ["Fisheries"]
}
