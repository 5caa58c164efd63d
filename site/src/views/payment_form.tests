import test_tabs { BrowserTab, css, open_tab, wait }
import ./helpers { add_bill, enter_request, has_toast, pay, pay_deposit, set_rate, sign }

with test_tabs

const part = "Part settled, in JPY"
const percent = "Or as a percentage of the invoice"
const bank = "Amount paid, in TOP"

fn begin_paying_for_outboard() -> BrowserTab {
  tab = open_tab("/")
  for label in ["Ambulance boat outboard", "Record payment for the goods"] { tab.click(label) }
  tab
}

fn entries(tab: BrowserTab) -> List<Text> { [part, percent, bank].map(field => tab.value(field)) }

test "the form starts with all that's owed, and the bank amount follows the part until it's typed" {
  tab = begin_paying_for_outboard()
  expect entries(tab) == ["1180000.00", "", "18644.00"] and tab.value("Date paid") == "2027-03-01"
  tab.type(percent, "30")
  expect entries(tab) == ["354000.00", "30", "5593.20"]
  expect tab.texts(css(".left-owed"))
    == ["It settles JPY 354,000.00, and leaves JPY 826,000.00 owed."]
  tab.type(percent, "")
  expect entries(tab) == ["1180000.00", "", "18644.00"]
  tab.type(percent, "33.333")
  expect entries(tab) == ["393329.40", "33.333", "6214.60"]
  tab.type(part, "1000")
  expect entries(tab) == ["1000", "", "15.80"]
  tab.type(bank, "20")
  tab.type(part, "2000")
  expect entries(tab) == ["2000", "", "20"]
}

test "the form shows who would go over approval or be returned, before anything is saved" {
  tab = begin_paying_for_outboard()
  tab.type(percent, "30")
  tab.type(bank, "6402.30")
  expect tab.count(css(".effects .badge")) == 0
  tab.type(bank, "6402.31")
  expect tab.texts(css(".effects .badge")) == ["Would be over approval"]
  for label in ["Cancel", "Close"] { tab.click(label) }
  expect tab.is_disabled("Undo")

  add_bill(tab, "PR-008 Toner for head office", "Duty and port charges", "100")
  for label in ["Shipping bills", "Record payment for Duty and port charges of 100"] {
    tab.click(label)
  }

  tab.type(percent, "50")
  tab.type(bank, "99")
  expect tab.texts(css(".effects :is(.subject, .badge)"))
    == ["PR-008 Toner for head office", "Would be returned"]
}

fn is_warned(tab: BrowserTab) -> Bool { tab.has_text(css(".form-dialog"), "The part may be wrong") }

test "a bank amount that's more than 10% below its part gets a warning" {
  tab = begin_paying_for_outboard()
  expect not is_warned(tab)
  for (amount, is_short) in [
    ("16779.60", false), ("16779.59", true), ("30000", false), ("5620", true),
  ] {
    tab.type(bank, amount)
    expect is_warned(tab) == is_short
  }

  tab.type(percent, "30")
  expect not is_warned(tab)
}

test "a payment on a bill gets the warning too, and can still be saved" {
  tab = open_tab("/")
  for label in ["Shipping bills", "Record payment for Wharf storage, 9 days"] { tab.click(label) }
  tab.type(bank, "166.49")
  expect is_warned(tab)
  tab.click("Save payment")
  expect tab.texts(css(".bill:has(.success) header strong")).has("T$166.49")
}

test "a payment that's refused says why, and changes nothing" {
  set_time_limit(2m)
  tab = open_tab("/")
  pay_deposit(tab)
  before = tab.stored(:unsent, "board")
  (field, text, why) = each(
    (part[..], "826000.01", "That part is more than is still owed."),
    (part[..], "0", "The part that a payment settles has to be above 0."),
    (percent[..], "71", "That part is more than is still owed."),
    ("Date paid", "2027-03-02", "A payment can't be dated after today."),
  )
  pay(tab, "the goods", [(field, text)])
  expect has_toast(tab, why) and tab.texts(css(".preview")) == [why]
  expect tab.stored(:unsent, "board") == before and tab.value(field) == text
}

test "a second half of an odd sum is refused, and clearing the percentage settles the rest" {
  set_time_limit(2m)
  tab = open_tab("/")
  enter_request(tab, "Rope", price: "100.01", freight: "0")
  tab.click("Add request")
  sign(tab, ["Head of Division"])
  for label in ["Approve", "Place the order", "Record payment for the goods"] { tab.click(label) }
  tab.type(percent, "50")
  expect tab.texts(css(".left-owed")) == ["It settles TOP 50.01, and leaves TOP 50.00 owed."]
  for label in ["Save payment", "Record payment for the goods"] { tab.click(label) }
  tab.type(percent, "50")
  expect tab.texts(css(".preview")) == ["That part is more than is still owed."]
  tab.type(percent, "")
  expect tab.texts(css(".left-owed")) == ["It settles TOP 50.00, and leaves TOP 0.00 owed."]
}

test "a part or a percentage that's out of range is explained at its field" {
  tab = begin_paying_for_outboard()
  (field, text, why) = each(
    (part[..], "-1", "Enter an amount above 0, and no more than is owed."),
    (percent[..], "101", "Enter a percentage above 0, and no more than 100."),
  )
  tab.type(field, text)
  tab.click("Save payment")
  expect tab.texts(css(".field-error")).has(why) and tab.stored(:unsent, "board") is none
}

test "an open form follows another tab's rate and payment, and can't pay twice" {
  set_time_limit(2m)
  (first, second) = (begin_paying_for_outboard(), open_tab("/"))
  pay_deposit(second)
  wait(1s)
  expect entries(first) == ["826000.00", "", "13050.80"]
  first.type(percent, "70")
  second.click("Close")
  set_rate(second, "JPY", "0.015")
  wait(1s)
  expect entries(first) == ["826000.00", "70", "12390.00"]
  second.click("Ambulance boat outboard")
  pay(second, "the goods", [(part, "0.01")])
  wait(1s)
  first.click("Save payment")
  expect has_toast(first, "That part is more than is still owed.")
}

test "on a phone the first two boxes line up, even with a message under one" {
  set_time_limit(2m)
  tab = begin_paying_for_outboard()
  tab.resize(each(375, 390, 430), 800)  // On a narrower one, they're one above the other.
  if each(false, true) {
    tab.type(percent, "101")
    tab.click("Save payment")
    expect tab.count(css(".field-error")) == 1
  }

  wait(1s)
  (left, right) = (tab.bounding_box(part), tab.bounding_box(percent))
  expect left.x < right.x and (left.y, left.height) == (right.y, right.height)
}
