import test_tabs { css, open_tab }
import ./helpers { add_bill, has_toast, sign, next_step, titles }

with test_tabs

test "a returned request is signed again, approved and followed until it's received" {
  tab = open_tab("/")
  tab.click("Maternity ward beds")
  expect next_step(tab)
    == "Returned, because its approval no longer covered it. It still needs 3 signatures."
  expect tab.texts(css(".history span"))[0]
    == "Returned: T$50,694.00 is over the T$50,097.60 approved"
  expect tab.texts(css(".approval small"))[0] == "Lapsed: signed for only T$50,097.60"
  sign(tab, ["Head of Division", "Finance Officer"])
  expect tab.is_disabled("Approve")
  sign(tab, ["Chief Executive"])
  tab.click("Approve")
  expect next_step(tab)
    == "Approved up to T$53,228.70. It will be returned if the cost rises by more than T$2,534.70."
  for label in ["Place the order", "Mark as shipped", "Mark as received"] { tab.click(label) }
  expect tab.texts(css(".history span"))[2]
    == "Ordered at T$50,694.00, within the T$53,228.70 approved"
  tab.reload()
  expect titles(tab, "received").has("Maternity ward beds")
}

test "a double click on Approve doesn't place the order too" {
  tab = open_tab("/")
  tab.click("Toner for the hospital")
  sign(tab, ["Head of Division"])
  tab.double_click("Approve")
  expect tab.texts(css(".stages [aria-current]")) == ["Approved"]
}

test "the sheet adds up the delivered cost, and says when freight lifts the route" {
  tab = open_tab("/")
  tab.click("Clinic roofing iron")
  expect tab.texts(css(".delivered small")) == ["NZD 2,900.00 at 1.41", "NZD 2,950.00 at 1.41"]
  expect tab.texts(css(".delivered .amount")) == ["T$4,089.00", "T$4,159.50"]
  expect tab.has_text(
    css(".approval"),
    "The goods alone would take the Small purchase route, but freight lifts it to Standard.",
  )
  expect tab.is_visible("Counted as reserved in Outer island clinics, which has T$24,775.20 left.")
  tab.click("Close")
  tab.click("Examination couches")
  expect tab.texts(css(".delivered .amount")) == ["T$5,446.00", "T$1,914.61", "T$185.00"]
  expect next_step(tab) == "T$7,360.61 is paid, and T$185.00 is still to pay."
}

test "an overrun is signed for on the route of its new cost, with a reason if it lacks quotes" {
  tab = open_tab("/")
  tab.click("Rainwater tanks, 5,000 L")
  sign(tab, ["Head of Division", "Finance Officer"])
  expect tab.is_disabled("Approve the new cost")
  sign(tab, ["Chief Executive"])
  tab.click("Approve the new cost")
  tab.type("Reason for approving without them", " ")
  tab.click("Approve with this reason")
  expect tab.count(css(".field-error")) == 1
  tab.type("Reason for approving without them", "Freight was billed by volume")
  tab.click("Approve with this reason")
  expect next_step(tab) == "T$0.00 is paid, and T$21,041.54 is still to pay."
  expect tab.count(css(".form-dialog")) == 0
  tab.reload()
  tab.click("Rainwater tanks, 5,000 L")
  expect tab.texts(css(".history span"))[..2] == [
    "Approved up to T$22,093.61",
    "Quotes waived, with 2 of 3 quotes held: Freight was billed by volume",
  ]
}

test "an overrun that has its route's quotes needs no reason" {
  tab = open_tab("/")
  add_bill(tab, "PR-005 Ambulance boat outboard", "Duty and port charges", "3306.15")
  tab.click("Ambulance boat outboard")
  sign(tab, ["Head of Division", "Finance Officer", "Chief Executive"])
  tab.click("Approve the new cost")
  expect tab.texts(css(".history span"))[..2]
    == ["Approved up to T$26,614.50", "Chief Executive signed for up to T$26,614.50"]
}

test "canceling an overrun order returns it, and a paid order can't be canceled" {
  tab = open_tab("/")
  tab.click("Rainwater tanks, 5,000 L")
  tab.click("More for this request")
  tab.click("Send back to Approved")
  expect has_toast(tab, "Returned for a new approval: PR-003.")
  expect tab.texts(css(".stages [aria-current]")) == ["Quoted"]
  tab.click("Close")
  tab.click("Clinic solar batteries")
  tab.click("More for this request")
  tab.click("Send back to Quoted")
  expect has_toast(tab, "It's already paid. Take the payment back first.")
  expect tab.texts(css(".stages [aria-current]")) == ["Shipped"]
}

test "a signature that was recorded by mistake can be removed" {
  tab = open_tab("/")
  tab.click("Clinic roofing iron")
  tab.click("Remove signature of Head of Division")
  expect next_step(tab) == "It still needs 1 quote, 2 signatures."
}

test "Ctrl+Z takes back an order in the sheet where it was placed" {
  tab = open_tab("/")
  tab.click("Theatre autoclave")
  tab.click("Place the order")
  tab.press("control+z")
  expect tab.texts(css(".stages [aria-current]")) == ["Approved"]
}
