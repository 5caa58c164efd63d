// A form may stay open for an hour, while the same thing is changed in another tab.
import test_tabs { css, open_tab, wait }

with test_tabs

test "renaming a bill doesn't put back the amount that another tab has corrected" {
  (first, second) = (open_tab("/"), open_tab("/"))
  first.click("Shipping bills")
  first.click("Edit Wharf storage, 9 days")
  first.type("Voyage or invoice", "Wharf storage")
  second.click("Shipping bills")
  second.click("Edit Wharf storage, 9 days")
  second.type("Amount", "900")
  second.click("Save bill")
  wait(1s)
  first.click("Save bill")
  expect first.texts(css(".bill h3"))[1] == "Wharf storage"
  expect first.texts(css(".bill header strong"))[1] == "T$900.00"
}
