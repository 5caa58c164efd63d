import test_tabs { BrowserTab, css, open_tab, wait }
import ./views/helpers { budgets_left, enter_bill, enter_request, next_step, pay, sign }

with test_tabs

test "the sample's cards show their delivered costs, stage by stage" {
  tab = open_tab("/")
  expect tab.texts(css(".stage-quoted .cost"))
    == ["T$50,694.00 reserved", "T$2,688.00 reserved", "T$8,248.50 reserved"]
  expect tab.texts(css(".stage-approved .cost")) == ["T$20,847.50 reserved", "T$2,971.50 reserved"]
  expect tab.texts(css(".stage-ordered .cost")) == ["T$22,041.00 committed"]
  expect tab.texts(css(".stage-shipped .cost"))
    == ["T$21,041.54 committed", "T$13,389.15 committed"]
  expect tab.texts(css(".stage-received .cost")) == ["T$16,316.39 spent", "T$7,545.61 committed"]
  expect tab.texts(css(".stage > header p"))
    == ["T$61,630.50", "T$23,819.00", "T$22,041.00", "T$34,430.69", "T$23,862.00"]
}

test "each card says what it's waiting for" {
  tab = open_tab("/")
  expect tab.texts(css(".progress span:not(.route)")) == [
    "Returned",
    "Needs 3 signatures",
    "Possible split order",
    "Needs 1 signature",
    "Needs 1 quote, 1 signature",
    "Up to T$21,748.65",
    "Possible split order",
    "Up to T$3,120.07",
    "T$22,041.00 to pay",
    "T$5,570.84 over approval",
    "T$987.00 to pay",
    "Paid in full",
    "T$185.00 to pay",
  ]
  expect tab.texts(css(".stage-shipped .freight-note"))
    == ["Freight T$10,607.54 · +102%", "Est. freight T$987.00 · +8%"]
}

test "a card that isn't ordered yet shows the route that its delivered cost takes" {
  expect open_tab("/").texts(css(".route")) == [
    "Major route",
    "Small purchase route",
    "Standard route",
    "Major route",
    "Small purchase route",
  ]
}

test "README.md's purchase goes from quote to spent, with the figures that it gives" {
  set_time_limit(2m)
  tab = open_tab("/")
  expect budgets_left(tab)[3] == "T$17,959.00 left"
  enter_request(
    tab,
    "Water pump",
    price: "2000",
    freight: "500",
    currency: "NZD",
    supplier: "Tasman Pumps",
    kind: "Pumps",
  )
  expect tab.texts(css(".preview")) == [
    "T$3,525.00 delivered. That's the Small purchase route: 1 quote, signed by Head of Division.",
  ]
  tab.click("Add request")
  expect tab.is_visible("Counted as reserved in Boats and vehicles, which has T$14,434.00 left.")
  sign(tab, ["Head of Division"])
  tab.click("Approve")
  expect next_step(tab).starts_with("Approved up to T$3,701.25.")
  tab.click("Place the order")
  expect tab.texts(css(".stage-ordered .cost")).last() == "T$3,525.00 committed"
  pay(tab, "the goods", [("Amount paid, in TOP", "2830")])
  for label in ["Mark as shipped", "Close"] { tab.click(label) }
  expect tab.texts(css(".stage-shipped .cost")).last() == "T$3,535.00 committed"

  enter_bill(tab, "Voyage 45", "600", ["PR-011 Water pump"], currency: "NZD", basis: "Equally")
  expect tab.texts(css(".covered .amount")) == ["T$846.00"]
  expect tab.texts(css(".effects small")) == ["T$3,535.00 → T$3,676.00"]
  tab.click("Save bill")
  pay(tab, "Voyage 45", [])
  for label in ["Board", "Water pump", "Mark as received", "Close"] { tab.click(label) }
  expect tab.texts(css(".stage-received .cost")).last() == "T$3,676.00 spent"
  expect budgets_left(tab)[3] == "T$14,283.00 left"
}

test "every screen fits a phone" {
  tab = open_tab("/")
  tab.resize(390, 800)
  for screen in screens.Screen.all {
    tab.click(screen.label)
    expect not tab.overflows_horizontally(css("html"))
  }
}

test "the budgets show what they have left" {
  tab = open_tab("/")
  expect tab.texts(css(".budget p"))
    == ["T$52,142.11 left", "T$24,775.20 left", "T$12,340.50 left", "T$17,959.00 left"]
}

// Where each part of a bar starts and ends, in hundredths of its length.
fn parts_of(tab: BrowserTab, bar: Str) -> List<(Int, Int)> {
  whole = tab.bounding_box(css(bar))
  tab.bounding_boxes(css("{bar} > span")).map(part => {
    (
      hundredths(part.x - whole.x, whole.width),
      hundredths(part.x + part.width - whole.x, whole.width),
    )
  })
}

fn hundredths(length: F64, whole: F64) -> Int {
  (100.0 * length / whole).round().to_int_clamped(0, 100)
}

test "the bars are drawn to the figures" {
  tab = open_tab("/")
  tab.resize(1440, 900)
  wait(1s)

  // The tanks' goods are 10,434.00 of 21,041.54, and 15,470.70 was approved.
  tab.click("Rainwater tanks, 5,000 L")
  expect parts_of(tab, ".delivered .bar") == [(0, 50), (50, 100), (73, 74)]
  tab.click("Close")

  // Of 75,000.00 for the clinics, 41,976.30 is committed and 8,248.50 is reserved.
  expect parts_of(tab, ".budget:nth-child(2) .bar").filter(part => part.1 > part.0)
    == [(0, 56), (56, 67)]
  expect parts_of(tab, ".budget:nth-child(1) .bar").filter(part => part.1 > part.0)
    == [(0, 12), (12, 63)]
}

test "an overdrawn budget's bar runs past the mark of its allocation" {
  tab = open_tab("/")
  tab.click("Budgets")
  tab.click("Edit Boats and vehicles")
  tab.type("Allocation, in TOP", "11020.50")
  tab.click("Save budget")
  wait(1s)
  expect parts_of(tab, ".overdrawn .bar")[1..] == [(0, 100), (100, 100), (50, 50)]
}

test "N opens an empty form, which takes the largest price there is" {
  tab = open_tab("/")
  tab.press("n")
  expect tab.value("What is being bought") == ""
  for field in ["What is being bought", "Kind of goods", "Supplier"] { tab.type(field, "Ship") }
  for field in ["Price", "Estimated freight"] { tab.type(field, "9999999999") }
  tab.type("Budget", "Boats and vehicles")
  tab.type("Currency", "USD")
  tab.click("Add request")
  tab.click("Close")
  tab.click("Exchange rates")
  tab.type("New rate for USD", "1000")
  tab.click("Save new rates")
  tab.reload()
  expect tab.texts(css(".stage-quoted .cost")).last() == "T$19,999,999,998,000.00 reserved"
}

test "no screen panics under random clicks and typing" {
  set_time_limit(5m)
  tab = open_tab("/")
  tab.click(each(screens.Screen.all).label)
  tab.run_random_steps(60)
}
