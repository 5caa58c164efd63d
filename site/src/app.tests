import test_tabs { css, open_tab }

with test_tabs

test "the sample's cards show their delivered costs, stage by stage" {
  tab = open_tab("/")
  expect tab.texts(css(".stage-quoted .cost"))
    == ["T$50,694.00 reserved", "T$2,688.00 reserved", "T$8,248.50 reserved"]
  expect tab.texts(css(".stage-approved .cost")) == ["T$20,847.50 reserved", "T$2,971.50 reserved"]
  expect tab.texts(css(".stage-ordered .cost")) == ["T$22,041.00 committed"]
  expect tab.texts(css(".stage-shipped .cost"))
    == ["T$21,041.54 committed", "T$13,286.11 committed"]
  expect tab.texts(css(".stage-received .cost")) == ["T$16,316.39 spent", "T$7,545.61 committed"]
  expect tab.texts(css(".stage > header p"))
    == ["T$61,630.50", "T$23,819.00", "T$22,041.00", "T$34,327.65", "T$23,862.00"]
}

test "each card says what it's waiting for" {
  tab = open_tab("/")
  expect tab.texts(css(".progress span:not(.route)")) == [
    "Returned",
    "Needs 3 signatures",
    "Possible split order",
    "Needs 1 signature",
    "Needs 1 quote, 1 signature",
    "Up to T$21,748.65",
    "Possible split order",
    "Up to T$3,120.07",
    "T$22,041.00 to pay",
    "T$5,570.84 over approval",
    "T$883.96 to pay",
    "Paid in full",
    "T$185.00 to pay",
  ]
  expect tab.texts(css(".stage-shipped .freight-note"))
    == ["Freight T$10,607.54 · +102%", "Freight T$883.96 · +7%"]
}

test "a card that isn't ordered yet shows the route that its delivered cost takes" {
  expect open_tab("/").texts(css(".route")) == [
    "Major route",
    "Small purchase route",
    "Standard route",
    "Major route",
    "Small purchase route",
  ]
}

test "every screen fits a phone" {
  tab = open_tab("/")
  tab.resize(390, 800)
  for screen in screens.Screen.all {
    tab.click(screen.label)
    expect not tab.overflows_horizontally(css("html"))
  }
}

test "the budgets show what they have left" {
  tab = open_tab("/")
  expect tab.texts(css(".budget p"))
    == ["T$52,142.11 left", "T$24,878.24 left", "T$12,340.50 left", "T$17,959.00 left"]
}
