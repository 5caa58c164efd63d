const some_rates: List<(Currency, Rate)> = [("NZD", 1.4125), ("JPY", 0.0158)]
const rates = Rates { home: "TOP", foreign: Map.of(some_rates, it => it) }

test "a foreign price is converted to the nearest cent" {
  expect rates.convert(1000, "NZD") == 1412.50
  expect rates.convert(12_345, "JPY") == 195.05
  expect at_rate(0.01, 0.5) == 0.01
  expect at_rate(0.01, 0.499999) == 0
}

test "the home currency needs no rate, and an unknown one has none" {
  expect rates.convert(19.99, "TOP") == 19.99
  expect rates.currencies() == ["TOP", "NZD", "JPY"]
  expect not rates.knows("EUR")
}

test "the largest price converts at the largest rate" {
  expect at_rate(9_999_999_999, 1000) == 9_999_999_999_000
}
