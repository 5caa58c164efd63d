// How amounts, and what a request needs, are written on the page.
import locale
import ../rules/cards { Card }
import ../rules/invoices { Invoice, Payment }
import ../rules/money { Currency, Foreign, Money, Ratio }
import ../rules/policy { Route }
import ../store

table symbol(currency: Str) -> Str? {
  "AUD" => "A$"
  "FJD" => "FJ$"
  "NZD" => "NZ$"
  "PGK" => "K"
  "SBD" => "SI$"
  "TOP" => "T$"
  "USD" => "US$"
  "WST" => "WS$"
  else  => none
}

// Home money has a symbol and foreign money has a code, so the two can be told apart at a glance.
pub fn home(amount: Money) -> Text { in_currency(amount, store.current.rates.home) }

pub fn in_currency(amount: Money, currency: Currency) -> Text {
  sign = if amount < 0 { "−" } else { "" }
  prefix = symbol(currency) else "{currency} "
  "{sign}{prefix}{locale.number(amount.abs(), decimals: 2)}"
}

pub fn foreign(amount: Foreign, currency: Currency) -> Text {
  "{currency} {locale.number(amount, decimals: 2)}"
}

// The part that it settles, its date and any reference.
pub fn payment(paid: Payment, currency: Currency) -> Text {
  part = "{foreign(paid.part, currency)} on {locale.date(paid.day)}"
  if paid.reference.is_blank() { part } else { "{part} ({paid.reference})" }
}

// `amount` is the whole invoice, or one item on it.
pub fn terms(amount: Foreign, invoice: Invoice) -> Text {
  last_day =
    invoice.payments.map(paid => paid.day).max() else return at_board_rate(amount, invoice.currency)
  price = foreign(amount, invoice.currency)
  if invoice.is_paid() { "{price}, paid {locale.date(last_day)}" } else { "{price}, partly paid" }
}

pub fn at_board_rate(amount: Foreign, currency: Currency) -> Text {
  price = foreign(amount, currency)
  ratio = store.current.rates.foreign.get(currency) else return price
  "{price} at {rate(ratio)}"
}

// How much of a bar's length a part takes.
pub fn percent_of(part: Money, whole: Money) -> F64 {
  if whole <= 0 { 0.0 } else { 100.0 * F64(part) / F64(whole) }
}

pub fn rate(ratio: Ratio) -> Text { locale.number(ratio, max_decimals: 6) }

pub fn needs(route: Route) -> Text {
  quotes = route.quotes.with_noun("quote", "quotes")
  if route.signers.is_empty() { quotes } else { "{quotes}, signed by {locale.list(route.signers)}" }
}

pub fn still_needed(card: Card) -> Text {
  var missing = List<Text>()
  if card.missing_quotes() > 0 {
    missing.push(card.missing_quotes().with_noun("quote", "quotes"))
  }

  signatures = card.missing_signers().size
  if signatures > 0 {
    missing.push(signatures.with_noun("signature", "signatures"))
  }

  missing.join(", ")
}

pub fn change(amount: Money) -> Text {
  if amount > 0 { "+{home(amount)}" } else { home(amount) }
}
