// How amounts are written on the page.
import locale
import ../rules/invoices { Payment }
import ../rules/money { Currency, Foreign, Money, Ratio }
import ../rules/policy { Route }
import ../store

table symbol(currency: Str) -> Str? {
  "AUD" => "A$"
  "FJD" => "FJ$"
  "NZD" => "NZ$"
  "PGK" => "K"
  "SBD" => "SI$"
  "TOP" => "T$"
  "USD" => "US$"
  "WST" => "WS$"
  else  => none
}

// Home money has a symbol and foreign money has a code, so the two can be told apart at a glance.
pub fn home(amount: Money) -> Text { in_currency(amount, store.current.rates.home) }

pub fn in_currency(amount: Money, currency: Currency) -> Text {
  sign = if amount < 0 { "−" } else { "" }
  prefix = symbol(currency) else "{currency} "
  "{sign}{prefix}{locale.number(amount.abs(), decimals: 2)}"
}

pub fn foreign(amount: Foreign, currency: Currency) -> Text {
  "{currency} {locale.number(amount, decimals: 2)}"
}

// The part that it settles, its date and any reference.
pub fn payment(paid: Payment, currency: Currency) -> Text {
  part = "{foreign(paid.part, currency)} on {locale.date(paid.day)}"
  if paid.reference.is_blank() { part } else { "{part} ({paid.reference})" }
}

// How much of a bar's length a part takes.
pub fn percent_of(part: Money, whole: Money) -> F64 {
  if whole <= 0 { 0.0 } else { 100.0 * F64(part) / F64(whole) }
}

pub fn rate(ratio: Ratio) -> Text { locale.number(ratio, max_decimals: 6) }

pub fn needs(route: Route) -> Text {
  quotes = route.quotes.with_noun("quote", "quotes")
  if route.signers.is_empty() { quotes } else { "{quotes}, signed by {locale.list(route.signers)}" }
}

pub fn change(amount: Money) -> Text {
  if amount > 0 { "+{home(amount)}" } else { home(amount) }
}
