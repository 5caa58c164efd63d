// Whatever compares names has to go by how they read, and not by which keys were pressed.
import ./cards { cards_of }
import ./fixtures { clinic, details, nzd_quote, today }
import ./refusals { Refusal }
import ./splits { find_splits }
import ./steps

table Gap  | text: Str {
  one      | " "
  two      | "  "
  tab      | "\t"
  no_break | "\u{a0}"
}

table Unseen  | text: Str {
  nothing     | ""
  zero_width  | "\u{200b}"
  soft_hyphen | "\u{ad}"
  direction   | "\u{200e}"
}

table Apostrophe | text: Str {
  straight       | "'"
  opening        | "‘"
  closing        | "’"
  glottal        | "\u{2bb}"
  modifier       | "\u{2bc}"
}

table Firm | island: Str | trade: Str {
  trading  | "Vava"      | "Trading"
  timber   | "Vava"      | "Timber"
  rival    | "Niuafo"    | "Trading"
}

data Typing { gap: Gap, unseen: Unseen, apostrophe: Apostrophe, is_shouted: Bool, is_padded: Bool }

fn Typing.name_of(self, firm: Firm) -> Text {
  edge = if @is_padded { @gap.text } else { "" }
  name = "{edge}{firm.island}{@apostrophe.text}u{@unseen.text}{@gap.text}{firm.trade}{edge}"
  if @is_shouted { unicode.upper(name) } else { name }
}

test "a firm gives one quote, however its name is typed" (firms: [Firm; 2], typed: [Typing; 2]) {
  var board = clinic()
  id = board.add_request(details("Pump"), nzd_quote(typed[0].name_of(firms[0]), 10))
  board.take_step(id, :add_quote(nzd_quote("Kiwi", 10)), today)
  second = nzd_quote(typed[1].name_of(firms[1]), 10)
  step = each(steps.Step.add_quote(copy second), :revise_quote("Kiwi", copy second))
  if firms[0] == firms[1] {
    expect board.take_step(id, step, today) fails Refusal.supplier_has_quoted
  } else {
    expect board.take_step(id, step, today) succeeds
  }
}

test "a split order is flagged, however its names are typed" (
  firms: [Firm; 2],
  typed: [Typing; 2],
) {
  var board = clinic()
  is_supplier = each(true, false)
  for i in 0..2 {
    (name, unalike) = (typed[i].name_of(firms[i]), "Other {i}")
    (category, supplier) = if is_supplier { (unalike, name) } else { (name, unalike) }
    _ = board.add_request(details(category), nzd_quote(supplier, 1500))
  }

  expect find_splits(cards_of(board), board.policy).size == if firms[0] == firms[1] { 1 } else { 0 }
}
