// Whatever compares names has to go by how they read, and not by which keys were pressed.
import ./cards { cards_of }
import ./fixtures { clinic, details, nzd_quote, today }
import ./refusals { Refusal }
import ./splits { find_splits }
import ./steps

table Gap  | text: Str {
  one      | " "
  two      | "  "
  tab      | "\t"
  no_break | "\u{a0}"
}

table Unseen  | text: Str {
  nothing     | ""
  zero_width  | "\u{200b}"
  soft_hyphen | "\u{ad}"
  direction   | "\u{200e}"
}

// These are README.md's marks, and a slip or two.
table Apostrophe   | text: Str {
  straight         | "'"
  left_out         | ""
  doubled          | "''"
  opening          | "‘"
  closing          | "’"
  reversed         | "\u{201b}"
  backtick         | "`"
  acute            | "\u{b4}"
  prime            | "\u{2032}"
  reversed_prime   | "\u{2035}"
  modifier_prime   | "\u{2b9}"
  glottal          | "\u{2bb}"
  modifier         | "\u{2bc}"
  reversed_comma   | "\u{2bd}"
  right_half_ring  | "\u{2be}"
  left_half_ring   | "\u{2bf}"
  vertical_line    | "\u{2c8}"
  modifier_acute   | "\u{2ca}"
  modifier_grave   | "\u{2cb}"
  capital_saltillo | "\u{a78b}"
  saltillo         | "\u{a78c}"
  wide             | "\u{ff07}"
  wide_backtick    | "\u{ff40}"
}

table Firm | island: Str | trade: Str {
  trading  | "Vava"      | "Trading"
  timber   | "Vava"      | "Timber"
  rival    | "Niuafo"    | "Trading"
}

data Typing { gap: Gap, unseen: Unseen, apostrophe: Apostrophe, is_shouted: Bool, is_padded: Bool }

fn Typing.name_of(self, firm: Firm) -> Text {
  edge = if @is_padded { @gap.text } else { "" }
  name = "{edge}{firm.island}{@apostrophe.text}u{@unseen.text}{@gap.text}{firm.trade}{edge}"
  if @is_shouted { unicode.upper(name) } else { name }
}

test "a firm gives one quote, however its name is typed" (firms: [Firm; 2], typed: [Typing; 2]) {
  var board = clinic()
  id = board.add_request(details("Pump"), nzd_quote(typed[0].name_of(firms[0]), 10))
  board.take_step(id, :add_quote(nzd_quote("Kiwi", 10)), today)
  second = nzd_quote(typed[1].name_of(firms[1]), 10)
  step = each(steps.Step.add_quote(copy second), :revise_quote("Kiwi", copy second))
  if firms[0] == firms[1] {
    expect board.take_step(id, step, today) fails Refusal.supplier_has_quoted
  } else {
    expect board.take_step(id, step, today) succeeds
  }
}

test "a split order is flagged, however its names are typed" (
  firms: [Firm; 2],
  typed: [Typing; 2],
) {
  var board = clinic()
  is_supplier = each(true, false)
  for i in 0..2 {
    (name, unalike) = (typed[i].name_of(firms[i]), "Other {i}")
    (category, supplier) = if is_supplier { (unalike, name) } else { (name, unalike) }
    _ = board.add_request(details(category), nzd_quote(supplier, 1500))
  }

  expect find_splits(cards_of(board), board.policy).size == if firms[0] == firms[1] { 1 } else { 0 }
}

test "a mark counts for nothing wherever it's typed, and a letter or a digit there does count" {
  (name, mark) = ("Vavau Trading", each(Apostrophe.all).text)
  for at in 0..=name.size {
    expect is_same_name("{name[..at]}{mark}{name[at..]}", name)
    for other in ["a", "ā", "2"] {
      expect not is_same_name("{name[..at]}{mark}{other}{name[at..]}", name)
    }
  }
}

test "retyping a mark in the title or the supplier keeps the signatures" (typed: [Typing; 2]) {
  var board = clinic()
  (first, second) = (typed[0].name_of(:trading), typed[1].name_of(:trading))
  id = board.add_request(details(first), nzd_quote(first, 10))
  board.take_step(id, :sign("Head of Division"), today)
  board.take_step(id, :describe(details(second)), today)
  board.take_step(id, :revise_quote(first, nzd_quote(second, 10)), today)
  expect board.requests[id].signatures.size == 1
}
