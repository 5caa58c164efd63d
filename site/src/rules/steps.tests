import ./fixtures { details, nzd_quote, payment, today }
import ./policy { starting_policy }

const pump = Request { id: 1, details: details("Pump"), chosen: nzd_quote("Kiwi", 1000) }
const head = Step.sign("Head of Division")
const finance = Step.sign("Finance Officer")

fn after(request: Request, cost: Money, steps: [Step]) -> Request {
  var changed = copy request
  for step in steps {
    take_step(edit changed, step, Facts { cost, policy: starting_policy(), today })
  }

  changed
}

test "approval waits for the quotes and then the signatures that the cost calls for" {
  second = Step.add_quote(nzd_quote("Tasman", 1200))
  expect after(pump, 6000, [head, finance, :move(:approved)]) fails Refusal.needs_quotes
  expect after(pump, 6000, [second, head, :move(:approved)]) fails Refusal.needs_signatures
  expect after(pump, 6000, [second, head, finance, :move(:approved)]).approved_cost == 6300
  expect after(pump, 1000, [finance]) fails Refusal.not_a_signer
  expect after(pump, 1000, [
    head,
    :unsign("Head of Division"),
    :move(:approved),
  ]) fails Refusal.needs_signatures
}

test "a signature lapses when the cost passes it" {
  signed = after(pump, 1000, [head])
  expect after(signed, 1050.01, [:move(:approved)]) fails Refusal.needs_signatures
  expect after(signed, 1050.01, [head, :move(:approved)]).signatures.map(it => it.up_to)
    == [1102.51]
}

test "no stage can be reached by skipping approval" {
  stage = each(Stage.ordered, :shipped, :received)
  expect after(pump, 1000, [head, :move(stage)]) fails Refusal.not_approved
}

test "one supplier can't count as two quotes" {
  expect after(pump, 1000, [:add_quote(nzd_quote(" KIWI ", 5))]) fails Refusal.supplier_has_quoted
  two = after(pump, 1000, [:add_quote(nzd_quote("Tasman", 5))])
  expect after(two, 1000, [
    :revise_quote("Tasman", nzd_quote("kiwi", 5)),
  ]) fails Refusal.supplier_has_quoted
}

test "another supplier or budget needs new signatures, and a corrected price doesn't" {
  signed = after(pump, 1000, [:add_quote(nzd_quote("Tasman", 900)), head])
  expect after(signed, 1000, [:choose_quote("Tasman")]).signatures.is_empty()
  expect after(signed, 1000, [:revise_quote("Kiwi", nzd_quote("Moa", 1000))]).signatures.is_empty()
  expect after(signed, 1000, [:describe(details("Pump", budget: 2))]).signatures.is_empty()
  expect after(signed, 1000, [:revise_quote("Kiwi", nzd_quote("Kiwi", 990))]).signatures.size == 1
}

test "a new title needs new signatures, even after a return, and a retyped one doesn't" {
  steps: List<Step> = each([head], [head, :move(:approved), :move(:quoted)])
  signed = after(pump, 1000, steps)
  expect after(signed, 1000, [:describe(details("Car"))]).signatures.is_empty()
  expect after(signed, 1000, [:describe(details(" PUMP"))]).signatures.size == 1
}

test "the kind and the date change at any stage, and just what changed goes in the history" {
  signed = after(pump, 1000, [head, :move(:approved), :move(each(requests.board_stages))])
  raised = today.plus_days(-9) else panic("that's a date")
  edited = after(signed, 1000, [:describe(Details { ..pump.details, category: "pump", raised })])
  expect (edited.stage, edited.signatures) == (signed.stage, signed.signatures)
  expect edited.history[signed.history.size..].map(entry => entry.event)
    == [:category_changed("Pump", "pump"), :date_changed(today, raised)]
  expect after(edited, 1000, [:describe(edited.details)]) == edited
}

test "an approved request's title, quotes and budget are locked" {
  approved = after(pump, 1000, [:add_quote(nzd_quote("Tasman", 900)), head, :move(:approved)])
  step = each(
    Step.choose_quote("Tasman"),
    :remove_quote("Tasman"),
    :revise_quote("Kiwi", nzd_quote("Kiwi", 2000)),
    :describe(details("Pump", budget: 2)),
    :describe(details("Car")),
    :describe(details("PUMP")),
  )
  expect after(approved, 1000, [step]) fails Refusal.already_approved
}

const ordering: List<Step> = [head, :move(:approved), :move(:ordered)]

fn waivers(request: Request) -> List<Waiver> {
  request.history.filter_map(entry => if entry.event is :quotes_waived(it) { it } else { none })
}

test "an overrun that has its route's quotes is approved again by signatures alone" {
  ordered = after(pump, 1000, [Step.add_quote(nzd_quote("Tasman", 1200))] + ordering)
  approve = Step.approve_overrun(each("", "Nobody asked"))
  expect after(ordered, 6000, [head, approve]) fails Refusal.needs_signatures
  approved = after(ordered, 6000, [head, finance, approve])
  expect approved.approved_cost == 6300 and waivers(approved).is_empty()
}

test "an overrun that's short of quotes needs a reason as well, each time" {
  ordered = after(pump, 1000, ordering)
  (blank, given) = (Step.approve_overrun(each("", " \n", "\u{ad}")), Step.approve_overrun("Urgent"))
  expect after(ordered, 4999.99, [head, blank]).approved_cost == 4999.99
  expect after(ordered, 5000, [head, finance, blank]) fails Refusal.needs_reason
  expect after(ordered, 5000, [head, given]) fails Refusal.needs_signatures
  waived = after(ordered, 5000, [head, finance, given])
  expect waived.approved_cost == 5250
  expect waivers(waived) == [Waiver { reason: "Urgent", held: 1, required: 2 }]
  expect after(waived, 6000, [head, finance, blank]) fails Refusal.needs_reason
}

test "a reason isn't a name, so an apostrophe in it isn't blank" {
  ordered = after(pump, 1000, ordering)
  expect after(ordered, 5000, [head, finance, :approve_overrun("'")]) succeeds
}

test "only an order is paid, only until nothing is owed, and a paid one can't be canceled" {
  expect after(pump, 1000, [:pay(payment(1000, 1000))]) fails Refusal.not_ordered
  paid = after(pump, 1000, [head, :move(:approved), :move(:ordered), :pay(payment(1000, 1000))])
  expect after(paid, 1000, [:pay(payment(1000, 1000))]) fails Refusal.already_paid
  expect after(paid, 1000, [:move(:approved)]) fails Refusal.already_paid
  expect after(paid, 1000, [:take_back_payment(0), :move(:quoted)]).approved_cost == 0
}

test "of two payments that are alike, one can be taken back, and the other still locks the order" {
  (half, undo) = (Step.pay(payment(500, 990)), Step.take_back_payment(0))
  left = after(pump, 1000, [head, :move(:approved), :move(:ordered), half, half, undo])
  expect left.payments == [payment(500, 990)] and left.is_sound()
  expect after(left, 1000, [:move(each(Stage.quoted, :approved))]) fails Refusal.partly_paid
  expect after(left, 1000, [undo, undo]) fails Refusal.gone
}

test "the freight estimate can be dropped only while the goods are received" {
  expect after(pump, 1000, [:expect_freight_bill(false)]) fails Refusal.not_received
  closed =
    after(pump, 1000, [head, :move(:approved), :move(:received), :expect_freight_bill(false)])
  expect not closed.expects_freight_bill
  expect after(closed, 1000, [:move(:approved)]).expects_freight_bill
}
