import ./fixtures { details, nzd_quote, today }
import ./policy { starting_policy }
import ./requests { Signature }

const rules = starting_policy()

const pump = Request {
  id: 1,
  details: details("Pump"),
  chosen: nzd_quote("Kiwi", 1000),
  stage: :approved,
  signatures: [Signature { signer: "Head of Division", day: today, up_to: 1050 }],
  approved_cost: 1050,
}

test "an approval holds up to its last cent, and is returned at the next" {
  var request = copy pump
  review(edit request, 1050, rules, today)
  expect request == pump
  review(edit request, 1050.01, rules, today)
  expect request.stage == :quoted
  expect request.history.map(entry => entry.event) == [:outgrew(1050.01, 1050)]
}

test "an order that outgrows its approval stays placed, as an overrun" {
  var request = Request { ..pump, stage: :shipped }
  review(edit request, 2000, rules, today)
  expect request.stage == :shipped
  expect is_overrun(request, 1050.01) and not is_overrun(request, 1050)
}

test "the approved cost is never more than the lowest signature that counts" {
  expect cost_to_approve(pump, 1040, rules) == 1050
  expect cost_to_approve(pump, 500, rules) == 525
}

test "a dearer route needs its own quotes and signatures" {
  expect has_quotes(pump, 4999.99, rules) and not has_quotes(pump, 5000, rules)
  generous = Request { ..pump, signatures: [Signature { ..pump.signatures[0], up_to: 9000 }] }
  expect has_signatures(generous, 4999.99, rules) and not has_signatures(generous, 5000, rules)
}
