// When a request has the quotes and signatures that a cost calls for.
import time
import ./money { Money }
import ./policy { Policy }
import ./requests { Request }

pub fn is_signed(request: Request, signer: Str, cost: Money) -> Bool {
  request.signatures.any(signature => signature.signer == signer and signature.up_to >= cost)
}

pub fn has_signatures(request: Request, cost: Money, policy: Policy) -> Bool {
  policy.bands.all(
    band => cost < band.from or band.signers.all(signer => is_signed(request, signer, cost))
  )
}

pub fn has_quotes(request: Request, cost: Money, policy: Policy) -> Bool {
  policy.bands.all(band => cost < band.from or request.quote_count() >= band.quotes)
}

// `now` has the quotes that its approved cost calls for. Or else its history has gained a waiver
// since `was`, with the number of quotes that it has and the most that any band of its route asks.
pub spec fn has_quotes_or_waiver(was: Request, now: Request, policy: Policy) -> Bool {
  has_quotes(now, now.approved_cost, policy) or any at in was.history.size..now.history.size {
    now.history[at].event is :quotes_waived(waiver)
      and not waiver.reason.is_blank()
      and waiver.held == 1 + now.other_quotes.size
      and policy.bands.all(band => now.approved_cost < band.from or band.quotes <= waiver.required)
      and policy.bands.any(
        band => band.from <= now.approved_cost and band.quotes == waiver.required
      )
  }
}

pub fn may_be_ordered(request: Request, cost: Money, policy: Policy) -> Bool {
  cost <= request.approved_cost
    and has_quotes(request, cost, policy)
    and has_signatures(request, cost, policy)
}

// The other claims lean on these checks, so they're tied here to the route that the page shows.
pub proof fn checks_follow_the_route(request: Request, cost: Money, policy: Policy) {
  claim if policy.route(cost) returns route {
    has_quotes(request, cost, policy) == (1 + request.other_quotes.size >= route.quotes)
  }

  claim if policy.route(cost) returns route {
    has_signatures(request, cost, policy) == every signer in route.signers {
      any given in request.signatures { given.signer == signer and cost <= given.up_to }
    }
  }

  claim may_be_ordered(request, cost, policy)
    == (cost <= request.approved_cost
      and has_quotes(request, cost, policy)
      and has_signatures(request, cost, policy))
}

pub proof fn covers_any_lower_cost(was: Request, now: Request, cost: Money, policy: Policy) {
  claim if may_be_ordered(was, cost, policy)
      and now
        == Request { ..was, stage: now.stage, comparison: now.comparison, history: now.history } {
    every lower: Money {
      if lower <= cost {
        has_quotes(now, lower, policy) and has_signatures(now, lower, policy)
      }
    }
  }
}

// An order can't be taken back from a supplier, so one that outgrows its approval stays where it is
// and goes back for signatures.
pub fn is_overrun(request: Request, cost: Money) -> Bool {
  request.stage.is_placed and cost > request.approved_cost
}

// The cost that the signatures approve: the ceiling, unless somebody signed for less.
pub fn cost_to_approve(request: Request, cost: Money, policy: Policy) -> Money {
  require cost >= 0
  claim cost <= result <= policy.ceiling(cost)

  // Nothing is approved for more than its signers put their names to, or more than they may sign.
  claim if has_signatures(request, cost, policy) { has_signatures(request, result, policy) }
  claim if has_quotes(request, cost, policy) { has_quotes(request, result, policy) }

  var limit = policy.ceiling(cost)
  for done, signature in request.signatures {
    invariant every earlier in request.signatures[..done] {
      earlier.up_to < cost or limit <= earlier.up_to
    }

    if cost <= signature.up_to < limit { limit = signature.up_to }
  }

  limit
}

// Returns an approved request to the quoted stage if its approval no longer covers it. It keeps its
// signatures, since any that were given for enough still count.
pub fn review(edit request: Request, cost: Money, policy: Policy, today: time.Date) {
  spec is_returned =
    (old request).stage == :approved and not may_be_ordered(old request, cost, policy)
  claim if is_returned {
    request == Request { ..old request, stage: :quoted, approved_cost: 0, history: request.history }
  } else {
    identical(request, old request)
  }

  claim request.history.starts_with(old request.history)
  claim if (old request).is_sound() { request.is_sound() }

  if request.stage != :approved or may_be_ordered(request, cost, policy) { return }
  approved_cost = copy request.approved_cost
  request.note(
    today,
    if cost > approved_cost { :outgrew(cost, approved_cost) } else { :route_changed },
  )
  (request.stage, request.approved_cost) = (:quoted, 0)
}
