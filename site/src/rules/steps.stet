// The steps that the purchaser can take with one request.
import time
import ./approval
import ./money { Amount, Money, Payment }
import ./policy { Policy }
import ./refusals { Refusal }
import ./requests {
  Details, Explanation, Quote, Request, Signature, Stage, Waiver, is_same_name, name_key,
}

pub type Step =
  | describe(Details)
  | add_quote(Quote)
  | revise_quote(supplier: Text, quote: Quote)
  | remove_quote(supplier: Text)
  | choose_quote(supplier: Text)
  | sign(signer: Text)
  | unsign(signer: Text)
  | move(to: Stage)
  | approve_overrun(reason: Text)
  | pay(Amount)
  | take_back_payment
  | expect_freight_bill(Bool)
  | explain_split(Explanation)

// `cost` is the request's delivered cost before the step.
pub data Facts { cost: Money, policy: Policy, today: time.Date } where cost >= 0

pub fn take_step(edit request: Request, step: Step, facts: Facts) {
  spec was = old request
  claim request.id == was.id
  claim if succeeds and was.is_sound() { request.is_sound() }

  // Only an approved request becomes an order, and nothing that sets its cost changes on the way.
  claim if request.stage.is_placed and not was.stage.is_placed {
    was.stage == :approved
      and request == Request { ..was, stage: request.stage, history: request.history }
  }

  // The approved cost goes up only when everyone on the route has signed for the new amount.
  claim if request.approved_cost > max(was.approved_cost, 0) {
    approval.has_signatures(request, request.approved_cost, facts.policy)
      and request.signatures == was.signatures
      and facts.policy.is_within_margin(request.approved_cost, facts.cost)
  }

  claim if succeeds and request.approved_cost > max(was.approved_cost, 0) {
    approval.has_quotes_or_waiver(was, request, facts.policy)
  }

  claim if succeeds {
    every signature in request.signatures {
      request.is_same_purchase(was)
        and (was.signatures.has(signature)
          or facts.policy.is_within_margin(signature.up_to, facts.cost))
    }
  }

  claim if was.stage != :quoted {
    request.chosen == was.chosen
      and request.other_quotes == was.other_quotes
      and request.details.title == was.details.title
      and request.details.budget == was.details.budget
  }

  claim if step == :move(:approved) and was.stage == :quoted {
    succeeds
        == (approval.has_quotes(was, facts.cost, facts.policy)
          and approval.has_signatures(was, facts.cost, facts.policy))
      and if succeeds {
        request == Request {
          ..was,
          stage: :approved,
          approved_cost: request.approved_cost,
          history: request.history,
        } and request.approved_cost >= facts.cost
      }
  }

  claim request.history.starts_with(was.history)
  claim if succeeds { request.records_edits_since(was) }
  claim if succeeds { pays_as_told(was, request, step, facts.today) }

  match step {
    :describe(details) => describe(edit request, details, facts.today)
    :add_quote(quote) => add_quote(edit request, quote)
    :revise_quote(supplier, quote) => revise_quote(edit request, supplier, quote, facts.today)
    :remove_quote(supplier) => _ = take_other_quote(edit request, supplier)
    :choose_quote(supplier) => choose_quote(edit request, supplier, facts.today)
    :sign(signer) => sign(edit request, signer, facts)
    :unsign(signer) => unsign(edit request, signer, facts.today)
    :move(to) => move(edit request, to, facts)
    :approve_overrun(reason) => approve_overrun(edit request, reason, facts)
    :pay(amount) => pay(edit request, amount, facts.today)
    :take_back_payment => take_back_payment(edit request, facts.today)
    :expect_freight_bill(is_expected) => expect_freight_bill(edit request, is_expected)
    :explain_split(explanation) => request.note(facts.today, :split_explained(explanation))
  }
}

// Goods are paid for once, and only the step that says so takes that payment back.
pub spec fn pays_as_told(was: Request, now: Request, step: Step, today: time.Date) -> Bool {
  match step {
    :pay(amount) => was.payment is none and now.payment == Payment { day: today, amount }
    :take_back_payment => now.payment is none
    else => now.payment == was.payment
  }
}

fn check_is_quoted(request: Request) {
  if request.stage != :quoted { fail Refusal.already_approved }
}

// People sign for one title, supplier and budget, so a change to any needs their signatures again.
fn clear_signatures(edit request: Request, today: time.Date) {
  if not request.signatures.is_empty() { request.note(today, :signatures_cleared) }
  request.signatures = []
}

fn describe(edit request: Request, details: Details, today: time.Date) {
  claim if succeeds { request.records_edits_since(old request) }

  was = copy request.details
  if details.title != was.title or details.budget != was.budget { check_is_quoted(request) }
  if details.budget != was.budget or not is_same_name(details.title, was.title) {
    clear_signatures(edit request, today)
  }

  request.details = details
  if details.title != was.title {
    request.note(today, :title_changed(was.title, details.title))
  }

  if details.category != was.category {
    request.note(today, :category_changed(was.category, details.category))
  }

  if details.raised != was.raised {
    request.note(today, :date_changed(was.raised, details.raised))
  }
}

fn add_quote(edit request: Request, quote: Quote) {
  check_is_quoted(request)
  if request.has_quote_from(quote.supplier) { fail Refusal.supplier_has_quoted }
  request.other_quotes.push(quote)
}

fn revise_quote(edit request: Request, supplier: Str, quote: Quote, today: time.Date) {
  claim if succeeds and (old request).is_sound() { request.is_sound() }

  check_is_quoted(request)
  is_taken = request.quotes()
    .any(other => other.supplier != supplier and is_same_name(other.supplier, quote.supplier))
  if is_taken { fail Refusal.supplier_has_quoted }
  if request.chosen.supplier == supplier {
    if not is_same_name(supplier, quote.supplier) { clear_signatures(edit request, today) }
    request.chosen = quote
  } else {
    _ = take_other_quote(edit request, supplier)
    request.other_quotes.push(quote)
  }
}

fn take_other_quote(edit request: Request, supplier: Str) -> Quote {
  check_is_quoted(request)
  position =
    request.other_quotes.find_where(quote => quote.supplier == supplier) else fail Refusal.gone
  request.other_quotes.remove(position)
}

fn choose_quote(edit request: Request, supplier: Str, today: time.Date) {
  claim if succeeds and (old request).is_sound() { request.is_sound() }

  if request.chosen.supplier == supplier { return }
  quote = take_other_quote(edit request, supplier)
  previous = replace(edit request.chosen, quote)
  request.other_quotes.push(previous)
  clear_signatures(edit request, today)
}

fn sign(edit request: Request, signer: Str, facts: Facts) {
  claim if succeeds and (old request).is_sound() { request.is_sound() }

  if not approval.is_overrun(request, facts.cost) { check_is_quoted(request) }
  if not facts.policy.route(facts.cost).signers.has(signer) { fail Refusal.not_a_signer }
  up_to = facts.policy.ceiling(facts.cost)
  request.signatures.retain(signature => signature.signer != signer)
  request.signatures.push(Signature { signer, day: facts.today, up_to })
  request.note(facts.today, :signed(signer, up_to))
}

fn unsign(edit request: Request, signer: Str, today: time.Date) {
  check_is_quoted(request)
  position =
    request.signatures.find_where(signature => signature.signer == signer) else fail Refusal.gone
  _ = request.signatures.remove(position)
  request.note(today, :unsigned(signer))
}

fn move(edit request: Request, to: Stage, facts: Facts) {
  claim if succeeds and (old request).is_sound() { request.is_sound() }

  if to == request.stage { return }
  if request.stage == :quoted {
    if to.is_placed { fail Refusal.not_approved }
    if not approval.has_quotes(request, facts.cost, facts.policy) { fail Refusal.needs_quotes }
    approve(edit request, facts)
  } else if request.stage == :approved and to.is_placed {
    request.note(facts.today, :placed(facts.cost, copy request.approved_cost))
    if to != :ordered { request.note(facts.today, :moved(to)) }
  } else {
    if request.payment is not none and not to.is_placed { fail Refusal.already_paid }
    if to == :quoted { request.approved_cost = 0 }
    request.expects_freight_bill = true
    request.note(facts.today, :moved(to))
  }

  request.stage = to
}

fn approve(edit request: Request, facts: Facts) {
  if not approval.has_signatures(request, facts.cost, facts.policy) {
    fail Refusal.needs_signatures
  }

  approved_cost = approval.cost_to_approve(request, facts.cost, facts.policy)
  request.approved_cost = approved_cost
  request.note(facts.today, :approved(approved_cost))
}

// It's too late to ask for more quotes, so a written reason stands in for any that are missing.
fn approve_overrun(edit request: Request, reason: Str, facts: Facts) {
  claim if succeeds and (old request).is_sound() { request.is_sound() }
  claim if succeeds {
    approval.has_quotes_or_waiver(old request, request, facts.policy)
  }

  if not approval.is_overrun(request, facts.cost) { fail Refusal.already_approved }
  (held, required) = (request.quote_count(), facts.policy.route(facts.cost).quotes)
  if held < required {
    // A reason that's all invisible characters is as blank as one that's all spaces.
    if reason.is_blank() or name_key(reason).is_empty() { fail Refusal.needs_reason }
    request.note(facts.today, :quotes_waived(Waiver { reason, held, required }))
  }

  approve(edit request, facts)
}

fn pay(edit request: Request, amount: Amount, today: time.Date) {
  if not request.stage.is_placed { fail Refusal.not_ordered }
  if request.payment is not none { fail Refusal.already_paid }
  request.payment = Payment { day: today, amount }
  request.note(today, :paid(amount))
}

fn take_back_payment(edit request: Request, today: time.Date) {
  if request.payment is none { return }
  request.payment = none
  request.note(today, :payment_taken_back)
}

// The estimate can be dropped only once the goods are here, or it could hide part of the cost.
fn expect_freight_bill(edit request: Request, is_expected: Bool) {
  if request.stage != :received { fail Refusal.not_received }
  request.expects_freight_bill = is_expected
}
