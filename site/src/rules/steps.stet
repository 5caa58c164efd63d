// The steps that the purchaser can take with one request.
import time
import ./approval
import ./invoices { Payment }
import ./money { Money }
import ./names { Reason, is_same_name }
import ./policy { Policy }
import ./refusals { Refusal }
import ./requests { Details, Explanation, Quote, Request, Signature, Stage, Waiver, Withdrawal }

pub type Step =
  | describe(Details)
  | add_quote(Quote)
  | revise_quote(supplier: Text, quote: Quote)
  | remove_quote(supplier: Text)
  | choose_quote(supplier: Text)
  | sign(signer: Text)
  | unsign(signer: Text)
  | move(to: Stage)
  | approve_overrun(reason: Text)
  | pay(Payment)
  | take_back_payment(at: Int)
  | mark_freight(is_invoiced: Bool)
  | expect_freight_bill(Bool)
  | explain_split(Explanation)
  | withdraw(Reason)

// `cost` is the request's delivered cost before the step.
pub data Facts { cost: Money, policy: Policy, today: time.Date } where cost >= 0

pub fn take_step(edit request: Request, step: Step, facts: Facts) {
  spec was = old request
  claim request.id == was.id
  claim request.comparison == was.comparison
    or (request.comparison is none and not request.stage.is_decided())
  claim if succeeds and was.is_sound() { request.is_sound() }

  // Only an approved request becomes an order, and nothing that sets its cost changes on the way.
  claim if request.stage.is_placed and not was.stage.is_placed {
    was.stage == :approved
      and request == Request { ..was, stage: request.stage, history: request.history }
  }

  // The approved cost goes up only when everyone on the route has signed for the new amount.
  claim if request.approved_cost > max(was.approved_cost, 0) {
    approval.has_signatures(request, request.approved_cost, facts.policy)
      and request.signatures == was.signatures
      and facts.policy.is_within_margin(request.approved_cost, facts.cost)
  }

  claim if succeeds and request.approved_cost > max(was.approved_cost, 0) {
    approval.has_quotes_or_waiver(was, request, facts.policy)
  }

  claim if succeeds {
    every signature in request.signatures {
      request.is_same_purchase(was)
        and (was.signatures.has(signature)
          or facts.policy.is_within_margin(signature.up_to, facts.cost))
    }
  }

  claim if was.stage != :quoted {
    request.chosen == was.chosen
      and request.other_quotes == was.other_quotes
      and request.details.title == was.details.title
      and request.details.budget == was.details.budget
  }

  claim if step == :move(:approved) and was.stage == :quoted {
    succeeds
        == (approval.has_quotes(was, facts.cost, facts.policy)
          and approval.has_signatures(was, facts.cost, facts.policy))
      and if succeeds {
        request == Request {
          ..was,
          stage: :approved,
          approved_cost: request.approved_cost,
          history: request.history,
        } and request.approved_cost >= facts.cost
      }
  }

  claim request.history.starts_with(was.history)
  claim if succeeds { request.records_edits_since(was) }
  claim if succeeds { pays_as_told(was, request, step, facts.today) }
  claim if succeeds and was.is_sound() { marks_as_told(was, request, step) }

  claim if was.stage == :withdrawn { fails }
  claim if succeeds and request.stage == :withdrawn {
    step is :withdraw(_) and request.is_withdrawal_of(was, facts.cost)
  }

  claim if step is :withdraw(reason) {
    succeeds == (was.stage is not :received | :withdrawn and was.payments.is_empty())
      and if succeeds {
        request.stage == :withdrawn and request.withdrawal()?.reason == reason
      }
  }

  // An order takes any payment that fits its invoice.
  claim if step is :pay(payment) {
    succeeds == (was.stage.is_placed and was.invoice().takes(payment, facts.today))
  }

  if request.stage == :withdrawn { fail Refusal.withdrawn }
  match step {
    :describe(details) => describe(edit request, details, facts.today)
    :add_quote(quote) => add_quote(edit request, quote)
    :revise_quote(supplier, quote) => revise_quote(edit request, supplier, quote, facts.today)
    :remove_quote(supplier) => _ = take_other_quote(edit request, supplier)
    :choose_quote(supplier) => choose_quote(edit request, supplier, facts.today)
    :sign(signer) => sign(edit request, signer, facts)
    :unsign(signer) => unsign(edit request, signer, facts.today)
    :move(to) => move(edit request, to, facts)
    :approve_overrun(reason) => approve_overrun(edit request, reason, facts)
    :pay(payment) => pay(edit request, payment, facts.today)
    :take_back_payment(at) => take_back_payment(edit request, at, facts.today)
    :mark_freight(is_invoiced) => mark_freight(edit request, is_invoiced, facts.today)
    :expect_freight_bill(is_expected) => expect_freight_bill(edit request, is_expected)
    :explain_split(explanation) => request.note(facts.today, :split_explained(explanation))
    :withdraw(reason) => withdraw(edit request, reason, facts)
  }
}

// Only the steps that say so make a payment or take one back, and they leave the others alone.
pub spec fn pays_as_told(was: Request, now: Request, step: Step, today: time.Date) -> Bool {
  match step {
    :pay(payment) =>
      was.invoice().takes(payment, today) and now.payments == was.payments + [payment]
    :take_back_payment(at) =>
      0 <= at < was.payments.size and now.payments == was.payments.without(at)
    else => now.payments == was.payments
  }
}

// The mark changes by its own step while nothing is paid, and goes once it's no longer an order.
pub spec fn marks_as_told(was: Request, now: Request, step: Step) -> Bool {
  if step is :mark_freight(is_invoiced) {
    was.payments.is_empty() and now.is_freight_invoiced == is_invoiced
  } else {
    now.is_freight_invoiced == (was.is_freight_invoiced and now.stage.is_placed)
  }
}

fn check_is_quoted(request: Request) {
  if request.stage != :quoted { fail Refusal.already_approved }
}

// People sign for one title, supplier and budget, so a change to any needs their signatures again.
fn clear_signatures(edit request: Request, today: time.Date) {
  claim if (old request).is_sound() { request.is_sound() }

  if not request.signatures.is_empty() { request.note(today, :signatures_cleared) }
  request.signatures = []
}

fn describe(edit request: Request, details: Details, today: time.Date) {
  claim if succeeds and (old request).is_sound() { request.is_sound() }
  claim if succeeds { request.records_edits_since(old request) }

  was = copy request.details
  if details.title != was.title or details.budget != was.budget { check_is_quoted(request) }
  if details.budget != was.budget or not is_same_name(details.title, was.title) {
    clear_signatures(edit request, today)
  }

  request.details = details
  if details.title != was.title {
    request.note(today, :title_changed(was.title, details.title))
  }

  if details.category != was.category {
    request.note(today, :category_changed(was.category, details.category))
  }

  if details.raised != was.raised {
    request.note(today, :date_changed(was.raised, details.raised))
  }
}

fn add_quote(edit request: Request, quote: Quote) {
  claim if succeeds and (old request).is_sound() { request.is_sound() }

  check_is_quoted(request)
  if request.has_quote_from(quote.supplier) { fail Refusal.supplier_has_quoted }
  request.other_quotes.push(quote)
}

fn revise_quote(edit request: Request, supplier: Str, quote: Quote, today: time.Date) {
  claim if succeeds and (old request).is_sound() { request.is_sound() }

  check_is_quoted(request)

  // An earlier version may have taken two quotes from one firm, and either can still be corrected.
  is_taken = quote.supplier != supplier
    and request.quotes()
      .any(other => other.supplier != supplier and is_same_name(other.supplier, quote.supplier))
  if is_taken { fail Refusal.supplier_has_quoted }
  if request.chosen.supplier == supplier {
    if not is_same_name(supplier, quote.supplier) { clear_signatures(edit request, today) }
    request.chosen = quote
    prove if (old request).is_sound() { request.invoice().is_sound() }
  } else {
    _ = take_other_quote(edit request, supplier)
    prove if (old request).is_sound() { request.lacks_spelling(quote.supplier) }
    request.other_quotes.push(quote)
  }
}

fn take_other_quote(edit request: Request, supplier: Str) -> Quote {
  claim if succeeds and (old request).is_sound() { request.is_sound() }
  claim if succeeds and (old request).is_sound() { request.lacks_spelling(supplier) }

  check_is_quoted(request)
  position =
    request.other_quotes.find_where(quote => quote.supplier == supplier) else fail Refusal.gone
  request.other_quotes.remove(position)
}

fn choose_quote(edit request: Request, supplier: Str, today: time.Date) {
  claim if succeeds and (old request).is_sound() { request.is_sound() }

  if request.chosen.supplier == supplier { return }
  quote = take_other_quote(edit request, supplier)
  previous = replace(edit request.chosen, quote)
  request.other_quotes.push(previous)
  clear_signatures(edit request, today)
}

fn sign(edit request: Request, signer: Str, facts: Facts) {
  claim if succeeds and (old request).is_sound() { request.is_sound() }

  if not approval.is_overrun(request, facts.cost) { check_is_quoted(request) }
  if not facts.policy.route(facts.cost).signers.has(signer) { fail Refusal.not_a_signer }
  up_to = facts.policy.ceiling(facts.cost)
  request.signatures.retain(signature => signature.signer != signer)
  request.signatures.push(Signature { signer, day: facts.today, up_to })
  request.note(facts.today, :signed(signer, up_to))
}

fn unsign(edit request: Request, signer: Str, today: time.Date) {
  claim if succeeds and (old request).is_sound() { request.is_sound() }

  check_is_quoted(request)
  position =
    request.signatures.find_where(signature => signature.signer == signer) else fail Refusal.gone
  _ = request.signatures.remove(position)
  request.note(today, :unsigned(signer))
}

fn move(edit request: Request, to: Stage, facts: Facts) {
  proved require request.stage != :withdrawn
  claim if succeeds and (old request).is_sound() { request.is_sound() }

  if to == :withdrawn { fail Refusal.not_a_move }
  if to == request.stage { return }
  if request.stage == :quoted {
    if to.is_placed { fail Refusal.not_approved }
    if not approval.has_quotes(request, facts.cost, facts.policy) { fail Refusal.needs_quotes }
    approve(edit request, facts)
  } else if request.stage == :approved and to.is_placed {
    request.note(facts.today, :placed(facts.cost, copy request.approved_cost))
    if to != :ordered { request.note(facts.today, :moved(to)) }
  } else {
    if not to.is_placed {
      // Only an order can have a payment or a mark, and its quotes follow the rates again.
      request.invoice().check_is_unlocked()
      set_mark(edit request, false, facts.today)
      request.comparison = none
    }

    if to == :quoted { request.approved_cost = 0 }
    request.expects_freight_bill = true
    request.note(facts.today, :moved(to))
  }

  prove if (old request).is_sound() { request.is_invoice_on_record() }
  prove if (old request).is_sound() { request.invoice().is_sound() }
  request.stage = to
}

fn approve(edit request: Request, facts: Facts) {
  claim if (old request).is_invoice_on_record() { request.is_invoice_on_record() }

  if not approval.has_signatures(request, facts.cost, facts.policy) {
    fail Refusal.needs_signatures
  }

  approved_cost = approval.cost_to_approve(request, facts.cost, facts.policy)
  request.approved_cost = approved_cost
  request.note(facts.today, :approved(approved_cost))
}

// It's too late to ask for more quotes, so a written reason stands in for any that are missing.
fn approve_overrun(edit request: Request, reason: Str, facts: Facts) {
  claim if succeeds and (old request).is_sound() { request.is_sound() }
  claim if succeeds {
    approval.has_quotes_or_waiver(old request, request, facts.policy)
  }

  if not approval.is_overrun(request, facts.cost) { fail Refusal.already_approved }
  (held, required) = (request.quote_count(), facts.policy.route(facts.cost).quotes)
  if held < required {
    given = Reason.of(reason) else fail Refusal.needs_reason
    request.note(facts.today, :quotes_waived(Waiver { reason: given, held, required }))
  }

  approve(edit request, facts)
}

fn pay(edit request: Request, payment: Payment, today: time.Date) {
  claim if succeeds and (old request).is_sound() { request.is_sound() }

  if not request.stage.is_placed { fail Refusal.not_ordered }
  request.invoice().check_takes(payment, today)
  request.payments.push(payment)
  request.note(today, :part_paid(payment, copy request.chosen.currency))
  proof if (old request).is_sound() { requests.payment_is_recorded(old request, request) }
}

fn take_back_payment(edit request: Request, at: Int, today: time.Date) {
  claim if succeeds and (old request).is_sound() { request.is_sound() }

  if not 0 <= at < request.payments.size { fail Refusal.gone }
  payment = request.payments.remove(at)
  request.note(today, :part_taken_back(payment, copy request.chosen.currency))
  proof if (old request).is_sound() { requests.payment_is_recorded(old request, request) }
}

fn mark_freight(edit request: Request, is_invoiced: Bool, today: time.Date) {
  if not request.may_invoice_freight() { fail Refusal.no_freight_to_mark }
  request.invoice().check_is_unlocked()
  set_mark(edit request, is_invoiced, today)
}

// The mark changes what the invoice asks for, so nothing may have been paid on that.
fn set_mark(edit request: Request, is_invoiced: Bool, today: time.Date) {
  proved require request.payments.is_empty()
  claim if (old request).is_sound() {
    request.is_sound() or (is_invoiced and not request.may_invoice_freight())
  }

  if request.is_freight_invoiced == is_invoiced { return }
  request.is_freight_invoiced = is_invoiced
  request.note(today, :freight_marked(is_invoiced))
  prove if (old request).is_sound() { request.is_invoice_on_record() }
  prove if (old request).is_sound() { request.invoice().is_sound() }
}

// The estimate can be dropped only once the goods are here, or it could hide part of the cost.
fn expect_freight_bill(edit request: Request, is_expected: Bool) {
  if request.stage != :received { fail Refusal.not_received }
  request.expects_freight_bill = is_expected
}

fn withdraw(edit request: Request, reason: Reason, facts: Facts) {
  claim if succeeds and (old request).is_sound() { request.is_sound() }

  if request.stage == :received { fail Refusal.already_received }

  // A cost of 0 would hand the budget back money that has left the bank.
  request.invoice().check_is_unlocked()
  set_mark(edit request, false, facts.today)
  withdrawal = Withdrawal { reason, stage: request.stage, cost: facts.cost }
  request.note(facts.today, :withdrawn(withdrawal))
  (request.stage, request.approved_cost) = (:withdrawn, 0)
}
