// The whole purchasing board. Other files can read it, and can change it only by these methods.
part applying
part changes
part saving

import json { Json }
import time
import ./approval
import ./bills { Bill }
import ./costs { Bills }
import ./invoices { Invoice, Payment }
import ./money { Amount, Currency, Money, Rate, Rates }
import ./names { Name }
import ./offers
import ./policy { Band, Days, Margin, Policy, starting_policy }
import ./refusals { Refusal }
import ./requests { Details, Quote, Request }
import ./steps { Facts, Step }

pub const highest_number = 999_999_999

pub data Budget is Json { name: Name, allocation: Amount }

// How far a ministry's request numbers had got.
pub data Numbering is Json { ministry: Text, last: Int } where last <= highest_number

pub type Board {
  pub readonly ministry: Text,
  pub readonly rates: Rates,
  pub readonly policy: Policy,
  pub readonly budgets: Map<Int, Budget> = Map(),
  pub readonly requests: Map<Int, Request> = Map(),
  pub readonly bills: Bills = Map(),
  pub readonly card_order: List<Int> = [],  // A request that isn't listed comes last.
  last_request: Int = 0,
  orders: Set<Int> = Set(),  // The requests that have been ordered, and not sent back or withdrawn.
}
  // Whatever changes, a request stays approved only while its approval covers its delivered cost.
  claim every _, request in @requests {
    if request.stage == :approved {
      approval.may_be_ordered(request, costs.delivered(request, @bills, @rates), @policy)
    }
  }
  claim is_complete(@requests, @bills, @budgets, @rates)
  claim every _, bill in @bills { not lists_withdrawn(bill, @requests) }
  claim @last_request >= 0
  claim every id, request in @requests { request.id == id and 1 <= id <= @last_request }

  // An order can't be deleted until it's sent back. Unlike the claims on every method, this binds a
  // plain function too.
  claim every id: Int {
    @orders.has(id) == (@requests.get(id) is some(request) and request.stage.is_placed)
  }

  // A board holds nothing that the page would refuse, even if it came from a backup.
  claim every _, request in @requests { request.is_sound() }
  claim every _, bill in @bills { bill.is_sound() }
  claim not @ministry.is_blank() and @policy.has_names() and not @rates.foreign.has(@rates.home)

  claim every method { places_only_approved_orders(old self, self) }
  claim every method { approves_only_signed_costs(old self, self) }
  claim every method { approves_only_quoted_costs(old self, self) }
  claim every method { signs_only_for_what_was_shown(old self, self) }
  claim every method except [apply, take_step] { returns_only_what_outgrew(old self, self) }
  claim every method { keeps_orders(old self, self) }
  claim every method { keeps_records(old self, self) }
  claim every method { withdraws_on_record(old self, self) }
  claim every method { keeps_withdrawn(old self, self) }
  claim every method { keeps_rankings(old self, self) }
  claim every method { @last_request <= max(old @last_request, highest_number) }
  claim every method except [apply, revalue_bill] { keeps_values_on_bills(old self, self) }

  // Payments are in home money. The exceptions claim just what they do to one.
  claim every method { @rates.home == old @rates.home }
  claim every method except [apply, take_step] { keeps_payments_for_goods(old self, self) }
  claim every method except [apply, pay_bill, take_back_bill_payment] {
    keeps_paid_bills(old self, self)
  }

  // Nothing that the purchaser entered goes or changes as a side effect. Each exception claims
  // that it touches just what it was asked to.
  claim every method except [apply, remove_request] { keeps_requests(old self, self) }
  claim every method except [apply, save_budget, remove_budget] { @budgets == old @budgets }
  claim every method except [apply, set_rates] { @rates == old @rates }
  claim every method except [apply, set_policy] { @policy == old @policy }
  claim every method except [
    apply,
    save_bill,
    revalue_bill,
    pay_bill,
    take_back_bill_payment,
    remove_bill,
  ] { @bills == old @bills }

// No money can go missing by way of a budget, a request or a rate that isn't there.
fn is_complete(
  requests: Map<Int, Request>,
  bills: Bills,
  budgets: Map<Int, Budget>,
  rates: Rates,
) -> Bool {
  requests.all((_, request) => fits(request, budgets, rates))
    and bills.all(
      (_, bill) => rates.knows(bill.currency) and bill.lines.all(line => requests.has(line.request))
    )
}

// A withdrawn request costs nothing, so it can't take a share of a bill.
fn lists_withdrawn(bill: Bill, requests: Map<Int, Request>) -> Bool {
  bill.lines.any(line => requests.get(line.request)?.stage == :withdrawn)
}

fn fits(request: Request, budgets: Map<Int, Budget>, rates: Rates) -> Bool {
  budgets.has(request.details.budget)
    and rates.knows(request.chosen.currency)
    and request.other_quotes.all(quote => rates.knows(quote.currency))
}

pub fn Board.new(ministry: Name, home: Currency) -> Board {
  Board { ministry, rates: Rates { home }, policy: starting_policy() }
}

pub fn Board.cost_of(self, request: Request) -> Money { costs.delivered(request, @bills, @rates) }

// Returns the new request's id. An id is never used twice, since it's the number on the paperwork.
pub fn Board.add_request(edit self, details: Details, quote: Quote) -> Int {
  if @last_request >= highest_number { fail Refusal.out_of_numbers }
  request = Request { id: @last_request + 1, details, chosen: quote }
  check_fits(request, @budgets, @rates)
  @last_request = request.id
  @requests[request.id] = request
  @last_request
}

// An earlier version of a ministry's board mustn't give out the numbers that a later one has used.
pub fn Board.number_after(edit self, later: Numbering) {
  claim identical(self, Board { ..old self, last_request: @last_request })
  claim @last_request
    == if later.ministry == @ministry {
      max(old @last_request, later.last)
    } else {
      old @last_request
    }

  if later.ministry == @ministry { @last_request = max(@last_request, later.last) }
}

pub fn Board.numbering(self) -> Numbering {
  Numbering { ministry: @ministry, last: @last_number_used() }
}

// Earlier versions saved such boards, so one still opens. But it isn't restored from a backup.
pub fn Board.is_numbered_too_high(self) -> Bool { @last_request > highest_number }

// A count that's too high came from an edited backup, and would block whatever board it's passed
// to.
fn Board.last_number_used(self) -> Int {
  claim result <= highest_number
  claim if @last_request <= highest_number { result == @last_request }
  claim every id, _ in @requests { id <= result or id > highest_number }

  if not @is_numbered_too_high() { return @last_request }
  @requests.keys().filter(id => id <= highest_number).max() else 0
}

pub fn Board.take_step(edit self, id: Int, step: Step, today: time.Date) {
  claim if fails { identical(self, old self) }
  claim every other: Int {
    other == id or @requests.get(other) == (old @requests).get(other)
  }

  claim if succeeds {
    steps.pays_as_told((old @requests)[id], @requests[id], step, today)
      and steps.marks_as_told((old @requests)[id], @requests[id], step)
  }

  claim if succeeds
      and @requests[id].stage.is_decided()
      and not (old @requests)[id].stage.is_decided() {
    @requests[id].comparison?.day == today
  }

  // An order takes any payment that fits its invoice.
  claim if step is :pay(payment) and (old @requests).get(id) is some(was) {
    succeeds == (was.stage.is_placed and was.invoice().takes(payment, today))
  }

  // Any request that isn't received can be withdrawn, unless a payment or a bill is in the way.
  claim if step is :withdraw(reason) and (old @requests).get(id) is some(was) {
    succeeds
        == (was.stage is not :received | :withdrawn
          and was.payments.is_empty()
          and every _, bill in @bills { not bill.lists(id) })
      and if succeeds { @requests[id].withdrawal()?.reason == reason }
  }

  // The guard on orders doesn't work by refusing them: any approved request can be ordered.
  claim if step == :move(:ordered)
      and (old @requests).get(id) is some(was)
      and was.stage == :approved {
    succeeds and @requests[id].stage == :ordered
  }

  // Nor do the rules on approval: the route's quotes and signatures are all that it takes.
  claim if step == :move(:approved)
      and (old @requests).get(id) is some(was)
      and was.stage == :quoted {
    cost = costs.delivered(was, @bills, @rates)
    succeeds
        == (approval.has_quotes(was, cost, @policy) and approval.has_signatures(was, cost, @policy))
      and if succeeds { @requests[id].stage == :approved }
  }

  var request = copy (@requests.get(id) else fail Refusal.gone)
  steps.take_step(edit request, step, Facts { cost: @cost_of(request), policy: @policy, today })
  if request.stage == :withdrawn { @check_is_on_no_bill(id) }
  check_fits(request, @budgets, @rates)
  approval.review(edit request, @cost_of(request), @policy, today)
  offers.record_comparison(edit request, @requests[id], @rates, today)
  prove request.signatures.is_empty() or request.is_same_purchase(@requests[id])
  prove fits(request, @budgets, @rates) and request.is_sound()
  proof costs.placing_raises_no_cost(@requests[id], request, @bills, @rates)
  proof approval.covers_any_lower_cost(@requests[id], request, @cost_of(@requests[id]), @policy)
  if request.stage.is_placed { _ = @orders.add(id) } else { _ = @orders.swap_remove(id) }
  @requests[id] = request
}

pub fn Board.remove_request(edit self, id: Int) {
  claim every other: Int {
    @requests.get(other) == if other == id and succeeds { none } else { (old @requests).get(other) }
  }

  request = @requests.get(id) else fail Refusal.gone
  if request.stage == :withdrawn { fail Refusal.withdrawn }
  if request.stage.is_placed { fail Refusal.already_ordered }
  @check_is_on_no_bill(id)
  @requests.retain((other, _) => other != id)
}

fn Board.check_is_on_no_bill(self, id: Int) {
  if @bills.any((_, bill) => bill.covers(id)) { fail Refusal.on_a_bill }
}

// Adds the bill if there's none with this id. Its payments come afterward, by `pay_bill`.
pub fn Board.save_bill(edit self, id: Int, bill: Bill, today: time.Date) {
  claim if fails {
    identical(self, old self)
  } else {
    @bills.get(id) is some(now) and is_saved_as(bill, (old @bills).get(id), now)
  }

  claim every other: Int { other == id or @bills.get(other) == (old @bills).get(other) }

  @check_may_save(id, bill)
  @bills[id] = bill.replacing(@bills.get(id))
  review_all(edit @requests, @bills, @rates, @policy, :on(today))
}

// Saves the bill with the values that it's given, in place of those that it had.
pub fn Board.revalue_bill(edit self, id: Int, bill: Bill, today: time.Date) {
  claim if fails { identical(self, old self) } else { @bills.get(id) == bill }
  claim every other: Int { other == id or @bills.get(other) == (old @bills).get(other) }

  @check_may_save(id, bill)
  @bills[id] = bill
  review_all(edit @requests, @bills, @rates, @policy, :on(today))
}

fn Board.check_may_save(self, id: Int, bill: Bill) {
  if @bills.get(id) is some(saved) { saved.invoice().check_is_unlocked() }
  bill.invoice().check_is_unlocked()
  if not bill.is_sound() { fail Refusal.unsound_bill }
  if not @rates.knows(bill.currency) { fail Refusal.no_rate }
  if not bill.lines.all(line => @requests.has(line.request)) { fail Refusal.gone }
  if lists_withdrawn(bill, @requests) { fail Refusal.withdrawn }
}

pub fn Board.pay_bill(edit self, id: Int, payment: Payment, today: time.Date) {
  claim succeeds == ((old @bills).get(id) is some(was) and was.invoice().takes(payment, today))
  claim if fails { identical(self, old self) } else { adds_payment(old self, self, id, payment) }

  edit bill = @bills.get(id) else fail Refusal.gone
  bill.invoice().check_takes(payment, today)
  bill.payments.push(payment)
  review_all(edit @requests, @bills, @rates, @policy, :on(today))
}

pub fn Board.take_back_bill_payment(edit self, id: Int, at: Int, today: time.Date) {
  claim succeeds == ((old @bills).get(id) is some(was) and 0 <= at < was.payments.size)
  claim if fails { identical(self, old self) } else { drops_payment(old self, self, id, at) }

  edit bill = @bills.get(id) else fail Refusal.gone
  if not 0 <= at < bill.payments.size { fail Refusal.gone }
  _ = bill.payments.remove(at)
  review_all(edit @requests, @bills, @rates, @policy, :on(today))
}

// Removing a bill can raise a received order's cost, since its estimate then counts again.
pub fn Board.remove_bill(edit self, id: Int, today: time.Date) {
  claim every other: Int {
    @bills.get(other) == if other == id and succeeds { none } else { (old @bills).get(other) }
  }

  if @bills.get(id) is some(saved) { saved.invoice().check_is_unlocked() }
  @bills.retain((other, _) => other != id)
  review_all(edit @requests, @bills, @rates, @policy, :on(today))
}

// The rates change together, so that a request isn't returned because of only some of them.
pub fn Board.set_rates(edit self, changed: Map<Currency, Rate>, today: time.Date) {
  claim every currency: Currency {
    currency == @rates.home
      or @rates.foreign.get(currency)
        == (changed.get(currency) else (old @rates.foreign).get(currency))
  }

  // The date never makes old rates look fresh: it moves only if one of them is entered again.
  spec is_dated = (old @rates).updated is none
    or any currency, _ in old @rates.foreign { changed.has(currency) }
  claim @rates.updated == if is_dated { today } else { (old @rates).updated }

  // Nothing but the rates and the approvals changes, so every payment stays as it was.
  claim identical(@bills, old @bills)
  claim every id, request in old @requests {
    @requests.get(id) is some(now) and is_reviewed(request, now)
  }

  if @rates.updated is none or changed.any((currency, _) => @rates.foreign.has(currency)) {
    @rates.updated = today
  }

  for currency, rate in changed {
    if currency != @rates.home { @rates.foreign[currency] = rate }
  }

  review_all(edit @requests, @bills, @rates, @policy, :on(today))
}

pub fn Board.set_policy(edit self, policy: Policy, today: time.Date) {
  require policy.has_names()
  claim @policy == policy

  @policy = policy
  review_all(edit @requests, @bills, @rates, @policy, :on(today))
}

// Adds the budget if there's none with this id.
pub fn Board.save_budget(edit self, id: Int, budget: Budget) {
  claim every other: Int {
    @budgets.get(other) == if other == id { some(budget) } else { (old @budgets).get(other) }
  }

  @budgets[id] = budget
}

pub fn Board.remove_budget(edit self, id: Int) {
  claim every other: Int {
    @budgets.get(other) == if other == id and succeeds { none } else { (old @budgets).get(other) }
  }

  if @requests.any((_, request) => request.details.budget == id) { fail Refusal.budget_in_use }
  @budgets.retain((other, _) => other != id)
}

pub fn Board.arrange(edit self, ids: [Int]) { @card_order = ids }

pub fn Board.place_of(self, id: Int) -> Int { @card_order.find(id) else Int.max_value() }

pub fn Board.unused_bill_id(self) -> Int {
  claim not @bills.has(result)

  unused_id(@bills.keys())
}

pub fn Board.unused_budget_id(self) -> Int {
  claim not @budgets.has(result)

  unused_id(@budgets.keys())
}

// It's the one after the highest, unless a backup has brought the highest that there can be.
fn unused_id(ids: [Int]) -> Int {
  claim not ids.has(result)

  var id = (ids.max() else 0).checked_add(1) else 1
  while ids.has(id) { id += 1 }
  id
}

// On any board, an invoice's settled parts and what's owed make it up, and nothing is overpaid.
pub proof fn invoices_add_up(board: Board) {
  claim every _, request in board.requests { adds_up(request.invoice()) }
  claim every _, bill in board.bills { adds_up(bill.invoice()) }
}

// On any board, even a restored one, a request that was ever withdrawn still is, and has a reason.
// No payment or bill is hidden behind its cost of 0.
pub proof fn withdrawals_stand(board: Board) {
  claim every _, request in board.requests {
    if any entry in request.history { entry.event is :withdrawn(_) } { request.stage == :withdrawn }
  }

  claim every id, request in board.requests {
    if request.stage == :withdrawn {
      request.withdrawal() is some(given)
        and not given.reason.is_blank()
        and request.approved_cost == 0
        and request.payments.is_empty()
        and every _, bill in board.bills { not bill.lists(id) }
    }
  }
}

spec fn adds_up(invoice: Invoice) -> Bool {
  settled = invoice.payments.sum(payment => payment.part.units)
  settled <= invoice.amount.units
    and if invoice.owed() returns owed {
      owed >= 0 and settled + owed.units == invoice.amount.units
    }
}

fn check_fits(request: Request, budgets: Map<Int, Budget>, rates: Rates) {
  if not budgets.has(request.details.budget) { fail Refusal.gone }
  if not fits(request, budgets, rates) { fail Refusal.no_rate }
}

// A bill is saved as it's given, but for the values that it already had for just those requests.
spec fn is_saved_as(given: Bill, was: Bill?, now: Bill) -> Bool {
  now == given
    or (was is some(before)
      and now == Bill { ..given, lines: before.lines }
      and given.basis == :value
      and before.basis == :value
      and every id: Int { given.lists(id) == before.lists(id) })
}

// A review leaves a request as it was, or returns an approved one to the quoted stage.
spec fn is_reviewed(was: Request, now: Request) -> Bool {
  now == was
    or (was.stage == :approved
      and now == Request { ..was, stage: :quoted, approved_cost: 0, history: now.history }
      and now.history.starts_with(was.history))
}

// The date that a return is given in the request's history.
type ReturnDate = on(time.Date) | of_last_entry

// Returns just the approved requests that their approval no longer covers.
fn review_all(
  edit requests: Map<Int, Request>,
  bills: Bills,
  rates: Rates,
  policy: Policy,
  dated: ReturnDate,
) {
  claim every id: Int { requests.has(id) == (old requests).has(id) }
  claim every id, request in requests {
    (old requests).get(id) is some(was) and is_reviewed(was, request)
  }

  claim every id, was in old requests {
    if requests[id].stage != was.stage {
      not approval.may_be_ordered(was, costs.delivered(was, bills, rates), policy)
    }
  }

  claim every id, request in requests {
    if (old requests)[id].is_sound() { request.is_sound() }
  }

  claim every _, request in requests {
    if request.stage == :approved {
      approval.may_be_ordered(request, costs.delivered(request, bills, rates), policy)
    }
  }

  for _, edit request in requests {
    if request.stage != :approved { continue }
    day = match dated {
      :on(today) => today
      :of_last_entry => request.history.last()?.day else request.details.raised
    }

    approval.review(edit request, costs.delivered(request, bills, rates), policy, day)
  }
}
