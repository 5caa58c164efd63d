// A request to buy something, with its quotes, its signatures and its history.
part requests_on_record
part requests_upgrade

import json { Json }
import time
import ./invoices { Invoice, Payment, WholePayment }
import ./money { Amount, Currency, ForeignAmount, Money }
import ./names { Name, Reason, is_same_name, is_same_spelling }

pub table Stage | label: Str  | is_placed: Bool {
  quoted        | "Quoted"    | false
  approved      | "Approved"  | false
  ordered       | "Ordered"   | true
  shipped       | "Shipped"   | true
  received      | "Received"  | true
  withdrawn     | "Withdrawn" | false
}

// Whether it's too late to choose among its quotes.
pub fn Stage.is_decided(self) -> Bool { @is_placed or self == :withdrawn }

// The stages that a request can be moved through, each of which has a column.
pub const board_stages: List<Stage> = [:quoted, :approved, :ordered, :shipped, :received]

// `freight` is the supplier's estimate, in the same currency as the price.
pub data Quote is Json {
  supplier: Name,
  currency: Currency,
  price: ForeignAmount,
  freight: ForeignAmount,
}

// People sign for an amount, so a signature lapses while the cost is above it.
pub data Signature is Json { signer: Text, day: time.Date, up_to: Money }

pub data Details is Json { title: Name, category: Name, budget: Int, raised: time.Date }

// Why some requests that together reach a threshold aren't one purchase that was split up.
pub data Explanation is Json { ids: List<Int>, threshold: Money, reason: Name }

// Why a cost was approved with fewer quotes than its route asks for.
pub data Waiver is Json { reason: Name, held: Int, required: Int }

// Why a purchase fell through, with the stage and the delivered cost that its request had.
pub data Withdrawal is Json { reason: Reason, stage: Stage, cost: Money }

// What each of a request's `quotes()` came to in home money, on the day that it was decided.
pub data Comparison is Json { day: time.Date, amounts: List<Money> }

pub type Event =
  | signed(signer: Text, up_to: Money)
  | unsigned(signer: Text)
  | signatures_cleared
  | approved(up_to: Money)
  | outgrew(cost: Money, approved_cost: Money)
  | route_changed
  | placed(cost: Money, approved_cost: Money)
  | moved(to: Stage)
  | part_paid(Payment, Currency)
  | part_taken_back(Payment, Currency)
  | freight_marked(is_invoiced: Bool)
  | paid(amount: Money)  // This and the next are left from when goods were paid whole.
  | payment_taken_back
  | split_explained(Explanation)
  | quotes_waived(Waiver)
  | title_changed(from: Text, to: Text)
  | category_changed(from: Text, to: Text)
  | date_changed(from: time.Date, to: time.Date)
  | withdrawn(Withdrawal)

pub data Entry is Json { day: time.Date, event: Event }

pub data Request {
  id: Int,
  details: Details,
  chosen: Quote,
  other_quotes: List<Quote> = [],
  stage: Stage = :quoted,
  signatures: List<Signature> = [],
  approved_cost: Money = 0,           // This is 0 if the request is quoted or withdrawn.
  payments: List<Payment> = [],       // To the supplier, in the order that they were recorded.
  is_freight_invoiced: Bool = false,  // Whether the supplier's invoice has the quoted freight too.
  expects_freight_bill: Bool = true,
  comparison: Comparison? = none,
  history: List<Entry> = [],
}

pub fn number_for(id: Int) -> Text { "PR-{id.zero_pad(3)}" }

pub fn Request.number(self) -> Text { number_for(@id) }

pub fn Request.label(self) -> Text { "{@number()} {@details.title}" }

pub fn Request.quotes(self) -> List<Quote> { [@chosen] + @other_quotes }

pub fn Request.quote_count(self) -> Int { 1 + @other_quotes.size }

// What the supplier asks for.
pub fn Request.invoice(self) -> Invoice {
  amount = @chosen.price + if @is_freight_invoiced { @chosen.freight } else { 0 }
  Invoice { amount, currency: @chosen.currency, payments: @payments }
}

pub fn Request.may_invoice_freight(self) -> Bool { @stage.is_placed and @chosen.freight > 0 }

pub fn Request.has_quote_from(self, supplier: Str) -> Bool {
  @quotes().any(quote => is_same_name(quote.supplier, supplier))
}

// What's true of any request that the page's steps have made.
pub fn Request.is_sound(self) -> Bool {
  @has_different_suppliers()
    and @has_different_signers()
    and (@payments.is_empty() or @stage.is_placed)
    and @invoice().is_sound()
    and (not @is_freight_invoiced or @may_invoice_freight())
    and (@expects_freight_bill or @stage == :received)
    and @approved_cost >= 0
    and (if @stage is :quoted | :withdrawn {
      @approved_cost == 0
    } else {
      @approval_on_record() == @approved_cost
    })
    and are_on_record(@payments, @is_freight_invoiced, @invoice_events())
    and (@stage == :withdrawn) == (@withdrawal() is not none)
    and @has_sound_comparison()
}

fn Request.has_sound_comparison(self) -> Bool {
  kept = @comparison else return true
  @stage.is_decided() and kept.amounts.size == @quote_count() and kept.amounts.all(it => it >= 0)
}

// Whether an earlier version ordered or withdrew it, and so didn't record how its quotes compared.
pub fn Request.lacks_comparison(self) -> Bool { @stage.is_decided() and @comparison is none }

pub fn Request.withdrawal(self) -> Withdrawal? {
  @history.filter_map(entry => if entry.event is :withdrawn(given) { given } else { none }).last()
}

// This lets more through than `is_same_name` does. Boards that are in use may hold two names that
// only look alike, and they have to stay readable.
fn Request.has_different_suppliers(self) -> Bool {
  every i, quote in @other_quotes {
    not is_same_spelling(quote.supplier, @chosen.supplier) and every j in 0..i {
      not is_same_spelling(quote.supplier, @other_quotes[j].supplier)
    }
  }
}

pub spec fn Request.lacks_spelling(self, supplier: Str) -> Bool {
  not is_same_spelling(supplier, @chosen.supplier)
    and every quote in @other_quotes { not is_same_spelling(supplier, quote.supplier) }
}

fn Request.has_different_signers(self) -> Bool {
  every i in 0..@signatures.size {
    every j in 0..i { @signatures[i].signer != @signatures[j].signer }
  }
}

// The amount of the latest approval in the history.
fn Request.approval_on_record(self) -> Money? {
  @history.filter_map(entry => if entry.event is :approved(up_to) { up_to } else { none }).last()
}

// People sign for one thing, from one supplier and one budget. Retyping a name changes none of
// them.
pub spec fn Request.is_same_purchase(self, other: Request) -> Bool {
  reads_the_same(@details.title, other.details.title)
    and reads_the_same(@chosen.supplier, other.chosen.supplier)
    and @details.budget == other.details.budget
}

spec fn reads_the_same(one: Str, other: Str) -> Bool { one == other or is_same_name(one, other) }

// Any change to the title, the kind of goods or the date raised has gone in the history.
pub spec fn Request.records_edits_since(self, was: Request) -> Bool {
  (before, after) = (was.details, @details)
  (before.title == after.title or @noted_since(was, :title_changed(before.title, after.title)))
    and (before.category == after.category
      or @noted_since(was, :category_changed(before.category, after.category)))
    and (before.raised == after.raised
      or @noted_since(was, :date_changed(before.raised, after.raised)))
}

pub spec fn Request.is_withdrawal_of(self, was: Request, cost: Money) -> Bool {
  was.stage != :received
    and self == Request {
      ..was,
      stage: :withdrawn,
      approved_cost: 0,
      is_freight_invoiced: false,
      comparison: @comparison,
      history: @history,
    }
    and @history.starts_with(was.history)
    and @history.last()?.event is :withdrawn(given)
    and not given.reason.is_blank()
    and given.stage == was.stage
    and given.cost == cost
}

spec fn Request.noted_since(self, was: Request, event: Event) -> Bool {
  any at in was.history.size..@history.size { @history[at].event == event }
}

pub fn Request.note(edit self, day: time.Date, event: Event) {
  spec before = (old self).invoice_events()
  claim @invoice_events() == if event.is_about_invoice() { before + [event] } else { before }
  claim @withdrawal()
    == if event is :withdrawn(given) { some(given) } else { (old self).withdrawal() }

  @history.push(Entry { day, event })
}
