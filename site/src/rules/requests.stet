// A request to buy something, with its quotes, its signatures and its history.
import json { Json }
import time
import unicode
import ./invoices { Invoice, Payment, WholePayment }
import ./money { Amount, Currency, ForeignAmount, Money }

pub table Stage | label: Str  | is_placed: Bool {
  quoted        | "Quoted"    | false
  approved      | "Approved"  | false
  ordered       | "Ordered"   | true
  shipped       | "Shipped"   | true
  received      | "Received"  | true
  withdrawn     | "Withdrawn" | false
}

// Whether it's too late to choose among its quotes.
pub fn Stage.is_decided(self) -> Bool { @is_placed or self == :withdrawn }

// The stages that a request can be moved through, each of which has a column.
pub const board_stages: List<Stage> = [:quoted, :approved, :ordered, :shipped, :received]

pub type Name = Text where not it.is_blank(), "This can't be blank."

// A reason that's all invisible characters is as blank as one that's all spaces.
pub type Reason = Text
  where not it.is_blank() and not as_it_reads(it).is_empty(), "This can't be blank."

// `freight` is the supplier's estimate, in the same currency as the price.
pub data Quote is Json {
  supplier: Name,
  currency: Currency,
  price: ForeignAmount,
  freight: ForeignAmount,
}

// People sign for an amount, so a signature lapses while the cost is above it.
pub data Signature is Json { signer: Text, day: time.Date, up_to: Money }

pub data Details is Json { title: Name, category: Name, budget: Int, raised: time.Date }

// Why some requests that together reach a threshold aren't one purchase that was split up.
pub data Explanation is Json { ids: List<Int>, threshold: Money, reason: Name }

// Why a cost was approved with fewer quotes than its route asks for.
pub data Waiver is Json { reason: Name, held: Int, required: Int }

// Why a purchase fell through, with the stage and the delivered cost that its request had.
pub data Withdrawal is Json { reason: Reason, stage: Stage, cost: Money }

// What each of a request's `quotes()` came to in home money, on the day that it was decided.
pub data Comparison is Json { day: time.Date, amounts: List<Money> }

pub type Event =
  | signed(signer: Text, up_to: Money)
  | unsigned(signer: Text)
  | signatures_cleared
  | approved(up_to: Money)
  | outgrew(cost: Money, approved_cost: Money)
  | route_changed
  | placed(cost: Money, approved_cost: Money)
  | moved(to: Stage)
  | part_paid(Payment, Currency)
  | part_taken_back(Payment, Currency)
  | freight_marked(is_invoiced: Bool)
  | paid(amount: Money)  // This and the next are left from when goods were paid whole.
  | payment_taken_back
  | split_explained(Explanation)
  | quotes_waived(Waiver)
  | title_changed(from: Text, to: Text)
  | category_changed(from: Text, to: Text)
  | date_changed(from: time.Date, to: time.Date)
  | withdrawn(Withdrawal)

pub data Entry is Json { day: time.Date, event: Event }

pub data Request {
  id: Int,
  details: Details,
  chosen: Quote,
  other_quotes: List<Quote> = [],
  stage: Stage = :quoted,
  signatures: List<Signature> = [],
  approved_cost: Money = 0,           // This is 0 if the request is quoted or withdrawn.
  payments: List<Payment> = [],       // To the supplier, in the order that they were recorded.
  is_freight_invoiced: Bool = false,  // Whether the supplier's invoice has the quoted freight too.
  expects_freight_bill: Bool = true,
  comparison: Comparison? = none,
  history: List<Entry> = [],
}

pub Request is Json {
  version = 2

  // A payment settled the whole price. The entry that recorded it is converted on its own, so a
  // backup whose payment isn't the one in its history is still refused.
  fn upgrade(take old: RequestV1) -> Request {
    (part, currency) = (old.chosen.price, old.chosen.currency)
    var history = copy old.history
    if history.find_last_where(entry => entry.event is :paid(_) | :payment_taken_back) is some(at)
        and history[at].event is :paid(sum)
        and Amount.of(sum) is some(amount) {
      history[at].event = :part_paid(Payment { day: history[at].day, part, amount }, currency)
    }

    Request {
      id: old.id,
      details: old.details,
      chosen: old.chosen,
      other_quotes: old.other_quotes,
      stage: old.stage,
      signatures: old.signatures,
      approved_cost: old.approved_cost,
      payments: invoices.settling(part, old.payment),
      expects_freight_bill: old.expects_freight_bill,
      history,
    }
  }
}

data RequestV1 {
  id: Int,
  details: Details,
  chosen: Quote,
  other_quotes: List<Quote> = [],
  stage: Stage = :quoted,
  signatures: List<Signature> = [],
  approved_cost: Money = 0,
  payment: WholePayment? = none,
  expects_freight_bill: Bool = true,
  history: List<Entry> = [],
}

pub RequestV1 is Json

pub fn number_for(id: Int) -> Text { "PR-{id.zero_pad(3)}" }

pub fn Request.number(self) -> Text { number_for(@id) }

pub fn Request.label(self) -> Text { "{@number()} {@details.title}" }

pub fn Request.quotes(self) -> List<Quote> { [@chosen] + @other_quotes }

pub fn Request.quote_count(self) -> Int { 1 + @other_quotes.size }

// What the supplier asks for.
pub fn Request.invoice(self) -> Invoice {
  amount = @chosen.price + if @is_freight_invoiced { @chosen.freight } else { 0 }
  Invoice { amount, currency: @chosen.currency, payments: @payments }
}

pub fn Request.may_invoice_freight(self) -> Bool { @stage.is_placed and @chosen.freight > 0 }

pub fn Request.has_quote_from(self, supplier: Str) -> Bool {
  @quotes().any(quote => is_same_name(quote.supplier, supplier))
}

// What's true of any request that the page's steps have made.
pub fn Request.is_sound(self) -> Bool {
  @has_different_suppliers()
    and @has_different_signers()
    and (@payments.is_empty() or @stage.is_placed)
    and @invoice().is_sound()
    and (not @is_freight_invoiced or @may_invoice_freight())
    and (@expects_freight_bill or @stage == :received)
    and @approved_cost >= 0
    and (if @stage is :quoted | :withdrawn {
      @approved_cost == 0
    } else {
      @approval_on_record() == @approved_cost
    })
    and are_on_record(@payments, @is_freight_invoiced, @invoice_events())
    and (@stage == :withdrawn) == (@withdrawal() is not none)
}

pub fn Request.has_sound_comparison(self) -> Bool {
  kept = @comparison else return true
  @stage.is_decided() and kept.amounts.size == @quote_count() and kept.amounts.all(it => it >= 0)
}

// Whether an earlier version ordered or withdrew it, and so didn't record how its quotes compared.
pub fn Request.lacks_comparison(self) -> Bool { @stage.is_decided() and @comparison is none }

pub fn Request.withdrawal(self) -> Withdrawal? {
  @history.filter_map(entry => if entry.event is :withdrawn(given) { given } else { none }).last()
}

// This lets more through than `is_same_name` does. Boards that are in use may hold two names that
// only look alike, and they have to stay readable.
fn Request.has_different_suppliers(self) -> Bool {
  every i, quote in @other_quotes {
    not is_same_spelling(quote.supplier, @chosen.supplier) and every j in 0..i {
      not is_same_spelling(quote.supplier, @other_quotes[j].supplier)
    }
  }
}

pub spec fn Request.lacks_spelling(self, supplier: Str) -> Bool {
  not is_same_spelling(supplier, @chosen.supplier)
    and every quote in @other_quotes { not is_same_spelling(supplier, quote.supplier) }
}

fn is_same_spelling(one: Str, other: Str) -> Bool {
  unicode.name_key(one) == unicode.name_key(other)
}

fn Request.has_different_signers(self) -> Bool {
  every i in 0..@signatures.size {
    every j in 0..i { @signatures[i].signer != @signatures[j].signer }
  }
}

// The amount of the latest approval in the history.
fn Request.approval_on_record(self) -> Money? {
  @history.filter_map(entry => if entry.event is :approved(up_to) { up_to } else { none }).last()
}

pub spec fn Request.is_invoice_on_record(self) -> Bool {
  are_on_record(@payments, @is_freight_invoiced, @invoice_events())
}

fn Request.invoice_events(self) -> List<Event> {
  @history.filter_map(entry => if entry.event.is_about_invoice() { entry.event } else { none })
}

fn Event.is_about_invoice(self) -> Bool {
  self is :part_paid(_, _) | :part_taken_back(_, _) | :freight_marked(_)
}

// The mark is the last one that's recorded. Each payment that was made either stands or was taken
// back, and there are no others.
fn are_on_record(payments: [Payment], is_marked: Bool, events: [Event]) -> Bool {
  marks = events.filter_map(event => if event is :freight_marked(mark) { mark } else { none })
  made = events.filter_map(event => if event is :part_paid(paid, _) { paid } else { none })
  taken_back =
    events.filter_map(event => if event is :part_taken_back(paid, _) { paid } else { none })
  (marks.last() else false) == is_marked and are_accounted_for(payments, made, taken_back)
}

fn are_accounted_for(standing: [Payment], made: [Payment], taken_back: [Payment]) -> Bool {
  claim result == every payment: Payment { is_accounted_for(payment, standing, made, taken_back) }

  standing.all(payment => is_accounted_for(payment, standing, made, taken_back))
    and made.all(payment => is_accounted_for(payment, standing, made, taken_back))
    and taken_back.all(payment => is_accounted_for(payment, standing, made, taken_back))
}

// A payment that's made or taken back stays on record, if the history gets its event.
pub proof fn payment_is_recorded(was: Request, now: Request) {
  spec event = now.history[now.history.size - 1].event

  require now.history.size > 0
  require was.is_invoice_on_record()
  require now.invoice_events() == was.invoice_events() + [event]
  require now.is_freight_invoiced == was.is_freight_invoiced
  require match event {
    :part_paid(payment, _) => now.payments == was.payments + [payment]
    :part_taken_back(payment, _) => any at in 0..was.payments.size {
      was.payments[at] == payment and now.payments == was.payments.without(at)
    }
    else => false
  }

  claim now.is_invoice_on_record()
}

// Two payments may be just alike, so they're counted.
fn is_accounted_for(
  payment: Payment,
  standing: [Payment],
  made: [Payment],
  taken_back: [Payment],
) -> Bool {
  made.count(it => it == payment)
    == standing.count(it => it == payment) + taken_back.count(it => it == payment)
}

// People sign for one thing, from one supplier and one budget. Retyping a name changes none of
// them.
pub spec fn Request.is_same_purchase(self, other: Request) -> Bool {
  reads_the_same(@details.title, other.details.title)
    and reads_the_same(@chosen.supplier, other.chosen.supplier)
    and @details.budget == other.details.budget
}

spec fn reads_the_same(one: Str, other: Str) -> Bool { one == other or is_same_name(one, other) }

// Any change to the title, the kind of goods or the date raised has gone in the history.
pub spec fn Request.records_edits_since(self, was: Request) -> Bool {
  (before, after) = (was.details, @details)
  (before.title == after.title or @noted_since(was, :title_changed(before.title, after.title)))
    and (before.category == after.category
      or @noted_since(was, :category_changed(before.category, after.category)))
    and (before.raised == after.raised
      or @noted_since(was, :date_changed(before.raised, after.raised)))
}

pub spec fn Request.is_withdrawal_of(self, was: Request, cost: Money) -> Bool {
  was.stage != :received
    and self == Request {
      ..was,
      stage: :withdrawn,
      approved_cost: 0,
      is_freight_invoiced: false,
      comparison: @comparison,
      history: @history,
    }
    and @history.starts_with(was.history)
    and @history.last()?.event is :withdrawn(given)
    and not given.reason.is_blank()
    and given.stage == was.stage
    and given.cost == cost
}

spec fn Request.noted_since(self, was: Request, event: Event) -> Bool {
  any at in was.history.size..@history.size { @history[at].event == event }
}

pub fn Request.note(edit self, day: time.Date, event: Event) {
  spec before = (old self).invoice_events()
  claim @invoice_events() == if event.is_about_invoice() { before + [event] } else { before }
  claim @withdrawal()
    == if event is :withdrawn(given) { some(given) } else { (old self).withdrawal() }

  @history.push(Entry { day, event })
}

pub fn is_same_name(one: Str, other: Str) -> Bool { name_key(one) == name_key(other) }

// Case, spaces and invisible characters don't make a second supplier, or a second kind of goods.
// Nor does an apostrophe, as for the glottal stop in Vava'u.
pub fn name_key(name: Str) -> Text { without_apostrophes(as_it_reads(unicode.name_key(name))) }

fn without_apostrophes(name: Str) -> Text {
  var kept = ""
  for letter in name.chars {
    if not is_apostrophe(letter) { kept.push_char(letter) }
  }

  kept
}

// The apostrophe, and the marks that are typed for one. README.md lists them.
fn is_apostrophe(letter: Char) -> Bool {
  match letter {
    '\'' | '‘' | '’' | '\u{201b}' | '\u{ff07}' => true           // Single quotation marks.
    '`' | '\u{b4}' | '\u{2ca}' | '\u{2cb}' | '\u{ff40}' => true  // Accents on their own.
    '\u{2032}' | '\u{2035}' | '\u{2b9}' | '\u{2c8}' => true      // Primes, and the stress mark.
    '\u{2bb}'..='\u{2bf}' | '\u{a78b}' | '\u{a78c}' => true      // Letters such as the ʻokina.
    else => false
  }
}

fn as_it_reads(name: Str) -> Text {
  var kept = ""
  for letter in name.chars {
    if letter.is_space() or unicode.is_default_ignorable(letter) { continue }
    kept.push_char(letter)
  }

  kept
}
