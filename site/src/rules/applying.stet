// What the page can ask of a board. It names a change and never holds the board that's saved, so it
// can't swap that for another, or pass it to a function that the rules in changes.stet don't cover.
part of board

// An id is none for something new.
pub type Change =
  | add_request(Details, Quote)
  | take_step(id: Int, step: Step)
  | remove_request(id: Int)
  | arrange(ids: List<Int>)
  | save_bill(id: Int?, bill: Bill)
  | revalue_bill(id: Int, bill: Bill)
  | pay_bill(id: Int, payment: Payment)
  | take_back_bill_payment(id: Int, at: Int)
  | remove_bill(id: Int)
  | set_rates(Map<Currency, Rate>)
  | replace_band(removed: Band?, added: Band?)
  | set_allowances(margin: Margin, split_days: Days)
  | save_budget(id: Int?, budget: Budget)
  | remove_budget(id: Int)

pub fn Board.apply(edit self, change: Change, today: time.Date) {
  // Each change is let off just the rules that its own method is.
  claim change is :take_step(_, _) or returns_only_what_outgrew(old self, self)
  claim change is :take_step(_, _) or keeps_payments_for_goods(old self, self)
  claim change is :pay_bill(_, _) | :take_back_bill_payment(_, _)
    or keeps_paid_bills(old self, self)
  claim change is :remove_request(_) or keeps_requests(old self, self)
  claim change is :save_budget(_, _) | :remove_budget(_) or @budgets == old @budgets
  claim change is :set_rates(_) or @rates == old @rates
  claim change is :replace_band(_, _) | :set_allowances(_, _) or @policy == old @policy
  claim change is :revalue_bill(_, _) or keeps_values_on_bills(old self, self)
  claim change is :save_bill(_, _)
      | :revalue_bill(_, _)
      | :pay_bill(_, _)
      | :take_back_bill_payment(_, _)
      | :remove_bill(_)
    or @bills == old @bills

  // And those that are let off a rule in changes.stet touch just the request or the bill they name.
  claim if change is :take_step(id, _) | :remove_request(id) {
    every other: Int {
      other == id or @requests.get(other) == (old @requests).get(other)
    }
  }

  claim if change is :take_step(id, step) and succeeds {
    steps.pays_as_told((old @requests)[id], @requests[id], step, today)
      and steps.marks_as_told((old @requests)[id], @requests[id], step)
  }

  claim if change is :revalue_bill(id, _) {
    every other: Int { other == id or @bills.get(other) == (old @bills).get(other) }
  }

  claim if change is :pay_bill(id, payment) {
    if fails { @bills == old @bills } else { adds_payment(old self, self, id, payment) }
  }

  claim if change is :take_back_bill_payment(id, at) {
    if fails { @bills == old @bills } else { drops_payment(old self, self, id, at) }
  }

  match change {
    :add_request(details, quote) => _ = @add_request(details, quote)
    :take_step(id, step) => @take_step(id, step, today)
    :remove_request(id) => @remove_request(id)
    :arrange(ids) => @arrange(ids)
    :save_bill(id, bill) => @save_bill(id else @unused_bill_id(), bill, today)
    :revalue_bill(id, bill) => @revalue_bill(id, bill, today)
    :pay_bill(id, payment) => @pay_bill(id, payment, today)
    :take_back_bill_payment(id, at) => @take_back_bill_payment(id, at, today)
    :remove_bill(id) => @remove_bill(id, today)
    :set_rates(changed) => @set_rates(changed, today)
    :replace_band(removed, added) => @set_policy(@policy.replacing(removed, added), today)
    :set_allowances(margin, split_days) =>
      @set_policy(Policy { ..@policy, margin, split_days }, today)
    :save_budget(id, budget) => @save_budget(id else @unused_budget_id(), budget)
    :remove_budget(id) => @remove_budget(id)
  }
}
