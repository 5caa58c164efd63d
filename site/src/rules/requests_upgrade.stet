// How a request is saved, and how one is read from when goods were paid whole.
part of requests

pub Request is Json {
  version = 2

  // A payment settled the whole price. The entry that recorded it is converted on its own, so a
  // backup whose payment isn't the one in its history is still refused.
  fn upgrade(take old: RequestV1) -> Request {
    (part, currency) = (old.chosen.price, old.chosen.currency)
    var history = copy old.history
    if history.find_last_where(entry => entry.event is :paid(_) | :payment_taken_back) is some(at)
        and history[at].event is :paid(sum)
        and Amount.of(sum) is some(amount) {
      history[at].event = :part_paid(Payment { day: history[at].day, part, amount }, currency)
    }

    Request {
      id: old.id,
      details: old.details,
      chosen: old.chosen,
      other_quotes: old.other_quotes,
      stage: old.stage,
      signatures: old.signatures,
      approved_cost: old.approved_cost,
      payments: invoices.settling(part, old.payment),
      expects_freight_bill: old.expects_freight_bill,
      history,
    }
  }
}

data RequestV1 {
  id: Int,
  details: Details,
  chosen: Quote,
  other_quotes: List<Quote> = [],
  stage: Stage = :quoted,
  signatures: List<Signature> = [],
  approved_cost: Money = 0,
  payment: WholePayment? = none,
  expects_freight_bill: Bool = true,
  history: List<Entry> = [],
}

pub RequestV1 is Json
