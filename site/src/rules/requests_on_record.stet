// Checking a request's payments and its mark against its history, which a backup has to pass.
part of requests

pub spec fn Request.is_invoice_on_record(self) -> Bool {
  are_on_record(@payments, @is_freight_invoiced, @invoice_events())
}

fn Request.invoice_events(self) -> List<Event> {
  @history.filter_map(entry => if entry.event.is_about_invoice() { entry.event } else { none })
}

fn Event.is_about_invoice(self) -> Bool {
  self is :part_paid(_, _) | :part_taken_back(_, _) | :freight_marked(_)
}

// The mark is the last one that's recorded. Each payment that was made either stands or was taken
// back, and there are no others.
fn are_on_record(payments: [Payment], is_marked: Bool, events: [Event]) -> Bool {
  marks = events.filter_map(event => if event is :freight_marked(mark) { mark } else { none })
  made = events.filter_map(event => if event is :part_paid(paid, _) { paid } else { none })
  taken_back =
    events.filter_map(event => if event is :part_taken_back(paid, _) { paid } else { none })
  (marks.last() else false) == is_marked and are_accounted_for(payments, made, taken_back)
}

fn are_accounted_for(standing: [Payment], made: [Payment], taken_back: [Payment]) -> Bool {
  claim result == every payment: Payment { is_accounted_for(payment, standing, made, taken_back) }

  standing.all(payment => is_accounted_for(payment, standing, made, taken_back))
    and made.all(payment => is_accounted_for(payment, standing, made, taken_back))
    and taken_back.all(payment => is_accounted_for(payment, standing, made, taken_back))
}

// A payment that's made or taken back stays on record, if the history gets its event.
pub proof fn payment_is_recorded(was: Request, now: Request) {
  spec event = now.history[now.history.size - 1].event

  require now.history.size > 0
  require was.is_invoice_on_record()
  require now.invoice_events() == was.invoice_events() + [event]
  require now.is_freight_invoiced == was.is_freight_invoiced
  require match event {
    :part_paid(payment, _) => now.payments == was.payments + [payment]
    :part_taken_back(payment, _) => any at in 0..was.payments.size {
      was.payments[at] == payment and now.payments == was.payments.without(at)
    }
    else => false
  }

  claim now.is_invoice_on_record()
}

// Two payments may be just alike, so they're counted.
fn is_accounted_for(
  payment: Payment,
  standing: [Payment],
  made: [Payment],
  taken_back: [Payment],
) -> Bool {
  made.count(it => it == payment)
    == standing.count(it => it == payment) + taken_back.count(it => it == payment)
}
