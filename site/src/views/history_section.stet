// What has happened to a request, latest first, for whoever audits it.
import locale
import ../rules/invoices { Payment }
import ../rules/money { Currency }
import ../rules/requests { Event, Request, number_for }
import ./show

pub view HistorySection(request: Request) {
  <section class="history">
    <header><h3>"History"</h3></header>
    <ol>
      for i, entry in request.history.reversed() key i {
        <li><time>{locale.date(entry.day)}</time><span>{describe(entry.event)}</span></li>
      }
      <li><time>{locale.date(request.details.raised)}</time><span>"Raised"</span></li>
    </ol>
  </section>
}

fn describe(event: Event) -> Text {
  match event {
    :signed(signer, up_to) => "{signer} signed for up to {show.home(up_to)}"
    :unsigned(signer) => "Signature of {signer} removed"
    :signatures_cleared => "Signatures cleared, since the title, the supplier or the budget changed"
    :title_changed(from, to) => "Title changed from “{from}” to “{to}”"
    :category_changed(from, to) => "Kind of goods changed from “{from}” to “{to}”"
    :date_changed(from, to) => "Date raised changed from {locale.date(from)} to {locale.date(to)}"
    :approved(up_to) => "Approved up to {show.home(up_to)}"
    :quotes_waived(waiver) =>
      "Quotes waived, with {waiver.held} of {waiver.required} quotes held: {waiver.reason}"
    :outgrew(cost, approved) =>
      "Returned: {show.home(cost)} is over the {show.home(approved)} approved"
    :route_changed => "Returned: its route now asks for more quotes or signatures"
    :placed(cost, approved) =>
      "Ordered at {show.home(cost)}, within the {show.home(approved)} approved"
    :moved(stage) => "Moved to {stage.label}"
    :part_paid(payment, currency) => "Paid {describe_payment(payment, currency)}"
    :part_taken_back(payment, currency) =>
      "Payment taken back: {describe_payment(payment, currency)}"
    :freight_marked(true) => "Marked: the supplier invoices the freight"
    :freight_marked(false) => "Unmarked: the supplier no longer invoices the freight"
    :paid(amount) => "Paid {show.home(amount)} for the goods"
    :payment_taken_back => "Payment taken back"
    :split_explained(given) =>
      "Possible split order of {locale.list(given.ids.map(number_for))} explained: {given.reason}"
    :withdrawn(given) =>
      "Withdrawn from {given.stage.label}, at {show.home(given.cost)}: {given.reason}"
  }
}

fn describe_payment(payment: Payment, currency: Currency) -> Text {
  "{show.home(payment.amount)} for {show.payment(payment, currency)}"
}
