// What Undo and Redo say of the change that they've made.
import locale
import widgets/toasts
import ../rules/board { Board }
import ../rules/differences { changed_ids, moved_cards, payments_lost }
import ./show

pub fn announce(verb: Str, was: Board, now: Board, is_replaced: Bool) {
  subject = if is_replaced { "the whole board" } else { short_list(subjects(was, now)) }
  var payments = ""
  if describe_lost(was, now) is some(removed) { payments += " That removed {removed}." }
  if describe_lost(now, was) is some(restored) { payments += " That brought back {restored}." }

  // Later messages don't push a warning out, so quick presses can't hide a payment.
  kind: toasts.Kind = if payments.is_empty() { :info } else { :warning }
  toasts.show("{verb} a change to {subject}.{payments}", kind: kind, duration: 10s)
}

// Requests come after the rates, the table or the bill that may have returned them.
fn subjects(was: Board, now: Board) -> List<Text> {
  var names = List<Text>()
  if was.rates != now.rates { names.push("the exchange rates") }
  if was.policy != now.policy { names.push("the approval table") }
  for id in changed_ids(was.budgets, now.budgets) {
    budget = now.budgets.get(id) else was.budgets[id]
    names.push("the budget “{budget.name}”")
  }

  for id in changed_ids(was.bills, now.bills) {
    bill = now.bills.get(id) else was.bills[id]
    names.push("the bill “{bill.name}”")
  }

  changed = changed_ids(was.requests, now.requests)
  for id in if changed.is_empty() { moved_cards(was, now) } else { changed } {
    request = now.requests.get(id) else was.requests[id]
    names.push(request.label())
  }

  if was.card_order != now.card_order { names.push("the order of the cards") }
  names
}

// They're in the home money of the board that had them, which may not be the one that's showing.
fn describe_lost(was: Board, now: Board) -> Text? {
  lost = payments_lost(was, now)
  if lost.is_empty() { return none }
  total = show.in_currency(lost.sum(payment => payment.amount), was.rates.home)
  if lost.size == 1 { return "a payment of {total}" }
  amounts = lost.map(payment => show.in_currency(payment.amount, was.rates.home))
  "payments of {short_list(amounts)}, or {total} in all"
}

// A rate may have returned hundreds of requests, and the message still has to fit on the screen.
const most_listed = 6

fn short_list(items: [Text]) -> Text {
  if items.size <= most_listed { return locale.list(items) }
  rest: Text = "{locale.number(items.size - most_listed)} more"
  locale.list(items[..most_listed] + [rest])
}
