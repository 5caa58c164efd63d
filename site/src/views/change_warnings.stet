// What the purchaser is warned of once a change has been saved.
import locale
import widgets/toasts
import ../rules/board { Board }
import ../rules/effects { effects_of, requoted }
import ../rules/requests { number_for }

pub fn announce(was: Board, now: Board) {
  warn_of_approvals(was, now)
  for id in requoted(was, now) { warn_of_old_values(id, now) }
}

fn warn_of_approvals(was: Board, now: Board) {
  effects = effects_of(was, now)
  returned = effects.filter(it => it.outcome == :returned).map(it => it.card.request.number())
  overran = effects.filter(it => it.outcome == :overran).map(it => it.card.request.number())
  if not returned.is_empty() {
    warn("Returned for a new approval: {locale.list(returned)}.")
  }

  if not overran.is_empty() {
    warn("Already ordered, and now over approval: {locale.list(overran)}.")
  }
}

fn warn_of_old_values(id: Int, board: Board) {
  for _, bill in board.bills {
    if bill.basis != :value or not bill.covers(id) { continue }
    advice = if bill.payments.is_empty() {
      "Edit the bill to use today's values."
    } else {
      "The bill has a payment, so it can't be edited."
    }

    warn(
      "The price of {number_for(id)} has changed, but not its value on the bill “{bill.name}”. {advice}"
    )
  }
}

fn warn(message: Str) { toasts.show(message, kind: :warning, duration: 10s) }
