// Random days of work on a small board, whose cards are checked against sums in whole cents.
import ./bills { Kind, Measure }
import ./fixtures { approve, clinic, details, nzd_bill, nzd_quote, nzd_rate, payment, today }
import ./invoices { Invoice, Payment }
import ./money { Amount, Foreign, ForeignAmount, Rate, Ratio }
import ./refusals { Refusal }
import ./requests { Stage }

type Id = Int where 1 <= it <= 3
type Cents = Int where 0 <= it <= 200_000
type Millionths = Int where 1_500_000 <= it <= 2_500_000

type Action =
  | approve(Id)
  | move(Id, Stage)
  | pay(Id, part: Cents, amount: Cents)
  | enter_bill(Id, Cents, Kind, last_request: Id)
  | pay_bill(Id, part: Cents, amount: Cents)
  | remove_bill(Id)
  | set_rate(Millionths)

const weights: List<(Int, Measure)> = [(1, 7), (2, 11), (3, 0.3)]

// A large part pays it off.
fn toward(invoice: Invoice, part: Cents, amount: Cents) -> Payment {
  payment(min(Foreign.units(part), invoice.owed()), Money.units(amount))
}

fn cents_of(amount: ForeignAmount, payments: [Payment], rate: Int) -> Int {
  owed = amount.units - payments.sum(it => it.part.units)
  payments.sum(it => it.amount.units) + (owed * rate + 500_000) / 1_000_000
}

fn act(edit board: Board, action: Action) {
  match action {
    :approve(id) => approve(edit board, id)
    :move(id, stage) => board.take_step(id, :move(stage), today)
    :pay(id, part, amount) => {
      invoice = board.requests[id].invoice()
      board.take_step(id, :pay(toward(invoice, part, amount)), today)
    }
    :enter_bill(id, cents, kind, last) => {
      bill = nzd_bill(Foreign.units(cents), weights[..last], kind: kind)
      board.save_bill(id, bill, today)
    }
    :pay_bill(id, part, amount) => {
      invoice = board.bills.get(id)?.invoice() else return
      board.pay_bill(id, toward(invoice, part, amount), today)
    }
    :remove_bill(id) => board.remove_bill(id, today)
    :set_rate(millionths) => board.set_rates(nzd_rate(Ratio.units(millionths)), today)
  }
}

// All that the board owes or has paid. It counts each bill whole, so a lost cent would show.
fn cents_in_all(board: Board) -> Int {
  rate = board.rates.foreign["NZD"].units
  var cents = 0
  for _, bill in board.bills { cents += cents_of(bill.amount, bill.payments, rate) }

  for id, request in board.requests {
    cents += cents_of(request.chosen.price, request.payments, rate)
    estimate = (request.chosen.freight.units * rate + 500_000) / 1_000_000
    freight = board.bills.values().filter(bill => bill.kind == :freight and bill.lines.size >= id)
    if request.stage != :received or freight.is_empty() {
      cents += max(estimate - freight.sum(bill => bill.share_of(id, board.rates).units), 0)
    }
  }

  cents
}

fn cents_paid(board: Board) -> Int {
  board.bills.values().sum(bill => bill.payments.sum(it => it.amount.units))
    + board.requests.values().sum(request => request.payments.sum(it => it.amount.units))
}

test "the cards always add up to what's owed and paid" (actions: List<Action>) {
  var board = clinic()
  for title in ["Pump", "Hose", "Tank"] {
    approve(
      edit board,
      board.add_request(details(title), nzd_quote("Kiwi", 1111.11, freight: 333.33)),
    )
  }

  for action in actions {
    before = cards_of(board)
    act(edit board, action) catch Refusal(_) {}
    cards = cards_of(board)
    expect cards.sum(card => card.cost.units) == cents_in_all(board)
    expect cards.sum(card => card.paid.units) == cents_paid(board)
    for i, card in cards {
      if card.request.stage.is_placed and not before[i].request.stage.is_placed {
        expect card.cost <= before[i].request.approved_cost
      }

      if action is :set_rate(_) and before[i].standing == :spent { expect card == before[i] }
    }
  }
}
