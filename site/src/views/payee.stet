// Whom a payment is for, and the change that makes it or takes it back.
import ../rules/board { Change }
import ../rules/invoices { Payment }

pub type Payee = supplier(request: Int) | bill(id: Int)

pub fn Payee.paying(self, payment: Payment) -> Change {
  match self {
    :supplier(id) => :take_step(id, :pay(payment))
    :bill(id) => :pay_bill(id, payment)
  }
}

pub fn Payee.taking_back(self, at: Int) -> Change {
  match self {
    :supplier(id) => :take_step(id, :take_back_payment(at))
    :bill(id) => :take_back_bill_payment(id, at)
  }
}
