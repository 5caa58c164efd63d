import ./fixtures { nzd_at, payment, today }

const deposit_paid = Invoice { amount: 1000, currency: "NZD", payments: [payment(300, 455)] }

test "an invoice counts at what left the bank, and what's owed at today's rate" {
  expect (deposit_paid.owed(), deposit_paid.paid(), deposit_paid.is_paid()) == (700, 455, false)
  expect [deposit_paid.cost(nzd_at(1.5)), deposit_paid.cost(nzd_at(2))] == [1505, 1855]
}

test "a part is above 0 and no more than is owed, and isn't dated after today" {
  expect deposit_paid.check_takes(payment(each(0.01, 700), 0), today) succeeds
  expect deposit_paid.check_takes(payment(700.01, 1), today) fails Refusal.more_than_owed
  expect deposit_paid.check_takes(payment(0, 1), today) fails Refusal.settles_nothing
  yesterday = today.plus_days(-1) else panic("that's a date")
  expect deposit_paid.check_takes(payment(1, 1), yesterday) fails Refusal.paid_after_today
}

test "an invoice for 0 takes one payment" {
  var donated = Invoice { amount: 0, currency: "NZD", payments: [] }
  expect not donated.is_paid()
  expect donated.check_takes(payment(0.01, 12), today) fails Refusal.more_than_owed
  donated.check_takes(payment(0, 12), today)
  donated.payments.push(payment(0, 12))
  expect donated.is_paid() and donated.is_sound() and donated.cost(nzd_at(2)) == 12
  expect donated.check_takes(payment(0, 12), today) fails Refusal.already_paid
  donated.payments.push(payment(0, 12))
  expect not donated.is_sound()
}

test "a percentage is of the whole invoice, and half a cent rounds up" {
  expect [deposit_paid.part_for(70), deposit_paid.part_for(33.3335)] == [700, 333.34]
  expect deposit_paid.part_for(33.333499) == 333.33
  expect Invoice { ..deposit_paid, amount: 19_999_999_998 }.part_for(100) == 19_999_999_998
}
