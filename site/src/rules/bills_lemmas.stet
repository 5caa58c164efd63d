// The steps of the proofs that each request is charged its own share, and that those add up.
part of bills

proof fn shares_add_up(bill: Bill, total: Money, requests: [Int]) {
  require total >= 0
  require every line in bill.lines { requests.count(id => id == line.request) == 1 }
  require every id in requests {
    if bill.lists(id) { bill.share_in(total, id) returns _ }
  }

  claim requests.sum(id => bill.cents_in(total, id)) == total.units

  if total > 0 {
    shares = share_out(total, bill.lines)
    each_share_is_charged_once(shares, requests)
  }
}

proof fn each_share_is_charged_once(shares: [Share], requests: [Int]) {
  require every share in shares { requests.count(id => id == share.request) == 1 }
  claim requests.sum(id => cents_for(id, shares)) == shares.sum(share => share.amount.units)

  // Adding the charges up request by request comes to the same as adding them share by share.
  sum_by_rows_or_columns(
    requests,
    shares,
    (id, share) => if share.request == id { share.amount.units } else { 0 },
    id => cents_for(id, shares),
    share => share.amount.units,
  )
}

proof fn each_request_has_one_share(shares: [Share]) {
  claim if shares.all_distinct(share => share.request) {
    every share in shares { cents_for(share.request, shares) == share.amount.units }
  }
}
