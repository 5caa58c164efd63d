// The steps of the proof that what the requests are charged adds up to a bill.
part of bills

proof fn each_share_is_charged_once(shares: [Share], requests: [Int]) {
  require every share in shares { requests.count(id => id == share.request) == 1 }
  claim requests.sum(id => cents_for(id, shares)) == shares.sum(share => share.amount.units)

  prove every share in shares {
    requests.sum(id => if share.request == id { share.amount.units } else { 0 })
      == share.amount.units
  } by {
    is_charged_per_listing(share, requests)
  }

  sum_by_rows_or_columns(
    requests,
    shares,
    (id, share) => if share.request == id { share.amount.units } else { 0 },
    id => cents_for(id, shares),
    share => share.amount.units,
  )
}

proof fn is_charged_per_listing(share: Share, requests: [Int]) {
  claim requests.sum(id => if share.request == id { share.amount.units } else { 0 })
    == share.amount.units * requests.count(id => id == share.request)

  if requests.size > 0 { is_charged_per_listing(share, requests[..requests.size - 1]) }
}
