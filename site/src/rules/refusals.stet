// Why the board turns a change down, in words for the purchaser.
pub table Refusal     | message: Str {
  gone                | "That's no longer on the board."
  already_approved    | "It's already approved. Send it back to Quoted to change that."
  supplier_has_quoted | "That supplier has already quoted for this request."
  not_a_signer        | "This request's route doesn't ask for that signature."
  needs_quotes        | "It needs more quotes before it can be approved."
  needs_signatures    | "It needs more signatures before it can be approved."
  needs_reason        | "It's short of quotes, so write down why the new cost should be approved."
  not_approved        | "It has to be approved before it's ordered."
  not_ordered         | "Nothing can be paid for until it's ordered."
  not_received        | "The freight estimate stays until the goods are received."
  already_paid        | "It's already paid. Take the payment back first."
  partly_paid         | "It's partly paid. Take its payments back first."
  more_than_owed      | "That part is more than is still owed."
  settles_nothing     | "The part that a payment settles has to be above 0."
  paid_after_today    | "A payment can't be dated after today."
  no_freight_to_mark  | "Only an order with quoted freight can have that on its supplier's invoice."
  already_ordered     | "It has been ordered. Cancel the order first."
  already_received    | "It has been received, so it can't be withdrawn."
  withdrawn           | "That request has been withdrawn, so it can't be changed or put on a bill."
  not_a_move          | "Withdrawing a request takes a reason."
  on_a_bill           | "It has a share of a shipping bill. Take it off that bill first."
  unsound_bill        | "A bill needs a name, and one fair share for each request that it covers."
  budget_in_use       | "Requests are charged to this budget, so it has to stay."
  out_of_numbers      | "Request numbers stop at 999,999,999, so this board can't take another."
  no_rate             | "That currency has no exchange rate yet."
  bands_clash         | "One band has to start at 0, and no two can start at the same cost."
  changed_elsewhere   | "The board has changed in another tab, so look again before you save."
  unreadable          | "This is only the sample. Restore a backup or start a new board first."
}
