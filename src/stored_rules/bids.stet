// The rules about making a bid by hand and withdrawing it.
part of state

fn guard_own_bids(before: State, after: State, edit tx: Tx) {
  own_bids = after.bids.all_changes(before.bids, ((_, member), _, now) => {
    member == tx.user_id or (now is none and after.members.get(member)?.status is some(:on_job(_)))
  })

  kept = tx.keeps_rule("a member makes and withdraws their own bids, until they're sent", own_bids)
  proved require kept
}

fn guard_withdrawals(before: State, after: State, edit tx: Tx) {
  own_withdrawals = after.withdrawals.all_changes(before.withdrawals, ((_, member), _, now) => {
    member == tx.user_id and now is not none
  })

  kept =
    tx.keeps_rule("only the member withdraws from a call, and that's for good", own_withdrawals)
  proved require kept
}

fn guard_bid_pay(before: State, after: State, edit tx: Tx) {
  bids_note_pay = after.bids.all_changes(before.bids, ((call, _), _, now) => {
    bid = now else return true
    bid.pay == before.calls.get(call)?.terms?.pay
  })

  kept = tx.keeps_rule("a bid notes the pay that it's made at", bids_note_pay)
  proved require kept
}
