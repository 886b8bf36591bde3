test "a member makes and withdraws their own bids" {
  var hall = small_hall()
  hall.bids.put(("call", "ann"), bid_at(none))
  expect broken_rule(hall, "ann", (state, _) => state.bids.remove(("call", "ann"))) == ""
  expect broken_rule(hall, "hall", (state, _) => state.bids.remove(("call", "ann")))
    .contains("own bids")
}

test "only the member withdraws from a call, and that's for good" {
  var hall = small_hall()
  user = each("ann", "hall", "bo", "")
  broken = broken_rule(hall, user, (state, _) => state.withdrawals.put(("call", "ann"), withdrawn))
  expect if user == "ann" { broken == "" } else { broken.contains("for good") }

  hall.withdrawals.put(("call", "ann"), withdrawn)
  expect broken_rule(hall, user, (state, _) => state.withdrawals.remove(("call", "ann")))
    .contains("for good")
}

test "a bid notes the pay that it's made at" {
  pay: Pay? = each(none, some(39.99), some(40))
  broken = broken_rule(
    hall_with_open_call(),
    "ann",
    (state, _) => state.bids.put(("call", "ann"), bid_at(pay)),
  )
  expect if pay == deck_terms.pay { broken == "" } else { broken.contains("a bid notes") }
}
