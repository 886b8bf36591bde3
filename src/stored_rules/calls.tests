test "a contractor posts their own calls, whose terms never change" {
  (hall, call) = (small_hall(), acme_call())
  expect broken_rule(hall, "acme", (state, _) => state.calls.put("new", call)) == ""
  expect broken_rule(hall, "ann", (state, _) => state.calls.put("new", call)).contains("own calls")
  larger = Call { ..call, headcount: 2 }
  expect broken_rule(hall, "acme", (state, _) => state.calls.put("call", larger))
    .contains("never change")
}

test "a new call is in one of the hall's areas, if it has any" {
  var hall = small_hall()
  has_areas = each(false, true)
  if has_areas {
    _ = hall.policies.update(1, it => { it.policy.areas = ["north"] })
  }

  terms: CallTerms? = each(none, some(deck_terms), some(CallTerms { ..deck_terms, area: "east" }))
  call = Call { ..acme_call(), terms }
  broken = broken_rule(hall, "acme", (state, _) => state.calls.put("new", call))
  is_allowed = if has_areas { terms == deck_terms } else { terms is none }
  expect if is_allowed { broken == "" } else { broken.contains("hall's areas") }
}

test "only its contractor or a dispatcher cancels a call" {
  user = each("acme", "hall", "ann", "bo", "rival", "")
  canceled = Call { ..acme_call(), stage: :canceled }
  broken =
    broken_rule(hall_with_bids(["ann"]), user, (state, _) => state.calls.put("call", canceled))
  expect if user == "acme" or user == "hall" { broken == "" } else { broken.contains("cancels") }
}

test "the dispatch job may cancel a disabled contractor's call, but a member may not" {
  (user, is_disabled) = (each("", "ann"), each(false, true))
  var before = small_hall()
  var tx = post_by_account(edit before, user, is_disabled), after = copy before
  _ = after.calls.update("call", call => { call.stage = :canceled })
  broken = first_broken(before, after, edit tx)
  expect if is_disabled and user == "" { broken == "" } else { broken.contains("cancels") }
}

test "a call is dated now, and is within its contractor's daily limit" {
  var hall = small_hall()
  (earlier, age, owner) = (each(498, 499), each(24h - 1ms, 24h), each("acme", "ace", "acme 2"))
  for n in 0..earlier {
    hall.calls.put("call {n}", Call {
      ..acme_call(),
      contractor: owner,
      posted_at: Moment.epoch() - age,
      stage: if n % 2 == 0 { :canceled } else { :closed },
    })
  }

  // Acme has already posted one today.
  is_over = earlier == 499 and age < 24h and owner == "acme"
  broken = broken_rule(hall, "acme", (state, _) => state.calls.put("new", acme_call()))
  expect if is_over { broken.contains("daily limit") } else { broken == "" }

  backdated = Call { ..acme_call(), posted_at: Moment.epoch() - 24h }
  expect broken_rule(hall, "acme", (state, _) => state.calls.put("new", backdated))
    .contains("dated now")
}
