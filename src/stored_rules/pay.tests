test "only its contractor changes a call's pay, while bidding is open" {
  user = each("acme", "hall", "ann", "rival", "")
  broken = broken_rule(hall_with_open_call(), user, (state, _) => raise_pay(edit state))
  expect if user == "acme" { broken == "" } else { broken.contains("changes a call's pay") }

  var hall = hall_with_open_call()
  stage = each(Stage.closed, Stage.canceled, acme_call().stage)
  _ = hall.calls.update("call", call => { call.stage = stage })
  expect broken_rule(hall, "acme", (state, _) => raise_pay(edit state)).contains("bidding is open")
}

test "a call's pay never falls, whoever changes it" {
  (user, pay) = (each("acme", "hall", ""), each(Pay(39.99), Pay(0.01)))
  broken = broken_rule(hall_with_open_call(), user, (state, _) => {
    _ = state.calls.update("call", call => { call.terms = CallTerms { ..deck_terms, pay } })
  })

  expect broken.contains(if user == "acme" { "never falls" } else { "changes a call's pay" })
}

test "members have half a period of bidding to answer a new pay" {
  var hall = hall_with_open_call()
  left = each(1ms, 30s, 30_499ms, 30_500ms, 61s)
  closes_at = Moment.epoch() + left
  _ = hall.policies.update(1, it => { it.policy.bidding_seconds = 61 })
  _ = hall.calls.update("call", call => {
    call.stage = :open(Bidding { closes_at, wakes_at: closes_at })
  })

  broken = broken_rule(hall, "acme", (state, _) => raise_pay(edit state))
  expect if left >= 30_500ms { broken == "" } else { broken.contains("half a period") }
}

test "a change of pay alters nothing else about a call, and keeps the pay that it has had" {
  slip = each(0..9)
  broken = broken_rule(hall_with_open_call(), "acme", (state, tx) => {
    raise_pay(edit state)
    _ = state.calls.update("call", call => match slip {
      0 => call.terms = CallTerms { ..deck_terms, pay: 45, days: 6 }
      1 => call.terms = CallTerms { ..deck_terms, pay: 45, area: "south" }
      2 => call.posted_at = tx.now + 1ms
      3 => call.stage = :open(Bidding { closes_at: tx.now + 2h, wakes_at: tx.now + 1h })
      4 => call.stage = :closed
      5 => call.past_pay = none
      6 => call.past_pay = PastPay { posted: 45 }
      7 => call.past_pay = PastPay { ..raised_from_40, last_cut: "cut" }
      else => call.terms = deck_terms
    })
  })

  expect broken.contains(match slip {
    0..=2 => "never change"
    3 | 4 => "a call's closing"
    else => "has had is kept"
  })
}

test "a saved cut is never forgotten" {
  expect broken_rule(hall_with_saved_cut(), "acme", (state, _) => state.last_cut = none)
    .contains("has had is kept")
  expect broken_rule(hall_with_saved_cut(), "acme", (state, _) => raise_pay(edit state))
    .contains("has had is kept")
}
