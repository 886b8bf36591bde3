test "a reason is never rewritten" {
  var hall = small_hall()
  hall.passes.put(("ann", "run"), Pass { position: 1, reason: :no_bid })
  expect broken_rule(hall, "hall", (state, _) => state.passes.remove(("ann", "run")))
    .contains("never rewritten")
}

test "a member is only sent to an opening that they can fill and bid on" {
  var hall = hall_with_bids(["ann", "bo"])
  expect broken_rule(hall, "", (state, tx) => send(edit state, edit tx, "ann")) == ""
  expect broken_rule(
    hall,
    "",
    (state, tx) => for id in ["ann", "bo"] { send(edit state, edit tx, id) },
  ).contains("only sent")
  expect broken_rule(hall, "", (state, tx) => send(edit state, edit tx, "ann", :by_name))
    .contains("only sent")

  match each(0..5) {
    0 => hall.bids.remove(("call", "ann"))
    1 => hall.members.put("ann", Member { ..hall.member("ann"), standing: :excused })
    2 => hall.calls.put("call", Call { ..acme_call(), skills: ["welding"] })
    3 => hall.bars.put(("acme", "ann"), "No harness")
    else => hall.calls.put("call", Call { ..acme_call(), stage: :canceled })
  }

  expect broken_rule(hall, "", (state, tx) => send(edit state, edit tx, "ann"))
    .contains("only sent")
}

test "a card only sends its member to work that it covers, and that they haven't turned down" {
  card = Card { ..north, min_pay: 40, min_days: 5 }
  var hall = hall_with_card(card)
  expect broken_rule(hall, "", (state, tx) => send(edit state, edit tx, "ann")) == ""

  match each(0..7) {
    0 => hall.cards.put("ann", Card { ..card, areas: ["south"] })
    1 => hall.cards.put("ann", Card { ..card, min_pay: 40.01 })
    2 => hall.cards.put("ann", Card { ..card, min_days: 6 })
    3 => hall.cards.remove("ann")
    4 => hall.calls.put("call", acme_call())
    5 => hall.withdrawals.put(("call", "ann"), withdrawn)
    else => {
      earlier = busy_hall().jobs.get("ann") else panic("she has a job")
      hall.jobs.put("earlier", Job { ..earlier, dispatch: "earlier", stage: :refused })
    }
  }

  expect broken_rule(hall, "", (state, tx) => send(edit state, edit tx, "ann"))
    .contains("only sent")
}

test "after a saved cut, a bid by hand doesn't send its member for less than it was made at" {
  var hall = hall_with_saved_cut()
  pay: Pay? = each(none, some(40.01), some(40))
  hall.bids.put(("call", "ann"), bid_at(pay))
  broken = broken_rule(hall, "", (state, tx) => send(edit state, edit tx, "ann"))
  expect if pay == deck_terms.pay { broken == "" } else { broken.contains("only sent") }
}

test "a dispatch cites the rules that are in force" {
  expect broken_rule(hall_with_bids(["ann"]), "", (state, tx) => {
    send(edit state, edit tx, "ann")
    _ = state.dispatches.update("run", dispatch => { dispatch.rules_version = 0 })
  }).contains("cites")
}

test "no call is filled for a disabled contractor" {
  is_disabled = each(false, true)
  var before = small_hall()
  var tx = post_by_account(edit before, "", is_disabled), after = copy before
  after.dispatches.put("run", Dispatch { call: "call", at: tx.now, openings: 1, rules_version: 1 })
  broken = first_broken(before, after, edit tx)
  expect if is_disabled { broken.contains("disabled contractor") } else { broken == "" }
}

test "nobody is passed over without a true reason" {
  hall = hall_with_bids(["bo"])
  expect broken_rule(hall, "", (state, tx) => send(edit state, edit tx, "bo"))
    .contains("true reason")

  reason = each(Reason.all)
  ann_has_bid = each(false, true)
  broken = broken_rule(
    if ann_has_bid { hall_with_bids(["ann", "bo"]) } else { hall },
    "",
    (state, tx) => {
      send(edit state, edit tx, "bo")
      is_missed = reason is :no_bid
      pass_over_ann(edit state, edit tx, reason, is_refusal: is_missed, is_moved: is_missed)
    },
  )

  expect if reason is :no_bid and not ann_has_bid {
    broken == ""
  } else {
    broken.contains("true reason")
  }
}

test "nobody is said to have had no bid when their card bid for them" {
  expect broken_rule(hall_with_card(north), "", (state, tx) => {
    send(edit state, edit tx, "bo")
    pass_over_ann(edit state, edit tx, :no_bid, is_refusal: true, is_moved: true)
  }).contains("true reason")
}

test "a pass is outside_card just when the card fails the call, and lists the terms that it fails" {
  hall = hall_with_card(Card { ..north, min_pay: 41, min_days: 6 })
  reason = each(Reason.outside_card, Reason.no_bid)
  lists: List<List<Term>?> = [some([:pay, :days]), none, some([:pay]), some([:days, :pay])]
  choice = each(0..lists.size)
  broken = broken_rule(hall, "", (state, tx) => {
    send(edit state, edit tx, "bo")
    pass_over_ann(edit state, edit tx, reason, is_refusal: true, is_moved: true)
    _ = state.passes.update(("ann", "run"), pass => { pass.unmet = lists[choice] })
  })

  expect if reason is :outside_card and choice == 0 {
    broken == ""
  } else {
    broken.contains("true reason")
  }
}

test "a pass is only for someone who was passed over, and says where they stood" {
  hall = hall_with_bids(["ann"])
  expect broken_rule(hall, "", (state, tx) => {
    send(edit state, edit tx, "ann")
    state.passes.put(("bo", each("run", "no run")), Pass { position: 2, reason: :no_bid })
  }).contains("true reason")

  expect broken_rule(hall_with_bids(["bo"]), "", (state, tx) => {
    send(edit state, edit tx, "bo")
    pass_over_ann(edit state, edit tx, :no_bid, is_refusal: true, is_moved: true)
    _ = state.passes.update(("ann", "run"), pass => { pass.position = 2 })
  }).contains("true reason")
}

test "a missed bid that would have won is marked on its pass, and charged" {
  (is_refusal, is_moved) = (each(false, true), each(false, true))
  broken = broken_rule(hall_with_bids(["bo"]), "", (state, tx) => {
    send(edit state, edit tx, "bo")
    pass_over_ann(edit state, edit tx, :no_bid, is_refusal, is_moved)
  })

  expect match (is_refusal, is_moved) {
    (true, true) => broken == ""
    (false, true) => broken.contains("only moves")
    (_, false) => broken.contains("a missed bid")
  }
}

type Excuse = rule_is_off | excused | barred | lacks_skill | changed_since | went_by_name

test "a missed bid isn't charged to someone who has an excuse, whatever its pass says" {
  var hall = hall_with_bids(["bo"])
  (excuse, ann) = (each(Excuse.all), hall.member("ann"))
  match excuse {
    :rule_is_off => {
      _ = hall.policies.update(1, it => { it.policy.missed_bid_is_refusal = false })
    }
    :excused => hall.members.put("ann", Member { ..ann, standing: :excused })
    :barred => hall.bars.put(("acme", "ann"), "No harness")
    :lacks_skill => {
      hall.members.put("bo", Member { ..hall.member("bo"), skills: ["welding"] })
      hall.calls.put("call", Call { ..acme_call(), skills: ["welding"] })
    }
    :changed_since => hall.members.put("ann", Member { ..ann, changed_at: Moment.epoch() + 1ms })
    :went_by_name => {
      hall.calls.put("call", Call { ..acme_call(), by_name: ["bo"] })
      hall.contractors.put("acme", Contractor { name: "Acme", tally: Tally(100) })
    }
  }

  is_charged = each(false, true)
  broken = broken_rule(hall, "", (state, tx) => {
    if excuse is :went_by_name {
      _ = state.contractors.update("acme", acme => { _ = acme.tally.grant(1) })
    }

    send(edit state, edit tx, "bo", if excuse is :went_by_name { :by_name } else { :in_turn })
    pass_over_ann(edit state, edit tx, :no_bid, is_refusal: is_charged, is_moved: is_charged)
  })

  rule: Str = if excuse is :rule_is_off { "only moves" } else { "a missed bid" }
  expect if is_charged { broken.contains(rule) } else { broken == "" }
}

test "a missed bid is excused just when the card at posting fails a term that the hall excuses" {
  var hall = hall_with_card(north)
  hall.withdrawals.put(("call", "ann"), withdrawn)
  (term, excuse, is_charged) = (each(Term.all), each(Term.all), each(false, true))
  card = match term {
    :area => Card { areas: ["south"] }
    :pay => Card { ..north, min_pay: 40.01 }
    :days => Card { ..north, min_days: 6 }
  }

  hall.past_cards.put(("ann", "call"), PastCard { card })
  _ = hall.policies.update(1, it => { it.policy.card_excuses = [excuse] })
  broken = broken_rule(hall, "", (state, tx) => {
    send(edit state, edit tx, "bo")
    pass_over_ann(edit state, edit tx, :no_bid, is_refusal: is_charged, is_moved: is_charged)
  })

  expect if is_charged == (term != excuse) { broken == "" } else { broken.contains("a missed bid") }
}

test "a raise doesn't undo the excuse of a card that had ruled the call out on pay" {
  var hall = hall_with_card(Card { ..north, min_pay: 40 })
  raise_pay(edit hall)
  hall.withdrawals.put(("call", "ann"), withdrawn)
  posted: Pay = each(39.99, 40)
  _ = hall.calls.update("call", call => { call.past_pay = PastPay { posted } })
  _ = hall.policies.update(1, it => { it.policy.card_excuses = [:pay] })
  is_charged = each(false, true)
  broken = broken_rule(hall, "", (state, tx) => {
    send(edit state, edit tx, "bo")
    pass_over_ann(edit state, edit tx, :no_bid, is_refusal: is_charged, is_moved: is_charged)
  })

  expect if is_charged == (posted == 40) { broken == "" } else { broken.contains("a missed bid") }
}

test "no missed bid is charged on a call with a saved cut, even if it has been raised again" {
  var hall = hall_with_saved_cut()
  (was_cut, is_charged) = (each(false, true), each(false, true))
  _ = hall.calls.update("call", call => {
    call.terms = CallTerms { ..deck_terms, pay: each(Pay(40), Pay(45)) }
    if not was_cut { call.past_pay = raised_from_40 }
  })

  broken = broken_rule(hall, "", (state, tx) => {
    send(edit state, edit tx, "bo")
    pass_over_ann(edit state, edit tx, :no_bid, is_refusal: is_charged, is_moved: is_charged)
  })

  expect if is_charged != was_cut { broken == "" } else { broken.contains("a missed bid") }
}
