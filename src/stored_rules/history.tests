import ../history { BarLifted, Barred, CardChanged, RecordChanged, Sent, SignedList }

test "every change to a member is in their history, which is never rewritten" {
  var hall = small_hall()
  gone = Member { ..hall.member("ann"), status: :off_list }
  expect broken_rule(hall, "ann", (state, _) => state.members.put("ann", gone))
    .contains("in their history")

  hall.history.put(("ann", "1"), Entry { at: Moment.epoch(), by: none, event: :left_list })
  expect broken_rule(hall, "hall", (state, _) => state.history.remove(("ann", "1")))
    .contains("never rewritten")
}

// Makes a fair change, but with this event in the entry that it adds to Ann's history.
fn is_caught_telling(
  before: State,
  user: Str,
  event: Event,
  make_edit: fn(edit State, edit Tx),
) -> Bool {
  expect broken_rule(before, user, make_edit) == ""
  broken_rule(before, user, (state, tx) => {
    make_edit(edit state, edit tx)
    for key in state.history.all().under("ann").keys() {
      _ = state.history.update(key, entry => { entry.event = event })
    }
  }).contains("really happened")
}

test "history can't tell of the wrong kind of change" {
  event = each(
    Event.password_reset,
    Event.signed_list(SignedList { place_number: 1 }),
    Event.record_changed(RecordChanged { skills: [], standing: :good }),
    Event.missed_bid(first_refusal),
  )

  expect is_caught_telling(small_hall(), "hall", event, (state, tx) => {
    set_status(edit state, edit tx, "ann", :off_list, :left_list)
  })
}

test "history can't tell of a change that didn't happen" {
  event = each(
    Event.left_list,
    Event.account_disabled,
    Event.record_changed(RecordChanged { skills: [], standing: :suspended }),
    Event.barred(Barred { contractor: "acme", grounds: "No harness" }),
    Event.bar_lifted(BarLifted { contractor: "acme" }),
  )

  expect is_caught_telling(small_hall(), "hall", event, (state, tx) => {
    state.record(edit tx, "ann", state.member("ann"), :password_reset)
  })
}

test "history can't give the wrong numbers for a job that ended" {
  var hall = busy_hall()
  work(edit hall, "ann", 8, 8)
  truth = settled_at(top, 8)
  told = each(
    Settled { ..truth, total_hours: 7 },
    Settled { ..truth, hour_limit: 80 },
    Settled { ..truth, place_number: 2 },
    Settled { ..truth, is_restored: false, place_number: 3 },
    Settled { ..truth, job: "another" },
  )

  expect is_caught_telling(hall, "acme", :job_ended(told), (state, tx) => {
    _ = end_job(edit state, tx.now)
    set_status(edit state, edit tx, "ann", :waiting(top), :job_ended(truth))
  })
}

test "history can't give the wrong numbers for a refusal" {
  told = each(
    Refusal { ..first_refusal, count: 2 },
    Refusal { ..first_refusal, allowed: 3 },
    Refusal { ..first_refusal, is_sent_to_bottom: true },
    Refusal { ..first_refusal, place_number: 2 },
    Refusal { ..first_refusal, call: "another" },
  )

  expect is_caught_telling(busy_hall(), "ann", :refused_job(told), refuse_job)
  expect is_caught_telling(hall_with_bids(["bo"]), "", :missed_bid(told), (state, tx) => {
    send(edit state, edit tx, "bo")
    pass_over_ann(edit state, edit tx, :no_bid, is_refusal: true, is_moved: true)
  })
}

test "history can't hide how a member was sent, or a bar" {
  by_name = Event.sent(Sent { job: "ann", route: :by_name })
  expect is_caught_telling(
    hall_with_bids(["ann"]),
    "",
    by_name,
    (state, tx) => send(edit state, edit tx, "ann"),
  )

  expect is_caught_telling(small_hall(), "hall", :password_reset, (state, tx) => {
    state.bars.put(("acme", "ann"), "No harness")
    barred = Barred { contractor: "acme", grounds: "No harness" }
    state.record(edit tx, "ann", state.member("ann"), :barred(barred))
  })
}

test "history can't hide a change of card, or give the wrong card" {
  told = each(none, some(Card { ..north, min_days: 2 }))
  expect is_caught_telling(
    small_hall(),
    "ann",
    :card_changed(CardChanged { card: told }),
    (state, tx) => { give_card(edit state, edit tx) },
  )

  expect broken_rule(small_hall(), "ann", (state, tx) => {
    state.past_cards.put(("ann", "call"), PastCard { card: none })
    state.cards.put("ann", north)
    set_status(edit state, edit tx, "ann", :off_list)
  }).contains("really happened")
}

test "a change of card can't be dated in its member's row, where it would excuse a missed bid" {
  var hall = small_hall()
  hall.members.put("ann", Member { ..hall.member("ann"), changed_at: Moment.epoch() - 1h })
  is_dated = each(false, true)
  broken = broken_rule(hall, "ann", (state, tx) => {
    give_card(edit state, edit tx)
    if is_dated {
      state.members.put("ann", Member { ..state.member("ann"), changed_at: tx.now })
    }
  })

  expect if is_dated { broken.contains("really happened") } else { broken == "" }
}

test "an entry says who made the change and when, and so does its member's row" {
  (by, entry_delay, row_delay) = each(("bo", 0s, 0s), ("ann", 1h, 1h), ("ann", 0s, 1h))
  expect broken_rule(small_hall(), "ann", (state, tx) => {
    state.members.put("ann", Member { name: "ann", skills: [], changed_at: tx.now + row_delay })
    state.history.put(("ann", "1"), Entry { at: tx.now + entry_delay, by, event: :left_list })
  }).contains("really happened")
}
