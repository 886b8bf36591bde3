import tasks
import server/scenarios { kill, start }
import ./scenes {
  bid, close_bidding, finish_job, HallOfThree, HallOfTwo, hall_with_minute_bidding,
  hall_with_three_term_card, is_refused, job_of, last_pass, list_order, Person, post_call, put_card,
  refusals, refuse_job, remove_card, set_access, shows_bid, withdraw, with_server,
}

with scenarios

test "a card bids on each call that it covers, through a restart and a job" {
  with_server(() => {
    HallOfTwo { hall, ann, acme, .. } = hall_with_three_term_card()
    call = post_call(acme, 1, terms: "north/40/5")
    expect shows_bid(ann, call)
    expect ann.client.get("/calls").json_at("items.0.has_bid") == "true"
    kill()
    start([])
    close_bidding()
    job = ann.client.get("/jobs/{job_of(ann)}")
    expect ["area", "pay", "days"].map(term => job.json_at(term)).join(" ") == `"north" 40.00 5`

    finish_job(acme, ann)
    second = post_call(acme, 1, terms: "north/40/5")
    close_bidding()
    expect ann.client.get("/jobs/{job_of(ann)}").text_at("call") == second
    expect list_order(hall) == ["bob"]
  })
}

test "the card that bids is the one that a member has when the call is filled" {
  with_server(() => {
    HallOfTwo { hall, ann, acme, .. } = hall_with_three_term_card()
    call = post_call(acme, 1, terms: "south/50/10")
    expect not shows_bid(ann, call)
    put_card(ann, `{"areas":["north","south"],"min_pay":40,"min_days":5}`)
    expect shows_bid(ann, call)

    // It makes no difference that the hall has since dropped the area.
    _ = hall.patch("/rules", `{"areas":[]}`)
    close_bidding()
    expect list_order(hall) == ["bob"]
  })
}

test "a bid by hand counts whatever the card says, and even after withdrawing" {
  with_server(() => {
    HallOfTwo { hall, ann, acme, .. } = hall_with_three_term_card()
    call = post_call(acme, 1, terms: "south/30/1")
    if each(false, true) { withdraw(call, ann) }
    bid(call, [ann])
    expect shows_bid(ann, call)
    close_bidding()
    expect list_order(hall) == ["bob"]
  })
}

test "a card doesn't bid once its member has withdrawn, even if they had none then" {
  with_server(() => {
    HallOfTwo { hall, ann, acme, .. } = hall_with_three_term_card()
    had_card = each(true, false)
    if not had_card { remove_card(ann) }
    call = post_call(acme, 1, terms: "north/50/10")
    withdraw(call, ann)
    if not had_card { put_card(ann, `{"areas":["north"]}`) }
    expect not shows_bid(ann, call)
    close_bidding()
    expect list_order(hall) == ["ann"]
    expect last_pass(ann) == "no_bid, a refusal" and refusals(ann) == 1

    // That was only for the one call.
    expect shows_bid(ann, post_call(acme, 1, terms: "north/50/10"))
  })
}

test "a card doesn't bid again on a job that its member refused" {
  with_server(() => {
    HallOfTwo { hall, ann, acme, .. } = hall_with_three_term_card()
    call = post_call(acme, 1, terms: "north/50/10")
    close_bidding()
    expect refuse_job(ann).status() == 200
    expect hall.get("/calls/{call}").text_at("status") == "open" and not shows_bid(ann, call)
    close_bidding()
    expect list_order(hall) == ["ann"]
    expect last_pass(ann) == "no_bid" and refusals(ann) == 1
  })
}

test "a card doesn't bid on a call that its member has worked, though they may bid by hand" {
  with_server(() => {
    HallOfTwo { hall, ann, bob, acme } = hall_with_three_term_card()
    call = post_call(acme, 2, terms: "north/50/10")
    close_bidding()
    finish_job(acme, ann)
    expect refuse_job(bob).status() == 200
    is_by_hand = each(false, true)
    if is_by_hand { bid(call, [ann]) }
    close_bidding()
    expect list_order(hall).has("ann") != is_by_hand and list_order(hall).has("bob")
  })
}

test "a disabled account's card doesn't bid, but its bid by hand stands" {
  with_server(() => {
    HallOfTwo { hall, ann, acme, .. } = hall_with_three_term_card()
    call = post_call(acme, 1, terms: "north/50/10")
    is_by_hand = each(false, true)
    if is_by_hand { bid(call, [ann]) }
    _ = set_access(hall, ann, "disabled")
    close_bidding()
    expect list_order(hall) == [if is_by_hand { "bob" } else { "ann" }]
    if is_by_hand { return }

    seen_by_hall = Person { id: ann.id, client: hall }
    expect last_pass(seen_by_hall) == "no_bid" and refusals(seen_by_hall) == 0
  })
}

test "a card bids for a member who is asked for by name" {
  with_server(() => {
    HallOfTwo { ann, bob, acme, .. } = hall_with_three_term_card(share: 100)
    _ = post_call(acme, 1, by_name: [bob], terms: "north/50/10")
    close_bidding()
    expect bob.client.get("/jobs/{job_of(bob)}").text_at("route") == "by_name"
    expect last_pass(ann) == "requested_by_name"
  })
}

test "a card plays no part in a call without terms, or in one that isn't open" {
  with_server(() => {
    HallOfTwo { hall, ann, bob, acme } = hall_with_three_term_card()
    canceled = post_call(acme, 1, terms: "north/50/10")
    _ = acme.client.post("/calls/{canceled}/cancel", "")
    expect not shows_bid(ann, canceled)

    _ = hall.patch("/rules", `{"areas":[]}`)
    call = post_call(acme, 1)
    expect not shows_bid(ann, call)
    bid(call, [bob])
    close_bidding()
    expect last_pass(ann) == "no_bid, a refusal"
  })
}

test "a member who withdraws as bidding closes is only sent if they're told it's too late" {
  with_server(() => {
    HallOfTwo { hall, ann, bob, acme } = hall_with_three_term_card()
    _ = hall.patch("/rules", `{"bidding_seconds":1}`)
    call = post_call(acme, 1, terms: "north/50/10")
    scenarios.wait(each(990ms, 998ms, 999ms, 1s))
    (withdrawn, _) = simulate(
      only: [],
      () => tasks.all(
        () => ann.client.delete("/calls/{call}/bid"),
        () => bob.client.put("/members/me/card", `{"areas":["north"]}`),
      ),
    )

    close_bidding()
    expect if withdrawn.status() == 204 {
      list_order(hall) == ["ann"]
    } else {
      is_refused(withdrawn, 409, "bidding_closed") and list_order(hall) == ["bob"]
    }
  })
}

test "a pass says which terms a card failed, and later cards don't alter it" {
  with_server(() => {
    HallOfTwo { hall, ann, acme, .. } = hall_with_three_term_card()
    call = post_call(acme, 1, terms: "north/39.99/4")
    if each(false, true) { withdraw(call, ann) }
    close_bidding()
    expect list_order(hall) == ["ann"] and refusals(ann) == 1
    put_card(ann, `{"areas":["south"]}`)
    expect last_pass(ann) == `outside_card ["pay","days"], a refusal`

    dispatch = hall.get("/calls/{call}/dispatches").text_at("items.0.id")
    expect hall.get("/dispatches/{dispatch}/passes").json_at("items.0.unmet") == `["pay","days"]`
  })
}

test "changing or removing a card after a call is posted doesn't excuse a missed bid" {
  with_server(() => {
    HallOfTwo { hall, ann, acme, .. } = hall_with_three_term_card()
    _ = post_call(acme, 1, terms: "north/50/10")
    scenarios.wait(each(0s, 1m))
    is_removed = each(false, true)
    if is_removed { remove_card(ann) } else { put_card(ann, `{"areas":["south"]}`) }

    close_bidding()
    expect list_order(hall) == ["ann"] and refusals(ann) == 1
    expect last_pass(ann)
      == if is_removed { "no_bid, a refusal" } else { `outside_card ["area"], a refusal` }
  })
}

test "a missing skill is the reason, before a card that doesn't cover the call" {
  with_server(() => {
    HallOfTwo { ann, acme, .. } = hall_with_three_term_card(share: 100)
    _ = post_call(acme, 1, ["welding"], terms: "south/50/10")
    close_bidding()
    expect last_pass(ann) == "lacks_skill"
  })
}

test "has_bid follows each bid as a call is filled, reopened and canceled" {
  with_server(() => {
    HallOfThree { ann, bob, cy, acme, .. } = hall_with_minute_bidding()
    put_card(cy, `{"areas":["north"]}`)
    call = post_call(acme, 1, terms: "north/45/10")
    bid(call, [ann, bob])
    expect bidders(call, [ann, bob, cy]) == ["ann", "bob", "cy"]
    close_bidding()
    expect bidders(call, [ann, bob, cy]) == ["bob"]
    expect refuse_job(ann).status() == 200
    expect bidders(call, [ann, bob, cy]) == ["bob", "cy"]

    for _ in 0..2 {
      canceled = acme.client.post("/calls/{call}/cancel", "")
      expect canceled.status() == 200 and canceled.text_at("status") == "canceled"
    }

    expect bidders(call, [ann, bob, cy]) == ["bob"]
  })
}

// The names of those who are told that they've bid.
fn bidders(call: Str, members: [Person]) -> List<Text> {
  members.filter(member => shows_bid(member, call)).map(member => copy member.client.name)
}
