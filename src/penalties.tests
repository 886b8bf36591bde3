import tasks
import server/scenarios { checkpoint, move_clock }
import ./scenes {
  bid, change_pay, close_bidding, column, finish_job, HallOfThree, HallOfTwo,
  hall_with_minute_bidding, hall_with_three_term_card, hire, is_refused, job_of, job_pay, last_pass,
  listed, list_order, log_in, move_clock_to, new_contractor, Person, post_call, put_card, refusals,
  refuse_job, remove_card, report_hours, set_access, time_at, withdraw, with_server, work_a_day,
}

with scenarios

test "the third refusal sends a member to the bottom, even with a short job in between" {
  with_server(() => {
    hall = log_in("hall")
    (ann, _, acme) = (listed(hall, "ann"), listed(hall, "bo"), new_contractor(hall, "acme"))
    for count in 1..=2 {
      _ = hire(acme, ann)
      expect refuse_job(ann).text_at("status") == "refused"
      _ = work_a_day(acme, ann, "8")
      expect ann.client.get("/members/me").int_at("place.refusals") == count
      expect list_order(hall) == ["ann", "bo"]
    }

    expect hall.post("/jobs/{hire(acme, ann)}/refuse", "").status() == 200
    expect list_order(hall) == ["bo", "ann"]
    expect ann.client.get("/members/me").int_at("place.refusals") == 0
    expect ann.client.get("/members/me/history").json_at("items.0.event.is_sent_to_bottom")
      == "true"
  })
}

test "a refused opening goes to the next bidder, unless the call was canceled" {
  with_server(() => {
    hall = log_in("hall")
    (ann, bo, cy, di) =
      (listed(hall, "ann"), listed(hall, "bo"), listed(hall, "cy"), listed(hall, "di"))
    acme = new_contractor(hall, "acme")
    call = post_call(acme, 2)
    bid(call, [ann, bo, cy, di])
    close_bidding()
    _ = refuse_job(ann)
    close_bidding()
    expect list_order(hall) == ["ann", "di"]
    expect ann.client.get("/members/me").int_at("place.refusals") == 1

    _ = acme.client.post("/calls/{call}/cancel", "")
    expect refuse_job(cy).status() == 200
    close_bidding()
    expect list_order(hall) == ["ann", "cy", "di"]
  })
}

test "a contractor gets back a request that was refused" {
  with_server(() => {
    hall = log_in("hall")
    (ann, acme) = (listed(hall, "ann"), new_contractor(hall, "acme", share: 100))
    bid(post_call(acme, 1, by_name: [ann]), [ann])
    close_bidding()
    expect acme.client.get("/contractors/me").int_at("hires_by_name") == 1
    expect acme.client.post("/jobs/{job_of(ann)}/refuse", "").status() == 403
    _ = refuse_job(ann)
    expect acme.client.get("/contractors/me").int_at("hires_by_name") == 0
  })
}

test "a job is either refused or worked, when both are tried at once" {
  with_server(() => {
    hall = log_in("hall")
    (ann, acme) = (listed(hall, "ann"), new_contractor(hall, "acme"))
    job = hire(acme, ann)
    (refused, worked) = simulate(
      only: [],
      () => tasks.all(
        () => ann.client.post("/jobs/{job}/refuse", ""),
        () => report_hours(acme.client, job, "2027-03-02", "8"),
      ),
    )

    expect if refused.status() == 200 {
      is_refused(worked, 409, "job_refused")
    } else {
      is_refused(refused, 409, "job_begun") and worked.status() == 200
    }
  })
}

fn sent_at(member: Person) -> Moment {
  time_at(member.client.get("/jobs/{job_of(member)}"), "sent_at")
}

test "a member can't refuse a job after a day, so its hours still count" {
  with_server(() => {
    (ann, acme) = (listed(log_in("hall"), "ann"), new_contractor(log_in("hall"), "acme"))
    job = hire(acme, ann)
    move_clock_to(sent_at(ann) + 24h)
    expect is_refused(refuse_job(ann), 409, "too_late")
    expect report_hours(acme.client, job, "2027-03-02", "8").status() == 200

    expect is_refused(refuse_job(ann), 409, "job_begun")
    _ = acme.client.post("/jobs/{job}/end", "")
    expect is_refused(ann.client.post("/jobs/{job}/refuse", ""), 409, "job_over")
  })
}

test "once the hall's time for refusing is up, only a dispatcher can refuse" {
  with_server(() => {
    hall = log_in("hall")
    (ann, acme) = (listed(hall, "ann"), new_contractor(hall, "acme"))
    expect hall.patch("/rules", `{"refusal_seconds":60}`).status() == 200
    _ = hire(acme, ann)
    move_clock_to(sent_at(ann) + 59s)
    expect refuse_job(ann).status() == 200

    job = hire(acme, ann)
    move_clock_to(sent_at(ann) + 60s)
    expect is_refused(refuse_job(ann), 409, "too_late")
    expect job_of(ann) == job
    expect hall.post("/jobs/{job}/refuse", "").status() == 200
    expect refusals(ann) == 2
  })
}

test "a refusal is judged by the time that the hall allows when it's made" {
  with_server(() => {
    (when_sent, later, status) = each((60, 600, 200), (600, 60, 409))
    hall = log_in("hall")
    (ann, acme) = (listed(hall, "ann"), new_contractor(hall, "acme"))
    _ = hall.patch("/rules", "\{\"refusal_seconds\":{when_sent}}")
    _ = hire(acme, ann)
    move_clock_to(sent_at(ann) + 2m)
    expect hall.patch("/rules", "\{\"refusal_seconds\":{later}}").status() == 200
    expect refuse_job(ann).status() == status
  })
}

test "not bidding is one refusal, however many calls were open, and those sent down keep their order" {
  with_server(() => {
    hall = log_in("hall")
    _ = hall.patch("/rules", `{"refusals_allowed":1}`)
    (ann, _, cy, di) =
      (listed(hall, "ann"), listed(hall, "bo"), listed(hall, "cy"), listed(hall, "di"))
    (ed, _, acme) = (listed(hall, "ed"), listed(hall, "flo"), new_contractor(hall, "acme"))
    for member in [cy, di] { bid(post_call(acme, 1), [member]) }
    close_bidding()
    expect refusals(ann) == 1
    expect column(ann.client.get("/members/me/passes"), "is_refusal") == ["false", "true"]

    _ = hire(acme, ed)
    expect list_order(hall) == ["flo", "ann", "bo"]
  })
}

type Excuse = rule_is_off | was_excused | disabled | lacks_skill | went_by_name | went_unfilled

test "not bidding is no refusal if a bid couldn't have won, or the hall doesn't count it" {
  with_server(() => {
    excuse = each(Excuse.all)
    hall = log_in("hall")
    (ann, bo) = (listed(hall, "ann"), listed(hall, "bo", ["rigging"]))
    if excuse is :rule_is_off { _ = hall.patch("/rules", `{"missed_bid_is_refusal":false}`) }
    if excuse is :was_excused {
      _ = hall.patch("/members/{ann.id}", `{"standing":"excused"}`)
    }

    if excuse is :disabled { _ = set_access(hall, ann, "disabled") }

    call = post_call(
      new_contractor(hall, "acme", share: 100),
      1,
      skills: if excuse is :lacks_skill { ["rigging"] } else { [] },
      by_name: if excuse is :went_by_name { [bo] } else { [] },
    )

    if excuse is not :went_unfilled { bid(call, [bo]) }
    move_clock(23h)
    if excuse is :was_excused { _ = hall.patch("/members/{ann.id}", `{"standing":"good"}`) }
    close_bidding()
    expect hall.get("/members/{ann.id}").int_at("place.refusals") == 0
    expect list_order(hall).has("bo") == (excuse is :went_unfilled)
  })
}

test "calls outside a member's areas cost them nothing, however many there are" {
  with_server(() => {
    HallOfTwo { hall, ann, bob, acme } = hall_with_three_term_card()
    for _ in 0..3 {
      _ = post_call(acme, 1, terms: "south/50/10")
      close_bidding()
      finish_job(acme, bob)
      expect last_pass(ann) == `outside_card ["area"]`
    }

    expect ann.client.get("/members/me/passes").int_at("items.size") == 3
    expect list_order(hall) == ["ann", "bob"] and refusals(ann) == 0
  })
}

test "a card excuses the terms that the hall's rules list when the call is filled" {
  with_server(() => {
    HallOfTwo { hall, ann, acme, .. } = hall_with_three_term_card()
    (terms, unmet, excuses, count) = each(
      ("north/39.99/4", `["pay","days"]`, `["pay"]`, 0),
      ("north/39.99/4", `["pay","days"]`, `["days","area"]`, 0),
      ("north/40/4", `["days"]`, `["area","pay"]`, 1),
      ("south/50/10", `["area"]`, `[]`, 1),
    )

    _ = post_call(acme, 1, terms: terms)
    expect hall.patch("/rules", "\{\"card_excuses\":{excuses}}").status() == 200
    close_bidding()
    expect last_pass(ann) == "outside_card {unmet}{", a refusal".repeat(count)}"
    expect refusals(ann) == count
  })
}

test "a card that had ruled a call out still excuses it, whatever its member does next" {
  with_server(() => {
    HallOfTwo { ann, acme, .. } = hall_with_three_term_card()
    call = post_call(acme, 1, terms: "south/50/10")
    remove_card(ann)
    if each(false, true) { _ = post_call(acme, 1, terms: "south/1/1") }
    if each(false, true) {
      put_card(ann, `{"areas":["south"],"min_pay":2}`)
      withdraw(call, ann)
    }

    close_bidding()
    expect last_pass(ann) == "no_bid" and refusals(ann) == 0
  })
}

test "a card that had ruled a call out on pay still excuses it, however the pay is raised" {
  with_server(() => {
    HallOfTwo { hall, ann, acme, .. } = hall_with_three_term_card()
    (posted, changed, excuse, count) = each(
      ("35", "36", "pay", 0),
      ("39.99", "40", "pay", 0),
      ("40", "45", "pay", 1),
      ("35", "36", "area", 1),
    )
    _ = hall.patch("/rules", "\{\"card_excuses\":[\"{excuse}\"]}")
    call = post_call(acme, 1, terms: "north/{posted}/10")
    withdraw(call, ann)
    for pay in [changed, "50"] { expect change_pay(acme, call, pay).status() == 200 }
    close_bidding()
    expect last_pass(ann) == "no_bid{", a refusal".repeat(count)}" and refusals(ann) == count
  })
}

test "each call is judged by the card at its own posting, even if the clock goes back" {
  with_server(() => {
    HallOfTwo { ann, acme, .. } = hall_with_three_term_card()
    move_clock(2h)
    _ = post_call(acme, 1, ["rigging"], terms: "north/50/10")
    is_card_first = each(true, false)
    if is_card_first { put_card(ann, `{"areas":["south"]}`) }
    move_clock(-1h)
    _ = post_call(acme, 1, terms: "north/50/10")
    move_clock(-30m)
    put_card(ann, `{"areas":["south"],"min_days":2}`)
    move_clock(2h)
    close_bidding()
    expect refusals(ann) == if is_card_first { 0 } else { 1 }
  })
}

test "a card that's changed as a call is posted counts if it was saved first" {
  with_server(() => {
    HallOfTwo { ann, bob, acme, .. } = hall_with_three_term_card()
    _ = simulate(
      only: [],
      () => tasks.all(
        () => ann.client.put("/members/me/card", `{"areas":["south"]}`),
        () => post_call(acme, 1, terms: "north/50/10"),
      ),
    )

    changed = time_at(ann.client.get("/members/me/history"), "items.0.at")
    posted = time_at(bob.client.get("/calls"), "items.0.posted_at")
    close_bidding()
    expect last_pass(ann).starts_with("outside_card")
    expect changed == posted or refusals(ann) == if changed < posted { 0 } else { 1 }
  })
}

test "a disabled member's pass lists the terms that their card failed, but isn't a refusal" {
  with_server(() => {
    HallOfThree { hall, ann, bob, cy, acme } = hall_with_minute_bidding()
    _ = hall.patch("/rules", `{"card_excuses":[]}`)
    for member in [ann, bob] { put_card(member, `{"areas":["north"],"min_pay":50}`) }
    expect set_access(hall, ann, "disabled").status() == 204
    bid(post_call(acme, 1, terms: "north/45/10"), [cy])
    close_bidding()

    expect list_order(hall) == ["ann", "bob"]
    expect last_pass(Person { id: ann.id, client: hall }) == `outside_card ["pay"]`
    expect last_pass(bob) == `outside_card ["pay"], a refusal`
  })
}

test "a second refusal doesn't restart a reopened call's bidding, and each costs only one" {
  with_server(() => {
    HallOfThree { hall, ann, bob, cy, acme } = hall_with_minute_bidding()
    call = post_call(acme, 2, terms: "north/45/10")
    bid(call, [ann, bob, cy])
    close_bidding()
    expect refuse_job(ann).status() == 200
    closes_at = hall.get("/calls/{call}").text_at("closes_at")
    move_clock(40s)
    expect refuse_job(bob).status() == 200
    expect hall.get("/calls/{call}").text_at("closes_at") == closes_at
    expect is_refused(change_pay(acme, call, "50"), 409, "pay_fixed")
    close_bidding()

    filled = hall.get("/calls/{call}")
    expect job_pay(cy) == "45.00"
    expect filled.text_at("status") == "closed" and filled.int_at("hired") == 1
    for member in [ann, bob] {
      expect member.client.get("/members/me/passes").int_at("items.size") == 1
      expect last_pass(member) == "no_bid" and refusals(member) == 1
    }
  })
}
