import tasks
import server/saved_state
import server/scenarios { kill, move_clock, start, wait }
import ./cards { Card }
import ./old_hall
import ./scenes {
  bid, close_bidding, column, is_refused, job_of, listed, list_order, log_in, move_clock_to,
  new_contractor, post_call, posted_at, put_card, HallOfThree, hall_with_minute_bidding, refusals,
  refuse_job, set_access, with_server,
}
import ./share { Tally }
import ./state { acme_call, Bid, Contractor }
import ./terms { Pay }

test "a call is filled from the top when its bidding closes" with scenarios {
  with_server(() => {
    hall = log_in("hall")
    ann = listed(hall, "ann")
    (bo, cy, di) = (
      listed(hall, "bo", ["welding"]),
      listed(hall, "cy", ["welding"]),
      listed(hall, "di", ["welding"]),
    )
    acme = new_contractor(hall, "acme")
    call = post_call(acme, 2, ["welding"])
    bid(call, [di, cy, bo, ann])
    move_clock(23h)
    wait(3s)
    expect list_order(hall).size == 4

    close_bidding()
    expect list_order(hall) == ["ann", "di"]
    expect acme.client.get("/calls/{call}").int_at("hired") == 2
    expect bo.client.get("/members/me").text_at("job")
      == bo.client.get("/members/me/history").text_at("items.0.event.job")
    expect is_refused(bo.client.post("/members/me/place", ""), 409, "on_job")
  })
}

test "calls that closed while the server was down are filled, and nobody gets two" with scenarios {
  with_server(() => {
    hall = log_in("hall")
    (ann, acme) = (listed(hall, "ann"), new_contractor(hall, "acme"))
    for _ in 0..3 { bid(post_call(acme, 1), [ann]) }
    kill()
    move_clock(48h)
    start([])
    wait(3s)

    newest_first = acme.client.get("/contractors/me/calls")
    expect column(newest_first, "status") == ["closed", "closed", "closed"]
    expect column(newest_first, "hired") == ["0", "0", "1"]
  })
}

test "a canceled call sends nobody" with scenarios {
  with_server(() => {
    hall = log_in("hall")
    (ann, acme) = (listed(hall, "ann"), new_contractor(hall, "acme"))
    call = post_call(acme, 1)
    bid(call, [ann])
    _ = acme.client.post("/calls/{call}/cancel", "")
    close_bidding()
    expect list_order(hall) == ["ann"]
  })
}

test "a call that reopens for a disabled contractor is canceled, and costs nobody" with scenarios {
  with_server(() => {
    HallOfThree { hall, ann, bob, cy, acme } = hall_with_minute_bidding()
    put_card(cy, `{"areas":["north"]}`)
    call = post_call(acme, 1, terms: "north/45/10")
    bid(call, [ann])
    close_bidding()
    expect set_access(hall, acme, "disabled").status() == 204
    expect refuse_job(ann).status() == 200 and refusals(ann) == 1
    kill()
    start([])
    close_bidding()

    expect hall.get("/calls/{call}").text_at("status") == "canceled"
    expect hall.get("/calls/{call}/dispatches").int_at("items.size") == 1
    expect cy.client.get("/members/me/jobs").int_at("items.size") == 0
    expect bob.client.get("/members/me/passes").int_at("items.size") == 0 and refusals(bob) == 0
  })
}

test "only the calls that fall due while their contractor is disabled are canceled" with scenarios {
  with_server(() => {
    HallOfThree { hall, ann, bob, acme, .. } = hall_with_minute_bidding()
    first = post_call(acme, 1, terms: "north/45/10")
    bid(first, [ann])
    wait(20s)
    second = post_call(acme, 1, terms: "north/45/10")
    bid(second, [bob])
    wait(10s)
    _ = set_access(hall, acme, "disabled")

    // If the clock jumps, Acme is back in before the dispatch job has come to the first call.
    if each(true, false) { wait(40s) } else { move_clock_to(posted_at(hall, first) + 70s) }
    _ = set_access(hall, acme, "ordinary")
    close_bidding()

    expect hall.get("/calls/{first}").text_at("status") == "canceled"
    expect hall.get("/calls/{first}/dispatches").int_at("items.size") == 0
    expect hall.get("/jobs/{job_of(bob)}").text_at("call") == second
  })
}

test "disabling a contractor cancels no other contractor's call, and ends no job" with scenarios {
  with_server(() => {
    HallOfThree { hall, ann, bob, acme, .. } = hall_with_minute_bidding()
    rival = new_contractor(hall, "rival")
    filled = post_call(acme, 1, terms: "north/45/10")
    bid(filled, [ann])
    close_bidding()
    calls = [acme, rival, acme].map(firm => post_call(firm, 1, terms: "north/45/10"))
    for call in calls { bid(call, [bob]) }
    _ = set_access(hall, acme, "disabled")
    move_clock(61s)
    if each(true, false) { wait(3s) }
    for firm in [rival, acme] { expect set_access(hall, firm, "ordinary").status() == 204 }
    wait(3s)

    expect ([filled] + calls).map(call => hall.get("/calls/{call}").text_at("status"))
      == ["closed", "canceled", "closed", "canceled"]
    expect hall.get("/jobs/{job_of(ann)}").text_at("status") == "sent"
    expect hall.get("/jobs/{job_of(bob)}").text_at("call") == calls[1]
  })
}

test "a call whose contractor is disabled as it closes is filled or canceled, never both"
    with scenarios {
  with_server(() => {
    HallOfThree { hall, bob, acme, ann, .. } = hall_with_minute_bidding()
    _ = hall.patch("/rules", `{"bidding_seconds":1}`)
    call = post_call(acme, 1, terms: "north/45/10")
    bid(call, [bob])
    wait(each(950ms, 980ms, 990ms, 1s))
    _ = simulate(
      only: [],
      () => tasks.all(() => set_access(hall, acme, "disabled"), () => wait(3s)),
    )

    status = hall.get("/calls/{call}").text_at("status")
    expect (status, list_order(hall).size, refusals(ann))
      == if status == "closed" { ("closed", 2, 1) } else { ("canceled", 3, 0) }
  })
}

test "the call that closed first is filled first, whichever one wakes" {
  now = Moment.epoch()
  var state = State {}, tx = saved_state.fake_tx("", now + 48h)
  state.contractors.put("acme", Contractor { name: "Acme", tally: Tally(0) })
  for (id, posted_at) in [("late", now + 1h), ("early", now)] {
    stage = state.new_bidding(posted_at)
    state.calls.put(id, Call { ..acme_call(), posted_at, stage })
  }

  fill_next(edit state, edit tx, "late")
  expect state.call("early").stage is :closed
  expect state.call("late").stage is :open(bidding) and bidding.wakes_at > bidding.closes_at
}

test "someone whom saved data leaves misplaced is put right by a missed bid that's a refusal" {
  hall = old_hall.misplaced(is_away: false)
  expect old_hall.puts_right(hall, "", (state, tx) => fill(edit state, edit tx, "call"))
}

// Fills the call, and returns the hall and its one new job.
pub fn fill_saved(hall: State) -> (State, Job) {
  after = old_hall.changed(hall, "", (state, tx) => fill_next(edit state, edit tx, "call"))
  [(_, job)] = after.jobs.all().to_list().filter(((id, _)) => not hall.jobs.has(id))
    else panic("one member is sent")
  (after, job)
}

test "on a saved call that was cut, a higher bid doesn't count, and nobody is charged" {
  (after, job) = fill_saved(old_hall.after_cut())
  expect job.member == "cy" and job.pay == Pay(35)
  for id in ["ann", "bob"] {
    expect after.passes.get((id, job.dispatch))
      is some(Pass { reason: :no_bid, is_refusal: false, .. })
    expect after.member(id).place()?.refusals == 0
  }
}

test "a member whose bid a saved cut took away may bid again, and so may their card" {
  var hall = old_hall.after_cut()
  if each(true, false) {
    hall.bids.put(("call", "ann"), Bid { at: Moment.epoch(), pay: 35 })
  } else {
    hall.cards.put("ann", Card { areas: ["north"], min_pay: 35 })
  }

  expect fill_saved(hall).1.member == "ann"
}
