// A contractor raises the pay on an open call, and can't cut it.
import sim
import tasks
import server/scenarios { anonymous, kill, move_clock, Reply, start, wait }
import ./scenes {
  bid, change_pay, close_bidding, column, HallOfThree, HallOfTwo, hall_with_min_pay_card,
  hall_with_minute_bidding, is_refused, job_of, job_pay, last_pass, move_clock_to, new_contractor,
  Person, post_call, posted_at, put_card, refusals, refuse_job, remove_card, set_access, shows_bid,
  sign_up, withdraw, with_server,
}

with scenarios

// A call's pay and then its posted pay. `item` is the path to it, in a list.
fn pays(reply: Reply, item: Str = "") -> Text {
  "{reply.json_at("{item}pay")} {reply.json_at("{item}posted_pay")}"
}

test "a raise brings a call within a card, through a restart" {
  with_server(() => {
    HallOfTwo { ann, acme, .. } = hall_with_min_pay_card()
    call = post_call(acme, 1, terms: "north/35/10")
    posted = acme.client.get("/calls/{call}")
    expect not shows_bid(ann, call)
    move_clock(1h)
    changed = change_pay(acme, call, "40")
    expect changed.status() == 200 and pays(changed) == "40.00 35.00"
    for field in ["id", "posted_at", "closes_at", "area", "days"] {
      expect changed.json_at(field) == posted.json_at(field)
    }

    expect shows_bid(ann, call)
    kill()
    start([])
    close_bidding()
    expect job_pay(ann) == "40.00" and pays(ann.client.get("/calls/{call}")) == "40.00 35.00"
  })
}

test "a bid by hand stands through a raise" {
  with_server(() => {
    HallOfTwo { ann, acme, .. } = hall_with_min_pay_card()
    call = post_call(acme, 1, terms: "north/35/10")
    bid(call, [ann])
    expect change_pay(acme, call, "38").status() == 200
    close_bidding()
    expect job_pay(ann) == "38.00"
  })
}

test "a cut of one cent can't pick the hire, even on a reopened call" {
  with_server(() => {
    HallOfThree { hall, ann, bob, cy, acme } = hall_with_minute_bidding()
    call = post_call(acme, 1, terms: "north/44.99/10")
    bid(call, [cy])
    expect change_pay(acme, call, "45").status() == 200
    bid(call, [ann, bob])
    expect is_refused(change_pay(acme, call, "44.99"), 409, "pay_cut")
    move_clock_to(posted_at(hall, call) + 59s)
    expect is_refused(change_pay(acme, call, "44.99"), 409, "pay_cut")
    close_bidding()
    expect job_pay(ann) == "45.00"

    expect refuse_job(ann).status() == 200
    expect is_refused(change_pay(acme, call, "44.99"), 409, "pay_cut")
    close_bidding()
    expect job_pay(bob) == "45.00"
  })
}

test "a raise has to leave half of the bidding, so that the others have time to bid" {
  sim.set_max_delay(0ms)  // so that the first raise arrives at exactly 30 seconds
  with_server(() => {
    HallOfThree { hall, ann, acme, .. } = hall_with_minute_bidding()
    call = post_call(acme, 1, terms: "north/5/10")
    move_clock_to(posted_at(hall, call) + 30s)
    expect change_pay(acme, call, "6").status() == 200
    move_clock(1s)
    expect is_refused(change_pay(acme, call, "60"), 409, "pay_fixed")
    expect change_pay(acme, call, "6").status() == 200
    expect pays(acme.client.get("/calls/{call}")) == "6.00 5.00"
    bid(call, [ann])
    close_bidding()
    expect job_pay(ann) == "6.00"
    expect is_refused(change_pay(acme, call, "60"), 409, "bidding_closed")

    expect refuse_job(ann).status() == 200
    move_clock(10s)
    expect change_pay(acme, call, "60").status() == 200
  })
}

test "the time for a raise goes by the hall's rule as it then stands" {
  with_server(() => {
    HallOfThree { hall, acme, .. } = hall_with_minute_bidding()
    call = post_call(acme, 1, terms: "north/5/10")
    (seconds, delay, is_in_time) = each(
      (121, 0s, false),
      (20, 49s, true),
      (20, 51s, false),
      (61, 29_400ms, true),
      (61, 29_600ms, false),
    )
    _ = hall.patch("/rules", "\{\"bidding_seconds\":{seconds}}")
    move_clock_to(posted_at(hall, call) + delay)
    raised = change_pay(acme, call, "6")
    expect if is_in_time { raised.status() == 200 } else { is_refused(raised, 409, "pay_fixed") }
    expect is_refused(change_pay(acme, call, "4"), 409, "pay_cut")
  })
}

test "a bid that's made as the pay changes sends its member, for no less than was posted" {
  with_server(() => {
    HallOfTwo { ann, acme, .. } = hall_with_min_pay_card()
    call = post_call(acme, 1, terms: "north/35/10")
    _ = simulate(
      only: [],
      () => tasks.all(
        () => ann.client.put("/calls/{call}/bid", ""),
        () => tasks.map(["20", "38", "36"], pay => change_pay(acme, call, pay)),
      ),
    )

    expect shows_bid(ann, call)
    close_bidding()
    expect job_pay(ann) == "38.00"
  })
}

test "a cut can't take a call outside a card, or send its member for less" {
  with_server(() => {
    HallOfTwo { ann, acme, .. } = hall_with_min_pay_card()
    call = post_call(acme, 1, terms: "north/399.90/10")
    expect is_refused(change_pay(acme, call, each("39.99", "40")), 409, "pay_cut")
    expect pays(acme.client.get("/calls/{call}")) == "399.90 399.90"
    close_bidding()
    expect job_pay(ann) == "399.90"
  })
}

test "a call keeps its turn, however often its pay changes" {
  with_server(() => {
    HallOfTwo { ann, bob, acme, .. } = hall_with_min_pay_card()
    calls = List.filled_by(2, _ => post_call(acme, 1, terms: "north/35/10"))
    for pay in ["41", "45", "45"] { expect change_pay(acme, calls[0], pay).status() == 200 }
    open = ann.client.get("/calls")
    expect column(open, "id") == calls
    expect pays(open, "items.0.") == "45.00 35.00" and pays(open, "items.1.") == "35.00 35.00"
    expect pays(acme.client.get("/contractors/me/calls"), "items.1.") == "45.00 35.00"
    close_bidding()
    expect [ann, bob].map(member => member.client.get("/jobs/{job_of(member)}").text_at("call"))
      == calls
  })
}

test "the pay can change again once a refusal reopens the call" {
  with_server(() => {
    HallOfTwo { ann, bob, acme, .. } = hall_with_min_pay_card()
    call = post_call(acme, 1, terms: "north/40/10")
    close_bidding()
    expect is_refused(change_pay(acme, call, "45"), 409, "bidding_closed")
    expect refuse_job(ann).status() == 200
    expect change_pay(acme, call, "45").status() == 200
    close_bidding()
    expect job_pay(bob) == "45.00"
  })
}

test "a job keeps the pay that it was filled at, whatever its call pays later" {
  with_server(() => {
    HallOfTwo { ann, bob, acme, .. } = hall_with_min_pay_card()
    call = post_call(acme, 2, terms: "north/35/10")
    _ = change_pay(acme, call, "42")
    close_bidding()
    _ = refuse_job(bob)
    expect change_pay(acme, call, "50").status() == 200
    expect job_pay(ann) == "42.00"
    expect bob.client.get("/members/me/jobs").json_at("items.0.pay") == "42.00"
  })
}

test "only its contractor changes a call's pay, to a good one, until it's canceled" {
  with_server(() => {
    HallOfTwo { hall, ann, acme, .. } = hall_with_min_pay_card()
    call = post_call(acme, 1, terms: "north/35/10")
    for pay in ["0", "1000.01", "40.001", "null", `40,"days":5`] {
      expect change_pay(acme, call, pay).status() == 400
    }

    expect acme.client.patch("/calls/{call}", "\{}").status() == 400
    (rival, stranger) = (new_contractor(hall, "rival").client, sign_up("stranger").client)
    for body in [`{"pay":40}`, `{"pay":35}`, `{"pay":0}`] {
      callers = [ann.client, rival, stranger, hall, anonymous()]
      expect callers.map(it => it.patch("/calls/{call}", body).status())
        == [404, 404, 404, 403, 401]
    }

    expect hall.patch("/calls/none", `{"pay":40}`).status() == 404
    expect pays(acme.client.get("/calls/{call}")) == "35.00 35.00"
    _ = acme.client.post("/calls/{call}/cancel", "")
    for pay in ["40", "35", "30"] {
      expect is_refused(change_pay(acme, call, pay), 409, "bidding_closed")
    }
  })
}

test "a contractor who is a dispatcher may change their own call's pay" {
  with_server(() => {
    HallOfTwo { hall, acme, .. } = hall_with_min_pay_card()
    expect set_access(hall, acme, "dispatcher").status() == 204
    call = post_call(acme, 1, terms: "north/35/10")
    expect pays(change_pay(acme, call, "1000")) == "1000.00 35.00"
  })
}

test "a call with no terms has no pay to change" {
  with_server(() => {
    HallOfTwo { hall, acme, .. } = hall_with_min_pay_card()
    _ = hall.patch("/rules", `{"areas":[]}`)
    call = post_call(acme, 1)
    expect pays(acme.client.get("/calls/{call}")) == "null null"
    expect is_refused(change_pay(acme, call, "40"), 409, "no_terms")
    move_clock(23h)
    expect is_refused(change_pay(acme, call, "40"), 409, "no_terms")
    close_bidding()
    expect is_refused(change_pay(acme, call, "40"), 409, "bidding_closed")
  })
}

test "a raise that's made as its time runs out is in the job just when it's accepted" {
  with_server(() => {
    HallOfTwo { hall, ann, bob, acme } = hall_with_min_pay_card()
    _ = hall.patch("/rules", `{"bidding_seconds":1}`)
    call = post_call(acme, 1, terms: "north/35/10")
    wait(each(490ms, 498ms, 499ms, 500ms, 501ms))
    (changed, _) = simulate(
      only: [],
      () => tasks.all(
        () => change_pay(acme, call, "45"),
        () => bob.client.put("/calls/{call}/bid", ""),
      ),
    )

    close_bidding()
    expect if changed.status() == 200 {
      job_pay(ann) == "45.00"
    } else {
      is_refused(changed, 409, "pay_fixed") and job_pay(bob) == "35.00"
    }
  })
}

test "a raise that's made as bidding closes is never in the job" {
  with_server(() => {
    HallOfTwo { hall, bob, acme, .. } = hall_with_min_pay_card()
    _ = hall.patch("/rules", `{"bidding_seconds":1}`)
    call = post_call(acme, 1, terms: "north/35/10")
    wait(each(990ms, 998ms, 999ms, 1s))
    (changed, _) = simulate(
      only: [],
      () => tasks.all(
        () => change_pay(acme, call, "45"),
        () => bob.client.put("/calls/{call}/bid", ""),
      ),
    )

    close_bidding()
    expect is_refused(changed, 409, "pay_fixed") or is_refused(changed, 409, "bidding_closed")
    expect job_pay(bob) == "35.00"
  })
}

// Posts a call at 45 and takes these steps. Bob's card then wins it, and this returns whether Ann,
// who is ahead of him, was charged a refusal.
fn is_charged_after(steps: fn(Person, Person, Str)) -> Bool {
  var is_charged = false
  with_server(() => {
    HallOfTwo { ann, bob, acme, .. } = hall_with_min_pay_card()
    steps(ann, acme, post_call(acme, 1, terms: "north/45/10"))
    close_bidding()
    is_charged = last_pass(ann).ends_with(", a refusal")
    expect not job_of(bob).is_empty() and refusals(ann) == if is_charged { 1 } else { 0 }
  })

  is_charged
}

fn want_at_least(member: Person, pay: Str) {
  put_card(member, "\{\"areas\":[\"north\"],\"min_pay\":{pay}}")
}

fn raise(contractor: Person, call: Str, pay: Str) {
  expect change_pay(contractor, call, pay).status() == 200
}

fn try_to_cut(contractor: Person, call: Str, pay: Str) {
  expect is_refused(change_pay(contractor, call, pay), 409, "pay_cut")
}

test "a raise doesn't excuse a member whose card no longer bids" {
  expect is_charged_after((ann, acme, call) => {
    remove_card(ann)
    raise(acme, call, "50")
  })

  expect is_charged_after((ann, acme, call) => {
    want_at_least(ann, "50")
    raise(acme, call, "46")
  })

  expect is_charged_after((ann, acme, call) => {
    raise(acme, call, "47")
    want_at_least(ann, "50")
    raise(acme, call, "48")
  })
}

test "a raise doesn't excuse a member who withdraws" {
  expect is_charged_after((ann, acme, call) => {
    raise(acme, call, "47")
    withdraw(call, ann)
  })

  expect is_charged_after((ann, acme, call) => {
    withdraw(call, ann)
    raise(acme, call, "50")
    withdraw(call, ann)
  })

  expect is_charged_after((ann, acme, call) => {
    remove_card(ann)
    raise(acme, call, "50")
    bid(call, [ann])
    withdraw(call, ann)
  })
}

test "an attempt to cut the pay doesn't excuse a member whose card no longer bids" {
  expect is_charged_after((ann, acme, call) => {
    remove_card(ann)
    try_to_cut(acme, call, "35")
    if each(false, true) { want_at_least(ann, "50") }
  })

  expect is_charged_after((ann, acme, call) => {
    want_at_least(ann, "45.01")
    try_to_cut(acme, call, "35")
  })

  expect is_charged_after((ann, acme, call) => {
    try_to_cut(acme, call, "42")
    want_at_least(ann, "46")
  })
}

test "an attempt to cut the pay doesn't excuse a member who has withdrawn" {
  expect is_charged_after((ann, acme, call) => {
    remove_card(ann)
    bid(call, [ann])
    withdraw(call, ann)
    try_to_cut(acme, call, "35")
  })
}
