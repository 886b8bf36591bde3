// A contractor changes the pay on an open call.
import sim
import tasks
import server/scenarios { anonymous, kill, move_clock, Reply, start, wait }
import ./scenes {
  bid, HallOfTwo, change_pay, close_bidding, column, has_bid, is_refused, job_of, job_pay,
  last_pass, move_clock_to, new_contractor, hall_with_min_pay_card, post_call, posted_at, put_card,
  HallOfThree, hall_with_minute_bidding, refusals, refuse_job, set_access, sign_up, with_server,
}

with scenarios

// A call's pay and then its posted pay. `item` is the path to it, in a list.
fn pays(reply: Reply, item: Str = "") -> Text {
  "{reply.json_at("{item}pay")} {reply.json_at("{item}posted_pay")}"
}

test "a raise brings a call within a card, through a restart" {
  with_server(() => {
    HallOfTwo { ann, acme, .. } = hall_with_min_pay_card()
    call = post_call(acme, 1, terms: "north/35/10")
    posted = acme.client.get("/calls/{call}")
    expect not has_bid(ann, call)
    move_clock(1h)
    changed = change_pay(acme, call, "40")
    expect changed.status() == 200 and pays(changed) == "40.00 35.00"
    for field in ["id", "posted_at", "closes_at", "area", "days"] {
      expect changed.json_at(field) == posted.json_at(field)
    }

    expect has_bid(ann, call)
    kill()
    start([])
    close_bidding()
    expect job_pay(ann) == "40.00" and pays(ann.client.get("/calls/{call}")) == "40.00 35.00"
  })
}

test "a bid by hand stands through a raise" {
  with_server(() => {
    HallOfTwo { ann, acme, .. } = hall_with_min_pay_card()
    call = post_call(acme, 1, terms: "north/35/10")
    bid(call, [ann])
    expect change_pay(acme, call, "38").status() == 200
    close_bidding()
    expect job_pay(ann) == "38.00"
  })
}

test "a cut of one cent can't pick the hire, even on a reopened call" {
  with_server(() => {
    HallOfThree { hall, ann, bob, cy, acme } = hall_with_minute_bidding()
    call = post_call(acme, 1, terms: "north/44.99/10")
    bid(call, [cy])
    expect change_pay(acme, call, "45").status() == 200
    bid(call, [ann, bob])
    expect is_refused(change_pay(acme, call, "44.99"), 409, "pay_cut")
    move_clock_to(posted_at(hall, call) + 59s)
    expect is_refused(change_pay(acme, call, "44.99"), 409, "pay_cut")
    close_bidding()
    expect job_pay(ann) == "45.00"

    expect refuse_job(ann).status() == 200
    expect is_refused(change_pay(acme, call, "44.99"), 409, "pay_cut")
    close_bidding()
    expect job_pay(bob) == "45.00"
  })
}

test "a raise has to leave half of the bidding, so that the others have time to bid" {
  sim.set_max_delay(0ms)  // so that the first raise arrives at exactly 30 seconds
  with_server(() => {
    HallOfThree { hall, ann, acme, .. } = hall_with_minute_bidding()
    call = post_call(acme, 1, terms: "north/5/10")
    move_clock_to(posted_at(hall, call) + 30s)
    expect change_pay(acme, call, "6").status() == 200
    move_clock(1s)
    expect is_refused(change_pay(acme, call, "60"), 409, "pay_fixed")
    expect change_pay(acme, call, "6").status() == 200
    expect pays(acme.client.get("/calls/{call}")) == "6.00 5.00"
    bid(call, [ann])
    close_bidding()
    expect job_pay(ann) == "6.00"
    expect is_refused(change_pay(acme, call, "60"), 409, "bidding_closed")

    expect refuse_job(ann).status() == 200
    move_clock(10s)
    expect change_pay(acme, call, "60").status() == 200
  })
}

test "the time for a raise goes by the hall's rule as it then stands" {
  with_server(() => {
    HallOfThree { hall, acme, .. } = hall_with_minute_bidding()
    call = post_call(acme, 1, terms: "north/5/10")
    (seconds, delay, is_in_time) = each(
      (121, 0s, false),
      (20, 49s, true),
      (20, 51s, false),
      (61, 29_400ms, true),
      (61, 29_600ms, false),
    )
    _ = hall.patch("/rules", "\{\"bidding_seconds\":{seconds}}")
    move_clock_to(posted_at(hall, call) + delay)
    raised = change_pay(acme, call, "6")
    expect if is_in_time { raised.status() == 200 } else { is_refused(raised, 409, "pay_fixed") }
    expect is_refused(change_pay(acme, call, "4"), 409, "pay_cut")
  })
}

test "a bid that's made as the pay changes sends its member, for no less than was posted" {
  with_server(() => {
    HallOfTwo { ann, acme, .. } = hall_with_min_pay_card()
    call = post_call(acme, 1, terms: "north/35/10")
    _ = simulate(
      only: [],
      () => tasks.all(
        () => ann.client.put("/calls/{call}/bid", ""),
        () => tasks.map(["20", "38", "36"], pay => change_pay(acme, call, pay)),
      ),
    )

    expect has_bid(ann, call)
    close_bidding()
    expect job_pay(ann) == "38.00"
  })
}

test "a cut can't take a call outside a card, or send its member for less" {
  with_server(() => {
    HallOfTwo { ann, acme, .. } = hall_with_min_pay_card()
    call = post_call(acme, 1, terms: "north/399.90/10")
    expect is_refused(change_pay(acme, call, each("39.99", "40")), 409, "pay_cut")
    expect pays(acme.client.get("/calls/{call}")) == "399.90 399.90"
    close_bidding()
    expect job_pay(ann) == "399.90"
  })
}

test "a call keeps its turn, however often its pay changes" {
  with_server(() => {
    HallOfTwo { ann, bob, acme, .. } = hall_with_min_pay_card()
    calls = List.filled_by(2, _ => post_call(acme, 1, terms: "north/35/10"))
    for pay in ["41", "45", "45"] { expect change_pay(acme, calls[0], pay).status() == 200 }
    open = ann.client.get("/calls")
    expect column(open, "id") == calls
    expect pays(open, "items.0.") == "45.00 35.00" and pays(open, "items.1.") == "35.00 35.00"
    expect pays(acme.client.get("/contractors/me/calls"), "items.1.") == "45.00 35.00"
    close_bidding()
    expect [ann, bob].map(member => member.client.get("/jobs/{job_of(member)}").text_at("call"))
      == calls
  })
}

test "the pay can change again once a refusal reopens the call" {
  with_server(() => {
    HallOfTwo { ann, bob, acme, .. } = hall_with_min_pay_card()
    call = post_call(acme, 1, terms: "north/40/10")
    close_bidding()
    expect is_refused(change_pay(acme, call, "45"), 409, "bidding_closed")
    expect refuse_job(ann).status() == 200
    expect change_pay(acme, call, "45").status() == 200
    close_bidding()
    expect job_pay(bob) == "45.00"
  })
}

test "a job keeps the pay that it was filled at, whatever its call pays later" {
  with_server(() => {
    HallOfTwo { ann, bob, acme, .. } = hall_with_min_pay_card()
    call = post_call(acme, 2, terms: "north/35/10")
    _ = change_pay(acme, call, "42")
    close_bidding()
    _ = refuse_job(bob)
    expect change_pay(acme, call, "50").status() == 200
    expect job_pay(ann) == "42.00"
    expect bob.client.get("/members/me/jobs").json_at("items.0.pay") == "42.00"
  })
}

test "only its contractor changes a call's pay, to a good one, until it's canceled" {
  with_server(() => {
    HallOfTwo { hall, ann, acme, .. } = hall_with_min_pay_card()
    call = post_call(acme, 1, terms: "north/35/10")
    for pay in ["0", "1000.01", "40.001", "null", `40,"days":5`] {
      expect change_pay(acme, call, pay).status() == 400
    }

    expect acme.client.patch("/calls/{call}", "\{}").status() == 400
    (rival, stranger) = (new_contractor(hall, "rival").client, sign_up("stranger").client)
    for body in [`{"pay":40}`, `{"pay":35}`, `{"pay":0}`] {
      callers = [ann.client, rival, stranger, hall, anonymous()]
      expect callers.map(it => it.patch("/calls/{call}", body).status())
        == [404, 404, 404, 403, 401]
    }

    expect hall.patch("/calls/none", `{"pay":40}`).status() == 404
    expect pays(acme.client.get("/calls/{call}")) == "35.00 35.00"
    _ = acme.client.post("/calls/{call}/cancel", "")
    for pay in ["40", "35", "30"] {
      expect is_refused(change_pay(acme, call, pay), 409, "bidding_closed")
    }
  })
}

test "a contractor who is a dispatcher may change their own call's pay" {
  with_server(() => {
    HallOfTwo { hall, acme, .. } = hall_with_min_pay_card()
    expect set_access(hall, acme, "dispatcher").status() == 204
    call = post_call(acme, 1, terms: "north/35/10")
    expect pays(change_pay(acme, call, "1000")) == "1000.00 35.00"
  })
}

test "a call with no terms has no pay to change" {
  with_server(() => {
    HallOfTwo { hall, acme, .. } = hall_with_min_pay_card()
    _ = hall.patch("/rules", `{"areas":[]}`)
    call = post_call(acme, 1)
    expect pays(acme.client.get("/calls/{call}")) == "null null"
    expect is_refused(change_pay(acme, call, "40"), 409, "no_terms")
    move_clock(23h)
    expect is_refused(change_pay(acme, call, "40"), 409, "no_terms")
    close_bidding()
    expect is_refused(change_pay(acme, call, "40"), 409, "bidding_closed")
  })
}

test "a raise that's made as its time runs out is in the job just when it's accepted" {
  with_server(() => {
    HallOfTwo { hall, ann, bob, acme } = hall_with_min_pay_card()
    _ = hall.patch("/rules", `{"bidding_seconds":1}`)
    call = post_call(acme, 1, terms: "north/35/10")
    wait(each(490ms, 498ms, 499ms, 500ms, 501ms))
    (changed, _) = simulate(
      only: [],
      () => tasks.all(
        () => change_pay(acme, call, "45"),
        () => bob.client.put("/calls/{call}/bid", ""),
      ),
    )

    close_bidding()
    expect if changed.status() == 200 {
      job_pay(ann) == "45.00"
    } else {
      is_refused(changed, 409, "pay_fixed") and job_pay(bob) == "35.00"
    }
  })
}

test "a raise that's made as bidding closes is never in the job" {
  with_server(() => {
    HallOfTwo { hall, bob, acme, .. } = hall_with_min_pay_card()
    _ = hall.patch("/rules", `{"bidding_seconds":1}`)
    call = post_call(acme, 1, terms: "north/35/10")
    wait(each(990ms, 998ms, 999ms, 1s))
    (changed, _) = simulate(
      only: [],
      () => tasks.all(
        () => change_pay(acme, call, "45"),
        () => bob.client.put("/calls/{call}/bid", ""),
      ),
    )

    close_bidding()
    expect is_refused(changed, 409, "pay_fixed") or is_refused(changed, 409, "bidding_closed")
    expect job_pay(bob) == "35.00"
  })
}

// Plays these steps on a call that's posted at 45, and returns Ann's pass. A number is a new pay,
// and "min 50" is a new card for her.
fn pass_after(steps: Str) -> Text {
  var pass = ""
  with_server(() => {
    HallOfTwo { ann, bob, acme, .. } = hall_with_min_pay_card()
    call = post_call(acme, 1, terms: "north/45/10")
    for step in steps.split_text(", ") {
      match step.words().list() {
        ["bid"] => bid(call, [ann])
        ["withdraw"] => expect ann.client.delete("/calls/{call}/bid").status() == 204
        ["no", "card"] => expect ann.client.delete("/members/me/card").status() == 204
        ["min", pay] => put_card(ann, "\{\"areas\":[\"north\"],\"min_pay\":{pay}}")
        else => {
          is_cut = step.to_int() is some(pay) and pay < 45
          expect change_pay(acme, call, step).status() == if is_cut { 409 } else { 200 }
        }
      }
    }

    close_bidding()
    pass = last_pass(ann)
    expect not job_of(bob).is_empty() and refusals(ann) == pass.count("a refusal")
  })

  pass
}

test "neither a raise nor a cut that's refused excuses a missed bid" {
  steps = each(
    "no card, 35",
    "no card, 50",
    "min 45.01, 35",
    "min 50, 46",
    "42, min 46",
    "47, min 50, 48",
    "47, withdraw",
    "withdraw, 50, withdraw",
    "no card, 35, min 50",
    "no card, 50, bid, withdraw",
    "no card, bid, withdraw, 35",
  )

  expect pass_after(steps).ends_with(", a refusal")
}
