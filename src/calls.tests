import server/scenarios { move_clock }
import ./dispatch
import ./job_routes
import ./old_hall
import ./returns
import ./scenes {
  bid, change_pay, close_bidding, column, hall_with_minute_bidding, is_refused, job_of, listed,
  log_in, new_contractor, new_member, north_and_south, post_call, withdraw, with_server,
}

with scenarios

test "members see an open call and bid on it until it closes" {
  with_server(() => {
    hall = log_in("hall")
    (ann, acme) = (new_member(hall, "ann"), new_contractor(hall, "acme"))
    call = post_call(acme, 2)
    expect column(ann.client.get("/calls"), "id") == [call]
    expect ann.client.get("/calls/{call}").text_at("closes_at").starts_with("2027-03-02T09:00")

    bid(call, [ann])
    expect ann.client.get("/calls/{call}").json_at("has_bid") == "true"
    withdraw(call, ann)
    expect ann.client.get("/calls/{call}").json_at("has_bid") == "false"

    move_clock(24h)
    expect is_refused(ann.client.put("/calls/{call}/bid", ""), 409, "bidding_closed")
    expect is_refused(ann.client.delete("/calls/{call}/bid"), 409, "bidding_closed")
  })
}

test "a contractor's calls and requests are kept from others" {
  with_server(() => {
    hall = log_in("hall")
    (ann, acme, rival) =
      (new_member(hall, "ann"), new_contractor(hall, "acme"), new_contractor(hall, "rival"))
    call = post_call(acme, 1, by_name: [ann])
    expect acme.client.get("/calls/{call}").text_at("by_name.0") == ann.id
    expect not ann.client.get("/calls/{call}").contains("by_name")
    expect rival.client.get("/calls/{call}").status() == 404
    expect rival.client.get("/calls").status() == 403
    expect rival.client.put("/calls/{call}/bid", "").status() == 403
    expect ann.client.post("/calls", `{"description":"x","headcount":1}`).status() == 403
    for other in [ann, rival] {
      expect other.client.post("/calls/{call}/cancel", "").status() == 404
    }
  })
}

test "a canceled call leaves the board" {
  with_server(() => {
    hall = log_in("hall")
    (ann, acme) = (new_member(hall, "ann"), new_contractor(hall, "acme"))
    call = post_call(acme, 1)
    expect acme.client.post("/calls/{call}/cancel", "").status() == 200
    expect hall.get("/calls").int_at("items.size") == 0
    expect column(acme.client.get("/contractors/me/calls"), "status") == ["canceled"]
    expect is_refused(ann.client.put("/calls/{call}/bid", ""), 409, "bidding_closed")
  })
}

test "a call names real members, once each, and no more than its headcount" {
  with_server(() => {
    hall = log_in("hall")
    (ann, acme) = (new_member(hall, "ann"), new_contractor(hall, "acme"))
    (rest, status) = each(
      (`0`, 400),
      (`1,"by_name":["ANN","x"]`, 400),
      (`2,"by_name":["ANN","ANN"]`, 400),
      (`2,"by_name":["ANN","x"]`, 422),
    )

    body = `{"description":"x","headcount":REST}`.replace("REST", rest).replace("ANN", ann.id)
    expect acme.client.post("/calls", body).status() == status
  })
}

test "a call's names are checked first, then that it has terms, and then its area" {
  with_server(() => {
    acme = hall_with_minute_bidding().acme.client
    for (rest, status, code) in [
      (`"by_name":["x","y"]`, 400, "bad_names"),
      (`"by_name":["x"]`, 422, "no_such_member"),
      (`"by_name":[]`, 422, "terms_needed"),
      (`"pay":45,"days":10`, 422, "no_such_area"),
    ] {
      body = `{"description":"x","headcount":1,"area":"east",REST}`.replace("REST", rest)
      expect is_refused(acme.post("/calls", body), status, code)
    }
  })
}

test "a contractor has at most 200 open calls" {
  with_server(() => {
    acme = new_contractor(log_in("hall"), "acme")
    for _ in 0..200 { _ = post_call(acme, 1) }
    expect is_refused(
      acme.client.post("/calls", `{"description":"x","headcount":1}`),
      409,
      "too_many_calls",
    )
  })
}

test "a contractor posts at most 500 calls in 24 hours, even if they cancel them" {
  set_time_limit(2m)
  with_server(() => {
    hall = log_in("hall")
    (acme, rival) = (new_contractor(hall, "acme"), new_contractor(hall, "rival"))
    for posted in 1..=500 {
      expect acme.client.post("/calls/{post_call(acme, 1)}/cancel", "").status() == 200
      if posted == 1 { move_clock(1h) }
    }

    body = `{"description":"x","headcount":1}`
    move_clock(22h)
    expect is_refused(acme.client.post("/calls", body), 409, "too_many_calls")
    expect rival.client.post("/calls", body).status() == 201

    // Only the first is now a day old.
    move_clock(90m)
    expect acme.client.post("/calls", body).status() == 201
    expect is_refused(acme.client.post("/calls", body), 409, "too_many_calls")
  })
}

test "a change of pay isn't a new call, so it's outside the limits on open and daily calls" {
  set_time_limit(2m)
  with_server(() => {
    hall = log_in("hall")
    _ = hall.patch("/rules", north_and_south)
    acme = new_contractor(hall, "acme")
    call = post_call(acme, 1, terms: "north/0.50/5")
    for pay in 1..=500 { expect change_pay(acme, call, "{pay}").status() == 200 }
    for _ in 1..200 { _ = post_call(acme, 1, terms: "north/40/5") }
    expect change_pay(acme, call, "501").status() == 200
  })
}

test "a call and its jobs show its terms, or nulls, whatever becomes of the hall's areas" {
  with_server(() => {
    hall = log_in("hall")
    (ann, acme) = (listed(hall, "ann"), new_contractor(hall, "acme"))
    has_terms = each(true, false)
    if has_terms { _ = hall.patch("/rules", north_and_south) }
    call = post_call(acme, 1, terms: if has_terms { "north/40/5" } else { "" })
    bid(call, [ann])
    expect hall.patch("/rules", `{"areas":["east"]}`).status() == 200
    close_bidding()

    for reply in [acme.client.get("/calls/{call}"), ann.client.get("/jobs/{job_of(ann)}")] {
      shown = ["area", "pay", "days"].map(term => reply.json_at(term)).join(" ")
      expect shown == if has_terms { `"north" 40.00 5` } else { "null null null" }
    }
  })
}

test "a call gives all three terms or none, and has to while the hall has areas" {
  with_server(() => {
    hall = log_in("hall")
    acme = new_contractor(hall, "acme").client
    cases: List<(Text, Text, Text)> = [
      // The terms, and the answers of a hall without areas and of one with them.
      ("", "201", "terms_needed"),
      (`,"area":null,"pay":null,"days":null`, "201", "terms_needed"),
      (`,"area":"north","pay":40`, "terms_needed", "terms_needed"),
      (`,"area":"east","days":5`, "terms_needed", "terms_needed"),
      (`,"pay":40,"days":5`, "terms_needed", "terms_needed"),
      (`,"area":"east","pay":40,"days":5`, "no_such_area", "no_such_area"),
      (`,"area":"North","pay":40,"days":5`, "no_such_area", "no_such_area"),
      (`,"area":"north","pay":0.01,"days":1`, "no_such_area", "201"),
      (`,"area":"south","pay":1000,"days":1000`, "no_such_area", "201"),
      (`,"area":"north","pay":0,"days":5`, "400", "400"),
      (`,"area":"north","pay":1000.01,"days":5`, "400", "400"),
      (`,"area":"north","pay":40.001,"days":5`, "400", "400"),
      (`,"area":"north","pay":40,"days":0`, "400", "400"),
      (`,"area":"north","pay":40,"days":1001`, "400", "400"),
    ]

    has_areas = each(false, true)
    if has_areas { _ = hall.patch("/rules", north_and_south) }
    for (terms, without_areas, with_areas) in cases {
      reply = acme.post("/calls", `{"description":"x","headcount":1REST}`.replace("REST", terms))
      answer: Text = if reply.status() == 422 { reply.text_at("error") } else { "{reply.status()}" }
      expect answer == if has_areas { with_areas } else { without_areas }
    }
  })
}

test "a raise brings back a bid that a saved cut took away, and the call stays one that was cut" {
  hall = old_hall.after_cut()
  expect not has_own_bid(hall, "call", hall.call("call"), "ann")

  pay: Pay = each(44.99, 45)
  after = old_hall.changed(hall, "acme", (state, _) => save_raise(edit state, "call", pay, 1m))
  call = after.call("call")
  expect has_own_bid(after, "call", call, "ann") == (pay == 45)
    and has_own_bid(after, "call", call, "cy")
  expect call.past_pay?.last_cut == "cut"
}

test "bids and jobs that were saved with no pay are at the posted pay, through a raise" {
  reopened = returns.refuse_saved(old_hall.before_pay_could_change(), "bob")
  raised = old_hall.changed(reopened, "acme", (state, _) => save_raise(edit state, "call", 50, 1m))
  (hall, _) = dispatch.fill_saved(raised)
  jobs = hall.jobs.all().to_list().map(((id, job)) => job_routes.view(hall, id, job))
  expect jobs.map(job => "{job.member} {job.pay else panic("the call has terms")}").sorted()
    == ["ann 45.00", "bob 45.00", "cy 50.00"]
  expect hall.call("call").terms?.pay == Pay(50) and hall.call("call").posted_pay() == Pay(45)
}
