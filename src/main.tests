// Tests of the whole server: who may see what, random requests, and crashes.
import json
import tasks
import server/access_test { Customer }
import server/request_search
import server/scenarios { Reply, TestClient, wait }
import ./scenes {
  bid, change_pay, column, job_of, list_order, listed, log_in, new_contractor, post_call, put_card,
  refuse_job, report_hours, sign_up, today, with_server,
}

with scenarios

// Here a customer is a contractor and the two members who work for them. The limits are low, so
// that a few requests can reach them.
fn set_up_customer(name: Str) -> Customer {
  hall = log_in("hall")
  _ = hall.patch("/rules", `{"bidding_seconds":2,"short_job_hours":10,"refusals_allowed":1}`)
  _ = hall.patch("/rules", `{"areas":["north","south"],"card_excuses":["area","days"]}`)
  (first, second) = (listed(hall, "{name}-a", ["{name}"]), listed(hall, "{name}-b", ["{name}"]))
  firm = new_contractor(hall, "{name}-firm", share: 50)
  for round in 0..3 {
    bid(post_call(firm, 1, ["{name}"], by_name: [second], terms: "north/40/5"), [second])
    wait(5s)
    if round == 0 {
      _ = report_hours(firm.client, job_of(second), today(), "8")
      _ = firm.client.post("/jobs/{job_of(second)}/end", "")
    } else if round == 1 {
      _ = refuse_job(second)
    }
  }

  _ = hall.put("/contractors/{firm.id}/bars/{first.id}", `{"grounds":"No harness"}`)
  _ = hall.patch("/rules", `{"bidding_seconds":600}`)
  open_call = post_call(firm, 1, terms: "south/40/5")
  bid(open_call, [first])
  _ = change_pay(firm, open_call, "42")
  put_card(second, `{"areas":["north"],"min_pay":40}`)
  _ = second.client.get("/members/{second.id}/coverage?through=2027-03")
  _ = second.client.get("/members/{second.id}/jobs")
  _ = second.client.get("/members/{second.id}/card")
  passwords = json.object().put("old_password", "{name}-c password").put("password", "{name} anew")
  _ = sign_up("{name}-c").client.put("/password", passwords.finish())
  _ = (first.client.delete("/members/me/place"), first.client.post("/members/me/place", ""))
  spare = log_in("{name}-a")
  Customer {
    people: [firm.client, second.client, first.client],
    staff: [hall],
    staff_only: [
      "POST /members",
      "PATCH /members/:id",
      "POST /contractors",
      "GET /contractors",
      "PATCH /contractors/:id",
      "/contractors/:id/bars/:member",
      "PATCH /rules",
      "/calls/:id/dispatches",
      "/dispatches/*",
      "/accounts/*",
      "GET /dispatchers",
    ],
    leavers: [(spare, spare.new_request("POST", "/logout", ""))],
  }
}

test "each route keeps people's records apart" {
  set_time_limit(5m)
  access_test.run(with_server, set_up_customer, [
    // The whole hall sees the list, the roster's names, the rules and the calls.
    :shared("GET /list"),
    :shared("GET /members"),
    :shared("GET /rules"),
    :shared("GET /rules/:version"),
    :shared("GET /calls"),
    :shared("GET /calls/:id"),
    :shared("/calls/:id/bid"),

    // A contractor may ask for any member, and a member is told about any call that passed them
    // over.
    :shared("POST /calls"),
    :shared_reply("GET /members/:id/passes"),

    // A member's old card is keyed by the hall's latest call, so it looks like a row of
    // whoever posted that. A stored rule says that only the member adds one.
    :shared_table("past_cards"),
  ])
}

test "no sequence of requests breaks a rule" (seed: request_search.Seed) {
  set_time_limit(5m)
  request_search.run(with_server, seed, set_up_customer)
}

test "whatever fails during a dispatch, it happens once and in full" {
  with_server(() => {
    hall = log_in("hall")
    _ = hall.patch("/rules", `{"bidding_seconds":5}`)
    (ann, bo, cy) = (listed(hall, "ann"), listed(hall, "bo"), listed(hall, "cy"))
    acme = new_contractor(hall, "acme")
    bid(post_call(acme, 1), [bo, cy])
    simulate(() => wait(8s))
    wait(90s)

    expect list_order(hall) == ["ann", "cy"]
    expect column(acme.client.get("/contractors/me/jobs"), "member") == [bo.id]
    expect column(ann.client.get("/members/me/passes"), "reason") == ["no_bid"]
    expect ann.client.get("/members/me").int_at("place.refusals") == 1
  })
}

test "whatever fails, an acknowledged call is kept and a retry doesn't post it twice" {
  with_server(() => {
    acme = new_contractor(log_in("hall"), "acme").client
    replies = simulate(() => tasks.map_index(2, i => post_once(acme, i)))
    saved = acme.get("/contractors/me/calls")
    for reply in replies {
      if reply.end is :status(201) { expect saved.contains(reply.text_at("id")) }
    }

    for i in 0..2 { expect post_once(acme, i).status() == 201 }
    expect acme.get("/contractors/me/calls").int_at("items.size") == 2
  })
}

fn post_once(contractor: TestClient, key: Int) -> Reply {
  contractor.with_header("idempotency-key", "key-{key}")
    .post("/calls", `{"description":"Deck","headcount":1}`)
}
