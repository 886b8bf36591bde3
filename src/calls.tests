import server/scenarios { move_clock }
import ./scenes {
  bid, column, is_refused, log_in, new_contractor, new_member, post_call, with_server,
}

with scenarios

test "members see an open call and bid on it until it closes" {
  with_server(() => {
    hall = log_in("hall")
    (ann, acme) = (new_member(hall, "ann"), new_contractor(hall, "acme"))
    call = post_call(acme, 2)
    expect column(ann.client.get("/calls"), "id") == [call]
    expect ann.client.get("/calls/{call}").text_at("closes_at").starts_with("2027-03-02T09:00")

    bid(call, [ann])
    expect ann.client.get("/calls/{call}").json_at("has_bid") == "true"
    expect ann.client.delete("/calls/{call}/bid").status() == 204
    expect ann.client.get("/calls/{call}").json_at("has_bid") == "false"

    move_clock(24h)
    expect is_refused(ann.client.put("/calls/{call}/bid", ""), 409, "bidding_closed")
    expect is_refused(ann.client.delete("/calls/{call}/bid"), 409, "bidding_closed")
  })
}

test "a contractor's calls and requests are kept from others" {
  with_server(() => {
    hall = log_in("hall")
    (ann, acme, rival) =
      (new_member(hall, "ann"), new_contractor(hall, "acme"), new_contractor(hall, "rival"))
    call = post_call(acme, 1, by_name: [ann])
    expect acme.client.get("/calls/{call}").text_at("by_name.0") == ann.id
    expect not ann.client.get("/calls/{call}").contains("by_name")
    expect rival.client.get("/calls/{call}").status() == 404
    expect rival.client.get("/calls").status() == 403
    expect rival.client.put("/calls/{call}/bid", "").status() == 403
    expect ann.client.post("/calls", `{"description":"x","headcount":1}`).status() == 403
    for other in [ann, rival] {
      expect other.client.post("/calls/{call}/cancel", "").status() == 404
    }
  })
}

test "a canceled call leaves the board" {
  with_server(() => {
    hall = log_in("hall")
    (ann, acme) = (new_member(hall, "ann"), new_contractor(hall, "acme"))
    call = post_call(acme, 1)
    expect acme.client.post("/calls/{call}/cancel", "").status() == 200
    expect hall.get("/calls").int_at("items.size") == 0
    expect column(acme.client.get("/contractors/me/calls"), "status") == ["canceled"]
    expect is_refused(ann.client.put("/calls/{call}/bid", ""), 409, "bidding_closed")
  })
}

test "a call names real members, once each, and no more than its headcount" {
  with_server(() => {
    hall = log_in("hall")
    (ann, acme) = (new_member(hall, "ann"), new_contractor(hall, "acme"))
    (rest, status) = each(
      (`0`, 400),
      (`1,"by_name":["ANN","x"]`, 400),
      (`2,"by_name":["ANN","ANN"]`, 400),
      (`2,"by_name":["ANN","x"]`, 422),
    )

    body = `{"description":"x","headcount":REST}`.replace("REST", rest).replace("ANN", ann.id)
    expect acme.client.post("/calls", body).status() == status
  })
}

test "a contractor has at most 200 open calls" {
  with_server(() => {
    acme = new_contractor(log_in("hall"), "acme")
    for _ in 0..200 { _ = post_call(acme, 1) }
    expect is_refused(
      acme.client.post("/calls", `{"description":"x","headcount":1}`),
      409,
      "too_many_calls",
    )
  })
}

test "a contractor posts at most 500 calls in 24 hours, even if they cancel them" {
  set_time_limit(2m)
  with_server(() => {
    hall = log_in("hall")
    (acme, rival) = (new_contractor(hall, "acme"), new_contractor(hall, "rival"))
    for posted in 1..=500 {
      expect acme.client.post("/calls/{post_call(acme, 1)}/cancel", "").status() == 200
      if posted == 1 { move_clock(1h) }
    }

    body = `{"description":"x","headcount":1}`
    move_clock(22h)
    expect is_refused(acme.client.post("/calls", body), 409, "too_many_calls")
    expect rival.client.post("/calls", body).status() == 201

    // Only the first is now a day old.
    move_clock(90m)
    expect acme.client.post("/calls", body).status() == 201
    expect is_refused(acme.client.post("/calls", body), 409, "too_many_calls")
  })
}
