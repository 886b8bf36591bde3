import server/scenarios
import ./scenes {
  bid, close_bidding, column, listed, log_in, new_contractor, post_call, with_server, job_of,
  refuse_job,
}

with scenarios

test "each member who is passed over sees why, and who was sent from behind them" {
  with_server(() => {
    hall = log_in("hall")
    ann = listed(hall, "ann")
    [bo, cy, di, ed, flo, gus, hal] = ["bo", "cy", "di", "ed", "flo", "gus", "hal"].map(
      name => listed(hall, name, ["rigging"])
    ) else panic("there are seven")
    _ = hall.patch("/members/{bo.id}", `{"standing":"suspended"}`)
    _ = hall.patch("/members/{cy.id}", `{"standing":"excused"}`)
    call = post_call(new_contractor(hall, "acme", share: 100), 2, ["rigging"], by_name: [gus])
    bid(call, [ann, bo, cy, ed, flo, gus, hal])
    close_bidding()

    passed = di.client.get("/members/me/passes")
    expect passed.text_at("items.0.call") == call and passed.int_at("items.0.position") == 4
    expect passed.text_at("items.0.explanation") == "You hadn't said that you would take this call."
    expect column(passed, "name", list: "items.0.sent_behind") == ["ed", "gus"]
    expect column(passed, "route", list: "items.0.sent_behind") == ["in_turn", "by_name"]
    expect column(flo.client.get("/members/me/passes"), "name", list: "items.0.sent_behind")
      == ["gus"]
    for member in [ed, hal] {
      expect member.client.get("/members/me/passes").int_at("items.size") == 0
    }

    dispatch = hall.get("/calls/{call}/dispatches").text_at("items.0.id")
    audit = hall.get("/dispatches/{dispatch}/passes")
    expect column(audit, "name") == ["ann", "bo", "cy", "di", "flo"]
    expect column(audit, "reason")
      == ["lacks_skill", "suspended", "excused", "no_bid", "requested_by_name"]

    expect ann.client.get("/members/{bo.id}/passes").status() == 404
    expect ann.client.get("/dispatches/{dispatch}/passes").status() == 403
  })
}

test "a reason cites the rules that were in force, whatever changes later" {
  with_server(() => {
    hall = log_in("hall")
    (ann, bo) = (listed(hall, "ann"), listed(hall, "bo", ["rigging"]))
    _ = hall.patch("/rules", `{"refusals_allowed":5}`)
    bid(post_call(new_contractor(hall, "acme"), 1, ["rigging"]), [ann, bo])
    close_bidding()
    _ = hall.patch("/rules", `{"refusals_allowed":1}`)
    _ = hall.patch("/members/{ann.id}", `{"skills":["rigging"]}`)

    passed = ann.client.get("/members/me/passes")
    expect passed.text_at("items.0.reason") == "lacks_skill"
      and passed.int_at("items.0.rules_version") == 1
  })
}

test "a member with no bid isn't told that they never made one" {
  with_server(() => {
    hall = log_in("hall")
    (ann, bo, cy) = (listed(hall, "ann"), listed(hall, "bo"), listed(hall, "cy"))
    acme = new_contractor(hall, "acme")
    bid(post_call(acme, 2), [ann, bo, cy])
    close_bidding()
    _ = acme.client.post("/jobs/{job_of(ann)}/end", "")

    // Bo's refusal reopens the call, and Cy is sent.
    _ = refuse_job(bo)
    close_bidding()
    passed = ann.client.get("/members/me/passes")
    expect column(passed, "name", list: "items.0.sent_behind") == ["cy"]
    expect not passed.text_at("items.0.explanation").contains("hadn't said")
  })
}
