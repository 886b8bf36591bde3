import server/scenarios
import ./scenes {
  bid, close_bidding, column, job_of, listed, list_order, log_in, new_contractor, post_call,
  refuse_job, withdraw, with_server,
}

with scenarios

test "each member who is passed over sees why, and who was sent from behind them" {
  with_server(() => {
    hall = log_in("hall")
    ann = listed(hall, "ann")
    [bo, cy, di, ed, flo, gus, hal] = ["bo", "cy", "di", "ed", "flo", "gus", "hal"].map(
      name => listed(hall, name, ["rigging"])
    ) else panic("there are seven")
    _ = hall.patch("/members/{bo.id}", `{"standing":"suspended"}`)
    _ = hall.patch("/members/{cy.id}", `{"standing":"excused"}`)
    call = post_call(new_contractor(hall, "acme", share: 100), 2, ["rigging"], by_name: [gus])
    bid(call, [ann, bo, cy, ed, flo, gus, hal])
    close_bidding()

    passed = di.client.get("/members/me/passes")
    expect passed.text_at("items.0.call") == call and passed.int_at("items.0.position") == 4
    expect passed.text_at("items.0.explanation") == no_bid_explanation
    expect column(passed, "name", list: "items.0.sent_behind") == ["ed", "gus"]
    expect column(passed, "route", list: "items.0.sent_behind") == ["in_turn", "by_name"]
    expect column(flo.client.get("/members/me/passes"), "name", list: "items.0.sent_behind")
      == ["gus"]
    for member in [ed, hal] {
      expect member.client.get("/members/me/passes").int_at("items.size") == 0
    }

    dispatch = hall.get("/calls/{call}/dispatches").text_at("items.0.id")
    audit = hall.get("/dispatches/{dispatch}/passes")
    expect column(audit, "name") == ["ann", "bo", "cy", "di", "flo"]
    expect column(audit, "reason")
      == ["lacks_skill", "suspended", "excused", "no_bid", "requested_by_name"]

    expect ann.client.get("/members/{bo.id}/passes").status() == 404
    expect ann.client.get("/dispatches/{dispatch}/passes").status() == 403
  })
}

test "a reason cites the rules that were in force, whatever changes later" {
  with_server(() => {
    hall = log_in("hall")
    (ann, bo) = (listed(hall, "ann"), listed(hall, "bo", ["rigging"]))
    _ = hall.patch("/rules", `{"refusals_allowed":5}`)
    bid(post_call(new_contractor(hall, "acme"), 1, ["rigging"]), [ann, bo])
    close_bidding()
    _ = hall.patch("/rules", `{"refusals_allowed":1}`)
    _ = hall.patch("/members/{ann.id}", `{"skills":["rigging"]}`)

    passed = ann.client.get("/members/me/passes")
    expect passed.text_at("items.0.reason") == "lacks_skill"
      and passed.int_at("items.0.rules_version") == 1
  })
}

const no_bid_explanation = "You had no bid on this call when it was filled. If you were sent to it before, that used up your bid."

type LostBid = never_made | withdrawn | job_ended | job_refused

test "however a member came to have no bid, they're told just that, and can bid again" {
  with_server(() => {
    (way, bids_again) = (each(LostBid.all), each(false, true))
    hall = log_in("hall")
    (ann, bo, cy, di) =
      (listed(hall, "ann"), listed(hall, "bo"), listed(hall, "cy"), listed(hall, "di"))
    acme = new_contractor(hall, "acme")
    call = post_call(acme, 2)
    bid(call, [bo, cy, di])
    if way is not :never_made { bid(call, [ann]) }
    if way is :withdrawn { withdraw(call, ann) }
    close_bidding()
    if way is :job_ended {
      _ = acme.client.post("/jobs/{job_of(ann)}/end", scenes.rained_out)
    }

    if way is :job_refused { _ = refuse_job(ann) }

    // Bo's refusal reopens the call.
    _ = refuse_job(bo)
    expect ann.client.get("/calls/{call}").json_at("has_bid") == "false"
    if bids_again { bid(call, [ann]) }
    close_bidding()
    expect list_order(hall).has("ann") == not bids_again
    if not bids_again {
      passed = ann.client.get("/members/me/passes")
      expect passed.text_at("items.0.reason") == "no_bid"
      expect passed.text_at("items.0.explanation") == no_bid_explanation
    }
  })
}
