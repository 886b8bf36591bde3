// Each test plays a scene twice, with one of Ann's secrets changed. Then everyone else calls every
// route, and has to be sent the same bytes both times.
import server/scenarios { anonymous, Reply, TestClient, wait }
import server/two_worlds { Worlds }
import ./scenes {
  bid, change_pay, job_of, listed, log_in, new_contractor, north_and_south, Person, post_call,
  put_card, report_hours, today, with_server,
}

with scenarios

data Hall { dispatcher: TestClient, ann: Person, bo: Person, acme: Person, rival: Person }

// Ann is ahead of Bo on the list. His card asks for more than any call here pays.
fn hall_with_rival_contractors(edit worlds: Worlds) -> Hall {
  dispatcher = log_in("hall")
  _ = dispatcher.patch("/rules", `{"bidding_seconds":2}`)
  (ann, bo) = (listed(dispatcher, "ann", ["welding"]), listed(dispatcher, "bo", ["welding"]))
  _ = dispatcher.patch("/rules", north_and_south)
  put_card(bo, `{"areas":["north"],"min_pay":90}`)
  worlds.also_get([
    "/list?limit=1",
    "/members/me/history?limit=1",
    "/members/{ann.id}/coverage?through=2027-03",
  ])
  Hall {
    dispatcher,
    ann,
    bo,
    acme: new_contractor(dispatcher, "acme"),
    rival: new_contractor(dispatcher, "rival"),
  }
}

fn send(contractor: Person, member: Person) -> Text {
  bid(post_call(contractor, 1, ["welding"], terms: "north/40/5"), [member])
  wait(5s)
  job_of(member)
}

test "nobody else can tell how many hours I worked, not even my other contractors" {
  set_time_limit(5m)
  two_worlds.run(with_server, worlds => {
    Hall { ann, bo, acme, rival, .. } = hall_with_rival_contractors(edit worlds)
    earlier = send(rival, ann)
    _ = report_hours(rival.client, earlier, today(), "3")
    _ = rival.client.post("/jobs/{earlier}/end", "")

    job = send(acme, ann)
    _ = worlds.secretly(
      owner: ann.client,
      outsiders: [bo.client, rival.client, anonymous()],
      () => report_hours(acme.client, job, today(), "8"),
    )

    // Her own refusal would be answered "job_begun", which tells of the hours.
    for outsider in [bo, rival] { _ = outsider.client.post("/jobs/{job}/refuse", "") }
    _ = acme.client.post("/jobs/{job}/end", scenes.rained_out)
    _ = change_pay(rival, post_call(rival, 1, terms: "north/40/5"), "41")
  })
}

test "nobody else can tell why I was passed over, or that it was a refusal" {
  set_time_limit(5m)
  two_worlds.run(with_server, worlds => {
    Hall { dispatcher, ann, bo, acme, .. } = hall_with_rival_contractors(edit worlds)
    cy = listed(dispatcher, "cy", ["welding"])
    _ = worlds.secretly(
      owner: ann.client,
      outsiders: [bo.client, cy.client, acme.client],
      () => dispatcher.patch("/members/{ann.id}", `{"standing":"suspended"}`),
    )

    // The ids of Cy's job and of Bo's missed bid, and Bo's next place, mustn't count her refusal.
    _ = send(acme, cy)
    _ = (bo.client.delete("/members/me/place"), bo.client.post("/members/me/place", ""))
  })
}

test "no other member or contractor can tell what's in my history" {
  set_time_limit(5m)
  two_worlds.run(with_server, worlds => {
    Hall { dispatcher, ann, bo, acme, rival } = hall_with_rival_contractors(edit worlds)
    _ = worlds.secretly(
      owner: ann.client,
      outsiders: [bo.client, rival.client],
      () => dispatcher.put("/contractors/{acme.id}/bars/{ann.id}", `{"grounds":"No harness"}`),
    )
    _ = send(acme, bo)
  })
}

test "no other member or contractor can tell that I have a card" {
  set_time_limit(5m)
  two_worlds.run(with_server, worlds => {
    Hall { dispatcher, ann, bo, acme, rival } = hall_with_rival_contractors(edit worlds)
    _ = post_call(rival, 1, terms: "north/40/5")
    _ = worlds.secretly(
      owner: ann.client,
      outsiders: [bo.client, acme.client, rival.client, anonymous()],
      () => ann.client.put("/members/me/card", `{"areas":["south"],"min_pay":45}`),
    )

    // She's passed over either way, and the last call, which her card covers, is still open.
    job = send(acme, bo)
    _ = (report_hours(acme.client, job, today(), "8"), acme.client.post("/jobs/{job}/end", ""))
    _ = bo.client.post("/jobs/{send(acme, bo)}/refuse", "")
    _ = dispatcher.patch("/rules", `{"bidding_seconds":86400}`)
    _ = post_call(acme, 1, terms: "south/50/5")

    // Nor does it show when a change of pay brings a call within her card.
    for firm in [acme, rival] {
      _ = change_pay(firm, post_call(firm, 1, terms: "south/44/5"), "50")
    }
  })
}
