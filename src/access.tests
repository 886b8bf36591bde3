import server/scenarios { move_clock, TestClient }
import ./scenes {
  bid, close_bidding, hire, listed, log_in, new_contractor, post_call, rained_out, refuse_job,
  report_hours, set_access, today, with_server, work_a_day,
}

with scenarios

test "a dispatcher who is a member can't cut their own hours, but can look after others" {
  with_server(() => {
    hall = log_in("hall")
    (ann, bob, acme) = (listed(hall, "ann"), listed(hall, "bob"), new_contractor(hall, "acme"))
    expect set_access(hall, ann, "dispatcher").status() == 204
    job = hire(acme, ann)
    _ = report_hours(acme.client, job, today(), "24")
    bar: Text = "/contractors/{acme.id}/bars/{ann.id}"
    _ = hall.put(bar, `{"grounds":"No harness"}`)

    expect report_hours(ann.client, job, today(), "2").status() == 403
    expect ann.client.post("/jobs/{job}/end", "").status() == 403
    expect ann.client.patch("/members/{ann.id}", `{"skills":["welding"]}`).status() == 403
    expect ann.client.delete(bar).status() == 403

    expect ann.client.patch("/members/{bob.id}", `{"skills":["welding"]}`).status() == 200
    expect report_hours(ann.client, hire(acme, bob), today(), "2").status() == 200
  })
}

// Tries every change to Ann's and Acme's records, their bar and their job, an hour too late for her
// to refuse it. Returns each reply's status and error.
fn try_changes(is_member: Bool, is_dispatcher: Bool) -> List<Text> {
  var answers = List<Text>()
  with_server(() => {
    hall = log_in("hall")
    (ann, acme) = (listed(hall, "ann"), new_contractor(hall, "acme"))
    caller = if is_member { ann } else { acme }
    if is_dispatcher {
      expect set_access(hall, caller, "dispatcher").status() == 204
    }

    job = hire(acme, ann)
    move_clock(25h)
    own: Text = if is_member { "/members" } else { "/contractors" }
    bar: Text = "/contractors/{acme.id}/bars/{ann.id}"
    client = caller.client
    var replies =
      [client.delete(bar), client.put(bar, `{"grounds":"No harness"}`)].map(it => copy it)
    _ = hall.put(bar, `{"grounds":"No harness"}`)
    replies.extend([
      client.delete(bar),
      client.patch("{own}/{caller.id}", `{"name":"Another"}`),
      client.post("/jobs/{job}/refuse", ""),
      report_hours(caller.client, job, today(), "8"),
      client.post("/jobs/{job}/end", rained_out),
    ])

    for reply in replies {
      status = reply.status()
      answers.push(if status < 400 { "{status}" } else { "{status} {reply.text_at("error")}" })
    }
  })

  answers
}

test "on their own record, a dispatcher is answered as an ordinary account is" {
  is_member = each(true, false)
  expect try_changes(is_member, is_dispatcher: true) == try_changes(is_member, is_dispatcher: false)
}

test "a dispatcher keeps an ordinary member's rights" {
  with_server(() => {
    hall = log_in("hall")
    (ann, acme) = (listed(hall, "ann"), new_contractor(hall, "acme"))
    expect set_access(hall, ann, "dispatcher").status() == 204
    _ = hire(acme, ann)
    expect refuse_job(ann).status() == 200
    expect ann.client.delete("/members/me/place").status() == 204
    expect ann.client.post("/members/me/place", "").status() == 201
  })
}

test "a dispatcher can't enroll themselves, or reset their own password or access" {
  with_server(() => {
    hall = log_in("hall")
    ann = listed(hall, "ann")
    expect set_access(hall, ann, "dispatcher").status() == 204
    path: Text = each("/members", "/contractors")
    expect hall.post(path, `{"login":"hall","name":"Me"}`).status() == 403
    expect ann.client.post(path, `{"login":"ann","name":"Me"}`).status() == 403
    expect ann.client.post(path, `{"login":"hall","name":"The boss"}`).status() == 201

    expect ann.client.put("/accounts/{ann.id}/password", `{"password":"a long one"}`).status()
      == 403
    expect set_access(ann.client, ann, "disabled").status() == 403
  })
}

test "however they're tied to a call, no member or other contractor can cancel it" {
  with_server(() => {
    hall = log_in("hall")
    (ann, passed, sent, refuser) =
      (listed(hall, "ann"), listed(hall, "bob"), listed(hall, "cy"), listed(hall, "dee"))
    (named, acme, rival) =
      (listed(hall, "ed"), new_contractor(hall, "acme"), new_contractor(hall, "rival"))
    _ = work_a_day(acme, ann, "8")
    call = post_call(acme, 2, by_name: [named])
    bid(call, [sent, refuser])
    close_bidding()
    expect refuse_job(refuser).status() == 200
    bid(call, [ann])

    for other in [ann, passed, sent, refuser, named, rival] {
      expect other.client.post("/calls/{call}/cancel", "").status() == 404
      expect hall.get("/calls/{call}").text_at("status") == "open"
    }

    expect hall.post("/calls/{call}/cancel", "").text_at("status") == "canceled"
  })
}

test "however they're tied to a member, no contractor or other member can give up their place" {
  with_server(() => {
    hall = log_in("hall")
    (ann, bob) = (listed(hall, "ann"), listed(hall, "bob"))
    firms = ["earlier", "acme", "calling", "barring"].map(name => new_contractor(hall, name))
    for firm in firms[..2] { _ = work_a_day(firm, ann, "8") }
    bid(post_call(firms[2], 1, by_name: [ann]), [ann, bob])
    _ = hall.put("/contractors/{firms[3].id}/bars/{ann.id}", `{"grounds":"No harness"}`)

    for other in firms + [bob] {
      expect other.client.delete("/members/{ann.id}/place").status() == 404
      expect ann.client.get("/members/me").int_at("place.position") == 1
    }

    expect hall.delete("/members/{ann.id}/place").status() == 204
    for other in firms + [bob] {
      expect other.client.post("/members/{ann.id}/place", "").status() == 404
    }
  })
}
