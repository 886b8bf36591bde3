import server/scenarios { move_clock, TestClient }
import ./scenes {
  column, hire, is_refused, job_of, listed, log_in, new_contractor, Person, rained_out, refuse_job,
  report_hours, sign_up, today, with_server,
}

with scenarios

fn appoint(hall: TestClient, person: Person) {
  expect hall.put("/accounts/{person.id}/access", `{"access":"dispatcher"}`).status() == 204
}

test "a dispatcher who is a member can't cut their own hours, but can look after others" {
  with_server(() => {
    hall = log_in("hall")
    (ann, bob, acme) = (listed(hall, "ann"), listed(hall, "bob"), new_contractor(hall, "acme"))
    appoint(hall, ann)
    job = hire(acme, ann)
    _ = report_hours(acme, job, today(), "24")
    bar: Text = "/contractors/{acme.id}/bars/{ann.id}"
    _ = hall.put(bar, `{"grounds":"No harness"}`)

    expect report_hours(ann, job, today(), "2").status() == 403
    expect ann.client.post("/jobs/{job}/end", "").status() == 403
    expect ann.client.patch("/members/{ann.id}", `{"skills":["welding"]}`).status() == 403
    expect ann.client.delete(bar).status() == 403

    expect ann.client.patch("/members/{bob.id}", `{"skills":["welding"]}`).status() == 200
    expect report_hours(ann, hire(acme, bob), today(), "2").status() == 200
  })
}

// Tries every change to Ann's and Acme's records, their bar and their job, an hour too late for her
// to refuse it. Returns each reply's status and error.
fn try_changes(is_member: Bool, is_dispatcher: Bool) -> List<Text> {
  var answers = List<Text>()
  with_server(() => {
    hall = log_in("hall")
    (ann, acme) = (listed(hall, "ann"), new_contractor(hall, "acme"))
    caller = if is_member { ann } else { acme }
    if is_dispatcher { appoint(hall, caller) }
    job = hire(acme, ann)
    move_clock(25h)
    own: Text = if is_member { "/members" } else { "/contractors" }
    bar: Text = "/contractors/{acme.id}/bars/{ann.id}"
    client = caller.client
    var replies =
      [client.delete(bar), client.put(bar, `{"grounds":"No harness"}`)].map(it => copy it)
    _ = hall.put(bar, `{"grounds":"No harness"}`)
    replies.extend([
      client.delete(bar),
      client.patch("{own}/{caller.id}", `{"name":"Another"}`),
      client.post("/jobs/{job}/refuse", ""),
      report_hours(caller, job, today(), "8"),
      client.post("/jobs/{job}/end", rained_out),
    ])

    for reply in replies {
      status = reply.status()
      answers.push(if status < 400 { "{status}" } else { "{status} {reply.text_at("error")}" })
    }
  })

  answers
}

test "on their own record, a dispatcher is answered as an ordinary account is" {
  is_member = each(true, false)
  expect try_changes(is_member, is_dispatcher: true) == try_changes(is_member, is_dispatcher: false)
}

test "a dispatcher keeps an ordinary member's rights" {
  with_server(() => {
    hall = log_in("hall")
    (ann, acme) = (listed(hall, "ann"), new_contractor(hall, "acme"))
    appoint(hall, ann)
    _ = hire(acme, ann)
    expect refuse_job(ann).status() == 200
    expect ann.client.delete("/members/me/place").status() == 204
    expect ann.client.post("/members/me/place", "").status() == 201
  })
}

test "a dispatcher can't enroll themselves, or reset their own password or access" {
  with_server(() => {
    hall = log_in("hall")
    ann = listed(hall, "ann")
    appoint(hall, ann)
    path: Text = each("/members", "/contractors")
    expect hall.post(path, `{"login":"hall","name":"Me"}`).status() == 403
    expect ann.client.post(path, `{"login":"ann","name":"Me"}`).status() == 403
    expect ann.client.post(path, `{"login":"hall","name":"The boss"}`).status() == 201

    expect ann.client.put("/accounts/{ann.id}/password", `{"password":"a long one"}`).status()
      == 403
    expect ann.client.put("/accounts/{ann.id}/access", `{"access":"disabled"}`).status() == 403
  })
}
