import server/scenarios { anonymous, as_user, kill, start, TestClient }
import ./scenes {
  bid, close_bidding, column, is_refused, job_of, listed, sign_up, new_member, Person, post_call,
  HallOfThree, hall_with_minute_bidding, with_server,
}

with scenarios

test "the admin appoints and dismisses a dispatcher, who can't turn on them" {
  with_server(() => {
    joined = anonymous().post("/join", `{"name":"dee","password":"dee password"}`)
    admin = anonymous().post("/login", `{"name":"hall","password":"hall password"}`)
    dee = Person { id: joined.text_at("id"), client: as_user("dee").with_login(joined) }
    hall = Person { id: admin.text_at("id"), client: as_user("hall").with_login(admin) }
    expect scenes.set_access(dee.client, dee, "dispatcher").status() == 403
    expect scenes.set_access(hall.client, dee, "dispatcher").status() == 204
    expect dee.client.get("/contractors").status() == 200
    expect scenes.set_access(dee.client, hall, "disabled").status() == 403

    expect scenes.set_access(hall.client, dee, "ordinary").status() == 204
    expect dee.client.get("/contractors").status() == 403
  })
}

test "a dispatcher can't appoint another, but can disable them and let them back in" {
  with_server(() => {
    (hall, dan, eve) = (scenes.log_in("hall"), sign_up("dan"), sign_up("eve"))
    expect scenes.set_access(hall, dan, "dispatcher").status() == 204
    expect is_refused(scenes.set_access(dan.client, eve, "dispatcher"), 403, "not_allowed")
    expect eve.client.get("/contractors").status() == 403

    expect scenes.set_access(dan.client, eve, "disabled").status() == 204
    expect eve.client.get("/contractors").status() == 401
    expect scenes.set_access(dan.client, eve, "ordinary").status() == 204
    expect scenes.log_in("eve").get("/contractors").status() == 403
  })
}

// The logins on every page of the list.
fn dispatchers(reader: TestClient, limit: Int) -> List<Text> {
  var logins = List<Text>(), from = ""
  loop {
    page = reader.get("/dispatchers?limit={limit}&from={from}")
    expect 1 <= page.int_at("items.size") <= limit
    logins.append(column(page, "login"))
    if page.json_at("next") == "null" { return logins }
    from = page.text_at("next")
  }
}

test "the dispatchers, and nobody else, can list the dispatchers" {
  with_server(() => {
    HallOfThree { hall, ann, acme, .. } = hall_with_minute_bidding()
    (dan, eve) = (sign_up("dan"), sign_up("eve"))
    for _ in 0..2 { _ = scenes.set_access(hall, dan, "dispatcher") }
    for reader in [hall, dan.client] {
      for limit in [1, 2, 50] { expect dispatchers(reader, limit) == ["hall", "dan"] }
    }

    expect hall.get("/dispatchers").json_at("items.1")
      == json.object().put("id", dan.id).put("login", "dan").finish()
    for other in [ann, acme, eve] { expect other.client.get("/dispatchers").status() == 403 }
    expect anonymous().get("/dispatchers").status() == 401

    expect scenes.set_access(hall, dan, each("disabled", "ordinary")).status() == 204
    expect dispatchers(hall, limit: 1) == ["hall"]
  })
}

test "dismissing the last dispatcher on a page doesn't lose the next" {
  with_server(() => {
    (hall, dan, eve) = (scenes.log_in("hall"), sign_up("dan"), sign_up("eve"))
    for person in [eve, dan] { _ = scenes.set_access(hall, person, "dispatcher") }
    next = hall.get("/dispatchers?limit=2").text_at("next")
    _ = scenes.set_access(hall, dan, "disabled")
    expect column(hall.get("/dispatchers?from={next}"), "login") == ["eve"]
  })
}

// Eve's account is saved just as it would be if Dan had appointed her, as he once could.
test "a dismissed dispatcher can't be brought back by another" {
  with_server(() => {
    (hall, dan, eve) = (scenes.log_in("hall"), sign_up("dan"), sign_up("eve"))
    for person in [dan, eve] { _ = scenes.set_access(hall, person, "dispatcher") }
    kill()
    start([])
    expect dispatchers(hall, limit: 2) == ["hall", "dan", "eve"]
    expect scenes.set_access(hall, dan, "disabled").status() == 204
    expect is_refused(scenes.set_access(eve.client, dan, "dispatcher"), 403, "not_allowed")
    expect anonymous().post("/login", `{"name":"dan","password":"dan password"}`).status() == 403

    // Letting him back in doesn't give him his powers back.
    expect scenes.set_access(eve.client, dan, "ordinary").status() == 204
    expect scenes.log_in("dan").get("/contractors").status() == 403
  })
}

test "a dispatcher can't dismiss another, or take over their account" {
  with_server(() => {
    (hall, dan, eve) = (scenes.log_in("hall"), sign_up("dan"), sign_up("eve"))
    for person in [dan, eve] { _ = scenes.set_access(hall, person, "dispatcher") }
    for level in Access.all {
      expect scenes.set_access(dan.client, eve, level.name).status() == 403
    }

    expect dan.client.put("/accounts/{eve.id}/password", `{"password":"a long one"}`).status()
      == 403
    expect eve.client.get("/contractors").status() == 200
  })
}

test "a member who is disabled keeps their place, and sees what was done to their account" {
  with_server(() => {
    hall = scenes.log_in("hall")
    ann = listed(hall, "ann")
    expect scenes.set_access(hall, ann, "disabled").status() == 204
    expect ann.client.get("/members/me").status() == 401
    expect scenes.set_access(hall, ann, "ordinary").status() == 204
    expect hall.put("/accounts/{ann.id}/password", `{"password":"only for today"}`).status() == 204

    back = as_user("ann")
      .with_login(anonymous().post("/login", `{"name":"ann","password":"only for today"}`))
    expect back.put("/password", `{"old_password":"only for today","password":"ann password"}`)
        .status()
      == 200
    expect scenes.log_in("ann").get("/members/me").int_at("place.position") == 1
    expect column(scenes.log_in("ann").get("/members/me/history?limit=3"), "event.type")
      == ["password_reset", "account_enabled", "account_disabled"]
  })
}

test "history tells of being disabled and let back in, and of no other change of access" {
  with_server(() => {
    (first, second) = (each(Access.all), each(Access.all))
    hall = scenes.log_in("hall")
    ann = listed(hall, "ann")
    var told: List<Text> = ["signed_list", "record_changed"]
    for (was, now) in [(Access.ordinary, first), (first, second)] {
      expect scenes.set_access(hall, ann, now.name).status() == 204
      if was is not :disabled and now is :disabled { told.insert(0, "account_disabled") }
      if was is :disabled and now is not :disabled { told.insert(0, "account_enabled") }
      expect column(hall.get("/members/{ann.id}/history"), "event.type") == told
    }
  })
}

test "who may appoint is checked before the account is looked up" {
  with_server(() => {
    (hall, dan) = (scenes.log_in("hall"), sign_up("dan"))
    _ = scenes.set_access(hall, dan, "dispatcher")
    nobody = Person { id: "nobody", client: anonymous() }
    expect is_refused(scenes.set_access(dan.client, nobody, "dispatcher"), 403, "not_allowed")
    expect scenes.set_access(dan.client, nobody, "disabled").status() == 404
    expect scenes.set_access(hall, nobody, "dispatcher").status() == 404
  })
}

test "a disabled contractor who is appointed before their call closes has it filled" {
  with_server(() => {
    HallOfThree { hall, ann, acme, .. } = hall_with_minute_bidding()
    _ = scenes.set_access(hall, sign_up("dan"), "dispatcher")
    call = post_call(acme, 1, terms: "north/45/10")
    expect scenes.set_access(hall, acme, "disabled").status() == 204
    bid(call, [ann])
    expect scenes.set_access(hall, acme, "dispatcher").status() == 204
    close_bidding()

    expect hall.get("/jobs/{job_of(ann)}").text_at("call") == call
    expect dispatchers(hall, limit: 50) == ["hall", "acme", "dan"]
  })
}

test "once an account's access is set, a repeat of its earlier write isn't sent the stored reply" {
  with_server(() => {
    hall = scenes.log_in("hall")
    ann = new_member(hall, "ann")
    repeater = ann.client.with_header("idempotency-key", "sign")
    for _ in 0..2 {
      expect repeater.post("/members/me/place", "").status() == 201
    }

    expect scenes.set_access(hall, ann, "ordinary").status() == 204
    expect is_refused(repeater.post("/members/me/place", ""), 409, "already_done")
  })
}
