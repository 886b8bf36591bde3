import server/scenarios
import ./scenes { column, is_refused, log_in, new_contractor, new_member, with_server }

with scenarios

test "a dispatcher sets a contractor's share, which only they and the hall can see" {
  with_server(() => {
    hall = log_in("hall")
    (acme, rival) = (new_contractor(hall, "acme"), new_contractor(hall, "rival"))
    path: Text = "/contractors/{acme.id}"
    expect acme.client.patch(path, `{"name_share_percent":100}`).status() == 403
    expect hall.patch(path, `{"name_share_percent":101}`).status() == 400
    expect hall.patch(path, `{"name_share_percent":50}`).status() == 200
    expect acme.client.get("/contractors/me").int_at("name_share_percent") == 50
    expect rival.client.get(path).status() == 404
    expect column(hall.get("/contractors"), "name").sorted() == ["acme", "rival"]
  })
}

test "an account can't be both a member and a contractor" {
  with_server(() => {
    hall = log_in("hall")
    _ = (new_member(hall, "ann"), new_contractor(hall, "acme"))
    expect is_refused(
      hall.post("/contractors", `{"login":"ann","name":"A"}`),
      409,
      "already_enrolled",
    )
    expect is_refused(hall.post("/members", `{"login":"acme","name":"A"}`), 409, "already_enrolled")
  })
}

test "a contractor can read the rules and look members up, but can't see the list" {
  with_server(() => {
    hall = log_in("hall")
    (ann, acme) = (new_member(hall, "ann"), new_contractor(hall, "acme").client)
    expect column(acme.get("/members"), "id") == [ann.id]
    expect acme.get("/rules").status() == 200
    expect acme.get("/list").status() == 403
    expect acme.get("/members/{ann.id}").status() == 404
  })
}
