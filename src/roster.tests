import json
import server/scenarios
import ./scenes { is_refused, log_in, new_contractor, new_member, set_access, sign_up, with_server }

with scenarios

test "a dispatcher enrolls an account, once" {
  with_server(() => {
    (hall, ann) = (log_in("hall"), sign_up("ann").client)
    body = `{"login":"ann","name":"Ann Ruiz","skills":["welding"]}`
    expect ann.post("/members", body).status() == 403
    expect hall.post("/members", body).text_at("name") == "Ann Ruiz"
    expect is_refused(hall.post("/members", body), 409, "already_enrolled")
    expect is_refused(hall.post("/members", `{"login":"bo","name":"Bo"}`), 422, "no_such_account")
  })
}

test "an account is enrolled by the login that it signed up with, even an email address" {
  with_server(() => {
    (login, kind) =
      (each("ann@example.com", "ann@hall", "Ann Ruiz"), each("members", "contractors"))
    account = sign_up(login).client
    body = json.object().put("login", login).put("name", "Ann").finish()
    expect log_in("hall").post("/{kind}", body).status() == 201
    expect account.get("/{kind}/me").text_at("name") == "Ann"
  })
}

test "a skill has one spelling" {
  with_server(() => {
    (hall, _) = (log_in("hall"), sign_up("ann").client)
    skill = each("Welding", "welding ", "")
    body = `{"login":"ann","name":"Ann","skills":["SKILL"]}`.replace("SKILL", skill)
    expect hall.post("/members", body).status() == 400
  })
}

test "`me` in the dispatchers' routes is their own record, which they can't change" {
  with_server(() => {
    hall = log_in("hall")
    (ann, acme) = (new_member(hall, "ann"), new_contractor(hall, "acme"))
    for person in [ann, acme] { _ = set_access(hall, person, "dispatcher") }

    expect ann.client.patch("/members/me", `{"name":"Ann Ruiz"}`).status() == 403
    expect acme.client.patch("/contractors/me", `{"name":"Acme Steel"}`).status() == 403
    for (by, path) in [(ann, "{acme.id}/bars/me"), (acme, "me/bars/{ann.id}")] {
      expect by.client.put("/contractors/{path}", `{"grounds":"No harness"}`).status() == 403
      expect hall.get("/contractors/{acme.id}/bars").int_at("items.size") == 0
      expect by.client.delete("/contractors/{path}").status() == 403
    }

    // The first account is neither a member nor a contractor.
    for path in ["/members/me", "/contractors/me"] { expect hall.patch(path, `{}`).status() == 404 }
  })
}
