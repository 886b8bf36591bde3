import server/scenarios
import ./scenes {
  bid, close_bidding, column, hire, list_order, listed, log_in, new_contractor, post_call,
  with_server, work_a_day,
}

with scenarios

test "a bar keeps a member from one contractor, and they're told why" {
  with_server(() => {
    hall = log_in("hall")
    (ann, bo) = (listed(hall, "ann"), listed(hall, "bo"))
    (acme, rival) = (new_contractor(hall, "acme"), new_contractor(hall, "rival"))
    path: Text = "/contractors/{acme.id}/bars/{ann.id}"
    expect acme.client.put(path, `{"grounds":"No harness"}`).status() == 403
    expect hall.put(path, `{"grounds":"No harness"}`).status() == 204
    expect column(acme.client.get("/contractors/me/bars"), "name") == ["ann"]
    expect ann.client.get("/members/me/history").text_at("items.0.event.grounds") == "No harness"

    bid(post_call(acme, 1), [ann, bo])
    close_bidding()
    expect list_order(hall) == ["ann"]
    expect column(ann.client.get("/members/me/passes"), "reason") == ["barred"]
    _ = work_a_day(rival, ann, "8")

    expect hall.delete(path).status() == 204
    expect hall.delete(path).status() == 404
    _ = hire(acme, ann)
    expect list_order(hall).is_empty()
  })
}
