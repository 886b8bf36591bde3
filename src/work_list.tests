import tasks
import server/scenarios { move_clock }
import ./state { Status }
import ./scenes { column, is_refused, list_order, listed, log_in, new_member, sign_up, with_server }

with scenarios

test "the list is in the order that it was signed, even if the clock goes back" {
  with_server(() => {
    hall = log_in("hall")
    (ann, bo) = (new_member(hall, "ann"), listed(hall, "bo"))
    move_clock(-2h)
    expect hall.post("/members/{ann.id}/place", "").int_at("place.position") == 2
    expect list_order(bo.client) == ["bo", "ann"]

    first = hall.get("/list?limit=1")
    expect hall.get("/list?from={first.text_at("next")}").int_at("items.0.position") == 2
  })
}

test "someone who leaves the list gives up their place" {
  with_server(() => {
    hall = log_in("hall")
    (ann, bo) = (listed(hall, "ann"), listed(hall, "bo"))
    expect ann.client.delete("/members/me/place").status() == 204
    expect is_refused(ann.client.delete("/members/me/place"), 409, "not_listed")
    expect bo.client.get("/members/me").int_at("place.position") == 1
    expect ann.client.post("/members/me/place", "").int_at("place.position") == 2
    expect column(ann.client.get("/members/me/history"), "event.type")
      == ["signed_list", "left_list", "signed_list", "record_changed"]
  })
}

test "an excused member keeps their place, and only a dispatcher excuses them" {
  with_server(() => {
    hall = log_in("hall")
    ann = listed(hall, "ann", ["welding"])
    expect ann.client.patch("/members/{ann.id}", `{"standing":"excused"}`).status() == 403
    changed = hall.patch("/members/{ann.id}", `{"standing":"excused"}`)
    expect changed.int_at("place.position") == 1 and changed.text_at("skills.0") == "welding"
    expect ann.client.get("/members/me/history").text_at("items.0.event.standing") == "excused"
  })
}

test "nobody else can see a member's record or take them off the list" {
  with_server(() => {
    hall = log_in("hall")
    (ann, bo) = (listed(hall, "ann"), listed(hall, "bo"))
    expect bo.client.get("/members/{ann.id}").status() == 404
    for part in ["history", "passes", "jobs", "coverage"] {
      expect bo.client.get("/members/{ann.id}/{part}").status() == 404
    }

    expect bo.client.delete("/members/{ann.id}/place").status() == 404
    expect sign_up("stranger").client.get("/list").status() == 403
  })
}

test "signing twice at once gives one place" {
  with_server(() => {
    ann = new_member(log_in("hall"), "ann")
    replies =
      simulate(only: [], () => tasks.map_index(2, _ => ann.client.post("/members/me/place", "")))
    expect replies.map(reply => reply.status()).sorted() == [201, 409]
  })
}

// One in ten of those who have signed is out on a job. Ann and Bo haven't signed.
fn hall_of(signed: Int) -> State {
  var hall = State {}
  for n in 0..signed {
    place = hall.new_place(Moment.epoch())
    status: Status = if n % 10 == 0 { :on_job("job {n}") } else { :waiting(place) }
    hall.members.put("member {n}", Member { name: "member {n}", skills: [], status })
  }

  for name in ["ann", "bo"] { hall.members.put(name, Member { name, skills: [] }) }
  hall
}

test "the list takes 10,000, counting those on jobs, and has room again when someone leaves" {
  var hall = hall_of(9_999), tx = saved_state.fake_tx("hall", Moment.epoch())
  (ann, bo) = (hall.member("ann"), hall.member("bo"))
  add_to_list(edit hall, edit tx, "ann", ann)
  expect add_to_list(edit hall, edit tx, "bo", bo) fails error.Error {
    status: 409,
    code: "list_full",
    ..,
  }

  expect hall.member("bo").status is :off_list

  hall.members.put("ann", ann)
  add_to_list(edit hall, edit tx, "bo", bo)
  expect hall.member("bo").status is :waiting(_)
}
