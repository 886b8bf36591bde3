import random
import server/scenarios { kill, start, TestClient, wait }
import ./old_hall
import ./scenes {
  bid, column, hire, is_refused, job_of, listed, list_order, log_in, new_contractor, Person,
  post_call, rained_out, refuse_job, report_hours, today, with_server, work_a_day,
}

with scenarios

test "short jobs add up, and the place is kept until they reach the limit" {
  with_server(() => {
    hall = log_in("hall")

    // Ann never bids, which would otherwise send her to the bottom.
    _ = hall.patch("/rules", `{"short_job_hours":20,"missed_bid_is_refusal":false}`)
    (_, bo, _) = (listed(hall, "ann"), listed(hall, "bo"), listed(hall, "cy"))
    (acme, rival) = (new_contractor(hall, "acme"), new_contractor(hall, "rival"))
    since = bo.client.get("/members/me").text_at("place.since")

    _ = work_a_day(acme, bo, "12")
    _ = work_a_day(rival, bo, "7.99")
    expect list_order(hall) == ["ann", "bo", "cy"]
    expect bo.client.get("/members/me").text_at("place.since") == since
    expect bo.client.get("/members/me").json_at("place.short_job_hours") == "19.99"

    _ = work_a_day(acme, bo, "0.01")
    expect list_order(hall) == ["ann", "cy", "bo"]
    expect bo.client.get("/members/me/history").json_at("items.0.event.total_hours") == "20.00"

    // The count starts again at the new place.
    _ = listed(hall, "di")
    _ = work_a_day(acme, bo, "19")
    expect list_order(hall) == ["ann", "cy", "bo", "di"]
  })
}

test "two members return to their own places, in whichever order their jobs end" {
  with_server(() => {
    hall = log_in("hall")
    (ann, bo, _) = (listed(hall, "ann"), listed(hall, "bo"), listed(hall, "cy"))
    acme = new_contractor(hall, "acme")
    var jobs: List<Text> = [hire(acme, ann), hire(acme, bo)]
    _ = listed(hall, "di")
    if each(false, true) { jobs.reverse() }
    for job in jobs { _ = acme.client.post("/jobs/{job}/end", rained_out) }
    expect list_order(hall) == ["ann", "bo", "cy", "di"]
  })
}

test "a job is judged by the limit that it was taken under, and ends once" {
  with_server(() => {
    hall = log_in("hall")
    (ann, _, acme) = (listed(hall, "ann"), listed(hall, "bo"), new_contractor(hall, "acme"))
    job = hire(acme, ann)
    _ = hall.patch("/rules", `{"short_job_hours":5}`)
    _ = report_hours(acme.client, job, today(), "8")
    expect ann.client.post("/jobs/{job}/end", "").status() == 403
    expect hall.post("/jobs/{job}/end", "").text_at("status") == "ended"
    expect list_order(hall) == ["ann", "bo"]
    expect is_refused(acme.client.post("/jobs/{job}/end", ""), 409, "job_over")
  })
}

test "hours that arrive late, or are corrected, put the member where they should have been" {
  with_server(() => {
    hall = log_in("hall")
    _ = hall.patch("/rules", `{"short_job_hours":20}`)
    (ann, _, acme) = (listed(hall, "ann"), listed(hall, "bo"), new_contractor(hall, "acme"))
    first = work_a_day(acme, ann, "0")
    _ = work_a_day(acme, ann, "10")
    _ = listed(hall, "cy")

    // Cy signed after the second job ended, and so stays behind her.
    _ = report_hours(acme.client, first, "2027-03-02", "18")
    expect list_order(hall) == ["bo", "ann", "cy"]
    _ = report_hours(hall, first, "2027-03-02", "8")
    expect list_order(hall) == ["ann", "bo", "cy"]
    expect ann.client.get("/members/me/history").text_at("items.0.event.type") == "hours_corrected"

    expect is_refused(report_hours(acme.client, first, "2027-03-04", "8"), 422, "date_outside_job")
  })
}

test "a correction doesn't bring back a place that was given up" {
  with_server(() => {
    hall = log_in("hall")
    (ann, _, acme) = (listed(hall, "ann"), listed(hall, "bo"), new_contractor(hall, "acme"))
    job = work_a_day(acme, ann, "8")
    _ = (ann.client.delete("/members/me/place"), ann.client.post("/members/me/place", ""))
    expect report_hours(hall, job, today(), "7").status() == 200
    expect list_order(hall) == ["bo", "ann"]
  })
}

test "hours that were corrected while the member was away still count if they refuse that job" {
  with_server(() => {
    (reported, corrected, order) = each(("8", "20", "bo ann"), ("20", "8", "ann bo"))
    hall = log_in("hall")
    _ = hall.patch("/rules", `{"short_job_hours":20,"missed_bid_is_refusal":false}`)
    (ann, _, acme) = (listed(hall, "ann"), listed(hall, "bo"), new_contractor(hall, "acme"))
    first = work_a_day(acme, ann, reported)
    _ = hire(acme, ann)
    expect report_hours(hall, first, "2027-03-02", corrected).status() == 200

    expect refuse_job(ann).status() == 200
    expect list_order(hall).join(" ") == order
    expect column(ann.client.get("/members/me/history?limit=2"), "event.type")
      == ["hours_corrected", "refused_job"]
  })
}

test "a correction gives a place as it was when the job ended, without the refusals since" {
  with_server(() => {
    hall = log_in("hall")
    _ = hall.patch("/rules", `{"short_job_hours":20,"missed_bid_is_refusal":false}`)
    (ann, _, acme) = (listed(hall, "ann"), listed(hall, "bo"), new_contractor(hall, "acme"))
    first = work_a_day(acme, ann, "20")
    _ = hire(acme, ann)
    expect refuse_job(ann).status() == 200
    expect ann.client.get("/members/me").int_at("place.refusals") == 1

    expect report_hours(hall, first, "2027-03-02", "8").status() == 200
    expect list_order(hall) == ["ann", "bo"]
    expect ann.client.get("/members/me").int_at("place.refusals") == 0
  })
}

// Ann is ahead of Bob, the hour limit is 20, and not bidding costs nothing. Returns the dispatcher,
// Ann and her contractor.
fn hall_with_free_missed_bids() -> (TestClient, Person, Person) {
  hall = log_in("hall")
  _ = hall.patch("/rules", `{"short_job_hours":20,"missed_bid_is_refusal":false}`)
  (ann, _) = (listed(hall, "ann"), listed(hall, "bob"))
  (hall, ann, new_contractor(hall, "acme"))
}

// The day that a scene's first job is worked.
const first_day = "2027-03-02"

// A member's position, short-job hours and refusals.
fn standing(member: Person) -> (Int, Text, Int) {
  me = member.client.get("/members/me")
  (me.int_at("place.position"), me.json_at("place.short_job_hours"), me.int_at("place.refusals"))
}

fn events(member: Person) -> List<Text> {
  column(member.client.get("/members/me/history"), "event.type")
}

test "hours that are corrected during the next job count when it ends" {
  with_server(() => {
    (reported, corrected, order, total) =
      each(("24", "2.4", "ann bob", "6.40"), ("2.4", "24", "bob ann", "4.00"))
    (hall, ann, acme) = hall_with_free_missed_bids()
    first = work_a_day(acme, ann, reported)
    expect list_order(hall).join(" ") != order
    second = hire(acme, ann)
    expect report_hours(hall, first, first_day, corrected).status() == 200
    expect job_of(ann) == second

    _ = report_hours(acme.client, second, today(), "4")
    expect acme.client.post("/jobs/{second}/end", "").status() == 200
    expect list_order(hall).join(" ") == order
    expect standing(ann).1 == total

    told = ann.client.get("/members/me/history")
    expect told.text_at("items.0.event.type") == "job_ended"
    expect told.json_at("items.0.event.total_hours") == total
    expect told.json_at("items.0.event.is_restored") == "{order == "ann bob"}"
  })
}

test "a correction reaches past later jobs, to the bottom as it was when each ended" {
  with_server(() => {
    (hall, ann, acme) = hall_with_free_missed_bids()
    first = work_a_day(acme, ann, "24")
    _ = listed(hall, "cy")
    _ = work_a_day(acme, ann, "15")
    _ = listed(hall, "dee")
    _ = work_a_day(acme, ann, "3")
    expect list_order(hall) == ["bob", "ann", "cy", "dee"] and standing(ann).1 == "18.00"

    var told = events(ann)
    for (hours, order, left) in [
      ("1", "ann bob cy dee", "19.00"),
      ("10", "bob cy ann dee", "3.00"),
      ("2", "bob cy dee ann", "0.00"),
      ("24", "bob ann cy dee", "18.00"),
    ] {
      expect report_hours(hall, first, first_day, hours).status() == 200
      expect list_order(hall).join(" ") == order and standing(ann).1 == left
      told.insert(0, "hours_corrected")
      expect events(ann) == told
    }

    // This one moves nobody.
    expect report_hours(hall, first, first_day, "23").status() == 200
    expect events(ann) == told
  })
}

test "refusals are still there when a correction returns a member to their place" {
  with_server(() => {
    (hall, ann, acme) = hall_with_free_missed_bids()
    first = work_a_day(acme, ann, "8")
    _ = hire(acme, ann)
    _ = refuse_job(ann)
    expect standing(ann) == (1, "8.00", 1)

    _ = report_hours(acme.client, first, first_day, "24")
    expect standing(ann) == (2, "0.00", 0)

    kill()
    start([])
    _ = report_hours(hall, first, first_day, "8")
    expect standing(ann) == (1, "8.00", 1)
  })
}

test "jobs from before signing again, or from before too many refusals, only count toward coverage" {
  with_server(() => {
    (hall, ann, acme) = hall_with_free_missed_bids()
    first = work_a_day(acme, ann, "24")
    if each(true, false) {
      _ = (ann.client.delete("/members/me/place"), ann.client.post("/members/me/place", ""))
    } else {
      _ = hall.patch("/rules", `{"refusals_allowed":0}`)
      _ = hire(acme, ann)
      expect refuse_job(ann).status() == 200
    }

    expect report_hours(hall, first, first_day, "2").status() == 200
    expect list_order(hall) == ["bob", "ann"] and standing(ann) == (2, "0.00", 0)
    expect ann.client.get("/members/me/coverage").json_at("hours") == "2.00"
  })
}

test "a job with no hours only ends on grounds, which its member can read" {
  with_server(() => {
    (hall, ann, acme) = hall_with_free_missed_bids()
    (job, by) = (hire(acme, ann), if each(true, false) { acme.client } else { hall })
    path: Text = "/jobs/{job}/end"
    for body in ["", `{}`, `{"grounds":null}`] {
      expect is_refused(by.post(path, body), 422, "grounds_needed")
    }

    for hours in ["8", "0"] { _ = report_hours(acme.client, job, today(), hours) }
    expect is_refused(by.post(path, ""), 422, "grounds_needed")
    for grounds in ["", " ", "x".repeat(2_001)] {
      expect by.post(path, "\{\"grounds\":\"{grounds}\"}").status() == 400
    }

    expect job_of(ann) == job
    expect by.post(path, `{"grounds":"No harness"}`).status() == 200
    expect standing(ann) == (1, "0.00", 0)

    // Neither a second ending nor later hours change them.
    expect is_refused(by.post(path, `{"grounds":"Late"}`), 409, "job_over")
    expect is_refused(by.post(path, ""), 409, "job_over")
    _ = report_hours(acme.client, job, today(), "1")
    for reader in [ann.client, acme.client, hall] {
      expect reader.get("/jobs/{job}").text_at("grounds") == "No harness"
    }

    expect log_in("bob").get("/jobs/{job}").status() == 404
  })
}

test "a job with hours may end with grounds or without" {
  with_server(() => {
    (body, shown) = each(("", "null"), (`{"grounds":"Rain"}`, `"Rain"`))
    (_, ann, acme) = hall_with_free_missed_bids()
    job = hire(acme, ann)
    expect report_hours(acme.client, job, today(), "4").json_at("grounds") == "null"
    expect acme.client.post("/jobs/{job}/end", body).json_at("grounds") == shown
  })
}

// Returns the hall after a member refuses the job that has their id.
pub fn refuse_saved(hall: State, member: Str) -> State {
  job = hall.jobs.get(member) else panic("they're on it")
  old_hall.changed(hall, member, (state, tx) => { _ = turn_down(edit state, edit tx, member, job) })
}

test "someone whom saved data leaves misplaced is put right at their next ending or refusal" {
  hall = old_hall.misplaced(is_away: true)
  job = hall.jobs.get("c") else panic("she's on it")
  expect old_hall.puts_right(hall, "acme", (state, tx) => {
    _ = end_job(edit state, edit tx, "c", job, "Rain")
  })

  expect old_hall.puts_right(hall, "ann", (state, tx) => {
    _ = turn_down(edit state, edit tx, "c", job)
  })
}

// A stored rule that was too strict would turn one of these requests into a 500.
test "any mix of jobs, refusals and late hours is accepted, and nobody keeps a used-up place" {
  set_time_limit(2m)
  var rng = random.new(each(1, 2, 3))
  with_server(() => {
    hall = log_in("hall")
    _ = hall.patch("/rules", `{"short_job_hours":20,"bidding_seconds":2,"refusals_allowed":1}`)
    members = [listed(hall, "ann"), listed(hall, "bo")]
    acme = new_contractor(hall, "acme")
    var jobs = List<Text>(), corrections = 0
    for _ in 0..60 {
      member = members[rng.below(2)]
      call = post_call(acme, 1)
      bid(call, [member])
      wait(5s)
      job = job_of(member)
      is_refused_job = rng.below(3) == 0
      if not is_refused_job { jobs.push(job) }

      // One report comes while they're away, and another once they're back.
      report_any_hours(hall, jobs, edit rng)
      (verb, body) = if is_refused_job { ("refuse", "") } else { ("end", rained_out) }
      expect hall.post("/jobs/{job}/{verb}", body).status() == 200
      expect acme.client.post("/calls/{call}/cancel", "").status() == 200
      report_any_hours(hall, jobs, edit rng)

      for someone in members {
        hours = someone.client.get("/members/me").json_at("place.short_job_hours").to_float()
        expect hours is some(total) and total < 20
        latest = someone.client.get("/members/me/history").text_at("items.0.event.type")
        if latest == "hours_corrected" { corrections += 1 }
      }
    }

    expect corrections > 0
  })
}

fn report_any_hours(dispatcher: TestClient, jobs: [Text], edit rng: random.Rng) {
  job = rng.choice(jobs.last_items(3)) else return
  expect report_hours(dispatcher, job, today(), "{8 * rng.below(4)}").status() == 200
}
