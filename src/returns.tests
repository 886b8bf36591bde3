import random
import server/scenarios { wait }
import ./scenes {
  bid, job_of, Person, post_call, column, hire, is_refused, list_order, listed, log_in,
  new_contractor, refuse_job, report_hours, today, with_server, work_a_day,
}

with scenarios

test "short jobs add up, and the place is kept until they reach the limit" {
  with_server(() => {
    hall = log_in("hall")

    // Ann never bids, which would otherwise send her to the bottom.
    _ = hall.patch("/rules", `{"short_job_hours":20,"missed_bid_is_refusal":false}`)
    (_, bo, _) = (listed(hall, "ann"), listed(hall, "bo"), listed(hall, "cy"))
    (acme, rival) = (new_contractor(hall, "acme"), new_contractor(hall, "rival"))
    since = bo.client.get("/members/me").text_at("place.since")

    _ = work_a_day(acme, bo, "12")
    _ = work_a_day(rival, bo, "7.99")
    expect list_order(hall) == ["ann", "bo", "cy"]
    expect bo.client.get("/members/me").text_at("place.since") == since
    expect bo.client.get("/members/me").json_at("place.short_job_hours") == "19.99"

    _ = work_a_day(acme, bo, "0.01")
    expect list_order(hall) == ["ann", "cy", "bo"]
    expect bo.client.get("/members/me/history").json_at("items.0.event.total_hours") == "20.00"

    // The count starts again at the new place.
    _ = listed(hall, "di")
    _ = work_a_day(acme, bo, "19")
    expect list_order(hall) == ["ann", "cy", "bo", "di"]
  })
}

test "two members return to their own places, in whichever order their jobs end" {
  with_server(() => {
    hall = log_in("hall")
    (ann, bo, _) = (listed(hall, "ann"), listed(hall, "bo"), listed(hall, "cy"))
    acme = new_contractor(hall, "acme")
    var jobs: List<Text> = [hire(acme, ann), hire(acme, bo)]
    _ = listed(hall, "di")
    if each(false, true) { jobs.reverse() }
    for job in jobs { _ = acme.client.post("/jobs/{job}/end", "") }
    expect list_order(hall) == ["ann", "bo", "cy", "di"]
  })
}

test "a job is judged by the limit that it was taken under, and ends once" {
  with_server(() => {
    hall = log_in("hall")
    (ann, _, acme) = (listed(hall, "ann"), listed(hall, "bo"), new_contractor(hall, "acme"))
    job = hire(acme, ann)
    _ = hall.patch("/rules", `{"short_job_hours":5}`)
    _ = report_hours(acme, job, today(), "8")
    expect ann.client.post("/jobs/{job}/end", "").status() == 403
    expect hall.post("/jobs/{job}/end", "").text_at("status") == "ended"
    expect list_order(hall) == ["ann", "bo"]
    expect is_refused(acme.client.post("/jobs/{job}/end", ""), 409, "job_over")
  })
}

test "hours that arrive late, or are corrected, put the member where they should have been" {
  with_server(() => {
    hall = log_in("hall")
    _ = hall.patch("/rules", `{"short_job_hours":20}`)
    (ann, _, acme) = (listed(hall, "ann"), listed(hall, "bo"), new_contractor(hall, "acme"))
    first = work_a_day(acme, ann, "0")
    _ = work_a_day(acme, ann, "10")
    _ = listed(hall, "cy")

    // Cy signed after the second job ended, and so stays behind her.
    _ = report_hours(acme, first, "2027-03-02", "18")
    expect list_order(hall) == ["bo", "ann", "cy"]
    _ = report_hours(acme, first, "2027-03-02", "8")
    expect list_order(hall) == ["ann", "bo", "cy"]
    expect ann.client.get("/members/me/history").text_at("items.0.event.type") == "hours_corrected"

    expect is_refused(report_hours(acme, first, "2027-03-04", "8"), 422, "date_outside_job")
  })
}

test "a correction doesn't bring back a place that was given up" {
  with_server(() => {
    hall = log_in("hall")
    (ann, _, acme) = (listed(hall, "ann"), listed(hall, "bo"), new_contractor(hall, "acme"))
    job = work_a_day(acme, ann, "8")
    _ = (ann.client.delete("/members/me/place"), ann.client.post("/members/me/place", ""))
    expect report_hours(acme, job, today(), "7").status() == 200
    expect list_order(hall) == ["bo", "ann"]
  })
}

test "hours that were corrected while the member was away still count if they refuse that job" {
  with_server(() => {
    (reported, corrected, order) = each(("8", "20", "bo ann"), ("20", "8", "ann bo"))
    hall = log_in("hall")
    _ = hall.patch("/rules", `{"short_job_hours":20,"missed_bid_is_refusal":false}`)
    (ann, _, acme) = (listed(hall, "ann"), listed(hall, "bo"), new_contractor(hall, "acme"))
    first = work_a_day(acme, ann, reported)
    _ = hire(acme, ann)
    expect report_hours(acme, first, "2027-03-02", corrected).status() == 200

    expect refuse_job(ann).status() == 200
    expect list_order(hall).join(" ") == order
    expect column(ann.client.get("/members/me/history?limit=2"), "event.type")
      == ["hours_corrected", "refused_job"]
  })
}

test "a correction gives a place as it was when the job ended, without the refusals since" {
  with_server(() => {
    hall = log_in("hall")
    _ = hall.patch("/rules", `{"short_job_hours":20,"missed_bid_is_refusal":false}`)
    (ann, _, acme) = (listed(hall, "ann"), listed(hall, "bo"), new_contractor(hall, "acme"))
    first = work_a_day(acme, ann, "20")
    _ = hire(acme, ann)
    expect refuse_job(ann).status() == 200
    expect ann.client.get("/members/me").int_at("place.refusals") == 1

    expect report_hours(acme, first, "2027-03-02", "8").status() == 200
    expect list_order(hall) == ["ann", "bo"]
    expect ann.client.get("/members/me").int_at("place.refusals") == 0
  })
}

// A stored rule that was too strict would turn one of these requests into a 500.
test "any mix of jobs, refusals and late hours is accepted, and nobody keeps a used-up place" {
  set_time_limit(2m)
  var rng = random.new(each(1, 2, 3))
  with_server(() => {
    hall = log_in("hall")
    _ = hall.patch("/rules", `{"short_job_hours":20,"bidding_seconds":2,"refusals_allowed":1}`)
    members = [listed(hall, "ann"), listed(hall, "bo")]
    acme = new_contractor(hall, "acme")
    var jobs = List<Text>(), corrections = 0
    for _ in 0..60 {
      member = members[rng.below(2)]
      call = post_call(acme, 1)
      bid(call, [member])
      wait(5s)
      job = job_of(member)
      is_refused_job = rng.below(3) == 0
      if not is_refused_job { jobs.push(job) }

      // One report comes while they're away, and another once they're back.
      report_any_hours(acme, jobs, edit rng)
      expect hall.post("/jobs/{job}/{if is_refused_job { "refuse" } else { "end" }}", "").status()
        == 200
      expect acme.client.post("/calls/{call}/cancel", "").status() == 200
      report_any_hours(acme, jobs, edit rng)

      for someone in members {
        hours = someone.client.get("/members/me").json_at("place.short_job_hours").to_float()
        expect hours is some(total) and total < 20
        latest = someone.client.get("/members/me/history").text_at("items.0.event.type")
        if latest == "hours_corrected" { corrections += 1 }
      }
    }

    expect corrections > 0
  })
}

fn report_any_hours(contractor: Person, jobs: [Text], edit rng: random.Rng) {
  job = rng.choice(jobs.last_items(3)) else return
  expect report_hours(contractor, job, today(), "{8 * rng.below(4)}").status() == 200
}
