import tasks
import server/scenarios { kill, start }
import ./old_hall
import ./scenes {
  bid, close_bidding, column, finish_job, hire, is_refused, job_of, listed, list_order, log_in,
  new_contractor, post_call, HallOfThree, hall_with_minute_bidding, report_hours, set_access,
  sign_up, today, with_server, work_a_day,
}

with scenarios

test "a job's hours add up, and a second report for a day replaces the first" {
  with_server(() => {
    hall = log_in("hall")
    (ann, acme) = (listed(hall, "ann"), new_contractor(hall, "acme"))
    job = hire(acme, ann)
    expect report_hours(acme.client, job, "2027-03-02", "0").text_at("status") == "sent"
    expect report_hours(acme.client, job, "2027-03-02", "10").text_at("status") == "working"
    _ = report_hours(acme.client, job, "2027-03-03", "7.25")
    expect report_hours(acme.client, job, "2027-03-02", "8").json_at("hours") == "15.25"
    expect column(ann.client.get("/jobs/{job}/hours"), "date") == ["2027-03-02", "2027-03-03"]
    expect column(ann.client.get("/members/me/jobs"), "id") == [job]
    expect column(acme.client.get("/contractors/me/jobs"), "id") == [job]
  })
}

test "hours come from the job's contractor, and have to be possible" {
  with_server(() => {
    hall = log_in("hall")
    (ann, acme, rival) =
      (listed(hall, "ann"), new_contractor(hall, "acme"), new_contractor(hall, "rival"))
    job = hire(acme, ann)
    expect report_hours(ann.client, job, "2027-03-02", "8").status() == 403
    expect report_hours(rival.client, job, "2027-03-02", "8").status() == 404
    for hours in ["24.01", "-1", "1.001"] {
      expect report_hours(acme.client, job, "2027-03-02", hours).status() == 400
    }

    for date in ["2027-02-28", "2027-03-04", "9999-12-31"] {
      expect is_refused(report_hours(acme.client, job, date, "8"), 422, "date_outside_job")
    }
  })
}

test "a request by name is earned by a hire from the list who has worked" {
  with_server(() => {
    hall = log_in("hall")
    (ann, bo, cy, di) =
      (listed(hall, "ann"), listed(hall, "bo"), listed(hall, "cy"), listed(hall, "di"))
    acme = new_contractor(hall, "acme", share: 50)
    job = hire(acme, ann)

    bid(post_call(acme, 1, by_name: [di]), [bo, cy, di])
    close_bidding()
    expect list_order(hall) == ["cy", "di"]

    // Ann's two days are still one hire.
    for date in ["2027-03-02", "2027-03-03"] { _ = report_hours(acme.client, job, date, "8") }
    bid(post_call(acme, 1, by_name: [di]), [cy, di])
    close_bidding()
    expect di.client.get("/jobs/{job_of(di)}").text_at("route") == "by_name"

    _ = report_hours(acme.client, job_of(di), "2027-03-04", "8")
    tally = acme.client.get("/contractors/me")
    expect tally.int_at("hires_from_list") == 1 and tally.int_at("hires_by_name") == 1
  })
}

test "reports that arrive together are all counted" {
  with_server(() => {
    hall = log_in("hall")
    (ann, acme) = (listed(hall, "ann"), new_contractor(hall, "acme"))
    job = hire(acme, ann)
    _ = simulate(
      only: [],
      () => tasks.map_index(3, i => report_hours(acme.client, job, "2027-03-0{i + 1}", "8")),
    )
    expect hall.get("/jobs/{job}").json_at("hours") == "24.00"
    expect acme.client.get("/contractors/me").int_at("hires_from_list") == 1
  })
}

test "a changed figure is on record, for the job's two sides and the dispatchers" {
  with_server(() => {
    hall = log_in("hall")
    (ann, bob, dee) = (listed(hall, "ann"), listed(hall, "bob"), listed(hall, "dee"))
    (acme, rival) = (new_contractor(hall, "acme"), new_contractor(hall, "rival"))
    for dispatcher in [ann, dee] { _ = set_access(hall, dispatcher, "dispatcher") }

    job = hire(acme, ann)
    expect report_hours(acme.client, job, today(), "24").status() == 200
    expect report_hours(ann.client, job, today(), "2").status() == 403
    expect report_hours(dee.client, job, today(), "2").status() == 200
    _ = set_access(hall, ann, "ordinary")
    kill()
    start([])

    for reader in [ann.client, acme.client, hall] {
      reports = reader.get("/jobs/{job}/reports")
      expect column(reports, "by") == [dee.id, acme.id]
      expect column(reports, "date") == ["2027-03-02", "2027-03-02"]
      expect reports.json_at("items.0.hours") == "2.00"
        and reports.json_at("items.0.was") == "24.00"
      expect reports.json_at("items.1.hours") == "24.00"
        and reports.json_at("items.1.was") == "null"
      expect reports.text_at("items.0.at").starts_with("2027-03-02T09:00")
    }

    for other in [bob.client, rival.client, sign_up("stranger").client] {
      expect other.get("/jobs/{job}/reports").status() == 404
    }
  })
}

test "every accepted report is listed with its own job, even one that changes nothing" {
  with_server(() => {
    hall = log_in("hall")
    (ann, bo, acme) = (listed(hall, "ann"), listed(hall, "bo"), new_contractor(hall, "acme"))
    (other, job) = (hire(acme, bo), hire(acme, ann))
    history = ann.client.get("/members/me/history").body
    _ = report_hours(acme.client, other, today(), "5")
    for _ in 0..11 { _ = report_hours(acme.client, job, today(), "0") }
    _ = report_hours(acme.client, job, "2027-03-04", "8")
    expect report_hours(acme.client, job, "2027-03-09", "8").status() == 422

    first = ann.client.get("/jobs/{job}/reports?limit=10")
    expect first.text_at("items.0.date") == "2027-03-04" and first.json_at("items.0.was") == "null"
    rest = ann.client.get("/jobs/{job}/reports?from={first.text_at("next")}")
    expect rest.int_at("items.size") == 2 and rest.json_at("next") == "null"
    expect rest.json_at("items.0.was") == "0.00" and rest.json_at("items.1.was") == "null"
    expect ann.client.get("/members/me/history").body == history
  })
}

test "reports for one day that arrive together each note the figure that they replaced" {
  with_server(() => {
    hall = log_in("hall")
    (ann, acme) = (listed(hall, "ann"), new_contractor(hall, "acme"))
    job = hire(acme, ann)
    _ = simulate(
      only: [],
      () => tasks.map_index(3, i => report_hours(acme.client, job, "2027-03-02", "{i}")),
    )
    reports = hall.get("/jobs/{job}/reports")
    expect reports.json_at("items.0.hours") == hall.get("/jobs/{job}").json_at("hours")
    for i in 0..2 {
      expect reports.json_at("items.{i}.was") == reports.json_at("items.{i + 1}.hours")
    }

    expect reports.json_at("items.2.was") == "null"
  })
}

test "a contractor can't pick its hire by lowering the hours of a job that has ended" {
  with_server(() => {
    HallOfThree { hall, ann, bob, cy, acme } = hall_with_minute_bidding()
    bid(post_call(acme, 1, terms: "north/45/10"), [ann, bob, cy])
    close_bidding()
    (job, date) = (job_of(ann), today())
    _ = report_hours(acme.client, job, date, "24")
    _ = acme.client.post("/jobs/{job}/end", "")
    expect list_order(hall) == ["bob", "cy", "ann"]

    bid(post_call(acme, 1, terms: "north/45/10"), [ann, bob, cy])
    for hours in ["0", "23.99"] {
      expect is_refused(report_hours(acme.client, job, date, hours), 403, "dispatcher_needed")
      expect ann.client.get("/jobs/{job}").json_at("hours") == "24.00"
      expect ann.client.get("/jobs/{job}/reports").int_at("items.size") == 1
    }

    expect report_hours(acme.client, job, date, "24").status() == 200
    close_bidding()
    expect list_order(hall) == ["cy", "ann"]
    expect report_hours(hall, job, date, "2.4").status() == 200
    expect list_order(hall) == ["ann", "cy"]
  })
}

test "a contractor who is a dispatcher can't raise an ended job's hours and lower them again" {
  with_server(() => {
    HallOfThree { hall, ann, acme, .. } = hall_with_minute_bidding()
    _ = set_access(hall, acme, "dispatcher")
    bid(post_call(acme, 1, terms: "north/45/10"), [ann])
    close_bidding()
    (job, date) = (job_of(ann), today())
    for hours in ["8", "6"] {
      expect report_hours(acme.client, job, date, hours).status() == 200
    }

    expect acme.client.post("/jobs/{job}/end", "").status() == 200
    expect list_order(hall) == ["ann", "bob", "cy"]

    expect report_hours(acme.client, job, date, "24").status() == 200
    expect list_order(hall) == ["bob", "cy", "ann"]
    expect is_refused(report_hours(acme.client, job, date, "6"), 403, "dispatcher_needed")
    expect report_hours(hall, job, date, "6").status() == 200
    expect list_order(hall) == ["ann", "bob", "cy"]
  })
}

test "a contractor may add a day to an ended job, which can't be lowered either" {
  with_server(() => {
    hall = log_in("hall")
    (ann, acme) = (listed(hall, "ann"), new_contractor(hall, "acme"))
    job = work_a_day(acme, ann, "8")
    for hours in ["0", "4"] {
      expect report_hours(acme.client, job, "2027-03-03", hours).status() == 200
    }

    expect is_refused(report_hours(acme.client, job, "2027-03-03", "3"), 403, "dispatcher_needed")
    expect is_refused(report_hours(acme.client, job, "2027-03-04", "0"), 422, "date_outside_job")
    expect is_refused(report_hours(ann.client, job, "2027-03-03", "3"), 403, "not_allowed")
    expect ann.client.get("/members/me/coverage").json_at("hours") == "12.00"
  })
}

test "hours that are lowered as the job ends only count if they came first" {
  with_server(() => {
    hall = log_in("hall")
    (ann, acme) = (listed(hall, "ann"), new_contractor(hall, "acme"))
    job = hire(acme, ann)
    _ = report_hours(acme.client, job, "2027-03-02", "8")
    (ended, lowered) = simulate(
      only: [],
      () => tasks.all(
        () => hall.post("/jobs/{job}/end", ""),
        () => report_hours(acme.client, job, "2027-03-02", "2"),
      ),
    )

    expect hall.get("/jobs/{job}").json_at("hours") == ended.json_at("hours")
    expect lowered.status() == if ended.json_at("hours") == "2.00" { 200 } else { 403 }
  })
}

test "someone whom saved data leaves misplaced is put right by a report, even of the same hours" {
  hall = old_hall.misplaced(is_away: false)
  job = hall.jobs.get("b") else panic("she has had it")
  expect old_hall.puts_right(hall, "acme", (state, tx) => {
    _ = save_hours(edit state, edit tx, "b", job, time.date(tx.now), 4)
  })
}

test "hours that are corrected to 0 still count as work begun" {
  with_server(() => {
    HallOfThree { hall, ann, acme, .. } = hall_with_minute_bidding()
    bid(post_call(acme, 1, terms: "north/45/10"), [ann])
    close_bidding()
    job = job_of(ann)
    for hours in ["0.01", "0"] {
      expect report_hours(acme.client, job, today(), hours).status() == 200
    }

    shown = ann.client.get("/jobs/{job}")
    expect shown.text_at("status") == "working" and shown.json_at("hours") == "0.00"
    expect acme.client.get("/contractors/me").int_at("hires_from_list") == 1
    for by in [ann.client, hall] {
      expect is_refused(by.post("/jobs/{job}/refuse", ""), 409, "job_begun")
    }
  })
}

test "a contractor can't undo a dispatcher's correction, and one to 0 hours needs no grounds" {
  with_server(() => {
    HallOfThree { hall, ann, acme, .. } = hall_with_minute_bidding()
    bid(post_call(acme, 1, terms: "north/45/10"), [ann])
    close_bidding()
    job = job_of(ann)
    finish_job(acme, ann)

    expect report_hours(hall, job, today(), "20").status() == 200
    expect list_order(hall) == ["bob", "cy", "ann"]
    expect is_refused(report_hours(acme.client, job, today(), "8"), 403, "dispatcher_needed")
    expect report_hours(hall, job, today(), "0").status() == 200
    expect list_order(hall) == ["ann", "bob", "cy"]
    expect hall.get("/jobs/{job}").json_at("grounds") == "null"
  })
}
