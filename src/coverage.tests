import server/scenarios { day, move_clock }
import ./scenes {
  column, hire, is_refused, listed, log_in, new_contractor, Person, report_hours, with_server,
  work_a_day,
}

with scenarios

test "coverage counts every job's hours by the month worked, until that month drops out" {
  with_server(() => {
    hall = log_in("hall")
    _ = hall.patch("/rules", `{"coverage_hours":30,"coverage_months":2}`)
    (ann, bo, acme) = (listed(hall, "ann"), listed(hall, "bo"), new_contractor(hall, "acme"))
    _ = work_a_day(acme, ann, "8")
    job = hire(acme, ann)
    _ = work_a_day(acme, bo, "5")

    move_clock(day * 28)
    (acme_again, ann_again) = (Person { ..acme, client: log_in("acme") }, log_in("ann"))
    _ = report_hours(acme_again.client, job, "2027-03-31", "10")
    _ = report_hours(acme_again.client, job, "2027-04-01", "11.5")
    short = ann_again.get("/members/me/coverage")
    expect column(short, "month", list: "months") == ["2027-03", "2027-04"]
    expect short.json_at("months.0.hours") == "18.00" and short.json_at("months.1.hours") == "11.50"
    expect short.json_at("hours_to_go") == "0.50" and short.json_at("is_met") == "false"

    _ = report_hours(acme_again.client, job, "2027-04-01", "12")
    expect ann_again.get("/members/me/coverage").json_at("is_met") == "true"
    expect ann_again.get("/members/me/coverage?through=2027-05").json_at("hours") == "12.00"
    expect acme_again.client.get("/members/{ann.id}/coverage").status() == 404
  })
}

test "a period at either end of the calendar gets an answer" {
  with_server(() => {
    ann = listed(log_in("hall"), "ann").client
    expect ann.get("/members/me/coverage?through=9999-12").json_at("hours") == "0.00"
    expect is_refused(ann.get("/members/me/coverage?through=0000-01"), 400, "bad_month")
  })
}

test "a month has its first and last days, a leap day, and two jobs on one day" {
  var state = State {}
  shifts = [
    ("ann", "2028-01-31", "a"),
    ("ann", "2028-02-01", "a"),
    ("ann", "2028-02-29", "a"),
    ("ann", "2028-02-29", "b"),
    ("ann", "2028-03-01", "b"),
    ("anne", "2028-02-10", "c"),
  ]
  for (member, text, job) in shifts {
    date = time.Date.parse(text) else panic("it's a date")
    state.shifts.put((member, date, job), Shift { job, hours: 8 })
  }

  expect view(state, "ann", YearMonth { year: 2028, month: 3 }).months
      .map(line => "{line.hours}")
      .join(" ")
    == "8.00 24.00 8.00"
}
