test "hours add up, and are reported for the job's member by its contractor" {
  hall = busy_hall()
  expect broken_rule(hall, "acme", (state, _) => work(edit state, "ann", 8, 8)) == ""
  expect broken_rule(hall, "acme", (state, _) => work(edit state, "ann", 8, 9))
    .contains("its shifts")
  expect broken_rule(hall, "ann", (state, _) => work(edit state, "ann", 8, 8)).contains("reports")
  expect broken_rule(hall, "acme", (state, _) => work(edit state, "bo", 8, 8)).contains("reports")
}

test "once a job has ended, only a neutral dispatcher takes hours away" {
  (user, role) = each(("acme", 0), ("acme", dispatcher_role), ("hall", dispatcher_role))
  (has_ended, hours) =
    (each(false, true), each(DayHours(0), DayHours(7.99), DayHours(8), DayHours(9)))
  var hall = hall_after_job(8).0
  if not has_ended {
    hall = busy_hall()
    work(edit hall, "ann", 8, 8)
  }

  broken =
    broken_rule_as(hall, user, role, (state, _) => work(edit state, "ann", hours, hours, by: user))
  is_taken = has_ended and hours < 8 and user == "acme"
  expect if is_taken { broken.contains("takes hours away") } else { broken == "" }
}

test "every change to a day's hours has a true report, which is never rewritten" {
  var hall = busy_hall()
  work(edit hall, "ann", 8, 8)
  slip = each(0..9)
  broken = broken_rule(hall, "acme", (state, tx) => {
    work(edit state, "ann", 2, 2)
    _ = state.reports.update(("ann", 2), report => match slip {
      0 => report.date = time.date(tx.now + 24h)
      1 => report.hours = 8
      2 => report.was = none
      3 => report.by = "hall"
      4 => report.at = tx.now - 1h
      else => {}
    })

    if slip == 5 { state.reports.remove(("ann", 2)) }
    if slip == 6 { state.reports.remove(("ann", 1)) }
    if slip == 7 {
      _ = state.reports.update(("ann", 1), report => { report.hours = 2 })
    }
  })

  expect if slip == 8 { broken == "" } else { broken.contains("report") }

  // Even one that changes nothing has to come from someone who may report.
  expect broken_rule(hall, "ann", (state, _) => work(edit state, "ann", 8, 8, by: "ann"))
    .contains("report is true")
}
