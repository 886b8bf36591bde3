test "a job keeps the pay that its call was filled at" {
  pay: Pay? = each(none, some(39.99), some(40))
  broken = broken_rule(hall_with_card(north), "", (state, tx) => {
    send(edit state, edit tx, "ann")
    _ = state.jobs.update("ann", job => { job.pay = pay })
  })

  expect if pay == deck_terms.pay { broken == "" } else { broken.contains("was filled at") }
  expect broken_rule(busy_hall(), "acme", (state, _) => {
    _ = state.jobs.update("ann", job => { job.pay = 45 })
  }).contains("was filled at")
}

test "a job's terms are fixed, and its member is back once it's over" {
  hall = busy_hall()
  expect broken_rule(hall, "acme", (state, tx) => { _ = end_job(edit state, tx.now) })
    .contains("once it's over")
  expect broken_rule(hall, "acme", (state, _) => {
    _ = state.jobs.update("ann", job => { job.hour_limit = 0 })
  }).contains("terms are fixed")
}

test "a job starts with no hours, under the hall's limit at that time" {
  slip = each(0..5)
  expect broken_rule(hall_with_bids(["ann"]), "", (state, tx) => {
    send(edit state, edit tx, "ann")
    _ = state.jobs.update("ann", job => match slip {
      0 => job.hour_limit = 19.99
      1 => job.hour_limit = Policy {}.short_job_hours
      2 => job.sent_at = tx.now - 24h
      3 => job.has_worked = true
      else => job.hours = 8
    })
  }).contains("hall's limit")
}

test "a job's ending notes the bottom of the list at that time" {
  expect broken_rule(busy_hall(), "acme", (state, tx) => {
    bottom = state.new_place(tx.now)
    ending = each(
      Ending { at: tx.now, bottom: Place { ..bottom, number: 0 } },
      Ending { at: tx.now + 1h, bottom },
    )
    _ = state.jobs.update("ann", job => { job.stage = :ended(ending) })
    set_status(edit state, edit tx, "ann", :waiting(top))
  }).contains("ending notes")
}

test "a job with no hours only ends on grounds, which never change" {
  var hall = busy_hall()
  hours: DayHours = each(0, 0.01)
  grounds: Description? = if each(true, false) { "No harness" } else { none }
  work(edit hall, "ann", hours, hours)
  broken = broken_rule(hall, "acme", (state, tx) => {
    _ = end_job(edit state, tx.now, grounds)
    set_status(edit state, edit tx, "ann", :waiting(top), :job_ended(settled_at(top, hours)))
  })

  expect if hours == 0 and grounds is none { broken.contains("on grounds") } else { broken == "" }

  (ended, bottom) = hall_after_job(hours)
  expect broken_rule(ended, "acme", (state, tx) => {
    _ = state.jobs.update("ann", job => {
      job.stage = :ended(Ending { at: tx.now, bottom, grounds })
    })
  }).contains("terms are fixed")
}

test "a job is refused by its member in time, or by a dispatcher" {
  var hall = busy_hall()
  (user, age) = (each("ann", "hall", "acme", "bo", ""), each(60s - 1ms, 60s))
  _ = hall.policies.update(1, it => { it.policy.refusal_seconds = 60 })
  _ = hall.jobs.update("ann", job => { job.sent_at = Moment.epoch() - age })
  broken = broken_rule(hall, user, refuse_job)
  is_allowed = user == "hall" or (user == "ann" and age < 60s)
  expect if is_allowed { broken == "" } else { broken.contains("in time") }
}

test "a job is ended by its contractor, or by a dispatcher" {
  user = each("acme", "hall", "ann", "bo", "")
  broken = broken_rule(busy_hall(), user, (state, tx) => {
    _ = end_job(edit state, tx.now)
    set_status(edit state, edit tx, "ann", :waiting(top), :job_ended(settled_at(top, 0)))
  })

  expect if user == "acme" or user == "hall" {
    broken == ""
  } else {
    broken.contains("is ended by")
  }
}
