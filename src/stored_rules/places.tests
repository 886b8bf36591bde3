import ../history { SignedList }

test "only the member or a dispatcher gives up a place" {
  user = each("ann", "hall", "acme", "bo", "")
  broken = broken_rule(hall_after_job(8).0, user, (state, tx) => {
    set_status(edit state, edit tx, "ann", :off_list)
  })

  expect if user == "ann" or user == "hall" { broken == "" } else { broken.contains("gives up") }
}

test "a new place is at the bottom of the list" {
  var hall = small_hall()
  hall.members.put("bo", Member { name: "bo", skills: [] })
  expect broken_rule(hall, "bo", (state, tx) => {
    place = state.new_place(tx.now)
    signed = SignedList { place_number: place.number }
    set_status(edit state, edit tx, "bo", :waiting(place), :signed_list(signed))
  }) == ""

  expect broken_rule(hall, "hall", (state, tx) => {
    set_status(edit state, edit tx, "bo", :waiting(Place { number: 0, since: tx.now }))
  }).contains("only moves")

  expect broken_rule(hall, "bo", (state, tx) => {
    place = state.new_place(tx.now)
    set_status(
      edit state,
      edit tx,
      "bo",
      :waiting(each(Place { ..place, refusals: 1 }, Place { ..place, since: tx.now - 1h })),
    )
  }).contains("only moves")

  expect broken_rule(small_hall(), "hall", (state, _) => state.last_place_number = 0)
    .contains("only moves")
}

test "nobody is sent to the bottom for no reason" {
  expect broken_rule(small_hall(), "hall", (state, tx) => {
    place = state.new_place(tx.now)
    set_status(edit state, edit tx, "ann", :waiting(place))
  }).contains("only moves")
}

test "a member gets their place back exactly when their jobs were short" {
  var hall = busy_hall()
  hours: DayHours = each(19.99, 20)
  work(edit hall, "ann", hours, hours)
  is_restored = each(false, true)
  broken = broken_rule(hall, "acme", (state, tx) => {
    bottom = end_job(edit state, tx.now)
    place = if is_restored { top } else { bottom }
    set_status(edit state, edit tx, "ann", :waiting(place), :job_ended(settled_at(place, hours)))
  })

  expect if is_restored == (hours < 20) { broken == "" } else { broken.contains("only moves") }
}

test "a first refusal doesn't cost a place" {
  is_sent_to_bottom = each(false, true)
  broken = broken_rule(busy_hall(), "ann", (state, tx) => {
    _ = state.jobs.update("ann", job => { job.stage = :refused })
    place = if is_sent_to_bottom { state.new_place(tx.now) } else { Place { ..top, refusals: 1 } }

    set_status(edit state, edit tx, "ann", :waiting(place), :refused_job(first_refusal))
  })

  expect if is_sent_to_bottom { broken.contains("only moves") } else { broken == "" }
}

test "a correction only moves someone whose hours have crossed the limit" {
  (hall, bottom) = hall_after_job(0)
  hours: DayHours = each(19.99, 20)
  broken = broken_rule(hall, "acme", (state, tx) => {
    work(edit state, "ann", hours, hours)
    set_status(
      edit state,
      edit tx,
      "ann",
      :waiting(bottom),
      :hours_corrected(settled_at(bottom, hours)),
    )
  })

  expect if hours == 20 { broken == "" } else { broken.contains("only moves") }
}

test "a correction reaches past a later job, and returns its member to their refusals" {
  (hall, held, last_bottom) = hall_after_two_jobs()
  due = Place { ..top, refusals: 1 }
  place = each(due, top, held, last_bottom)
  broken = broken_rule(hall, "hall", (state, tx) => {
    work(edit state, "ann", 8, 8, by: "hall")
    settled = Settled { ..settled_at(place, 8), job: "next", is_restored: true }
    set_status(edit state, edit tx, "ann", :waiting(place), :hours_corrected(settled))
  })

  rule: Str = if place == held { "is left" } else { "only moves" }
  expect if place == due { broken == "" } else { broken.contains(rule) }
}

test "a correction that crosses the limit, either way, has to move its member" {
  reported: DayHours = each(8, 24)
  corrected: DayHours = each(19.99, 20)
  (hall, _) = hall_after_job(reported)
  broken = broken_rule(
    hall,
    "hall",
    (state, _) => work(edit state, "ann", corrected, corrected, by: "hall"),
  )
  expect if (reported < 20) == (corrected < 20) { broken == "" } else { broken.contains("is left") }
}

test "a refusal can't put someone back at a place that they've used up" {
  var hall = hall_after_job(8).0
  first = hall.jobs.get("ann") else panic("she has had a job")
  hall.jobs.put("next", Job { ..first, stage: :active, hours: 0 })
  hall.members.put("ann", Member { ..hall.member("ann"), status: :on_job("next") })
  work(edit hall, "ann", 20, 20)
  expect broken_rule(hall, "ann", (state, tx) => {
    _ = state.jobs.update("next", job => { job.stage = :refused })
    set_status(edit state, edit tx, "ann", :waiting(Place { ..first.held, refusals: 1 }))
  }).contains("is left")
}

test "nobody joins a list that's full" {
  var hall = small_hall()
  away = each(9_998, 9_999)
  for n in 0..away {
    hall.members.put("member {n}", Member { name: "away", skills: [], status: :on_job("job {n}") })
  }

  hall.members.put("bo", Member { name: "bo", skills: [] })
  broken = broken_rule(hall, "bo", (state, tx) => {
    place = state.new_place(tx.now)
    signed = SignedList { place_number: place.number }
    set_status(edit state, edit tx, "bo", :waiting(place), :signed_list(signed))
  })

  // Ann is on the list too.
  expect if away == 9_998 { broken == "" } else { broken.contains("that's full") }
}
