test "only a dispatcher sets a share" {
  acme = Contractor { name: "Acme", tally: Tally(100) }
  expect broken_rule(small_hall(), "hall", (state, _) => state.contractors.put("acme", acme)) == ""
  expect broken_rule(small_hall(), "acme", (state, _) => state.contractors.put("acme", acme))
    .contains("sets a share")
}

test "a contractor's tally counts their hires" {
  var hall = hall_with_bids(["ann"])
  hall.calls.put("call", Call { ..acme_call(), by_name: ["ann"] })
  expect broken_rule(hall, "", (state, tx) => send(edit state, edit tx, "ann", :by_name))
    .contains("tally")
  expect broken_rule(hall, "acme", (state, _) => {
    _ = state.contractors.update("acme", acme => acme.tally.count_from_list(1))
  }).contains("tally")
}
