test "at 25%, every third hire from the list earns a request by name" {
  var tally = Tally(25), granted = List<Int>()
  for _ in 0..7 {
    granted.push(tally.grant(5))
    tally.count_from_list(1)
  }

  expect granted == [0, 0, 0, 1, 0, 0, 1]
}

test "0% allows no requests, and 100% allows any number" {
  var never_named = Tally(0)
  never_named.count_from_list(1)
  expect never_named.room_for(3) == 0 and Tally(100).room_for(3) == 3
}

test "a new share starts a new count, which earlier hires don't touch" {
  var tally = Tally(100)
  _ = tally.grant(2)
  tally.set_percent(100)
  expect tally.by_name == 2

  tally.set_percent(50)
  tally.release(1)
  tally.count_from_list(1)
  expect tally.by_name == 0 and tally.from_list == 0
}
