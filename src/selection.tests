const willing = Candidate {
  standing: :good,
  is_barred: false,
  has_skills: true,
  has_bid: true,
  is_outside_card: false,
  is_named: false,
}

const named = Candidate { ..willing, is_named: true }

// At 50%, each hire from the list earns one request.
fn outcomes(list: [Candidate], openings: Size, requests_earned: Int = 0) -> List<Outcome> {
  var tally = Tally(50)
  for _ in 0..requests_earned { tally.count_from_list(1) }
  choose(list, openings, edit tally)
}

test "members go in turn, and each one who is skipped has a reason" {
  list = [
    Candidate { ..willing, standing: :suspended },
    Candidate { ..willing, standing: :excused, has_bid: false },
    willing,
    Candidate { ..willing, has_skills: false, has_bid: false },
    Candidate { ..willing, has_bid: false },
    willing,
    willing,
  ]

  expect outcomes(list, 2) == [
    :passed_over(:suspended),
    :passed_over(:excused),
    :sent(:in_turn),
    :passed_over(:lacks_skill),
    :passed_over(:no_bid),
    :sent(:in_turn),
    :not_reached,
  ]
}

test "the earlier of two named members gets the only request that there's room for" {
  expect outcomes([willing, willing, named, named], 2, requests_earned: 1)
    == [:sent(:in_turn), :passed_over(:requested_by_name), :sent(:by_name), :not_reached]
}

test "a named member still has their turn when there's no room for the request" {
  expect outcomes([willing, named, willing], 2) == [:sent(:in_turn), :sent(:in_turn), :not_reached]
}

test "a call that nobody takes passes nobody over" {
  expect outcomes([Candidate { ..named, has_bid: false }], 3, requests_earned: 1) == [:not_reached]
  expect outcomes([], 3).is_empty()
}

test "a turn is only missed by someone who could have gone, ahead of someone who went in turn" {
  idle = Candidate { ..willing, has_bid: false }
  list = [idle, Candidate { ..idle, has_skills: false }, willing, idle, named, idle]
  expect missed_turns(outcomes(list, 2, requests_earned: 1))
    == [true, false, false, false, false, false]
}

test "a card that doesn't cover the call is only the reason for someone who lacks nothing but a bid" {
  outside = Candidate { ..willing, has_bid: false, is_outside_card: true }
  list = [
    Candidate { ..outside, has_skills: false },
    outside,
    Candidate { ..outside, has_bid: true },
  ]
  expect outcomes(list, 1)
    == [:passed_over(:lacks_skill), :passed_over(:outside_card), :sent(:in_turn)]
  expect missed_turns(outcomes(list, 1)) == [false, true, false]
}
