// A hall as an earlier version could have saved it, which no route can lead to now.
import time
import server/saved_state { Tx }
import ./history { Entry, Refusal }
import ./places { Place }
import ./policy { Adopted, Policy }
import ./share { Tally }
import ./state {
  acme_call, Bid, Bidding, Call, Contractor, Ending, Job, JobStage, Member, PastPay, Shift, State,
}
import ./terms { CallTerms, DayHours }

fn place(number: Int, refusals: Size = 0) -> Place {
  Place { number, since: Moment.epoch(), refusals }
}

// Ann made one refusal from place 1. Job "a" then ended with 24 hours, which sent her to place 3,
// and was corrected to 2.4 during job "b". She's still at place 3, and Bo is behind her at 5. If
// `is_away`, she has since been sent to job "c". Bo has bid on Acme's call.
pub fn misplaced(is_away: Bool) -> State {
  var hall = State { last_place_number: 5 }
  at = Moment.epoch()
  hall.policies.put(1, Adopted { policy: Policy { short_job_hours: 20 }, at, by: "hall" })
  hall.contractors.put("acme", Contractor { name: "Acme", tally: Tally(0) })
  hall.calls.put("call", Call { ..acme_call(), headcount: 4 })

  refusal = Refusal {
    call: "call",
    count: 1,
    allowed: 2,
    is_sent_to_bottom: false,
    place_number: 1,
  }

  hall.history.put(("ann", "1"), Entry { at, by: none, event: :missed_bid(refusal) })
  add_job(edit hall, "a", place(1, refusals: 1), 2.4, :ended(Ending { at, bottom: place(3) }))
  add_job(edit hall, "b", place(3), 4, :ended(Ending { at, bottom: place(4) }))
  if is_away { add_job(edit hall, "c", place(3), 0, :active) }
  hall.members.put("ann", Member {
    name: "Ann",
    skills: [],
    status: if is_away { :on_job("c") } else { :waiting(place(3)) },
  })

  hall.members.put("bo", Member { name: "Bo", skills: [], status: :waiting(place(5)) })
  hall.bids.put(("call", "bo"), Bid { at, pay: none })
  hall
}

fn add_job(edit hall: State, id: Str, held: Place, hours: DayHours, take stage: JobStage) {
  hall.shifts.put(("ann", time.date(Moment.epoch()), id), Shift { job: id, hours })
  job = sent_job("ann", held)
  hall.jobs.put(id, Job { ..job, dispatch: "run {id}", stage, has_worked: hours > 0, hours })
}

fn sent_job(member: Str, held: Place) -> Job {
  Job {
    call: "call",
    dispatch: "run",
    contractor: "acme",
    member,
    route: :in_turn,
    share_period: 0,
    position: 1,
    held,
    sent_at: Moment.epoch(),
    hour_limit: 20,
  }
}

// Ann, Bob and Cy are listed in that order, and bidding lasts a minute.
fn three_listed() -> State {
  var hall = State { last_place_number: 3 }
  policy = Policy { areas: ["north"], bidding_seconds: 60, short_job_hours: 20 }
  hall.policies.put(1, Adopted { policy, at: Moment.epoch(), by: "hall" })
  hall.contractors.put("acme", Contractor { name: "Acme", tally: Tally(0) })
  for index, name in ["ann", "bob", "cy"] {
    hall.members.put(name, Member { name, skills: [], status: :waiting(place(index + 1)) })
  }

  hall
}

// Acme's call was posted at 45, Ann bid on it, it was cut to 35, and then Cy bid. It's open for
// another minute.
pub fn after_cut() -> State {
  var hall = three_listed()
  (at, closes_at) = (Moment.epoch(), Moment.epoch() + 1m)
  hall.last_cut = "cut"
  hall.calls.put("call", Call {
    ..acme_call(),
    stage: :open(Bidding { closes_at, wakes_at: closes_at }),
    terms: CallTerms { area: "north", pay: 35, days: 10 },
    past_pay: PastPay { posted: 45, last_cut: "cut" },
  })

  hall.bids.put(("call", "ann"), Bid { at, pay: 45 })
  hall.bids.put(("call", "cy"), Bid { at, pay: 35 })
  hall
}

// No bid or job has a pay. All three bid on Acme's call for two at 45, and Ann and Bob were sent,
// to jobs that have their ids.
pub fn before_pay_could_change() -> State {
  var hall = three_listed()
  hall.calls.put("call", Call {
    ..acme_call(),
    headcount: 2,
    stage: :closed,
    terms: CallTerms { area: "north", pay: 45, days: 10 },
  })

  for index, id in ["ann", "bob"] {
    hall.jobs.put(id, sent_job(id, place(index + 1)))
    hall.members.put(id, Member { ..hall.member(id), status: :on_job(id) })
  }

  hall.bids.put(("call", "cy"), Bid { at: Moment.epoch(), pay: none })
  hall
}

// Returns the hall after a change, which has to pass the stored rules.
pub fn changed(before: State, user: Str, change: fn(edit State, edit Tx)) -> State {
  var after = copy before, tx = saved_state.fake_tx(user, Moment.epoch())
  change(edit after, edit tx)
  saved_state.run_rules(before, after, edit tx)
  expect tx.broken_rule is none
  after
}

// Whether a change returns Ann to her first place and her refusal.
pub fn puts_right(before: State, user: Str, change: fn(edit State, edit Tx)) -> Bool {
  changed(before, user, change).member("ann").place() == place(1, refusals: 1)
}
