// These break each rule on purpose. The routes never do, so nothing else would notice if a rule
// were weakened or removed.
import server/members
import ./history { Barred, BarLifted, CardChanged, RecordChanged, Sent, SignedList }

// Returns the name of the first rule that this edit breaks, or "" if it breaks none.
fn broken_rule(before: State, user: Str, make_edit: fn(edit State, edit Tx)) -> Text {
  broken_rule_as(before, user, if user == "hall" { dispatcher_role } else { 0 }, make_edit)
}

fn broken_rule_as(before: State, user: Str, role: Int, make_edit: fn(edit State, edit Tx)) -> Text {
  var after = copy before, tx = saved_state.fake_tx(user, Moment.epoch(), role)
  make_edit(edit after, edit tx)
  first_broken(before, after, edit tx)
}

fn first_broken(before: State, after: State, edit tx: Tx) -> Text {
  saved_state.run_rules(before, after, edit tx)
  if tx.broken_rule is some(rule) { "{rule.text()}" } else { "" }
}

// Rows.

const adopted = Adopted { policy: Policy { short_job_hours: 20 }, at: Moment.epoch(), by: "hall" }

const top = Place { number: 1, since: Moment.epoch() }

const first_refusal = Refusal {
  call: "call",
  count: 1,
  allowed: 2,
  is_sent_to_bottom: false,
  place_number: 1,
}

const deck_terms = CallTerms { area: "north", pay: 40, days: 5 }

const raised_from_40 = PastPay { posted: 40 }

const cut_from_45 = PastPay { posted: 45, last_cut: "cut" }

const north = Card { areas: ["north"] }

const withdrawn = Withdrawal { at: Moment.epoch() }

// A call for one person, with no terms, whose bidding is just closing.
pub fn acme_call() -> Call {
  Call {
    contractor: "acme",
    description: "Deck",
    skills: [],
    headcount: 1,
    by_name: [],
    posted_at: Moment.epoch(),
    stage: :open(Bidding { closes_at: Moment.epoch(), wakes_at: Moment.epoch() }),
  }
}

fn bid_at(pay: Pay?) -> Bid { Bid { at: Moment.epoch(), pay } }

fn settled_at(place: Place, total_hours: Hours) -> Settled {
  Settled {
    job: "ann",
    total_hours,
    hour_limit: 20,
    is_restored: place == top,
    place_number: place.number,
  }
}

// Halls.

// Ann has the first place on the list, and Bo has the second.
fn small_hall() -> State {
  var state = State {}
  state.policies.put(1, adopted)
  for name in ["ann", "bo"] {
    place = state.new_place(Moment.epoch())
    state.members.put(name, Member { name, skills: [], status: :waiting(place) })
  }

  state.contractors.put("acme", Contractor { name: "Acme", tally: Tally(50) })
  state.calls.put("call", acme_call())
  state
}

fn hall_with_bids(bidders: [Str]) -> State {
  var hall = small_hall()
  for id in bidders { hall.bids.put(("call", id), bid_at(none)) }
  hall
}

// The call has `deck_terms`, Bo has bid on it by hand, and Ann has this card.
fn hall_with_card(card: Card) -> State {
  var hall = hall_with_bids(["bo"])
  hall.calls.put("call", Call { ..acme_call(), terms: deck_terms })
  hall.cards.put("ann", card)
  hall
}

// The call has `deck_terms`, and is open for another day.
fn hall_with_offer() -> State {
  var hall = hall_with_bids(["bo"])
  closes_at = Moment.epoch() + 24h
  stage = Stage.open(Bidding { closes_at, wakes_at: closes_at })
  hall.calls.put("call", Call { ..acme_call(), terms: deck_terms, stage })
  hall
}

// The call was posted at 45, and now pays 40. Bo has bid on it since.
fn hall_after_cut() -> State {
  var hall = hall_with_offer()
  _ = hall.calls.update("call", call => { call.past_pay = cut_from_45 })
  hall.last_cut = "cut"
  hall.bids.put(("call", "bo"), bid_at(40))
  hall
}

// Ann is on a job, which has her id.
fn busy_hall() -> State {
  var hall = small_hall(), tx = saved_state.fake_tx("", Moment.epoch())
  send(edit hall, edit tx, "ann")
  hall.history = store.Table()  // so that it only has what a test adds
  hall
}

// Ann's job has ended, and she has the place that those hours gave her. Returns the bottom one too.
fn hall_after_job(hours: DayHours) -> (State, Place) {
  var hall = busy_hall()
  work(edit hall, "ann", hours, hours)
  bottom = end_job(edit hall, Moment.epoch())
  place = if hours < 20 { top } else { bottom }
  hall.members.put("ann", Member { name: "ann", skills: [], status: :waiting(place) })
  (hall, bottom)
}

// Ann's first job had 24 hours and her next had none. She's at the bottom as it was after the
// first, and had made one refusal from the top. Returns that bottom and the next job's.
fn hall_after_two_jobs() -> (State, Place, Place) {
  (after_first, held) = hall_after_job(24)
  var hall = copy after_first
  first = hall.jobs.get("ann") else panic("she has had a job")
  ending = Ending { at: Moment.epoch(), bottom: hall.new_place(Moment.epoch()) }
  hall.jobs.put("next", Job { ..first, held, stage: :ended(ending), hours: 0 })
  hall.history.put(("ann", "1"), Entry {
    at: ending.at,
    by: none,
    event: :missed_bid(first_refusal),
  })

  (hall, held, ending.bottom)
}

// Edits, none of which asks whether it's allowed.

// The rule about true history comes last, so a test of any other that breaks needs no true event.
fn set_status(
  edit state: State,
  edit tx: Tx,
  id: Str,
  take status: Status,
  take event: Event = :left_list,
) {
  state.record(edit tx, id, Member { ..state.member(id), status }, event)
}

fn give_card(edit state: State, edit tx: Tx, card: Card = north) {
  state.past_cards.put(("ann", "call"), PastCard { card: state.cards.get("ann") })
  state.cards.put("ann", card)
  state.record(edit tx, "ann", state.member("ann"), :card_changed(CardChanged { card }))
}

// Adds an account, and makes it the call's contractor. Returns the change that's under way.
fn post_by_account(edit hall: State, user: Str, is_disabled: Bool) -> Tx {
  var tx = saved_state.fake_tx(user, Moment.epoch())
  id = members.add_account(edit tx, "firm", members.no_password(), database).id
  if is_disabled {
    members.disable(edit tx, id, members.allowed_by_app(), database)
  }

  hall.calls.put("call", Call { ..acme_call(), contractor: id })
  tx
}

fn raise_pay(edit state: State) {
  _ = state.calls.update("call", call => {
    call.terms = CallTerms { ..deck_terms, pay: 45 }
    call.past_pay = raised_from_40
  })
}

// Sends a member to the call, and asks no questions. The job has the member's id.
fn send(edit state: State, edit tx: Tx, id: Str, route: Route = :in_turn) {
  held = state.member(id).place() else panic("they're on the list")
  state.dispatches.put("run", Dispatch { call: "call", at: tx.now, openings: 1, rules_version: 1 })
  state.jobs.put(id, Job {
    call: "call",
    dispatch: "run",
    contractor: "acme",
    member: id,
    route,
    share_period: 1,
    position: held.number,
    held,
    sent_at: tx.now,
    hour_limit: 20,
    pay: state.call("call").terms?.pay,
  })

  set_status(edit state, edit tx, id, :on_job(id), :sent(Sent { job: id, route }))
}

fn pass_over_ann(edit state: State, edit tx: Tx, reason: Reason, is_refusal: Bool, is_moved: Bool) {
  state.passes.put(("ann", "run"), Pass { position: 1, reason, is_refusal })
  if is_moved {
    set_status(
      edit state,
      edit tx,
      "ann",
      :waiting(Place { ..top, refusals: 1 }),
      :missed_bid(first_refusal),
    )
  }
}

fn work(edit state: State, member: Str, hours: DayHours, job_hours: WorkedHours, by: Str = "acme") {
  (date, number) = (time.date(Moment.epoch()), state.reports.size() + 1)
  was = state.shifts.get((member, date, "ann"))?.hours
  state.reports.put(("ann", number), Report { date, hours, was, by, at: Moment.epoch() })
  state.shifts.put((member, date, "ann"), Shift { job: "ann", hours })
  _ = state.jobs.update("ann", job => { job.hours = job_hours })
}

fn end_job(edit state: State, now: Moment, grounds: Description? = "Rain") -> Place {
  bottom = state.new_place(now)
  _ = state.jobs.update("ann", job => { job.stage = :ended(Ending { at: now, bottom, grounds }) })
  bottom
}

fn refuse_job(edit state: State, edit tx: Tx) {
  _ = state.jobs.update("ann", job => { job.stage = :refused })
  place = Place { ..top, refusals: 1 }
  set_status(edit state, edit tx, "ann", :waiting(place), :refused_job(first_refusal))
}

test "only a dispatcher sets a share" {
  acme = Contractor { name: "Acme", tally: Tally(100) }
  expect broken_rule(small_hall(), "hall", (state, _) => state.contractors.put("acme", acme)) == ""
  expect broken_rule(small_hall(), "acme", (state, _) => state.contractors.put("acme", acme))
    .contains("sets a share")
}

test "a member is only sent to an opening that they can fill and bid on" {
  var hall = hall_with_bids(["ann", "bo"])
  expect broken_rule(hall, "", (state, tx) => send(edit state, edit tx, "ann")) == ""
  expect broken_rule(
    hall,
    "",
    (state, tx) => for id in ["ann", "bo"] { send(edit state, edit tx, id) },
  ).contains("only sent")
  expect broken_rule(hall, "", (state, tx) => send(edit state, edit tx, "ann", :by_name))
    .contains("only sent")

  match each(0..5) {
    0 => hall.bids.remove(("call", "ann"))
    1 => hall.members.put("ann", Member { ..hall.member("ann"), standing: :excused })
    2 => hall.calls.put("call", Call { ..acme_call(), skills: ["welding"] })
    3 => hall.bars.put(("acme", "ann"), "No harness")
    else => hall.calls.put("call", Call { ..acme_call(), stage: :canceled })
  }

  expect broken_rule(hall, "", (state, tx) => send(edit state, edit tx, "ann"))
    .contains("only sent")
}

test "a card only sends its member to work that it covers, and that they haven't turned down" {
  card = Card { ..north, min_pay: 40, min_days: 5 }
  var hall = hall_with_card(card)
  expect broken_rule(hall, "", (state, tx) => send(edit state, edit tx, "ann")) == ""

  match each(0..7) {
    0 => hall.cards.put("ann", Card { ..card, areas: ["south"] })
    1 => hall.cards.put("ann", Card { ..card, min_pay: 40.01 })
    2 => hall.cards.put("ann", Card { ..card, min_days: 6 })
    3 => hall.cards.remove("ann")
    4 => hall.calls.put("call", acme_call())
    5 => hall.withdrawals.put(("call", "ann"), withdrawn)
    else => {
      earlier = busy_hall().jobs.get("ann") else panic("she has a job")
      hall.jobs.put("earlier", Job { ..earlier, dispatch: "earlier", stage: :refused })
    }
  }

  expect broken_rule(hall, "", (state, tx) => send(edit state, edit tx, "ann"))
    .contains("only sent")
}

test "a bid by hand doesn't send its member for less than it was made at" {
  var hall = hall_after_cut()
  pay: Pay? = each(none, some(40.01), some(40))
  hall.bids.put(("call", "ann"), bid_at(pay))
  broken = broken_rule(hall, "", (state, tx) => send(edit state, edit tx, "ann"))
  expect if pay == deck_terms.pay { broken == "" } else { broken.contains("only sent") }
}

test "a job keeps the pay that its call was filled at" {
  pay: Pay? = each(none, some(39.99), some(40))
  broken = broken_rule(hall_with_card(north), "", (state, tx) => {
    send(edit state, edit tx, "ann")
    _ = state.jobs.update("ann", job => { job.pay = pay })
  })

  expect if pay == deck_terms.pay { broken == "" } else { broken.contains("was filled at") }
  expect broken_rule(busy_hall(), "acme", (state, _) => {
    _ = state.jobs.update("ann", job => { job.pay = 45 })
  }).contains("was filled at")
}

test "a job starts with no hours, under the hall's limit at that time" {
  slip = each(0..5)
  expect broken_rule(hall_with_bids(["ann"]), "", (state, tx) => {
    send(edit state, edit tx, "ann")
    _ = state.jobs.update("ann", job => match slip {
      0 => job.hour_limit = 19.99
      1 => job.hour_limit = Policy {}.short_job_hours
      2 => job.sent_at = tx.now - 24h
      3 => job.has_worked = true
      else => job.hours = 8
    })
  }).contains("hall's limit")
}

test "a dispatch cites the rules that are in force" {
  expect broken_rule(hall_with_bids(["ann"]), "", (state, tx) => {
    send(edit state, edit tx, "ann")
    _ = state.dispatches.update("run", dispatch => { dispatch.rules_version = 0 })
  }).contains("cites")
}

test "no call is filled for a disabled contractor" {
  is_disabled = each(false, true)
  var before = small_hall()
  var tx = post_by_account(edit before, "", is_disabled), after = copy before
  after.dispatches.put("run", Dispatch { call: "call", at: tx.now, openings: 1, rules_version: 1 })
  broken = first_broken(before, after, edit tx)
  expect if is_disabled { broken.contains("disabled contractor") } else { broken == "" }
}

test "nobody is passed over without a true reason" {
  hall = hall_with_bids(["bo"])
  expect broken_rule(hall, "", (state, tx) => send(edit state, edit tx, "bo"))
    .contains("true reason")

  reason = each(Reason.all)
  ann_has_bid = each(false, true)
  broken = broken_rule(
    if ann_has_bid { hall_with_bids(["ann", "bo"]) } else { hall },
    "",
    (state, tx) => {
      send(edit state, edit tx, "bo")
      is_missed = reason is :no_bid
      pass_over_ann(edit state, edit tx, reason, is_refusal: is_missed, is_moved: is_missed)
    },
  )

  expect if reason is :no_bid and not ann_has_bid {
    broken == ""
  } else {
    broken.contains("true reason")
  }
}

test "nobody is said to have had no bid when their card bid for them" {
  expect broken_rule(hall_with_card(north), "", (state, tx) => {
    send(edit state, edit tx, "bo")
    pass_over_ann(edit state, edit tx, :no_bid, is_refusal: true, is_moved: true)
  }).contains("true reason")
}

test "a pass is outside_card just when the card fails the call, and lists the terms that it fails" {
  hall = hall_with_card(Card { ..north, min_pay: 41, min_days: 6 })
  reason = each(Reason.outside_card, Reason.no_bid)
  lists: List<List<Term>?> = [some([:pay, :days]), none, some([:pay]), some([:days, :pay])]
  choice = each(0..lists.size)
  broken = broken_rule(hall, "", (state, tx) => {
    send(edit state, edit tx, "bo")
    pass_over_ann(edit state, edit tx, reason, is_refusal: true, is_moved: true)
    _ = state.passes.update(("ann", "run"), pass => { pass.unmet = lists[choice] })
  })

  expect if reason is :outside_card and choice == 0 {
    broken == ""
  } else {
    broken.contains("true reason")
  }
}

test "a pass is only for someone who was passed over, and says where they stood" {
  hall = hall_with_bids(["ann"])
  expect broken_rule(hall, "", (state, tx) => {
    send(edit state, edit tx, "ann")
    state.passes.put(("bo", each("run", "no run")), Pass { position: 2, reason: :no_bid })
  }).contains("true reason")

  expect broken_rule(hall_with_bids(["bo"]), "", (state, tx) => {
    send(edit state, edit tx, "bo")
    pass_over_ann(edit state, edit tx, :no_bid, is_refusal: true, is_moved: true)
    _ = state.passes.update(("ann", "run"), pass => { pass.position = 2 })
  }).contains("true reason")
}

test "a reason is never rewritten" {
  var hall = small_hall()
  hall.passes.put(("ann", "run"), Pass { position: 1, reason: :no_bid })
  expect broken_rule(hall, "hall", (state, _) => state.passes.remove(("ann", "run")))
    .contains("never rewritten")
}

test "a contractor's tally counts their hires" {
  var hall = hall_with_bids(["ann"])
  hall.calls.put("call", Call { ..acme_call(), by_name: ["ann"] })
  expect broken_rule(hall, "", (state, tx) => send(edit state, edit tx, "ann", :by_name))
    .contains("tally")
  expect broken_rule(hall, "acme", (state, _) => {
    _ = state.contractors.update("acme", acme => acme.tally.count_from_list(1))
  }).contains("tally")
}

test "hours add up, and are reported for the job's member by its contractor" {
  hall = busy_hall()
  expect broken_rule(hall, "acme", (state, _) => work(edit state, "ann", 8, 8)) == ""
  expect broken_rule(hall, "acme", (state, _) => work(edit state, "ann", 8, 9))
    .contains("its shifts")
  expect broken_rule(hall, "ann", (state, _) => work(edit state, "ann", 8, 8)).contains("reports")
  expect broken_rule(hall, "acme", (state, _) => work(edit state, "bo", 8, 8)).contains("reports")
}

test "every change to a day's hours has a true report, which is never rewritten" {
  var hall = busy_hall()
  work(edit hall, "ann", 8, 8)
  slip = each(0..9)
  broken = broken_rule(hall, "acme", (state, tx) => {
    work(edit state, "ann", 2, 2)
    _ = state.reports.update(("ann", 2), report => match slip {
      0 => report.date = time.date(tx.now + 24h)
      1 => report.hours = 8
      2 => report.was = none
      3 => report.by = "hall"
      4 => report.at = tx.now - 1h
      else => {}
    })

    if slip == 5 { state.reports.remove(("ann", 2)) }
    if slip == 6 { state.reports.remove(("ann", 1)) }
    if slip == 7 {
      _ = state.reports.update(("ann", 1), report => { report.hours = 2 })
    }
  })

  expect if slip == 8 { broken == "" } else { broken.contains("report") }

  // Even one that changes nothing has to come from someone who may report.
  expect broken_rule(hall, "ann", (state, _) => work(edit state, "ann", 8, 8, by: "ann"))
    .contains("report is true")
}

test "a job's ending notes the bottom of the list at that time" {
  expect broken_rule(busy_hall(), "acme", (state, tx) => {
    bottom = state.new_place(tx.now)
    ending = each(
      Ending { at: tx.now, bottom: Place { ..bottom, number: 0 } },
      Ending { at: tx.now + 1h, bottom },
    )
    _ = state.jobs.update("ann", job => { job.stage = :ended(ending) })
    set_status(edit state, edit tx, "ann", :waiting(top))
  }).contains("ending notes")
}

test "a job with no hours only ends on grounds, which never change" {
  var hall = busy_hall()
  hours: DayHours = each(0, 0.01)
  grounds: Description? = if each(true, false) { "No harness" } else { none }
  work(edit hall, "ann", hours, hours)
  broken = broken_rule(hall, "acme", (state, tx) => {
    _ = end_job(edit state, tx.now, grounds)
    set_status(edit state, edit tx, "ann", :waiting(top), :job_ended(settled_at(top, hours)))
  })

  expect if hours == 0 and grounds is none { broken.contains("on grounds") } else { broken == "" }

  (ended, bottom) = hall_after_job(hours)
  expect broken_rule(ended, "acme", (state, tx) => {
    _ = state.jobs.update("ann", job => {
      job.stage = :ended(Ending { at: tx.now, bottom, grounds })
    })
  }).contains("terms are fixed")
}

test "a job's terms are fixed, and its member is back once it's over" {
  hall = busy_hall()
  expect broken_rule(hall, "acme", (state, tx) => { _ = end_job(edit state, tx.now) })
    .contains("once it's over")
  expect broken_rule(hall, "acme", (state, _) => {
    _ = state.jobs.update("ann", job => { job.hour_limit = 0 })
  }).contains("terms are fixed")
}

test "once a job has ended, only a neutral dispatcher takes hours away" {
  (user, role) = each(("acme", 0), ("acme", dispatcher_role), ("hall", dispatcher_role))
  (has_ended, hours) =
    (each(false, true), each(DayHours(0), DayHours(7.99), DayHours(8), DayHours(9)))
  var hall = hall_after_job(8).0
  if not has_ended {
    hall = busy_hall()
    work(edit hall, "ann", 8, 8)
  }

  broken =
    broken_rule_as(hall, user, role, (state, _) => work(edit state, "ann", hours, hours, by: user))
  is_taken = has_ended and hours < 8 and user == "acme"
  expect if is_taken { broken.contains("takes hours away") } else { broken == "" }
}

test "a job is refused by its member in time, or by a dispatcher" {
  var hall = busy_hall()
  (user, age) = (each("ann", "hall", "acme", "bo", ""), each(60s - 1ms, 60s))
  _ = hall.policies.update(1, it => { it.policy.refusal_seconds = 60 })
  _ = hall.jobs.update("ann", job => { job.sent_at = Moment.epoch() - age })
  broken = broken_rule(hall, user, refuse_job)
  is_allowed = user == "hall" or (user == "ann" and age < 60s)
  expect if is_allowed { broken == "" } else { broken.contains("in time") }
}

test "a missed bid that would have won is marked on its pass, and charged" {
  (is_refusal, is_moved) = (each(false, true), each(false, true))
  broken = broken_rule(hall_with_bids(["bo"]), "", (state, tx) => {
    send(edit state, edit tx, "bo")
    pass_over_ann(edit state, edit tx, :no_bid, is_refusal, is_moved)
  })

  expect match (is_refusal, is_moved) {
    (true, true) => broken == ""
    (false, true) => broken.contains("only moves")
    (_, false) => broken.contains("a missed bid")
  }
}

type Excuse = rule_is_off | excused | barred | lacks_skill | changed_since | went_by_name

test "a missed bid isn't charged to someone who has an excuse, whatever its pass says" {
  var hall = hall_with_bids(["bo"])
  (excuse, ann) = (each(Excuse.all), hall.member("ann"))
  match excuse {
    :rule_is_off => {
      _ = hall.policies.update(1, it => { it.policy.missed_bid_is_refusal = false })
    }
    :excused => hall.members.put("ann", Member { ..ann, standing: :excused })
    :barred => hall.bars.put(("acme", "ann"), "No harness")
    :lacks_skill => {
      hall.members.put("bo", Member { ..hall.member("bo"), skills: ["welding"] })
      hall.calls.put("call", Call { ..acme_call(), skills: ["welding"] })
    }
    :changed_since => hall.members.put("ann", Member { ..ann, changed_at: Moment.epoch() + 1ms })
    :went_by_name => {
      hall.calls.put("call", Call { ..acme_call(), by_name: ["bo"] })
      hall.contractors.put("acme", Contractor { name: "Acme", tally: Tally(100) })
    }
  }

  is_charged = each(false, true)
  broken = broken_rule(hall, "", (state, tx) => {
    if excuse is :went_by_name {
      _ = state.contractors.update("acme", acme => { _ = acme.tally.grant(1) })
    }

    send(edit state, edit tx, "bo", if excuse is :went_by_name { :by_name } else { :in_turn })
    pass_over_ann(edit state, edit tx, :no_bid, is_refusal: is_charged, is_moved: is_charged)
  })

  rule: Str = if excuse is :rule_is_off { "only moves" } else { "a missed bid" }
  expect if is_charged { broken.contains(rule) } else { broken == "" }
}

test "a missed bid is excused just when the card at posting fails a term that the hall excuses" {
  var hall = hall_with_card(north)
  hall.withdrawals.put(("call", "ann"), withdrawn)
  (term, excuse, is_charged) = (each(Term.all), each(Term.all), each(false, true))
  card = match term {
    :area => Card { areas: ["south"] }
    :pay => Card { ..north, min_pay: 40.01 }
    :days => Card { ..north, min_days: 6 }
  }

  hall.past_cards.put(("ann", "call"), PastCard { card })
  _ = hall.policies.update(1, it => { it.policy.card_excuses = [excuse] })
  broken = broken_rule(hall, "", (state, tx) => {
    send(edit state, edit tx, "bo")
    pass_over_ann(edit state, edit tx, :no_bid, is_refusal: is_charged, is_moved: is_charged)
  })

  expect if is_charged == (term != excuse) { broken == "" } else { broken.contains("a missed bid") }
}

test "a raise doesn't undo the excuse of a card that had ruled the call out on pay" {
  var hall = hall_with_card(Card { ..north, min_pay: 40 })
  raise_pay(edit hall)
  hall.withdrawals.put(("call", "ann"), withdrawn)
  posted: Pay = each(39.99, 40)
  _ = hall.calls.update("call", call => { call.past_pay = PastPay { posted } })
  _ = hall.policies.update(1, it => { it.policy.card_excuses = [:pay] })
  is_charged = each(false, true)
  broken = broken_rule(hall, "", (state, tx) => {
    send(edit state, edit tx, "bo")
    pass_over_ann(edit state, edit tx, :no_bid, is_refusal: is_charged, is_moved: is_charged)
  })

  expect if is_charged == (posted == 40) { broken == "" } else { broken.contains("a missed bid") }
}

test "no missed bid is charged on a call that was ever cut, even if it has been raised again" {
  var hall = hall_after_cut()
  (was_cut, is_charged) = (each(false, true), each(false, true))
  _ = hall.calls.update("call", call => {
    call.terms = CallTerms { ..deck_terms, pay: each(Pay(40), Pay(45)) }
    if not was_cut { call.past_pay = raised_from_40 }
  })

  broken = broken_rule(hall, "", (state, tx) => {
    send(edit state, edit tx, "bo")
    pass_over_ann(edit state, edit tx, :no_bid, is_refusal: is_charged, is_moved: is_charged)
  })

  expect if is_charged != was_cut { broken == "" } else { broken.contains("a missed bid") }
}

test "a new entry comes after those that were saved with ids" {
  var hall = small_hall(), tx = saved_state.fake_tx("ann", Moment.epoch())
  hall.history.put(("ann", "f".repeat(32)), Entry { at: tx.now, by: none, event: :password_reset })
  for _ in 0..10 {
    hall.record(edit tx, "ann", hall.member("ann"), :account_enabled)
  }

  set_status(edit hall, edit tx, "ann", :off_list, :left_list)
  events = hall.history.all().under("ann").values().map(entry => copy entry.event)
  expect events.size == 12 and events[0] is :password_reset and events[11] is :left_list
}
