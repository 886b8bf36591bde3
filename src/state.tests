// What the tests in stored_rules/ share. Those break each rule on purpose. The routes never do, so
// nothing else would notice if a rule were weakened or removed.
import server/members
import ./history { CardChanged, Sent }

// Returns the name of the first rule that this edit breaks, or "" if it breaks none.
fn broken_rule(before: State, user: Str, make_edit: fn(edit State, edit Tx)) -> Text {
  broken_rule_as(before, user, if user == "hall" { dispatcher_role } else { 0 }, make_edit)
}

fn broken_rule_as(before: State, user: Str, role: Int, make_edit: fn(edit State, edit Tx)) -> Text {
  var after = copy before, tx = saved_state.fake_tx(user, Moment.epoch(), role)
  make_edit(edit after, edit tx)
  first_broken(before, after, edit tx)
}

fn first_broken(before: State, after: State, edit tx: Tx) -> Text {
  saved_state.run_rules(before, after, edit tx)
  if tx.broken_rule is some(rule) { "{rule.text()}" } else { "" }
}

// Rows.

const adopted = Adopted { policy: Policy { short_job_hours: 20 }, at: Moment.epoch(), by: "hall" }

const top = Place { number: 1, since: Moment.epoch() }

const first_refusal = Refusal {
  call: "call",
  count: 1,
  allowed: 2,
  is_sent_to_bottom: false,
  place_number: 1,
}

const deck_terms = CallTerms { area: "north", pay: 40, days: 5 }

const raised_from_40 = PastPay { posted: 40 }

const cut_from_45 = PastPay { posted: 45, last_cut: "cut" }

const north = Card { areas: ["north"] }

const withdrawn = Withdrawal { at: Moment.epoch() }

// A call for one person, with no terms, whose bidding is just closing.
pub fn acme_call() -> Call {
  Call {
    contractor: "acme",
    description: "Deck",
    skills: [],
    headcount: 1,
    by_name: [],
    posted_at: Moment.epoch(),
    stage: :open(Bidding { closes_at: Moment.epoch(), wakes_at: Moment.epoch() }),
  }
}

fn bid_at(pay: Pay?) -> Bid { Bid { at: Moment.epoch(), pay } }

fn settled_at(place: Place, total_hours: Hours) -> Settled {
  Settled {
    job: "ann",
    total_hours,
    hour_limit: 20,
    is_restored: place == top,
    place_number: place.number,
  }
}

// Halls.

// Ann has the first place on the list, and Bo has the second.
fn small_hall() -> State {
  var state = State {}
  state.policies.put(1, adopted)
  for name in ["ann", "bo"] {
    place = state.new_place(Moment.epoch())
    state.members.put(name, Member { name, skills: [], status: :waiting(place) })
  }

  state.contractors.put("acme", Contractor { name: "Acme", tally: Tally(50) })
  state.calls.put("call", acme_call())
  state
}

fn hall_with_bids(bidders: [Str]) -> State {
  var hall = small_hall()
  for id in bidders { hall.bids.put(("call", id), bid_at(none)) }
  hall
}

// The call has `deck_terms`, Bo has bid on it by hand, and Ann has this card.
fn hall_with_card(card: Card) -> State {
  var hall = hall_with_bids(["bo"])
  hall.calls.put("call", Call { ..acme_call(), terms: deck_terms })
  hall.cards.put("ann", card)
  hall
}

// The call has `deck_terms`, and is open for another day.
fn hall_with_open_call() -> State {
  var hall = hall_with_bids(["bo"])
  closes_at = Moment.epoch() + 24h
  stage = Stage.open(Bidding { closes_at, wakes_at: closes_at })
  hall.calls.put("call", Call { ..acme_call(), terms: deck_terms, stage })
  hall
}

// The call was posted at 45, and an earlier version cut it to 40. Bo has bid on it since.
fn hall_with_saved_cut() -> State {
  var hall = hall_with_open_call()
  _ = hall.calls.update("call", call => { call.past_pay = cut_from_45 })
  hall.last_cut = "cut"
  hall.bids.put(("call", "bo"), bid_at(40))
  hall
}

// Ann is on a job, which has her id.
fn busy_hall() -> State {
  var hall = small_hall(), tx = saved_state.fake_tx("", Moment.epoch())
  send(edit hall, edit tx, "ann")
  hall.history = store.Table()  // so that it only has what a test adds
  hall
}

// Ann's job has ended, and she has the place that those hours gave her. Returns the bottom one too.
fn hall_after_job(hours: DayHours) -> (State, Place) {
  var hall = busy_hall()
  work(edit hall, "ann", hours, hours)
  bottom = end_job(edit hall, Moment.epoch())
  place = if hours < 20 { top } else { bottom }
  hall.members.put("ann", Member { name: "ann", skills: [], status: :waiting(place) })
  (hall, bottom)
}

// Ann's first job had 24 hours and her next had none. She's at the bottom as it was after the
// first, and had made one refusal from the top. Returns that bottom and the next job's.
fn hall_after_two_jobs() -> (State, Place, Place) {
  (after_first, held) = hall_after_job(24)
  var hall = copy after_first
  first = hall.jobs.get("ann") else panic("she has had a job")
  ending = Ending { at: Moment.epoch(), bottom: hall.new_place(Moment.epoch()) }
  hall.jobs.put("next", Job { ..first, held, stage: :ended(ending), hours: 0 })
  hall.history.put(("ann", "1"), Entry {
    at: ending.at,
    by: none,
    event: :missed_bid(first_refusal),
  })

  (hall, held, ending.bottom)
}

// Edits, none of which asks whether it's allowed.

// `guard_history_true` runs last, so a test that breaks any other rule needs no true event.
fn set_status(
  edit state: State,
  edit tx: Tx,
  id: Str,
  take status: Status,
  take event: Event = :left_list,
) {
  state.record(edit tx, id, Member { ..state.member(id), status }, event)
}

fn give_card(edit state: State, edit tx: Tx, card: Card = north) {
  state.past_cards.put(("ann", "call"), PastCard { card: state.cards.get("ann") })
  state.cards.put("ann", card)
  state.record(edit tx, "ann", state.member("ann"), :card_changed(CardChanged { card }))
}

// Adds an account, and makes it the call's contractor. Returns the change that's under way.
fn post_by_account(edit hall: State, user: Str, is_disabled: Bool) -> Tx {
  var tx = saved_state.fake_tx(user, Moment.epoch())
  id = members.add_account(edit tx, "firm", members.no_password(), database).id
  if is_disabled {
    members.disable(edit tx, id, members.allowed_by_app(), database)
  }

  hall.calls.put("call", Call { ..acme_call(), contractor: id })
  tx
}

fn raise_pay(edit state: State) {
  _ = state.calls.update("call", call => {
    call.terms = CallTerms { ..deck_terms, pay: 45 }
    call.past_pay = raised_from_40
  })
}

// Sends a member to the call, and asks no questions. The job has the member's id.
fn send(edit state: State, edit tx: Tx, id: Str, route: Route = :in_turn) {
  held = state.member(id).place() else panic("they're on the list")
  state.dispatches.put("run", Dispatch { call: "call", at: tx.now, openings: 1, rules_version: 1 })
  state.jobs.put(id, Job {
    call: "call",
    dispatch: "run",
    contractor: "acme",
    member: id,
    route,
    share_period: 1,
    position: held.number,
    held,
    sent_at: tx.now,
    hour_limit: 20,
    pay: state.call("call").terms?.pay,
  })

  set_status(edit state, edit tx, id, :on_job(id), :sent(Sent { job: id, route }))
}

fn pass_over_ann(edit state: State, edit tx: Tx, reason: Reason, is_refusal: Bool, is_moved: Bool) {
  state.passes.put(("ann", "run"), Pass { position: 1, reason, is_refusal })
  if is_moved {
    set_status(
      edit state,
      edit tx,
      "ann",
      :waiting(Place { ..top, refusals: 1 }),
      :missed_bid(first_refusal),
    )
  }
}

fn work(edit state: State, member: Str, hours: DayHours, job_hours: WorkedHours, by: Str = "acme") {
  (date, number) = (time.date(Moment.epoch()), state.reports.size() + 1)
  was = state.shifts.get((member, date, "ann"))?.hours
  state.reports.put(("ann", number), Report { date, hours, was, by, at: Moment.epoch() })
  state.shifts.put((member, date, "ann"), Shift { job: "ann", hours })
  _ = state.jobs.update("ann", job => { job.hours = job_hours })
}

fn end_job(edit state: State, now: Moment, grounds: Description? = "Rain") -> Place {
  bottom = state.new_place(now)
  _ = state.jobs.update("ann", job => { job.stage = :ended(Ending { at: now, bottom, grounds }) })
  bottom
}

fn refuse_job(edit state: State, edit tx: Tx) {
  _ = state.jobs.update("ann", job => { job.stage = :refused })
  place = Place { ..top, refusals: 1 }
  set_status(edit state, edit tx, "ann", :waiting(place), :refused_job(first_refusal))
}

test "a new entry comes after those that were saved with ids" {
  var hall = small_hall(), tx = saved_state.fake_tx("ann", Moment.epoch())
  hall.history.put(("ann", "f".repeat(32)), Entry { at: tx.now, by: none, event: :password_reset })
  for _ in 0..10 {
    hall.record(edit tx, "ann", hall.member("ann"), :account_enabled)
  }

  set_status(edit hall, edit tx, "ann", :off_list, :left_list)
  events = hall.history.all().under("ann").values().map(entry => copy entry.event)
  expect events.size == 12 and events[0] is :password_reset and events[11] is :left_list
}
