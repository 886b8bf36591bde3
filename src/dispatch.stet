// Fills each call when its bidding closes, or cancels it if its contractor is disabled.
import server/http
import server/jobs
import server/saved_state { Tx }
import ./bidding
import ./disabling
import ./history { Sent }
import ./penalties
import ./reckoning
import ./selection { Candidate, Route }
import ./state { Bidding, Call, database, Dispatch, Job, Member, Pass, Stage, State }

pub fn add_routes(edit router: http.Router<Text>) {
  router.background(
    () => jobs.when_due(database, state => state.calls.times(it => it.wakes), fill_next)
  )
}

// The order of two calls decides who gets which job, and `when_due` doesn't promise one. So this
// fills whichever call closed first, and if that's not the one that woke it, wakes again.
fn fill_next(edit state: State, edit tx: Tx, woken: Str) {
  [first] = state.calls.all_by(it => it.closes).limit(1).keys() else panic("a call is due")
  if disabling.is_disabled(tx, state.call(first).contractor) {
    state.cancel_call(first)
  } else {
    fill(edit state, edit tx, first)
  }

  if first == woken { return }

  call = state.call(woken)
  :open(bidding) = call.stage else panic("only an open call is due")
  stage = Stage.open(Bidding { ..bidding, wakes_at: bidding.wakes_at + 1ms })
  state.calls.put(woken, Call { ..call, stage })
}

fn fill(edit state: State, edit tx: Tx, call_id: Str) {
  claim if succeeds { sends_only_the_willing(old state, state, call_id) }
  claim if succeeds { charges_nobody_exempt(old state, state, call_id) }

  call = state.call(call_id)
  openings = call.headcount - state.hired(call_id)
  list = state.members.all_by(it => it.list).keys()
  candidates = size_up(state, tx, call_id, list)

  var contractor = state.contractor(call.contractor)
  outcomes = selection.choose(candidates, openings, edit contractor.tally)
  state.contractors.put(call.contractor, contractor)
  state.calls.put(call_id, Call { ..call, stage: :closed })

  dispatch = tx.new_id()
  (policy, rules_version) = (state.policy(), state.policy_version())
  state.dispatches.insert(dispatch, Dispatch { call: call_id, at: tx.now, openings, rules_version })
  prove every i in 0..list.size {
    if outcomes[i] is :sent(_) { is_willing(old state, call_id, list[i]) }
  }

  missed_turns = selection.missed_turns(outcomes)
  for index, outcome in outcomes {
    invariant is_in_history(old state, state)
    invariant sends_only_the_willing(old state, state, call_id)
    invariant charges_nobody_exempt(old state, state, call_id)
    invariant has_same_cards(old state, state)
      and state.calls.row(call_id) == Call { ..call, stage: :closed }

    // Being sent uses up a bid, and everyone else's is as it was.
    invariant every id: Text {
      is_away(state, id) or state.bids.row((call_id, id)) == (old state).bids.row((call_id, id))
    }

    turn = Turn { call: call_id, dispatch, member: list[index], position: index + 1 }
    match outcome {
      :sent(route) => send(edit state, edit tx, turn, route)
      :passed_over(reason) => {
        is_refusal = penalties.is_missed_bid_a_refusal(
          state,
          tx,
          policy,
          call_id,
          call,
          turn.member,
          would_have_won: missed_turns[index],
        )
        prove if is_refusal and not is_away(state, turn.member) {
          not penalties.is_exempt(old state, turn.member, call_id)
        }

        unmet = if reason is :outside_card { bidding.unmet(state, call, turn.member) } else { none }
        pass = Pass { position: turn.position, reason, is_refusal, unmet }
        pass_over(edit state, edit tx, turn, pass)
      }
      :not_reached => {}
    }
  }
}

// What matters about each of these members, for this call.
fn size_up(state: State, tx: Tx, call_id: Str, list: [Text]) -> List<Candidate> {
  claim result.size == list.size
  claim every i in 0..list.size {
    if result[i].has_bid { is_willing(state, call_id, list[i]) }
  }

  call = state.call(call_id)
  bids = state.bids.all().under(call_id).to_map()
  named = Set.of(call.by_name)
  var candidates = List<Candidate>()
  for at, id in list {
    invariant every i in 0..at {
      if candidates[i].has_bid { is_willing(state, call_id, list[i]) }
    }

    member = state.member(id)
    by_hand = bids.get((call_id, id))
    has_bid =
      bidding.has_bid(state, call_id, call, id, by_hand, () => disabling.is_disabled(tx, id))
    candidates.push(Candidate {
      standing: member.standing,
      is_barred: state.bars.has((call.contractor, id)),
      has_skills: call.skills.all(skill => member.skills.has(skill)),
      has_bid,
      is_outside_card: bidding.unmet(state, call, id) is some([_, ..]),
      is_named: named.has(id),
    })
  }

  candidates
}

// Whether each new job is on this call, for someone who bid by hand at no more than it pays, or
// whose card may send them.
spec fn sends_only_the_willing(before: State, after: State, call_id: Text) -> Bool {
  every id: Text {
    if before.jobs.row(id) is none and after.jobs.row(id) is some(job) {
      job.call == call_id and is_willing(before, call_id, job.member)
    }
  }
}

spec fn is_willing(state: State, call_id: Text, member: Text) -> Bool {
  opaque
  call = state.calls.row(call_id) else return false
  (state.bids.row((call_id, member)) is some(bid) and bidding.pays_what_was_bid(call, bid))
    or bidding.card_may_send(state, call_id, call, member)
}

// Whether no new pass is a refusal for someone who is exempt.
spec fn charges_nobody_exempt(before: State, after: State, call_id: Text) -> Bool {
  every key: (Text, Text) {
    if before.passes.row(key) is none and after.passes.row(key)?.is_refusal == true {
      not penalties.is_exempt(before, key.0, call_id)
    }
  }
}

spec fn is_away(state: State, member: Text) -> Bool {
  state.members.row(member)?.status is some(:on_job(_))
}

spec fn has_same_cards(before: State, after: State) -> Bool {
  identical(after.cards, before.cards)
    and identical(after.past_cards, before.past_cards)
    and identical(after.policies, before.policies)
    and identical(after.withdrawals, before.withdrawals)
}

// One member's turn in a dispatch.
data Turn { call: Text, dispatch: Text, member: Text, position: Int }

// Whether each member whose row has changed has more history, and nobody has less.
spec fn is_in_history(before: State, after: State) -> Bool {
  every id: Text {
    added = after.history.count_in(:under(id)) - before.history.count_in(:under(id))
    added > 0 or (added == 0 and after.members.row(id) == before.members.row(id))
  }
}

fn send(edit state: State, edit tx: Tx, turn: Turn, route: Route) {
  claim if succeeds { is_in_history(old state, state) }
  claim has_same_cards(old state, state) and identical(state.passes, old state.passes)
  claim state.bids.differs_only_at(old state.bids, (turn.call, turn.member))
  claim state.members.differs_only_at(old state.members, turn.member)
    and is_away(state, turn.member)
  claim every id: Text {
    state.jobs.row(id) == (old state).jobs.row(id)
      or (state.jobs.row(id) is some(job) and job.call == turn.call and job.member == turn.member)
  }

  member = state.member(turn.member)
  Call { contractor, terms, .. } = state.call(turn.call)
  job = Job {
    call: turn.call,
    dispatch: turn.dispatch,
    contractor,
    member: turn.member,
    route,
    share_period: state.contractor(contractor).tally.period,
    position: turn.position,
    held: member.place() else panic("only members on the list are sent"),
    sent_at: tx.now,
    hour_limit: state.policy().short_job_hours,
    pay: terms?.pay,
  }

  id = tx.new_id()
  state.jobs.insert(id, job)
  state.bids.remove((turn.call, turn.member))
  state.record(edit tx, turn.member, Member { ..member, status: :on_job(id) }, :sent(Sent {
    job: id,
    route,
  }))
}

fn pass_over(edit state: State, edit tx: Tx, turn: Turn, pass: Pass) {
  claim if succeeds { is_in_history(old state, state) }
  claim has_same_cards(old state, state) and identical(state.jobs, old state.jobs)
  claim identical(state.bids, old state.bids)
  claim every id: Text {
    if is_away(old state, id) { is_away(state, id) }
  }

  claim if pass.is_refusal { not is_away(old state, turn.member) }
  claim state.passes.differs_only_at(old state.passes, (turn.member, turn.dispatch))
  claim state.passes.row((turn.member, turn.dispatch)) == pass

  state.passes.insert((turn.member, turn.dispatch), pass)
  if not pass.is_refusal { return }

  member = state.member(turn.member)
  was = member.place() else panic("only members on the list are passed over")
  (place, refusal) = penalties.charge(edit state, tx.now, turn.call, was)
  state.record(
    edit tx,
    turn.member,
    Member { ..member, status: :waiting(place) },
    :missed_bid(refusal),
  )

  // Saved data may have left them at a place that their hours don't give them.
  reckoning.move_to_due_place(edit state, edit tx, turn.member)
}
