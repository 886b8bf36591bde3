// Fills each call when its bidding closes.
import server/http
import server/jobs
import server/saved_state { Tx }
import ./bidding
import ./history { Sent }
import ./penalties
import ./returns
import ./selection { Candidate, Route }
import ./state { Bidding, Call, database, Dispatch, Job, Member, Pass, Stage, State }

pub fn add_routes(edit router: http.Router<Text>) {
  router.background(
    () => jobs.when_due(database, state => state.calls.times(it => it.wakes), fill_next)
  )
}

// The order of two calls decides who gets which job, and `when_due` doesn't promise one. So this
// fills whichever call closed first, and if that's not the one that woke it, wakes again.
fn fill_next(edit state: State, edit tx: Tx, woken: Str) {
  [first] = state.calls.all_by(it => it.closes).limit(1).keys() else panic("a call is due")
  fill(edit state, edit tx, first)
  if first == woken { return }

  call = state.call(woken)
  :open(bidding) = call.stage else panic("only an open call is due")
  stage = Stage.open(Bidding { ..bidding, wakes_at: bidding.wakes_at + 1ms })
  state.calls.put(woken, Call { ..call, stage })
}

fn fill(edit state: State, edit tx: Tx, call_id: Str) {
  call = state.call(call_id)
  openings = call.headcount - state.hired(call_id)
  list = state.members.all_by(it => it.list).keys()
  bidders = Set.of(state.bids.all().under(call_id).keys().map(((_, member)) => copy member))
  named = Set.of(call.by_name)
  candidates = list.map(id => {
    member = state.member(id)
    Candidate {
      standing: member.standing,
      is_barred: state.bars.has((call.contractor, id)),
      has_skills: call.skills.all(skill => member.skills.has(skill)),
      has_bid: bidders.has(id)
        or (bidding.has_card_bid(state, call_id, call, id) and not is_locked_out(tx, id)),
      is_outside_card: bidding.unmet(state, call, id) is some([_, ..]),
      is_named: named.has(id),
    }
  })

  var contractor = state.contractor(call.contractor)
  outcomes = selection.choose(candidates, openings, edit contractor.tally)
  state.contractors.put(call.contractor, contractor)
  state.calls.put(call_id, Call { ..call, stage: :closed })

  dispatch = tx.new_id()
  (policy, rules_version) = (state.policy(), state.policy_version())
  state.dispatches.insert(dispatch, Dispatch { call: call_id, at: tx.now, openings, rules_version })
  missed_turns = selection.missed_turns(outcomes)
  for index, outcome in outcomes {
    invariant is_in_history(old state, state)

    turn = Turn { call: call_id, dispatch, member: list[index], position: index + 1 }
    match outcome {
      :sent(route) => send(edit state, edit tx, turn, route)
      :passed_over(reason) => {
        is_refusal = missed_turns[index]
          and not is_locked_out(tx, turn.member)
          and penalties.is_missed_bid_a_refusal(policy, state.member(turn.member), call)
          and not penalties.is_excused_by_card(state, turn.member, call_id)
        unmet = if reason is :outside_card { bidding.unmet(state, call, turn.member) } else { none }
        pass = Pass { position: turn.position, reason, is_refusal, unmet }
        pass_over(edit state, edit tx, turn, pass)
      }
      :not_reached => {}
    }
  }
}

fn is_locked_out(tx: Tx, member: Str) -> Bool {
  tx.members.get(member) is some(account) and account.disabled
}

// One member's turn in a dispatch.
data Turn { call: Text, dispatch: Text, member: Text, position: Int }

// Whether each member whose row has changed has more history, and nobody has less.
spec fn is_in_history(before: State, after: State) -> Bool {
  every id: Text {
    added = after.history.count_in(:under(id)) - before.history.count_in(:under(id))
    added > 0 or (added == 0 and after.members.row(id) == before.members.row(id))
  }
}

fn send(edit state: State, edit tx: Tx, turn: Turn, route: Route) {
  claim if succeeds { is_in_history(old state, state) }

  member = state.member(turn.member)
  contractor = state.call(turn.call).contractor
  job = Job {
    call: turn.call,
    dispatch: turn.dispatch,
    contractor,
    member: turn.member,
    route,
    share_period: state.contractor(contractor).tally.period,
    position: turn.position,
    held: member.place() else panic("only members on the list are sent"),
    sent_at: tx.now,
    hour_limit: state.policy().short_job_hours,
  }

  id = tx.new_id()
  state.jobs.insert(id, job)
  state.bids.remove((turn.call, turn.member))
  state.record(edit tx, turn.member, Member { ..member, status: :on_job(id) }, :sent(Sent {
    job: id,
    route,
  }))
}

fn pass_over(edit state: State, edit tx: Tx, turn: Turn, pass: Pass) {
  claim if succeeds { is_in_history(old state, state) }

  state.passes.insert((turn.member, turn.dispatch), pass)
  if not pass.is_refusal { return }

  member = state.member(turn.member)
  was = member.place() else panic("only members on the list are passed over")
  (place, refusal) = penalties.charge(edit state, tx.now, turn.call, was)
  state.record(
    edit tx,
    turn.member,
    Member { ..member, status: :waiting(place) },
    :missed_bid(refusal),
  )

  // Saved data may have left them at a place that their hours don't give them.
  returns.settle_again(edit state, edit tx, turn.member)
}
