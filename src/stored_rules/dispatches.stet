// The rules about filling a call: who is sent, who is passed over, and who is charged.
part of state

fn guard_reasons_fixed(before: State, after: State, edit tx: Tx) {
  reasons_fixed = after.dispatches.all_old_rows(before.dispatches, _ => false)
    and after.passes.all_old_rows(before.passes, _ => false)
  kept = tx.keeps_rule("a dispatch and its reasons are never rewritten", reasons_fixed)
  proved require kept
}

// Every new job has to be part of a new dispatch, so that `guard_true_reasons` sees who it passed.
fn guard_properly_sent(before: State, after: State, edit tx: Tx) {
  properly_sent = after.jobs.all_changes(before.jobs, (id, was, now) => {
    job = now else return false
    was is not none or is_properly_sent(before, after, tx, id, job)
  })

  tx.guard_rule("a member is only sent to an opening that they can fill and bid on", properly_sent)
}

fn guard_rules_cited(before: State, after: State, edit tx: Tx) {
  cites_rules = after.dispatches.all_changes(before.dispatches, (_, _, now) => {
    now is some(dispatch)
      and dispatch.at == tx.now
      and dispatch.rules_version == before.policies.size()
  })

  kept = tx.keeps_rule("a dispatch cites the rules that are in force", cites_rules)
  proved require kept
}

// `guard_properly_sent` and `guard_true_reasons` allow no job or pass without a new dispatch, so
// this spares members all of those.
fn guard_contractor_enabled(before: State, after: State, edit tx: Tx) {
  is_enabled = after.dispatches.all_changes(before.dispatches, (_, _, now) => {
    dispatch = now else return false
    call = before.calls.get(dispatch.call) else return false
    tx.members.get(call.contractor)?.disabled != true
  })

  kept = tx.keeps_rule("no call is filled for a disabled contractor", is_enabled)
  proved require kept
}

fn guard_true_reasons(before: State, after: State, edit tx: Tx) {
  // Every new pass has to be part of a new dispatch, so that `is_explained` and `is_fairly_charged`
  // see it.
  in_new_dispatch = after.passes.all_changes(before.passes, ((_, dispatch), _, _) => {
    after.dispatches.has(dispatch) and not before.dispatches.has(dispatch)
  })

  explained = after.dispatches.all_changes(before.dispatches, (id, _, now) => {
    now is some(dispatch) and is_explained(before, after, tx, id, dispatch)
  })

  tx.guard_rule("nobody is passed over without a true reason", in_new_dispatch and explained)
}

fn guard_missed_bids(before: State, after: State, edit tx: Tx) {
  fairly_charged = after.dispatches.all_changes(before.dispatches, (id, _, now) => {
    now is some(dispatch) and is_fairly_charged(before, after, tx, id, dispatch.call)
  })

  tx.guard_rule(
    "a missed bid counts exactly when its member was free to bid, had no excuse and would have won",
    fairly_charged,
  )
}

fn is_properly_sent(before: State, after: State, tx: Tx, id: Str, job: Job) -> Bool {
  (member, call) = (before.member(job.member), before.call(job.call))
  not before.dispatches.has(job.dispatch)
    and after.dispatches.get(job.dispatch)?.call == job.call
    and member.place() == job.held
    and job.position == before.position(job.held)
    and after.member(job.member).status == :on_job(id)
    and qualifies(before, job.member, member, call)
    and has_bid(before, tx, job.call, call, job.member)
    and (job.route is :in_turn or call.by_name.has(job.member))
    and call.stage is :open(_)
    and job.contractor == call.contractor
    and job.share_period == after.contractor(call.contractor).tally.period
    and after.hired(job.call) <= call.headcount
}

fn qualifies(state: State, id: Str, member: Member, call: Call) -> Bool {
  member.standing is :good
    and not state.bars.has((call.contractor, id))
    and call.skills.all(skill => member.skills.has(skill))
}

// Whether they've bid by hand, or their card does it for them.
fn has_bid(state: State, tx: Tx, call_id: Str, call: Call, member: Str) -> Bool {
  has_hand_bid(state, call_id, call, member)
    or (call.terms is some(terms)
      and state.cards.get(member) is some(card)
      and Term.all.all(term => meets(terms, card, term))
      and not state.withdrawals.has((call_id, member))
      and not state.was_sent(call_id, member)
      and tx.members.get(member)?.disabled != true)
}

// Whether they've bid by hand, and no saved cut has taken that away (old_cuts.stet).
fn has_hand_bid(state: State, call_id: Str, call: Call, member: Str) -> Bool {
  bid = state.bids.get((call_id, member)) else return false
  (some(terms), some(past)) = (call.terms, call.past_pay) else return true
  terms.pay >= (bid.pay else past.posted)
}

fn failed_terms(call: Call, card: Card?) -> List<Term> {
  (some(terms), some(wanted)) = (call.terms, card) else return []
  Term.all.filter(term => not meets(terms, wanted, term))
}

fn meets(terms: CallTerms, card: Card, term: Term) -> Bool {
  match term {
    :area => card.areas.any(area => area == terms.area)
    :pay => terms.pay >= (card.min_pay else terms.pay)
    :days => terms.days >= (card.min_days else terms.days)
  }
}

fn at_pay(terms: CallTerms, pay: Pay?) -> CallTerms {
  CallTerms { ..terms, pay: pay else terms.pay }
}

// The number of the lowest place that a dispatch sent anyone from in turn, or 0 if there's none.
fn last_in_turn(state: State, dispatch: Str) -> Int {
  sent = state.jobs.all_with_key(it => it.dispatch, dispatch).values()
  sent.filter(job => job.route is :in_turn).map(job => job.held.number).max() else 0
}

// Whether those who were passed over, and nobody else, have a pass that's true.
fn is_explained(before: State, after: State, tx: Tx, id: Str, dispatch: Dispatch) -> Bool {
  (call, last_turn) = (before.call(dispatch.call), last_in_turn(after, id))
  sent = after.jobs.all_with_key(it => it.dispatch, id).values()
  last_sent = sent.map(job => job.held.number).max() else 0
  hired = Set.of(sent.map(job => copy job.member))
  var position = 0, passed = 0
  for row in before.members.all_by(it => it.list).before(last_sent) {
    (member_id, member) = (row.key(), row.value())
    position += 1
    if hired.has(member_id) { continue }
    pass = after.passes.get((member_id, id)) else return false
    unmet = failed_terms(call, before.cards.get(member_id))
    is_true = match pass.reason {
      :suspended => member.standing is :suspended
      :excused => member.standing is :excused
      :barred => before.bars.has((call.contractor, member_id))
      :lacks_skill => call.skills.any(skill => not member.skills.has(skill))
      :no_bid => not has_bid(before, tx, dispatch.call, call, member_id) and unmet.is_empty()
      :outside_card =>
        not has_hand_bid(before, dispatch.call, call, member_id) and not unmet.is_empty()
      :requested_by_name => member.place() is some(place)
        and place.number > last_turn
        and qualifies(before, member_id, member, call)
        and has_bid(before, tx, dispatch.call, call, member_id)
    }

    if not is_true or pass.position != position { return false }
    if pass.unmet != (if pass.reason is :outside_card { some(unmet) } else { none }) {
      return false
    }

    passed += 1
  }

  after.passes.all_by(it => it.dispatch).under(id).count() == passed
}

// Whether each pass says it's a refusal, and its member was moved for it, just when they should be.
fn is_fairly_charged(before: State, after: State, tx: Tx, id: Str, call_id: Str) -> Bool {
  (call, excuses) = (before.call(call_id), before.policy().card_excuses)
  (counts, last_turn) = (before.policy().missed_bid_is_refusal, last_in_turn(after, id))
  for row in after.passes.all_by(it => it.dispatch).under(id) {
    (member_id, pass) = (row.key().0, row.value())
    member = before.member(member_id)
    place = member.place() else return false

    // Someone who qualified, and was ahead of a member who went in turn, has no other true reason.
    would_have_won = place.number < last_turn and qualifies(before, member_id, member, call)
    was_free = member.changed_at <= call.posted_at and tx.members.get(member_id)?.disabled != true
    was_ruled_out = call.terms is some(terms)
      and before.card_at_posting(member_id, call_id) is some(card)
      and excuses.any(term => not meets(at_pay(terms, call.past_pay?.posted), card, term))
    is_due = counts
      and would_have_won
      and was_free
      and not was_ruled_out
      and call.past_pay?.last_cut is none  // old_cuts.stet
    is_moved = after.member(member_id).status != member.status
    if pass.is_refusal != is_due or is_moved != is_due { return false }
  }

  true
}
