// The rules about posting a call and canceling it.
part of state

fn guard_call_terms(before: State, after: State, edit tx: Tx) {
  terms_fixed = after.calls.all_changes(before.calls, (_, was, now) => {
    call = now else return false
    posted = was else return call.contractor == tx.user_id
    call == Call { ..posted, stage: call.stage, terms: call.terms, past_pay: call.past_pay }
      and call.terms?.area == posted.terms?.area
      and call.terms?.days == posted.terms?.days
  })

  kept = tx.keeps_rule(
    "a contractor posts their own calls, whose terms never change but for pay",
    terms_fixed,
  )
  proved require kept
}

fn guard_call_area(before: State, after: State, edit tx: Tx) {
  states_terms = after.calls.all_changes(before.calls, (_, was, now) => {
    (call, areas) = (now else return false, before.policy().areas)
    was is not none
      or if call.terms is some(terms) {
        areas.any(area => area == terms.area)
      } else {
        areas.is_empty()
      }
  })

  kept = tx.keeps_rule("a new call is in one of the hall's areas, if it has any", states_terms)
  proved require kept
}

fn guard_canceling(before: State, after: State, edit tx: Tx) {
  own_cancel = after.calls.all_changes(before.calls, (_, was, now) => {
    call = now else return false
    call.stage is not :canceled
      or was?.stage == call.stage
      or call.contractor == tx.user_id
      or tx.role >= dispatcher_role
      or (tx.user_id.is_empty() and tx.members.get(call.contractor)?.disabled == true)
  })

  kept = tx.keeps_rule(
    "only its contractor or a dispatcher cancels a call, unless the contractor is disabled",
    own_cancel,
  )
  proved require kept
}

fn guard_daily_calls(before: State, after: State, edit tx: Tx) {
  within_quota = after.calls.all_changes(before.calls, (_, was, now) => {
    call = now else return false
    was is not none
      or (call.posted_at == tx.now
        and after.daily_calls(call.contractor, tx.now) <= max_daily_calls)
  })

  tx.guard_rule("a call is dated now, and is within its contractor's daily limit", within_quota)
}
