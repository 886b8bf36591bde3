// These run after every change, whichever route or job made it, and nothing is saved if one is
// broken. They don't call the code that makes the decisions, or they would share its mistakes.
part of state

pub State is saved_state.Stored {
  keeps_members = true

  fn rules(before: State, after: State, edit tx: Tx) {
    // A new table won't compile until it's listed here.
    State {
      policies,
      members: _,
      history: _,
      contractors: _,
      calls: _,
      bids: _,
      dispatches: _,
      passes: _,
      jobs: _,
      last_place_number: _,
    } = after

    only_amended = policies.all_changes(before.policies, (version, was, _) => {
      was is none and version == before.policies.size() + 1 and tx.role >= dispatcher_role
    })

    tx.guard_rule("a dispatcher amends the rules, and old versions stay", only_amended)
    guard_members(before, after, edit tx)
    guard_contractors(before, after, edit tx)
    guard_calls(before, after, edit tx)
  }
}

fn guard_members(before: State, after: State, edit tx: Tx) {
  by_dispatcher = after.members.all_changes(before.members, (_, was, now) => {
    is_same = was?.skills == now?.skills and was?.standing == now?.standing
    now is not none and (is_same or tx.role >= dispatcher_role)
  })

  tx.guard_rule("only a dispatcher keeps the roster, and nobody is removed", by_dispatcher)

  in_order = after.members.all_changes(before.members, (_, was, now) => {
    number = now?.place()?.number else return true
    was?.place()?.number == number or before.last_place_number < number <= after.last_place_number
  })

  numbers_rise = after.last_place_number >= before.last_place_number
  tx.guard_rule("a new place is at the bottom of the list", in_order and numbers_rise)

  is_recorded = after.members.all_changes(before.members, (id, _, _) => {
    after.history.count_under(id) > before.history.count_under(id)
  })

  tx.guard_rule("every change to a member is in their history", is_recorded)
  tx.guard_rule(
    "history is never rewritten",
    after.history.all_old_rows(before.history, _ => false),
  )
}

fn guard_contractors(before: State, after: State, edit tx: Tx) {
  by_dispatcher = after.contractors.all_changes(before.contractors, (_, was, now) => {
    is_same = was?.tally.percent == now?.tally.percent and was?.tally.period == now?.tally.period
    now is not none and (is_same or tx.role >= dispatcher_role)
  })

  tx.guard_rule("only a dispatcher sets a share, and no contractor is removed", by_dispatcher)
}

fn guard_calls(before: State, after: State, edit tx: Tx) {
  terms_fixed = after.calls.all_changes(before.calls, (_, was, now) => {
    call = now else return false
    posted = was else return call.contractor == tx.user_id
    call == Call { ..posted, stage: call.stage }
  })

  tx.guard_rule("a contractor posts their own calls, whose terms never change", terms_fixed)

  own_bids = after.bids.all_changes(before.bids, ((_, member), _, now) => {
    member == tx.user_id or (now is none and after.members.get(member)?.status is some(:on_job(_)))
  })

  tx.guard_rule("a member makes and withdraws their own bids, until they're sent", own_bids)
}
