// The rules about a contractor's share of requests by name.
part of state

fn guard_setting_a_share(before: State, after: State, edit tx: Tx) {
  by_dispatcher = after.contractors.all_changes(before.contractors, (id, was, now) => {
    is_same = was?.name == now?.name
      and was?.tally.percent == now?.tally.percent
      and was?.tally.period == now?.tally.period
    now is not none and (is_same or has_power_over(tx, id))
  })

  kept = tx.keeps_rule(
    "a dispatcher sets a share for others, and no contractor is removed",
    by_dispatcher,
  )
  proved require kept
}

// Tally's claim keeps its numbers within the share, and this keeps them true.
fn guard_tallies(before: State, after: State, edit tx: Tx) {
  tallies_match = after.contractors.all_changes(
    before.contractors,
    (id, _, _) => is_tally_true(after, id),
  )
    and after.jobs.all_changes(
      before.jobs,
      (_, _, now) => now is some(job) and is_tally_true(after, job.contractor),
    )
  tx.guard_rule("a contractor's tally counts their hires", tallies_match)
}

fn is_tally_true(state: State, id: Str) -> Bool {
  tally = state.contractor(id).tally
  tally.by_name == state.jobs.count_by(it => it.hires, (id, tally.period, Route.by_name.name))
    and tally.from_list
      == state.jobs.count_by(it => it.hires, (id, tally.period, Route.in_turn.name))
}
