// The rules about a dispatcher's powers, and who has them.
part of state

fn is_fair_amendment(before: State, after: State, tx: Tx) -> Bool {
  after.policies.all_changes(before.policies, (version, was, _) => {
    was is none and version == before.policies.size() + 1 and tx.role >= dispatcher_role
  })
}

fn guard_appointments(edit tx: Tx) {
  by_first_account =
    tx.role >= admin_role or tx.members.new_roles().all(given => given.role < dispatcher_role)
  tx.guard_rule("only the first account appoints a dispatcher", by_first_account)
}

fn guard_roster(before: State, after: State, edit tx: Tx) {
  by_dispatcher = after.members.all_changes(before.members, (id, was, now) => {
    is_same =
      was?.name == now?.name and was?.skills == now?.skills and was?.standing == now?.standing
    now is not none and (is_same or has_power_over(tx, id))
  })

  kept =
    tx.keeps_rule("a dispatcher keeps the roster for others, and nobody is removed", by_dispatcher)
  proved require kept
}

fn guard_bars(before: State, after: State, edit tx: Tx) {
  openly_barred = after.bars.all_changes(before.bars, ((contractor, member), _, _) => {
    has_power_over(tx, contractor)
      and has_power_over(tx, member)
      and after.history.count_under(member) > before.history.count_under(member)
  })

  kept = tx.keeps_rule("a dispatcher who is neither side bars a member, who is told", openly_barred)
  proved require kept
}

// Whether a dispatcher is making the change, and this account isn't their own.
fn has_power_over(tx: Tx, id: Str) -> Bool { tx.role >= dispatcher_role and tx.user_id != id }

// Whether a dispatcher who is neither side of the job is making the change.
fn is_neutral(tx: Tx, job: Job) -> Bool {
  has_power_over(tx, job.member) and has_power_over(tx, job.contractor)
}
