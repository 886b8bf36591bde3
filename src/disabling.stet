// What follows for the hall's data when an account is disabled, or is let back in.
import server/saved_state { Tx }
import ./history { Event }
import ./state { State }

pub fn is_disabled(tx: Tx, id: Str) -> Bool {
  tx.members.get(id) is some(account) and account.disabled
}

// A contractor's calls stay open, and the dispatch job cancels each as it falls due.
pub fn after_disabling(edit state: State, edit tx: Tx, id: Str) {
  add_to_history(edit state, edit tx, id, :account_disabled)
}

pub fn after_enabling(edit state: State, edit tx: Tx, id: Str) {
  cancel_overdue(edit state, id, tx.now)
  add_to_history(edit state, edit tx, id, :account_enabled)
}

// Only a member has a history.
fn add_to_history(edit state: State, edit tx: Tx, id: Str, take event: Event) {
  if state.members.get(id) is some(member) { state.record(edit tx, id, member, event) }
}

// The dispatch job may be behind, as after an outage, and would then fill the calls that fell due
// while their contractor was disabled.
fn cancel_overdue(edit state: State, contractor: Str, now: Moment) {
  for id in state.calls.all_with_key(it => it.open_by_contractor, contractor).keys() {
    // No call is added. The proof of `guard_call_area`, which is about new calls, needs this.
    invariant every other: Text {
      if state.calls.row(other) is not none { (old state).calls.row(other) is not none }
    }

    if state.call(id).closes_at() is some(closes_at) and closes_at <= now { state.cancel_call(id) }
  }
}
