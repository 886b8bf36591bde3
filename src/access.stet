// Who may do what. A route that's only for dispatchers takes `http.Staff`, and every other test of
// the caller is here. Those that take a `Tx` are for changes, as the stored rules go by its user.
import error
import server/http { SignedIn }
import server/saved_state { Tx }
import server/store
import ./history { Entry }
import ./state { admin_role, Call, Contractor, dispatcher_role, Job, Member, Pass, Report, State }

fn is_dispatcher(caller: SignedIn<Text>) -> Bool { caller.role >= dispatcher_role }

// Whether the caller is that account's owner, or a dispatcher.
pub fn acts_for(caller: SignedIn<Text>, id: Str) -> Bool {
  caller.id == id or is_dispatcher(caller)
}

// Returns the account that a path names, where "me" is the caller.
pub fn id_in_path(caller_id: Str, path_id: Str) -> Text {
  if path_id == "me" { caller_id } else { path_id }
}

// The same, but anyone except its owner and the dispatchers gets 404.
fn own_id(caller: SignedIn<Text>, path_id: Str) -> Text {
  id = id_in_path(caller.id, path_id)
  if not acts_for(caller, id) { fail error.not_found() }
  id
}

pub fn member(state: State, caller: SignedIn<Text>, path_id: Str) -> (Text, Member) {
  claim if succeeds { state.members.row(result.0) == result.1 }
  claim if succeeds { result.0 == caller.id or caller.role >= dispatcher_role }

  id = own_id(caller, path_id)
  (id, error.found(state.members.get(id)))
}

// A member signs the list or leaves it, or a dispatcher does that for them.
pub fn member_to_move(state: State, tx: Tx, path_id: Str) -> (Text, Member) {
  claim if succeeds { state.members.row(result.0) == result.1 }
  claim if succeeds { result.0 == tx.user_id or tx.role >= dispatcher_role }

  id = id_in_path(tx.user_id, path_id)
  permit_owner(tx, id)
  (id, error.found(state.members.get(id)))
}

// A card sends its member to work, so not even a dispatcher may change it for them.
pub fn card_holder(state: State, tx: Tx, path_id: Str) -> Text {
  claim if succeeds {
    result == tx.user_id and state.members.row(result) is not none
  }

  (id, _) = member_to_move(state, tx, path_id)
  if id != tx.user_id {
    fail error.forbidden("only its member may change a card", code: "not_allowed")
  }

  id
}

// Anyone but that account's owner and the dispatchers gets 404.
fn permit_owner(tx: Tx, id: Str) {
  if tx.user_id != id and tx.role < dispatcher_role { fail error.not_found() }
}

pub fn contractor(state: State, caller: SignedIn<Text>, path_id: Str) -> (Text, Contractor) {
  claim if succeeds { state.contractors.row(result.0) == result.1 }
  claim if succeeds { result.0 == caller.id or caller.role >= dispatcher_role }

  id = own_id(caller, path_id)
  (id, error.found(state.contractors.get(id)))
}

// These four return the rows that a list may be made from. For anyone but a dispatcher, they're all
// the caller's own.
pub type MemberRows<V: Copy + Owned + store.DiskRow> = store.Iter<(Text, Text), V, store.OnDisk>
pub type JobRows = store.Iter<Text, Job, store.InMemory, store.ByIndex<Text>>

pub fn entries(state: State, caller: SignedIn<Text>, path_id: Str) -> MemberRows<Entry> {
  claim if succeeds and caller.role < dispatcher_role {
    every key: (Text, Text) {
      result.plan.rows.get(key) == if key.0 == caller.id { state.history.row(key) } else { none }
    }
  }

  state.history.all().under(member(state, caller, path_id).0)
}

pub fn passes(state: State, caller: SignedIn<Text>, path_id: Str) -> MemberRows<Pass> {
  claim if succeeds and caller.role < dispatcher_role {
    every key: (Text, Text) {
      result.plan.rows.get(key) == if key.0 == caller.id { state.passes.row(key) } else { none }
    }
  }

  state.passes.all().under(member(state, caller, path_id).0)
}

pub fn member_jobs(state: State, caller: SignedIn<Text>, path_id: Str) -> JobRows {
  claim if succeeds and caller.role < dispatcher_role {
    every id: Text {
      result.plan.rows.has(id) == (state.jobs.row(id)?.member == caller.id)
    }
  }

  state.jobs.all_with_key(it => it.member, member(state, caller, path_id).0)
}

pub fn contractor_jobs(state: State, caller: SignedIn<Text>, path_id: Str) -> JobRows {
  claim if succeeds and caller.role < dispatcher_role {
    every id: Text {
      result.plan.rows.has(id) == (state.jobs.row(id)?.contractor == caller.id)
    }
  }

  state.jobs.all_with_key(it => it.contractor, contractor(state, caller, path_id).0)
}

// Any member may see a call, but a contractor may see only their own.
pub fn visible_call(state: State, caller: SignedIn<Text>, id: Str) -> Call {
  if state.members.has(caller.id) {
    error.found(state.calls.get(id))
  } else {
    own_call(state, caller, id)
  }
}

fn own_call(state: State, caller: SignedIn<Text>, id: Str) -> Call {
  claim if succeeds {
    result.contractor == caller.id or caller.role >= dispatcher_role
  }

  call = error.found(state.calls.get(id))
  if not acts_for(caller, call.contractor) { fail error.not_found() }
  call
}

pub fn permit_canceling(state: State, tx: Tx, id: Str) {
  permit_owner(tx, error.found(state.calls.get(id)).contractor)
}

// The contractor is the one who pays, so not even a dispatcher may raise a call's pay for them.
pub fn call_to_raise(state: State, tx: Tx, id: Str) -> Call {
  call = error.found(state.calls.get(id))
  permit_owner(tx, call.contractor)
  if call.contractor != tx.user_id {
    fail error.forbidden("only its contractor may change a call's pay", code: "not_allowed")
  }

  call
}

// Either side of a job may see it.
pub fn job(state: State, caller: SignedIn<Text>, id: Str) -> Job {
  claim if succeeds { state.jobs.row(id) == result }
  claim if succeeds {
    caller.role >= dispatcher_role or result.member == caller.id or result.contractor == caller.id
  }

  job = error.found(state.jobs.get(id))
  if not acts_for(caller, job.member) and not acts_for(caller, job.contractor) {
    fail error.not_found()
  }

  job
}

pub type ReportRows = store.Iter<(Text, Int), Report, store.OnDisk>

// The rows are all that job's, so a contractor never sees a report of hours worked for another.
pub fn reports(state: State, caller: SignedIn<Text>, id: Str) -> ReportRows {
  claim if succeeds {
    every key: (Text, Int) {
      result.plan.rows.get(key) == if key.0 == id { state.reports.row(key) } else { none }
    }
  }

  _ = job(state, caller, id)
  state.reports.all().under(id)
}

// Which side of a job may change it in some way. A dispatcher may act for either, unless they're
// one of them.
pub type Side = worker | employer

pub fn job_to_change(state: State, tx: Tx, id: Str, side: Side) -> Job {
  claim if succeeds { state.jobs.row(id) == result }
  claim if succeeds {
    (tx.role >= dispatcher_role and result.member != tx.user_id and result.contractor != tx.user_id)
      or (result.member == tx.user_id and side is :worker)
      or (result.contractor == tx.user_id and side is :employer)
  }

  job = error.found(state.jobs.get(id))
  (is_worker, is_employer) = (job.member == tx.user_id, job.contractor == tx.user_id)
  if not is_worker and not is_employer {
    if tx.role < dispatcher_role { fail error.not_found() }
  } else if (side is :worker and not is_worker) or (side is :employer and not is_employer) {
    fail error.forbidden("that's for the other side of the job to do", code: "not_allowed")
  }

  job
}

// A member has only so long to refuse their own job, or they could work first.
pub fn permit_refusal(state: State, tx: Tx, refused: Job) {
  is_late = tx.now >= refused.sent_at + Duration.from_seconds(state.policy().refusal_seconds)
  if is_late and refused.member == tx.user_id {
    fail error.conflict("the time for refusing that job is over", code: "too_late")
  }
}

// Once a job has ended its hours give its member their place, so a contractor who could lower them
// could choose who is sent next.
pub fn permit_fewer_hours(tx: Tx, worked: Job) {
  if worked.stage is :ended(_) and worked.contractor == tx.user_id {
    fail error.forbidden(
      "that job has ended, so a dispatcher who isn't a party to it has to lower its hours",
      code: "dispatcher_needed",
    )
  }
}

// For a change that only dispatchers make, to the record of this account.
pub fn forbid_own_record(tx: Tx, id: Str) {
  if id == tx.user_id {
    fail error.forbidden("another dispatcher has to do that for you")
  }
}

// A dispatcher who could appoint another could be brought back by them, once dismissed.
pub fn permit_appointing(tx: Tx) {
  if tx.role < admin_role {
    fail error.forbidden("only the first account may appoint a dispatcher", code: "not_allowed")
  }
}

pub fn permit_member(state: State, caller: SignedIn<Text>) {
  if not state.members.has(caller.id) {
    fail error.forbidden("only a member may do this", code: "not_allowed")
  }
}

pub fn permit_contractor(state: State, caller: SignedIn<Text>) {
  if not state.contractors.has(caller.id) {
    fail error.forbidden("only a contractor may do this", code: "not_allowed")
  }
}

// For what would be pinned up in the hall, such as the list.
pub fn permit_hall(state: State, caller: SignedIn<Text>) {
  if not is_dispatcher(caller) and not state.members.has(caller.id) {
    fail error.forbidden("only members and dispatchers may see this", code: "not_allowed")
  }
}

// For what contractors may see too, such as the rules.
pub fn permit_enrolled(state: State, caller: SignedIn<Text>) {
  if not is_dispatcher(caller) and not state.is_enrolled(caller.id) {
    fail error.forbidden("a dispatcher has to enroll you first", code: "not_enrolled")
  }
}
