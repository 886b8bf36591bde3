// The rules about who is on the list, and where.
part of state

fn guard_giving_up_a_place(before: State, after: State, edit tx: Tx) {
  own_choice = after.members.all_changes(before.members, (id, was, now) => {
    is_leaving = (was?.status else :off_list) is not :off_list and now?.status is some(:off_list)
    not is_leaving or id == tx.user_id or tx.role >= dispatcher_role
  })

  kept = tx.keeps_rule("only the member or a dispatcher gives up a place", own_choice)
  proved require kept
}

fn guard_fair_moves(before: State, after: State, edit tx: Tx) {
  fairly_moved = after.members.all_changes(before.members, (id, was, now) => {
    now is some(member)
      and is_fair_move(before, after, tx.now, id, was?.status else :off_list, member.status)
  })

  numbers_rise = after.last_place_number >= before.last_place_number
  tx.guard_rule("a place only moves as the hall's rules say", fairly_moved and numbers_rise)
}

// `guard_fair_moves` only looks at those who moved. This starts from the jobs too, since a change
// to one of those is what can make a move due.
fn guard_due_moves(before: State, after: State, edit tx: Tx) {
  all_settled = after.jobs.all_changes(before.jobs, (_, _, now) => {
    now is some(job) and not is_due_a_move(after, job.member)
  })
    and after.members.all_changes(before.members, (id, was, now) => {
      now is none or was?.status == now?.status or not is_due_a_move(after, id)
    })

  tx.guard_rule("nobody is left at a place that their hours don't give them", all_settled)
}

fn guard_list_size(before: State, after: State, edit tx: Tx) {
  has_room = after.members.all_changes(before.members, (_, was, now) => {
    is_newcomer = (was?.status else :off_list) is :off_list and now?.status != :off_list
    not is_newcomer or after.signed_count() <= max_signed
  })

  tx.guard_rule("nobody joins a list that's full", has_room)
}

fn is_fair_move(
  before: State,
  after: State,
  at: Moment,
  member: Str,
  was: Status,
  now: Status,
) -> Bool {
  match (was, now) {
    (:off_list, :off_list) | (:waiting(_), :off_list) => true
    (:off_list, :waiting(place)) => is_at_bottom(before, after, at, place)
    (:waiting(old_place), :waiting(place)) => place == old_place
      or is_fair_correction(after, member, old_place, place)
      or (missed_call(before, after, member) is not none
        and is_fair_refusal(before, after, at, member, old_place, place))
    (:waiting(_), :on_job(id)) => not before.jobs.has(id) and after.jobs.get(id)?.member == member
    (:on_job(old_id), :on_job(id)) => id == old_id
    (:on_job(id), :waiting(place)) =>
      after.jobs.get(id) is some(job) and is_fair_return(before, after, at, job, place)
    (:off_list, :on_job(_)) | (:on_job(_), :off_list) => false
  }
}

// Whether this change gave out the place, which starts with no refusals.
fn is_at_bottom(before: State, after: State, at: Moment, place: Place) -> Bool {
  before.last_place_number < place.number <= after.last_place_number
    and place.since == at
    and place.refusals == 0
}

fn is_fair_return(before: State, after: State, at: Moment, job: Job, place: Place) -> Bool {
  match job.stage {
    :active => false
    :refused =>
      not job.has_worked and is_fair_refusal(before, after, at, job.member, job.held, place)
    :ended(_) => place == replay(after, job.member, job.held).place
  }
}

// The call, if this change filled one and the member's missing bid on it counts against them.
// `is_fairly_charged` checks that it should.
fn missed_call(before: State, after: State, member: Str) -> Text? {
  [(id, dispatch)] = after.dispatches.all().reversed().limit(1).to_list() else return none
  is_charged = before.policy().missed_bid_is_refusal
    and not before.dispatches.has(id)
    and after.passes.get((member, id)) is some(pass)
    and pass.reason is :no_bid | :outside_card
    and pass.is_refusal
  if is_charged { dispatch.call } else { none }
}

// A refusal that doesn't cost the place `was` may be followed by a correction.
fn is_fair_refusal(
  before: State,
  after: State,
  at: Moment,
  member: Str,
  was: Place,
  now: Place,
) -> Bool {
  if was.refusals < before.policy().refusals_allowed {
    now == Place { ..was, refusals: was.refusals + 1 }
      or is_fair_correction(after, member, was, now)
  } else {
    is_at_bottom(before, after, at, now)
  }
}

fn is_fair_correction(after: State, member: Str, was: Place, now: Place) -> Bool {
  now.number != was.number and now == replay(after, member, was).place
}

fn is_due_a_move(state: State, member: Str) -> Bool {
  state.member(member).place() is some(place) and replay(state, member, place).place != place
}

// `place` is where a member's hours put them. `job` is the last one that counts toward that, and
// `total` is what it brought the total to.
data Replay { place: Place, job: Text? = none, total: Hours = 0 }

// `had` is the last place that they've had.
fn replay(state: State, member: Str, had: Place) -> Replay {
  jobs = state.jobs.all_with_key(it => it.member, member).to_list()
  var start = had, ends = Set<Int>()
  for (_, job) in jobs {
    if job.stage is :ended(ending) { ends.add(ending.bottom.number) }
  }

  // Any place that a job's end didn't give was given for signing the list or for refusals.
  if ends.has(had.number) {
    starts = jobs.map(((_, job)) => job.held).filter(held => not ends.has(held.number))
    start = starts.max_by(held => held.number) else panic("they signed before their first job")
  }

  var due = Replay { place: start }, carried: Hours = 0
  for (id, job) in jobs {
    :ended(ending) = job.stage else continue
    if job.held.number < start.number { continue }
    due.job = id
    due.total = carried + job.hours
    carried = if due.total < job.hour_limit { due.total } else { 0 }
    if due.total >= job.hour_limit { due.place = ending.bottom }
  }

  refusals = state.history.count_by(it => it.refusals, due.place.number)
  due.place = if due.place.number == had.number { had } else { Place { ..due.place, refusals } }
  due
}
