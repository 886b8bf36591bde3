// Works out the place that a member's hours give them, and puts them there. Only
// `move_to_due_place` changes anything.
import server/saved_state { Tx }
import ./history { Settled }
import ./places { Place }
import ./state { Job, Member, State }
import ./terms { Hours }

// A job that has ended. `held` is the place that it was taken from, and `bottom` is the bottom of
// the list as it was when it ended.
pub data Stint { job: Text, held: Place, hours: Hours, limit: Hours, bottom: Place }

// `last` is the last job that counts. `total_hours` is what that brought the total to, and
// `short_hours` is what remains of it.
pub data Reckoning {
  place: Place,
  last: Stint? = none,
  total_hours: Hours = 0,
  short_hours: Hours = 0,
}

// Payroll often comes after a layoff, or after the next job has begun. So this moves a member who
// is waiting to the place that their hours now give them.
pub fn move_to_due_place(edit state: State, edit tx: Tx, member_id: Str) {
  claim has_moved_as_due(old state, state, member_id)

  // That's the only move that it makes.
  claim state.members.differs_only_at(old state.members, member_id)
  claim identical(state.jobs, old state.jobs) and identical(state.shifts, old state.shifts)
  claim identical(state.reports, old state.reports)

  member = state.member(member_id)
  current = member.place() else return
  (place, settled) = find_due_place(state, member_id, current) else return
  if place.number == current.number { return }
  state.record(
    edit tx,
    member_id,
    Member { ..member, status: :waiting(place) },
    :hours_corrected(settled),
  )
}

// Whether a member who had the place `had` now has the one that their hours give them. If that's
// the same one, it's just as it was.
pub spec fn is_at_due_place(state: State, member: Str, had: Place) -> Bool {
  due = due_place(state, member, had)
  place_of(state, member) is some(place)
    and if due.number == had.number {
      place == had
    } else {
      place.number == due.number and place.since == due.since
    }
}

// The same for a member who was waiting, and whether any other is still as they were.
pub spec fn has_moved_as_due(before: State, after: State, member: Str) -> Bool {
  if place_of(before, member) is some(had) {
    is_at_due_place(after, member, had)
  } else {
    after.members.row(member) == before.members.row(member)
  }
}

pub spec fn place_of(state: State, member: Str) -> Place? {
  if state.members.row(member)?.status is some(:waiting(place)) { place } else { none }
}

// Returns the place that's due to a member whose last was `had`, and how it was worked out. Returns
// none if they have no jobs that count.
pub fn find_due_place(state: State, member: Str, had: Place) -> (Place, Settled)? {
  due = add_up_hours(state, member, had)
  last = try due.last
  place = if due.place.number == had.number {
    had
  } else {
    Place { ..due.place, refusals: refusals_from(state, due.place) }
  }

  settled = Settled {
    job: last.job,
    total_hours: due.total_hours,
    hour_limit: last.limit,
    is_restored: place.number <= last.held.number,
    place_number: place.number,
  }

  (place, settled)
}

// None can have been made from a place that has yet to be given out. A proof couldn't tell that
// from the index, which is on disk.
fn refusals_from(state: State, place: Place) -> Size {
  if place.number > state.last_place_number { return 0 }
  state.history.count_by(it => it.refusals, place.number)
}

// `had` is the place that they have, or that they were last sent from. This doesn't count the
// refusals at any other.
pub fn add_up_hours(state: State, member: Str, had: Place) -> Reckoning {
  claim result.place == due_place(state, member, had)
  claim result.short_hours.units == hours_left(counted(state, member, had))
  claim result.last == counted(state, member, had).last()
  claim if result.last is none { result.place == had }

  stints = stints_of(state, member)
  start = find_start(stints, had)
  add_up_stints(start, stints.filter(stint => stint.held.number >= start.number))
}

// The place that a member's stored jobs give them.
spec fn due_place(state: State, member: Str, had: Place) -> Place {
  place_after(start_of(stored_stints(state, member), had), counted(state, member, had))
}

// The jobs that they've ended since their start. Earlier ones only count toward coverage.
spec fn counted(state: State, member: Str, had: Place) -> [Stint] {
  stints = stored_stints(state, member)
  start = start_of(stints, had)
  stints.filter(stint => stint.held.number >= start.number)
}

spec fn stored_jobs(state: State, member: Str) -> [(Text, Job)] {
  state.jobs.entries().filter(((_, job)) => job.member == member)
}

spec fn stored_stints(state: State, member: Str) -> [Stint] {
  stored_jobs(state, member).filter_map(((id, job)) => as_stint(id, job))
}

// Later jobs have later ids, so these are in the order that they ended.
fn stints_of(state: State, member: Str) -> List<Stint> {
  claim result == stored_stints(state, member)

  jobs = state.jobs.all_with_key(it => it.member, member).to_list()
  proof same_members_sorted(jobs, stored_jobs(state, member), (a, b) => a.0 < b.0)
  jobs.filter_map(((id, job)) => as_stint(id, job))
}

fn as_stint(id: Str, job: Job) -> Stint? {
  :ended(ending) = job.stage else return none
  Stint { job: id, held: job.held, hours: job.hours, limit: job.hour_limit, bottom: ending.bottom }
}

// The place that they got when they last signed the list, or went to the bottom for refusals. Any
// other came from a job's end, and so leads back to the one that the job was taken from.
fn find_start(stints: [Stint], had: Place) -> Place {
  claim result == start_of(stints, had)

  var place = had
  for at, stint in reverse stints {
    invariant start_of(stints[..at], place) == start_of(stints, had)

    if stint.bottom.number == place.number { place = stint.held }
  }

  place
}

spec fn start_of(stints: [Stint], place: Place) -> Place {
  claim result == place or any stint in stints { stint.held == result }

  last = stints.last() else return place
  earlier = stints[..stints.size - 1]
  start_of(earlier, if last.bottom.number == place.number { last.held } else { place })
}

fn add_up_stints(start: Place, stints: [Stint]) -> Reckoning {
  claim result.place == place_after(start, stints) and result.last == stints.last()
  claim result.short_hours.units == hours_left(stints)

  var due = Reckoning { place: start, last: stints.last() }
  for stint in stints {
    due.total_hours = due.short_hours + stint.hours
    due.place = places.after_job(due.place, due.total_hours, stint.limit, stint.bottom)
    due.short_hours = if due.total_hours < stint.limit { due.total_hours } else { 0 }
  }

  due
}

// The total restarts at 0 whenever it reaches a job's limit. It's in hundredths of an hour.
spec fn hours_left(stints: [Stint]) -> Int {
  last = stints.last() else return 0
  total = hours_left(stints[..stints.size - 1]) + last.hours.units
  if total >= last.limit.units { 0 } else { total }
}

// The bottom as it was the last time that happened, if it ever did.
spec fn place_after(start: Place, stints: [Stint]) -> Place {
  last = stints.last() else return start
  earlier = stints[..stints.size - 1]
  is_reached = hours_left(earlier) + last.hours.units >= last.limit.units
  if is_reached { last.bottom } else { place_after(start, earlier) }
}

// However the hours are spread over the jobs, a member who has worked less than the limit in all
// has their original place, and one who has worked that much doesn't.
pub proof fn only_the_limit_costs_a_place(start: Place, stints: [Stint], limit: Hours) {
  require every stint in stints { stint.hours >= 0 and stint.limit == limit }
  require every stint in stints { stint.bottom.number > start.number }
  require limit > 0

  spec total = stints.sum(stint => stint.hours.units)
  claim if total < limit.units {
    place_after(start, stints) == start and hours_left(stints) == total
  } else {
    place_after(start, stints).number > start.number
  }

  if not stints.is_empty() {
    only_the_limit_costs_a_place(start, stints[..stints.size - 1], limit)
  }
}
