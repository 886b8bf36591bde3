// How a member gets back on the list after a job.
import error
import server/http { Request, Response, SignedIn }
import server/saved_state { Tx }
import server/verbs { Verbs }
import ./access
import ./history { Settled }
import ./job_routes
import ./penalties
import ./places { Place }
import ./state { Call, database, Ending, Job, Member, State }

pub fn add_routes(edit router: http.Router<Text>) {
  router.write("POST /jobs/:id/end", end)
  router.write("POST /jobs/:id/refuse", refuse)
}

fn end(caller: SignedIn<Text>, request: Request, id: Str) -> Response {
  database.write(request, caller, (state, tx) => {
    job = access.job(state, caller, id, :employer)
    if job.stage is not :active { fail error.conflict("that job is over", code: "job_over") }

    ended = end_job(edit state, edit tx, id, job)
    http.json_of(200, job_routes.view(state, id, ended))
  })
}

// Whether the stored jobs from the place that this one was taken from total less than its limit.
spec fn are_short(state: State, job: Job) -> Bool {
  state.jobs_from(job.held).sum(((_, short)) => short.hours.units) < job.hour_limit.units
}

spec fn place_of(state: State, member: Str) -> Place? {
  if state.members.row(member)?.status is some(:waiting(place)) { place } else { none }
}

// Returns the job as it now is.
fn end_job(edit state: State, edit tx: Tx, id: Str, job: Job) -> Job {
  // They get their own place back if their jobs were short, and otherwise a new one at the bottom.
  claim place_of(state, job.member) is some(place)
    and if are_short(state, job) {
      place == job.held
    } else {
      place.number > old state.last_place_number and place.refusals == 0
    }

  // Nobody else moves, and no job's hours change.
  claim state.members.differs_only_at(old state.members, job.member)
  claim state.jobs.differs_only_at(old state.jobs, id) and state.jobs.row(id)?.hours == job.hours

  bottom = state.new_place(tx.now)
  ended = Job { ..job, stage: :ended(Ending { at: tx.now, bottom }) }
  state.jobs.put(id, ended)

  (place, settled) = settle(state, id, job, bottom)
  member = Member { ..state.member(job.member), status: :waiting(place) }
  state.record(edit tx, job.member, member, :job_ended(settled))
  ended
}

// A dispatcher does this for a member who didn't turn up.
fn refuse(caller: SignedIn<Text>, request: Request, id: Str) -> Response {
  database.write(request, caller, (state, tx) => {
    job = access.job(state, caller, id, :worker)
    if job.stage is not :active { fail error.conflict("that job is over", code: "job_over") }
    if job.has_worked {
      fail error.conflict("work on that job has begun", code: "job_begun")
    }

    refused = turn_down(edit state, edit tx, id, job)
    http.json_of(200, job_routes.view(state, id, refused))
  })
}

// Returns the job as it now is.
fn turn_down(edit state: State, edit tx: Tx, id: Str, job: Job) -> Job {
  claim place_of(state, job.member) is not none and is_where_due(state, job.member)
  claim state.members.differs_only_at(old state.members, job.member)

  refused = Job { ..job, stage: :refused }
  state.jobs.put(id, refused)
  give_back_opening(edit state, job, tx.now)

  (place, refusal) = penalties.charge(edit state, tx.now, job.call, job.held)
  member = Member { ..state.member(job.member), status: :waiting(place) }
  state.record(edit tx, job.member, member, :refused_job(refusal))

  // An earlier job's hours may have changed while they were off the list for this one.
  settle_again(edit state, edit tx, job.member)
  refused
}

// The call opens for bids again, since those that it has may be days old.
fn give_back_opening(edit state: State, job: Job, now: Moment) {
  if job.route is :by_name {
    var contractor = state.contractor(job.contractor)
    contractor.tally.release(job.share_period)
    state.contractors.put(job.contractor, contractor)
  }

  call = state.call(job.call)
  if call.stage is :closed {
    state.calls.put(job.call, Call { ..call, stage: state.new_bidding(now) })
  }
}

// Payroll often comes after a layoff. So when hours change, a member who still has the place that
// their last job gave them is moved to the one that it would have given them with the right hours.
pub fn settle_again(edit state: State, edit tx: Tx, member_id: Str) {
  claim is_where_due(state, member_id)

  // That's the only move that it makes.
  claim every id: Text {
    if (old state).is_latest_job(member_id, id) { is_settled_by(old state, state, member_id, id) }
  }

  claim if place_of(state, member_id) != place_of(old state, member_id) {
    any id: Text { (old state).is_latest_job(member_id, id) }
  }

  claim state.members.differs_only_at(old state.members, member_id)
  claim identical(state.jobs, old state.jobs) and identical(state.shifts, old state.shifts)

  member = state.member(member_id)
  current = member.place() else return
  (id, job) = state.latest_job(member_id) else return
  :ended(ending) = job.stage else return
  if current.number != job.held.number and current.number != ending.bottom.number { return }

  (place, settled) = settle(state, id, job, ending.bottom)
  if place.number == current.number { return }
  state.record(
    edit tx,
    member_id,
    Member { ..member, status: :waiting(place) },
    :hours_corrected(settled),
  )
}

// The place that a job which has ended is due to give its member, and the one that it isn't.
spec fn right_and_wrong(state: State, id: Text) -> (Place, Place)? {
  job = try state.jobs.row(id)
  :ended(ending) = job.stage else return none
  if job.held.number == ending.bottom.number { return none }
  if are_short(state, job) { (job.held, ending.bottom) } else { (ending.bottom, job.held) }
}

// Whether they're neither at the bottom after jobs that were short, nor at their old place after
// jobs that weren't.
pub spec fn is_where_due(state: State, member: Str) -> Bool {
  every id: Text {
    if state.is_latest_job(member, id) and right_and_wrong(state, id) is some((_, wrong)) {
      place_of(state, member)?.number != wrong.number
    }
  }
}

// Whether a member who was at this job's wrong place now has the right one, and any other stayed.
spec fn is_settled_by(before: State, after: State, member: Str, id: Text) -> Bool {
  (was, now) = (place_of(before, member), place_of(after, member))
  if right_and_wrong(before, id) is some((right, wrong)) and was?.number == wrong.number {
    now == right
  } else {
    now == was
  }
}

// Returns the place that a job's member is due, and how it was worked out.
fn settle(state: State, id: Str, job: Job, bottom: Place) -> (Place, Settled) {
  total_hours = state.hours_from(job.held)
  place = places.after_job(job.held, total_hours, job.hour_limit, bottom)
  is_restored = place.number == job.held.number
  (
    place,
    Settled {
      job: id,
      total_hours,
      hour_limit: job.hour_limit,
      is_restored,
      place_number: place.number,
    },
  )
}
