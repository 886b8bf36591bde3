// The routes that end a job and refuse one, each of which returns its member to the list.
import error
import json { Json }
import server/http { Request, Response, SignedIn }
import server/saved_state { Tx }
import server/verbs { Verbs }
import ./access
import ./job_routes
import ./penalties
import ./places
import ./reckoning { is_at_due_place, place_of }
import ./state { Call, database, Ending, Job, Member, State }
import ./terms { Description }

pub fn add_routes(edit router: http.Router<Text>) {
  router.write("POST /jobs/:id/end", end)
  router.write("POST /jobs/:id/refuse", refuse)
}

data Layoff is Json { grounds: Description? }

// The body may be left out.
fn end(
  caller: SignedIn<Text>,
  request: Request,
  id: Str,
  body: http.Body,
  layoff: http.Later<Layoff>,
) -> Response {
  grounds = if body.bytes.is_empty() { none } else { layoff.read().grounds }
  database.write(request, caller, (state, tx) => {
    job = access.job_to_change(state, tx, id, :employer)
    if job.stage is not :active { fail error.conflict("that job is over", code: "job_over") }
    if job.hours == 0 and grounds is none {
      fail error.new(422, "say why a job with no hours is ending", code: "grounds_needed")
    }

    ended = end_job(edit state, edit tx, id, job, grounds)
    http.json_of(200, job_routes.view(state, id, ended))
  })
}

// Returns the job as it now is.
fn end_job(edit state: State, edit tx: Tx, id: Str, job: Job, grounds: Description?) -> Job {
  // They get the place that their hours give them, counting this job's.
  claim is_at_due_place(state, job.member, job.held)
  claim state.jobs.row(id)?.stage is some(:ended(ending))
    and ending.bottom.number > old state.last_place_number

  // A new place at the bottom has no refusals.
  claim place_of(state, job.member) is some(place)
    and if place.number != job.held.number and place.number > old state.last_place_number {
      place.refusals == 0
    }

  // Nobody else moves, and no job's hours change.
  claim state.members.differs_only_at(old state.members, job.member)
  claim state.jobs.differs_only_at(old state.jobs, id) and state.jobs.row(id)?.hours == job.hours

  bottom = state.next_place(tx.now)
  ended = Job { ..job, stage: :ended(Ending { at: tx.now, bottom, grounds }) }
  state.jobs.put(id, ended)

  (place, settled) = reckoning.find_due_place(state, job.member, job.held)
    else panic("a job that has just ended counts")

  // The number is used up even if they don't get it, since a correction may give it to them.
  _ = state.new_place(tx.now)
  member = Member { ..state.member(job.member), status: :waiting(place) }
  state.record(edit tx, job.member, member, :job_ended(settled))
  ended
}

// A dispatcher does this for a member who didn't turn up.
fn refuse(caller: SignedIn<Text>, request: Request, id: Str) -> Response {
  database.write(request, caller, (state, tx) => {
    job = access.job_to_change(state, tx, id, :worker)
    if job.stage is not :active { fail error.conflict("that job is over", code: "job_over") }
    if job.has_worked {
      fail error.conflict("work on that job has begun", code: "job_begun")
    }

    access.permit_refusal(state, tx, job)
    refused = turn_down(edit state, edit tx, id, job)
    http.json_of(200, job_routes.view(state, id, refused))
  })
}

// Returns the job as it now is.
fn turn_down(edit state: State, edit tx: Tx, id: Str, job: Job) -> Job {
  // The refusal is made from the place that they were sent from, and then their hours apply.
  claim is_at_due_place(
    state,
    job.member,
    places.after_refusal(
      job.held,
      (old state).policy().refusals_allowed,
      (old state).next_place(tx.now),
    ),
  )

  claim state.members.differs_only_at(old state.members, job.member)

  refused = Job { ..job, stage: :refused }
  state.jobs.put(id, refused)
  give_back_opening(edit state, job, tx.now)

  (place, refusal) = penalties.charge(edit state, tx.now, job.call, job.held)
  member = Member { ..state.member(job.member), status: :waiting(place) }
  state.record(edit tx, job.member, member, :refused_job(refusal))

  // An earlier job's hours may have changed while they were off the list for this one.
  reckoning.move_to_due_place(edit state, edit tx, job.member)
  refused
}

// The call opens for bids again, since those that it has may be days old.
fn give_back_opening(edit state: State, job: Job, now: Moment) {
  if job.route is :by_name {
    var contractor = state.contractor(job.contractor)
    contractor.tally.release(job.share_period)
    state.contractors.put(job.contractor, contractor)
  }

  call = state.call(job.call)
  if call.stage is :closed {
    state.calls.put(job.call, Call { ..call, stage: state.new_bidding(now) })
  }
}
