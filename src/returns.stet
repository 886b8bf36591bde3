// How a member gets back on the list after a job.
import error
import server/http { Request, Response, SignedIn }
import server/saved_state { Tx }
import server/verbs { Verbs }
import ./access
import ./history { Settled }
import ./job_routes
import ./penalties
import ./places { Place }
import ./state { Call, database, Ending, Job, Member, State }

pub fn add_routes(edit router: http.Router<Text>) {
  router.write("POST /jobs/:id/end", end)
  router.write("POST /jobs/:id/refuse", refuse)
}

fn end(caller: SignedIn<Text>, request: Request, id: Str) -> Response {
  database.write(request, caller, (state, tx) => {
    var job = access.job(state, caller, id, :employer)
    if job.stage is not :active { fail error.conflict("that job is over", code: "job_over") }

    bottom = state.new_place(tx.now)
    job.stage = :ended(Ending { at: tx.now, bottom })
    state.jobs.put(id, job)

    (place, settled) = settle(state, id, job, bottom)
    member = Member { ..state.member(job.member), status: :waiting(place) }
    state.record(edit tx, job.member, member, :job_ended(settled))
    http.json_of(200, job_routes.view(state, id, job))
  })
}

// A dispatcher does this for a member who didn't turn up.
fn refuse(caller: SignedIn<Text>, request: Request, id: Str) -> Response {
  database.write(request, caller, (state, tx) => {
    var job = access.job(state, caller, id, :worker)
    if job.stage is not :active { fail error.conflict("that job is over", code: "job_over") }
    if job.has_worked {
      fail error.conflict("work on that job has begun", code: "job_begun")
    }

    job.stage = :refused
    state.jobs.put(id, job)
    give_back_opening(edit state, job, tx.now)

    (place, refusal) = penalties.charge(edit state, tx.now, job.call, job.held)
    member = Member { ..state.member(job.member), status: :waiting(place) }
    state.record(edit tx, job.member, member, :refused_job(refusal))

    // An earlier job's hours may have changed while they were off the list for this one.
    settle_again(edit state, edit tx, job.member)
    http.json_of(200, job_routes.view(state, id, job))
  })
}

// The call opens for bids again, since those that it has may be days old.
fn give_back_opening(edit state: State, job: Job, now: Moment) {
  if job.route is :by_name {
    var contractor = state.contractor(job.contractor)
    contractor.tally.release(job.share_period)
    state.contractors.put(job.contractor, contractor)
  }

  call = state.call(job.call)
  if call.stage is :closed {
    state.calls.put(job.call, Call { ..call, stage: state.new_bidding(now) })
  }
}

// Payroll often comes after a layoff. So when hours change, a member who still has the place that
// their last job gave them is moved to the one that it would have given them with the right hours.
pub fn settle_again(edit state: State, edit tx: Tx, member_id: Str) {
  member = state.member(member_id)
  current = member.place() else return
  (id, job) = state.latest_job(member_id) else return
  :ended(ending) = job.stage else return
  if current.number != job.held.number and current.number != ending.bottom.number { return }

  (place, settled) = settle(state, id, job, ending.bottom)
  if place.number == current.number { return }
  state.record(
    edit tx,
    member_id,
    Member { ..member, status: :waiting(place) },
    :hours_corrected(settled),
  )
}

// Returns the place that a job's member is due, and how it was worked out.
fn settle(state: State, id: Str, job: Job, bottom: Place) -> (Place, Settled) {
  total_hours = state.hours_from(job.held)
  place = places.after_job(job.held, total_hours, job.hour_limit, bottom)
  is_restored = place.number == job.held.number
  (
    place,
    Settled {
      job: id,
      total_hours,
      hour_limit: job.hour_limit,
      is_restored,
      place_number: place.number,
    },
  )
}
