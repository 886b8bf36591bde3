// The routes for the hours that are worked on each job.
import error
import json { Json }
import time
import server/http { Request, Response, SignedIn }
import server/saved_state { Tx }
import server/verbs { Verbs }
import ./access
import ./job_routes
import ./paging { Page, Wanted }
import ./reckoning
import ./state { database, Job, Report, Shift, State }
import ./terms { DayHours }

pub fn add_routes(edit router: http.Router<Text>) {
  router.write("PUT /jobs/:id/hours/:date", report)
  router.read("GET /jobs/:id/hours", list)
  router.read("GET /jobs/:id/reports", list_reports)
}

data NewReport is Json { hours: DayHours }

// A second report for a day replaces the first.
fn report(
  caller: SignedIn<Text>,
  request: Request,
  id: Str,
  date: time.Date,
  new: NewReport,
) -> Response {
  database.write(request, caller, (state, tx) => {
    job = access.job_to_change(state, tx, id, :employer)
    if job.stage is :refused {
      fail error.conflict("that job was refused", code: "job_refused")
    }

    if not is_during(job, date, tx.now) {
      fail error.new(422, "that day is before the job or after it", code: "date_outside_job")
    }

    if state.shifts.get((job.member, date, id)) is some(earlier) and new.hours < earlier.hours {
      access.permit_fewer_hours(tx, job)
    }

    worked = save_hours(edit state, edit tx, id, job, date, new.hours)
    http.json_of(200, job_routes.view(state, id, worked))
  })
}

// Returns the job as it now is.
fn save_hours(
  edit state: State,
  edit tx: Tx,
  id: Str,
  job: Job,
  date: time.Date,
  hours: DayHours,
) -> Job {
  // The report replaces that day's on that job, and no other.
  claim state.shifts.row((job.member, date, id))?.hours == hours
  claim state.shifts.differs_only_at(old state.shifts, (job.member, date, id))

  // It's on record, even if it changes nothing.
  claim state.reports.count_in(:under(id)) == (old state).reports.count_in(:under(id)) + 1

  // However late it comes, its member ends up where their hours put them, and nobody else moves.
  claim reckoning.has_moved_as_due(old state, state, job.member)
  claim state.members.differs_only_at(old state.members, job.member)

  key = (job.member, date, id)
  earlier = state.shifts.get(key)
  replaced = earlier else Shift { job: id, hours: 0 }
  if replaced.job != id { panic("a shift's key has its job") }

  var worked = Job { ..job, hours: job.hours - replaced.hours + hours }
  if hours > 0 and not job.has_worked {
    worked.has_worked = true
    count_hire(edit state, job)
  }

  // Reports are numbered for each job, since a gap in ids that count up would tell others of one.
  entry = Report { date, hours, was: earlier?.hours, by: tx.user_id, at: tx.now }
  state.reports.insert((id, state.reports.count_under(id) + 1), entry)
  state.shifts.put(key, Shift { job: id, hours })
  state.jobs.put(id, worked)
  reckoning.move_to_due_place(edit state, edit tx, job.member)
  worked
}

// The date is the job site's, which may be a day either side of the one in UTC.
fn is_during(job: Job, date: time.Date, now: Moment) -> Bool {
  end = if job.stage is :ended(ending) { ending.at } else { now }
  time.date(job.sent_at - 24h) <= date <= time.date(end + 24h)
}

// A hire by name was counted when they were sent.
fn count_hire(edit state: State, job: Job) {
  if job.route is :by_name { return }
  var contractor = state.contractor(job.contractor)
  contractor.tally.count_from_list(job.share_period)
  state.contractors.put(job.contractor, contractor)
}

pub data Day is Json { date: time.Date, hours: DayHours }

fn list(caller: SignedIn<Text>, request: Request, id: Str, wanted: Wanted) -> Page<Day> {
  database.read(request, state => hours_page(state, caller, id, wanted))
}

pub fn hours_page(state: State, caller: SignedIn<Text>, id: Str, wanted: Wanted) -> Page<Day> {
  // Each day is one of this job's, so a contractor never sees hours that were worked for another.
  claim if succeeds {
    state.jobs.row(id) is some(job) and every day in result.items {
      state.shifts.row((job.member, day.date, id))?.hours == day.hours
    }
  }

  job = access.job(state, caller, id)
  shifts = state.shifts.all_with_key(it => it.job, id)

  // They're all this job's, but a proof doesn't know what an index on disk holds.
  paging.reply(shifts.page<Day>(wanted.from, wanted.limit, ((member, date, job_id), shift) => {
    if member == job.member and job_id == id { Day { date, hours: shift.hours } } else { none }
  }))
}

fn list_reports(caller: SignedIn<Text>, request: Request, id: Str, wanted: Wanted) -> Page<Report> {
  database.read(request, state => reports_page(state, caller, id, wanted))
}

pub fn reports_page(state: State, caller: SignedIn<Text>, id: Str, wanted: Wanted) -> Page<Report> {
  reports = access.reports(state, caller, id).reversed()
  paging.reply(reports.page(wanted.from, wanted.limit, (_, entry) => copy entry))
}
