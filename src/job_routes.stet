// The routes that show jobs.
import json { Json }
import server/http { Request, SignedIn }
import server/verbs { Verbs }
import ./access
import ./paging { Page, Wanted }
import ./selection { Route }
import ./state { database, Job, State }
import ./terms { Days, Description, Hours, Pay }

pub fn add_routes(edit router: http.Router<Text>) {
  router.read("GET /jobs/:id", show)
  router.read("GET /members/:id/jobs", list_for_member)
  router.read("GET /contractors/:id/jobs", list_for_contractor)
}

// The contractor sees this too, so it has nothing about the member's place.
pub data JobView {
  id: Text,
  call: Text,
  contractor: Text,
  contractor_name: Text,
  member: Text,
  member_name: Text,
  area: Text?,
  pay: Pay?,
  days: Days?,
  route: Route,
  sent_at: Moment,
  status: Text,
  hours: Hours,
  hour_limit: Hours,
  grounds: Description?,
}

pub JobView is Json { writes_null = true }

pub fn view(state: State, id: Str, job: Job) -> JobView {
  call = state.call(job.call)
  JobView {
    id,
    call: job.call,
    contractor: job.contractor,
    contractor_name: state.contractor(job.contractor).name,
    member: job.member,
    member_name: state.member(job.member).name,
    area: call.terms?.area,
    pay: job.pay else call.posted_pay(),
    days: call.terms?.days,
    route: job.route,
    sent_at: job.sent_at,
    status: match job.stage {
      :active => if job.has_worked { "working" } else { "sent" }
      :ended(_) => "ended"
      :refused => "refused"
    },
    hours: job.hours,
    hour_limit: job.hour_limit,
    grounds: if job.stage is :ended(ending) { ending.grounds } else { none },
  }
}

fn show(caller: SignedIn<Text>, request: Request, id: Str) -> JobView {
  database.read(request, state => one_job(state, caller, id))
}

pub fn one_job(state: State, caller: SignedIn<Text>, id: Str) -> JobView {
  view(state, id, access.job(state, caller, id))
}

fn list_for_member(
  caller: SignedIn<Text>,
  request: Request,
  id: Str,
  wanted: Wanted,
) -> Page<JobView> {
  database.read(request, state => member_page(state, caller, id, wanted))
}

pub fn member_page(state: State, caller: SignedIn<Text>, id: Str, wanted: Wanted) -> Page<JobView> {
  jobs = access.member_jobs(state, caller, id).reversed()
  paging.reply(jobs.page(wanted.from, wanted.limit, (job_id, job) => view(state, job_id, job)))
}

fn list_for_contractor(
  caller: SignedIn<Text>,
  request: Request,
  id: Str,
  wanted: Wanted,
) -> Page<JobView> {
  database.read(request, state => contractor_page(state, caller, id, wanted))
}

pub fn contractor_page(
  state: State,
  caller: SignedIn<Text>,
  id: Str,
  wanted: Wanted,
) -> Page<JobView> {
  jobs = access.contractor_jobs(state, caller, id).reversed()
  paging.reply(jobs.page(wanted.from, wanted.limit, (job_id, job) => view(state, job_id, job)))
}
