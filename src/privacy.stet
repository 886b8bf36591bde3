// Proves that no GET tells a member or a contractor anything from the tables of history, passes,
// shifts and reports, apart from the five that show their own rows, or anything of another's card.
// Nothing calls this code.
import error
import time { YearMonth }
import server/http { SignedIn }
import ./bars
import ./calls
import ./card_routes
import ./contractors
import ./coverage
import ./explanations
import ./hall_rules
import ./job_routes
import ./paging { Wanted }
import ./roster
import ./state { dispatcher_role, State }
import ./timesheets
import ./work_list

// Every GET route that reads the store and isn't only for dispatchers. Add a case for each new one.
// The two lists of calls are left out, since the prover can't compare their reads of the bids. Each
// of their items is made as `call`'s reply is.
pub type Get =
  | rules
  | rules_version(Int)
  | directory
  | member
  | card
  | history
  | passes
  | member_jobs
  | coverage(YearMonth)
  | list
  | call
  | contractor
  | contractor_jobs
  | bars
  | job
  | job_hours
  | job_reports

// Replacing those four tables, the past cards and everyone else's card with any others changes no
// reply and no refusal. `id` and `wanted` are the path's id and the query's page. This doesn't call
// access.stet, or a mistake there would change the rule along with the code.
pub fn secrets_change_no_reply(
  edit state: State,
  other: State,
  caller: SignedIn<Text>,
  get: Get,
  id: Str,
  wanted: Wanted,
) -> ProofOnly<Bool> fails nothing {
  claim result

  is_own = match get {
    :history | :passes | :coverage(_) => id == "me" or id == caller.id
    :job_hours | :job_reports =>
      state.jobs.get(id) is some(job) and (job.member == caller.id or job.contractor == caller.id)
    else => false
  }

  if is_own or caller.role >= dispatcher_role { return proof_only(true) }
  if other.cards.get(caller.id) != state.cards.get(caller.id) { return proof_only(true) }
  match get {
    :rules => ignores(edit state, other, it => hall_rules.current(it, caller))
    :rules_version(n) => ignores(edit state, other, it => hall_rules.version_of(it, caller, n))
    :directory => ignores(edit state, other, it => roster.directory_page(it, caller, wanted))
    :member => ignores(edit state, other, it => roster.record_of(it, caller, id))
    :card => ignores(edit state, other, it => card_routes.card_of(it, caller, id))
    :history => ignores(edit state, other, it => roster.history_page(it, caller, id, wanted))
    :passes => ignores(edit state, other, it => explanations.passes_page(it, caller, id, wanted))
    :member_jobs => ignores(edit state, other, it => job_routes.member_page(it, caller, id, wanted))
    :coverage(last) => ignores(edit state, other, it => coverage.coverage_of(it, caller, id, last))
    :list => ignores(edit state, other, it => work_list.list_page(it, caller, wanted))
    :call => ignores(edit state, other, it => calls.one_call(it, caller, id))
    :contractor => ignores(edit state, other, it => contractors.one_contractor(it, caller, id))
    :contractor_jobs =>
      ignores(edit state, other, it => job_routes.contractor_page(it, caller, id, wanted))
    :bars => ignores(edit state, other, it => bars.bars_page(it, caller, id, wanted))
    :job => ignores(edit state, other, it => job_routes.one_job(it, caller, id))
    :job_hours => ignores(edit state, other, it => timesheets.hours_page(it, caller, id, wanted))
    :job_reports =>
      ignores(edit state, other, it => timesheets.reports_page(it, caller, id, wanted))
  }
}

type Outcome<T> = replied(T) | refused(error.Error)

fn outcome<T: Owned>(state: State, reply: fn(State) -> T fails error.Error) -> Outcome<T> {
  :replied(reply(state) catch refusal { return :refused(refusal) })
}

fn ignores<T: Owned>(
  edit state: State,
  other: State,
  reply: fn(State) -> T fails error.Error,
) -> ProofOnly<Bool> {
  before = outcome(state, reply)
  state.history = copy other.history
  state.passes = copy other.passes
  state.shifts = copy other.shifts
  state.reports = copy other.reports
  state.cards = copy other.cards
  state.past_cards = copy other.past_cards
  after = outcome(state, reply)
  proof_only(identical(before, after))
}
