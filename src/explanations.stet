// The routes that say why someone was passed over.
import error
import json { Json }
import server/http { Request, SignedIn, Staff }
import server/verbs { Verbs }
import ./access
import ./cards { Term }
import ./paging { Page, Wanted }
import ./selection { Reason, Route }
import ./state { database, Pass, State }

pub fn add_routes(edit router: http.Router<Text>) {
  router.read("GET /members/:id/passes", list_for_member)
  router.read("GET /calls/:id/dispatches", list_dispatches)
  router.read("GET /dispatches/:id/passes", list_for_dispatch)
}

pub data Hire is Json { position: Int, member: Text, name: Text, route: Route }

// Who was sent in a dispatch, in the order of the list.
fn hires(state: State, dispatch: Str) -> List<Hire> {
  state.jobs.all_with_key(it => it.dispatch, dispatch).values().map(job => Hire {
    position: job.position,
    member: job.member,
    name: state.member(job.member).name,
    route: job.route,
  })
}

pub data PassView is Json {
  dispatch: Text,
  at: Moment,
  call: Text,
  contractor_name: Text,
  description: Text,
  position: Int,
  reason: Reason,
  unmet: List<Term>?,
  explanation: Text,
  is_refusal: Bool,
  rules_version: Int,
  sent_behind: List<Hire>,
}

fn view(state: State, dispatch_id: Str, pass: Pass) -> PassView {
  dispatch = state.dispatches.get(dispatch_id) else panic("a pass is saved with its dispatch")
  call = state.call(dispatch.call)
  PassView {
    dispatch: dispatch_id,
    at: dispatch.at,
    call: dispatch.call,
    contractor_name: state.contractor(call.contractor).name,
    description: call.description,
    position: pass.position,
    reason: pass.reason,
    unmet: pass.unmet,
    explanation: pass.reason.explanation,
    is_refusal: pass.is_refusal,
    rules_version: dispatch.rules_version,
    sent_behind: hires(state, dispatch_id).filter(hire => hire.position > pass.position),
  }
}

fn list_for_member(
  caller: SignedIn<Text>,
  request: Request,
  id: Str,
  wanted: Wanted,
) -> Page<PassView> {
  database.read(request, state => passes_page(state, caller, id, wanted))
}

pub fn passes_page(
  state: State,
  caller: SignedIn<Text>,
  id: Str,
  wanted: Wanted,
) -> Page<PassView> {
  passes = access.passes(state, caller, id).reversed()
  paging.reply(
    passes.page(wanted.from, wanted.limit, ((_, dispatch), pass) => view(state, dispatch, pass))
  )
}

data DispatchView is Json {
  id: Text,
  at: Moment,
  openings: Int,
  rules_version: Int,
  sent: List<Hire>,
}

fn list_dispatches(
  _: Staff<Text>,
  request: Request,
  id: Str,
  wanted: Wanted,
) -> Page<DispatchView> {
  database.read(request, state => {
    if not state.calls.has(id) { fail error.not_found() }
    dispatches = state.dispatches.all_with_key(it => it.call, id)
    paging.reply(
      dispatches.page(wanted.from, wanted.limit, (dispatch_id, dispatch) => DispatchView {
        id: dispatch_id,
        at: dispatch.at,
        openings: dispatch.openings,
        rules_version: dispatch.rules_version,
        sent: hires(state, dispatch_id),
      })
    )
  })
}

data PassLine is Json {
  position: Int,
  member: Text,
  name: Text,
  reason: Reason,
  unmet: List<Term>?,
}

fn list_for_dispatch(_: Staff<Text>, request: Request, id: Str, wanted: Wanted) -> Page<PassLine> {
  database.read(request, state => {
    if not state.dispatches.has(id) { fail error.not_found() }
    passes = state.passes.all_by(it => it.dispatch).under(id)
    paging.reply(passes.page(wanted.from, wanted.limit, ((member, _), pass) => {
      PassLine {
        position: pass.position,
        member,
        name: state.member(member).name,
        reason: pass.reason,
        unmet: pass.unmet,
      }
    }))
  })
}
