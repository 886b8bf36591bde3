// The routes for the hall's rules.
import error
import json { Json }
import server/http { Request, Response, SignedIn, Staff }
import server/verbs { Verbs }
import ./access
import ./policy { Adopted, Policy }
import ./state { database, State }

pub fn add_routes(edit router: http.Router<Text>) {
  router.read("GET /rules", show_current)
  router.read("GET /rules/:version", show)
  router.write("PATCH /rules", amend)
}

pub data RulesView { version: Int, adopted_at: Moment?, adopted_by: Text?, rules: Policy }
pub RulesView is Json { writes_null = true }

fn view(state: State, version: Int) -> RulesView {
  if version == 0 {
    return RulesView { version, adopted_at: none, adopted_by: none, rules: Policy {} }
  }

  adopted = error.found(state.policies.get(version))
  RulesView { version, adopted_at: adopted.at, adopted_by: adopted.by, rules: adopted.policy }
}

fn show_current(caller: SignedIn<Text>, request: Request) -> RulesView {
  database.read(request, state => current(state, caller))
}

pub fn current(state: State, caller: SignedIn<Text>) -> RulesView {
  access.permit_enrolled(state, caller)
  view(state, state.policy_version())
}

fn show(caller: SignedIn<Text>, request: Request, version: Int) -> RulesView {
  database.read(request, state => version_of(state, caller, version))
}

pub fn version_of(state: State, caller: SignedIn<Text>, version: Int) -> RulesView {
  access.permit_enrolled(state, caller)
  view(state, version)
}

// For an area that a request names, which may not even be formed like one.
pub fn check_area(policy: Policy, area: Str) {
  if not policy.areas.any(name => name == area) {
    fail error.new(422, "that isn't one of the hall's areas", code: "no_such_area")
  }
}

fn amend(caller: Staff<Text>, request: Request, patch: http.Patch<Policy>) -> Response {
  database.write(request, caller, (state, tx) => {
    adopted = Adopted { policy: patch.applied_to(state.policy()), at: tx.now, by: tx.user_id }
    version = state.policy_version() + 1
    state.policies.insert(version, adopted)
    http.json_of(200, view(state, version))
  })
}
