// Who may do what. A route that's only for dispatchers takes `http.Staff`, and every other test of
// the caller is here.
import error
import server/http { SignedIn }
import ./state { dispatcher_role, Member, State }

fn is_dispatcher(caller: SignedIn<Text>) -> Bool { caller.role >= dispatcher_role }

// Finds the member that a path names, where "me" is the caller. Anyone but that member and the
// dispatchers gets 404.
pub fn member(state: State, caller: SignedIn<Text>, path_id: Str) -> (Text, Member) {
  claim if succeeds { result.0 == caller.id or caller.role >= dispatcher_role }

  id: Text = if path_id == "me" { caller.id } else { path_id }
  if id != caller.id and not is_dispatcher(caller) { fail error.not_found() }
  member = error.found(state.members.get(id))
  (id, member)
}

// For what would be pinned up in the hall, such as the list.
pub fn permit_hall(state: State, caller: SignedIn<Text>) {
  if not is_dispatcher(caller) and not state.members.has(caller.id) {
    fail error.forbidden("only members and dispatchers may see this", code: "not_allowed")
  }
}
