// Who may do what. A route that's only for dispatchers takes `http.Staff`, and every other test of
// the caller is here.
import error
import server/http { SignedIn }
import ./state { Contractor, dispatcher_role, Member, State }

fn is_dispatcher(caller: SignedIn<Text>) -> Bool { caller.role >= dispatcher_role }

// Returns the account that a path names, where "me" is the caller. Anyone but its owner and the
// dispatchers gets 404.
fn own_id(caller: SignedIn<Text>, path_id: Str) -> Text {
  id: Text = if path_id == "me" { caller.id } else { path_id }
  if id != caller.id and not is_dispatcher(caller) { fail error.not_found() }
  id
}

pub fn member(state: State, caller: SignedIn<Text>, path_id: Str) -> (Text, Member) {
  claim if succeeds { result.0 == caller.id or caller.role >= dispatcher_role }

  id = own_id(caller, path_id)
  (id, error.found(state.members.get(id)))
}

pub fn contractor(state: State, caller: SignedIn<Text>, path_id: Str) -> (Text, Contractor) {
  claim if succeeds { result.0 == caller.id or caller.role >= dispatcher_role }

  id = own_id(caller, path_id)
  (id, error.found(state.contractors.get(id)))
}

// For what would be pinned up in the hall, such as the list.
pub fn permit_hall(state: State, caller: SignedIn<Text>) {
  if not is_dispatcher(caller) and not state.members.has(caller.id) {
    fail error.forbidden("only members and dispatchers may see this", code: "not_allowed")
  }
}

// For what contractors may see too, such as the rules.
pub fn permit_enrolled(state: State, caller: SignedIn<Text>) {
  if not is_dispatcher(caller) and not state.is_enrolled(caller.id) {
    fail error.forbidden("a dispatcher has to enroll you first", code: "not_enrolled")
  }
}
