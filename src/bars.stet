// The routes for not-for-rehire letters, which keep one member from one contractor's calls. Only a
// dispatcher files one, or a contractor could bar everyone ahead of the member that they want.
import error
import json { Json }
import server/http { Request, Response, SignedIn, Staff }
import server/saved_state { Tx }
import server/verbs { Verbs }
import ./access
import ./history { Barred, BarLifted }
import ./paging { Page, Wanted }
import ./state { database, State }
import ./terms { Description }

pub fn add_routes(edit router: http.Router<Text>) {
  router.read("GET /contractors/:id/bars", list)
  router.write("PUT /contractors/:id/bars/:member", file)
  router.write("DELETE /contractors/:id/bars/:member", lift)
}

pub data BarView is Json { member: Text, name: Text, grounds: Text }

fn list(caller: SignedIn<Text>, request: Request, id: Str, wanted: Wanted) -> Page<BarView> {
  database.read(request, state => bars_page(state, caller, id, wanted))
}

pub fn bars_page(state: State, caller: SignedIn<Text>, id: Str, wanted: Wanted) -> Page<BarView> {
  (contractor_id, _) = access.contractor(state, caller, id)
  bars = state.bars.all().under(contractor_id)
  paging.reply(bars.page(wanted.from, wanted.limit, ((_, member), grounds) => {
    BarView { member, name: state.member(member).name, grounds }
  }))
}

// The ids of the contractor and the member that a path names, neither of whom is the dispatcher.
fn parties(state: State, tx: Tx, id: Str, member: Str) -> (Text, Text) {
  contractor = access.id_in_path(tx.user_id, id)
  member_id = access.id_in_path(tx.user_id, member)
  if not state.contractors.has(contractor) or not state.members.has(member_id) {
    fail error.not_found()
  }

  access.forbid_own_record(tx, contractor)
  access.forbid_own_record(tx, member_id)
  (contractor, member_id)
}

data NewBar is Json { grounds: Description }

fn file(caller: Staff<Text>, request: Request, id: Str, member: Str, new: NewBar) -> Response {
  database.write(request, caller, (state, tx) => {
    (contractor, member_id) = parties(state, tx, id, member)
    row = state.member(member_id)
    state.bars.put((contractor, member_id), new.grounds)
    state.record(edit tx, member_id, row, :barred(Barred { contractor, grounds: new.grounds }))
    http.empty(204)
  })
}

fn lift(caller: Staff<Text>, request: Request, id: Str, member: Str) -> Response {
  database.write(request, caller, (state, tx) => {
    (contractor, member_id) = parties(state, tx, id, member)
    if not state.bars.has((contractor, member_id)) { fail error.not_found() }
    state.bars.remove((contractor, member_id))
    state.record(edit tx, member_id, state.member(member_id), :bar_lifted(BarLifted { contractor }))
    http.empty(204)
  })
}
