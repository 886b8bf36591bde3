// The routes for the out-of-work list.
import error
import json { Json }
import server/http { Created, Reply, Request, Response, SignedIn }
import server/saved_state { Tx }
import server/verbs { Verbs }
import ./access
import ./history { SignedList }
import ./paging { Page, Wanted }
import ./roster
import ./state { database, max_signed, Member, State }

pub fn add_routes(edit router: http.Router<Text>) {
  router.read("GET /list", show)
  router.write("POST /members/:id/place", sign)
  router.write("DELETE /members/:id/place", leave)
}

pub data Line is Json { position: Int, member: Text, name: Text, since: Moment }

fn show(caller: SignedIn<Text>, request: Request, wanted: Wanted) -> Page<Line> {
  database.read(request, state => list_page(state, caller, wanted))
}

pub fn list_page(state: State, caller: SignedIn<Text>, wanted: Wanted) -> Page<Line> {
  access.permit_hall(state, caller)
  waiting = state.members.all_by(it => it.list)
  paging.reply(waiting.page(wanted.from, wanted.limit, (id, member) => {
    place = member.place() else panic("the list has only members with a place")
    Line { position: state.position(place), member: id, name: member.name, since: place.since }
  }))
}

fn sign(caller: SignedIn<Text>, request: Request, id: Str) -> Response {
  database.write(request, caller, (state, tx) => {
    (member_id, member) = access.member_to_move(state, tx, id)
    add_to_list(edit state, edit tx, member_id, member)
    Created(roster.view(state, member_id)).respond()
  })
}

fn add_to_list(edit state: State, edit tx: Tx, id: Str, member: Member) {
  match member.status {
    :off_list => {}
    :waiting(_) => fail error.conflict("already on the list", code: "already_listed")
    :on_job(_) => fail error.conflict("their job has to end first", code: "on_job")
  }

  if state.signed_count() >= max_signed {
    fail error.conflict("the list is full", code: "list_full")
  }

  place = state.new_place(tx.now)
  signed = SignedList { place_number: place.number }
  state.record(edit tx, id, Member { ..member, status: :waiting(place) }, :signed_list(signed))
}

fn leave(caller: SignedIn<Text>, request: Request, id: Str) -> Response {
  database.write(request, caller, (state, tx) => {
    (member_id, member) = access.member_to_move(state, tx, id)
    if member.place() is none { fail error.conflict("not on the list", code: "not_listed") }
    state.record(edit tx, member_id, Member { ..member, status: :off_list }, :left_list)
    http.empty(204)
  })
}
