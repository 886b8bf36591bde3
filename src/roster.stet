// The routes for the hall's members and what it has on record about each.
import error
import json { Json }
import server/http { Created, Reply, Request, Response, SignedIn, Staff }
import server/saved_state { Tx }
import server/verbs { Verbs }
import ./access
import ./history { Entry, RecordChanged }
import ./paging { Page, Wanted }
import ./reckoning
import ./state { database, Member, State }
import ./terms { Hours, Name, Skills, Standing }

pub fn add_routes(edit router: http.Router<Text>) {
  router.write("POST /members", enroll)
  router.read("GET /members", directory)
  router.read("GET /members/:id", show)
  router.write("PATCH /members/:id", change)
  router.read("GET /members/:id/history", show_history)
}

data PlaceView { position: Int, number: Int, since: Moment, short_job_hours: Hours, refusals: Int }

pub data MemberView {
  id: Text,
  name: Text,
  skills: Skills,
  standing: Standing,
  place: PlaceView?,
  job: Text?,
}

pub MemberView is Json { writes_null = true }

pub fn view(state: State, id: Str) -> MemberView {
  member = state.member(id)
  place = member.place().map(place => PlaceView {
    position: state.position(place),
    number: place.number,
    since: place.since,
    short_job_hours: reckoning.add_up_hours(state, id, place).short_hours,
    refusals: place.refusals,
  })

  job: Text? = if member.status is :on_job(job_id) { job_id } else { none }
  MemberView { id, name: member.name, skills: member.skills, standing: member.standing, place, job }
}

// `login` is the name that they signed up with. The service sends no mail, so one that's an email
// address is never confirmed, and is only a name like any other.
pub fn account_to_enroll(state: State, tx: Tx, login: Str) -> Text {
  account = tx.members.any_by_name(login)
    else fail error.new(422, "nobody has signed up with that login", code: "no_such_account")
  access.forbid_own_record(tx, account.id)
  if state.is_enrolled(account.id) {
    fail error.conflict("that account is already enrolled", code: "already_enrolled")
  }

  account.id
}

data NewMember is Json { login: Text, name: Name, skills: Skills = [] }

fn enroll(caller: Staff<Text>, request: Request, new: NewMember) -> Response {
  database.write(request, caller, (state, tx) => {
    id = account_to_enroll(state, tx, new.login)
    save_record(edit state, edit tx, id, Member { name: new.name, skills: new.skills })
    Created(view(state, id)).respond()
  })
}

fn save_record(edit state: State, edit tx: Tx, id: Str, take member: Member) {
  changed = RecordChanged { skills: member.skills, standing: member.standing }
  state.record(edit tx, id, member, :record_changed(changed))
}

pub data DirectoryLine is Json { id: Text, name: Text, skills: Skills }

// Contractors use this to find someone's id for a request by name. It doesn't show who is where on
// the list, or they could time their calls to get the people that they want.
fn directory(caller: SignedIn<Text>, request: Request, wanted: Wanted) -> Page<DirectoryLine> {
  database.read(request, state => directory_page(state, caller, wanted))
}

pub fn directory_page(state: State, caller: SignedIn<Text>, wanted: Wanted) -> Page<DirectoryLine> {
  access.permit_enrolled(state, caller)
  paging.reply(state.members.all().page(wanted.from, wanted.limit, (id, member) => {
    DirectoryLine { id, name: member.name, skills: member.skills }
  }))
}

fn show(caller: SignedIn<Text>, request: Request, id: Str) -> MemberView {
  database.read(request, state => record_of(state, caller, id))
}

pub fn record_of(state: State, caller: SignedIn<Text>, id: Str) -> MemberView {
  view(state, access.member(state, caller, id).0)
}

data Record is Json { name: Name, skills: Skills, standing: Standing }

fn change(caller: Staff<Text>, request: Request, id: Str, patch: http.Patch<Record>) -> Response {
  database.write(request, caller, (state, tx) => {
    member_id = access.id_in_path(caller.id, id)
    member = error.found(state.members.get(member_id))
    access.forbid_own_record(tx, member_id)
    current = Record { name: member.name, skills: member.skills, standing: member.standing }
    Record { name, skills, standing } = patch.applied_to(current)
    save_record(edit state, edit tx, member_id, Member { ..member, name, skills, standing })
    http.json_of(200, view(state, member_id))
  })
}

fn show_history(caller: SignedIn<Text>, request: Request, id: Str, wanted: Wanted) -> Page<Entry> {
  database.read(request, state => history_page(state, caller, id, wanted))
}

pub fn history_page(state: State, caller: SignedIn<Text>, id: Str, wanted: Wanted) -> Page<Entry> {
  entries = access.entries(state, caller, id).reversed()
  paging.reply(entries.page(wanted.from, wanted.limit, (_, entry) => copy entry))
}
