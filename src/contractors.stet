// The routes for contractors and what the hall has agreed with each.
import error
import json { Json }
import server/http { Created, Reply, Request, Response, SignedIn, Staff }
import server/verbs { Verbs }
import ./access
import ./paging { Page, Wanted }
import ./roster
import ./share { Percent, Tally }
import ./state { Contractor, database, State }
import ./terms { Name }

pub fn add_routes(edit router: http.Router<Text>) {
  router.write("POST /contractors", enroll)
  router.read("GET /contractors", list)
  router.read("GET /contractors/:id", show)
  router.write("PATCH /contractors/:id", change)
}

pub data ContractorView is Json {
  id: Text,
  name: Text,
  name_share_percent: Int,
  hires_from_list: Int,
  hires_by_name: Int,
}

fn view(id: Str, contractor: Contractor) -> ContractorView {
  ContractorView {
    id,
    name: contractor.name,
    name_share_percent: contractor.tally.percent,
    hires_from_list: contractor.tally.from_list,
    hires_by_name: contractor.tally.by_name,
  }
}

data NewContractor is Json { login: Text, name: Name, name_share_percent: Percent = 25 }

fn enroll(caller: Staff<Text>, request: Request, new: NewContractor) -> Response {
  database.write(request, caller, (state, tx) => {
    id = roster.account_to_enroll(state, tx, new.login)
    contractor = Contractor { name: new.name, tally: Tally(new.name_share_percent) }
    state.contractors.insert(id, contractor)
    Created(view(id, contractor)).respond()
  })
}

fn list(_: Staff<Text>, request: Request, wanted: Wanted) -> Page<ContractorView> {
  database.read(request, state => {
    paging.reply(
      state.contractors.all().page(wanted.from, wanted.limit, (id, row) => view(id, row))
    )
  })
}

fn show(caller: SignedIn<Text>, request: Request, id: Str) -> ContractorView {
  database.read(request, state => one_contractor(state, caller, id))
}

pub fn one_contractor(state: State, caller: SignedIn<Text>, id: Str) -> ContractorView {
  (contractor_id, contractor) = access.contractor(state, caller, id)
  view(contractor_id, contractor)
}

data Agreement is Json { name: Name, name_share_percent: Percent }

fn change(
  caller: Staff<Text>,
  request: Request,
  id: Str,
  patch: http.Patch<Agreement>,
) -> Response {
  database.write(request, caller, (state, tx) => {
    contractor_id = access.id_in_path(caller.id, id)
    var contractor = error.found(state.contractors.get(contractor_id))
    access.forbid_own_record(tx, contractor_id)
    current = Agreement { name: contractor.name, name_share_percent: contractor.tally.percent }
    agreed = patch.applied_to(current)
    contractor.name = agreed.name
    contractor.tally.set_percent(agreed.name_share_percent)
    state.contractors.put(contractor_id, contractor)
    http.json_of(200, view(contractor_id, contractor))
  })
}
