// The routes for the hall's members and what it has on record about each.
import error
import json { Json }
import server/http { Created, Reply, Request, Response, Staff }
import server/verbs { Verbs }
import ./state { database, Member }
import ./terms { Name, Skills }

pub fn add_routes(edit router: http.Router<Text>) { router.write("POST /members", enroll) }

data MemberView is Json { id: Text, name: Text, skills: Skills }

// `login` is the name that they signed up with.
data NewMember is Json { login: Text, name: Name, skills: Skills = [] }

fn enroll(caller: Staff<Text>, request: Request, new: NewMember) -> Response {
  database.write(request, caller, (state, tx) => {
    account = tx.members.any_by_name(new.login)
      else fail error.new(422, "nobody has signed up with that login", code: "no_such_account")
    if state.members.has(account.id) {
      fail error.conflict("that account is already enrolled", code: "already_enrolled")
    }

    state.members.insert(account.id, Member { name: new.name, skills: new.skills })
    Created(MemberView { id: account.id, name: new.name, skills: new.skills }).respond()
  })
}
