// Signing up, logging in and looking after accounts. An account can do nothing until a dispatcher
// enrolls it.
import json { Json }
import server/account { Password }
import server/http { Anyone, NoLimit, Request, Response, SignedIn, Staff }
import server/members
import server/saved_state { Tx }
import server/store
import server/verbs { Verbs }
import ./access
import ./disabling
import ./paging { Page, Wanted }
import ./state { database, dispatcher_role }

pub fn add_routes(edit router: http.Router<Text>) {
  router.write("POST /logout", log_out)
  router.write("PUT /accounts/:id/access", set_access)
  router.read("GET /dispatchers", list_dispatchers)

  // These hash a password, so they get a longer time limit.
  router.with(members.slow, group => {
    group.write("POST /join", join)
    group.write("POST /login", log_in)
    group.write("PUT /password", change_password)
    group.write("PUT /accounts/:id/password", reset_password)
  })
}

// server/members limits how often these two are called.
fn join(_: Anyone<NoLimit>, request: Request) -> Response {
  members.sign_up_by_name(request, database)
}

fn log_in(_: Anyone<NoLimit>, request: Request) -> Response {
  members.log_in_by_name(request, database)
}

fn log_out(caller: SignedIn<Text>, request: Request) -> Response {
  members.log_out(request, caller, database)
}

data NewPassword is Json { old_password: Password, password: Password }

fn change_password(caller: SignedIn<Text>, request: Request, new: NewPassword) -> Response {
  members.new_password(request, caller, new.old_password, new.password, database, (_, member) => {
    member.to_response()
  })
}

data Reset is Json { password: Text }

// For a forgotten password. A dispatcher could use this to bid as a member, so it's in their
// history.
fn reset_password(caller: Staff<Text>, request: Request, id: Str, reset: Reset) -> Response {
  hash = members.hash_password(reset.password, database)
  database.write(request, caller, (state, tx) => {
    members.set_password(edit tx, id, hash, members.as_staff(caller), database)
    if state.members.get(id) is some(member) { state.record(edit tx, id, member, :password_reset) }
    http.empty(204)
  })
}

type Access = disabled | ordinary | dispatcher
data NewAccess is Json { access: Access }

fn set_access(caller: Staff<Text>, request: Request, id: Str, new: NewAccess) -> Response {
  database.write(request, caller, (state, tx) => {
    if new.access is :dispatcher { access.permit_appointing(tx) }
    was_disabled = disabling.is_disabled(tx, id)
    change_account(edit tx, id, new.access, members.as_staff(caller))
    match (was_disabled, new.access is :disabled) {
      (false, true) => disabling.after_disabling(edit state, edit tx, id)
      (true, false) => disabling.after_enabling(edit state, edit tx, id)
      else => {}
    }

    http.empty(204)
  })
}

// The library only lets a caller do this to someone whose role is lower than their own.
fn change_account(edit tx: Tx, id: Str, level: Access, permission: members.Permission) {
  if level is :disabled {
    members.disable(edit tx, id, permission, database)
  } else {
    members.enable(edit tx, id, permission, database)
  }

  role = if level is :dispatcher { dispatcher_role } else { 0 }
  members.set_role(edit tx, id, role, permission, database)

  // A write that's repeated with its `idempotency-key` is sent its first reply, without asking
  // again who may see that. So those from before a change of access are withheld.
  tx.withhold_stored_responses(id)
}

data Dispatcher is Json { id: Text, login: Text }

fn list_dispatchers(_: Staff<Text>, request: Request, wanted: Wanted) -> Page<Dispatcher> {
  accounts = database.members()
  request.compute(() => {
    logins = dispatcher_logins(accounts)
    paging.reply(logins.all()
      .page(wanted.from, wanted.limit, (id, login) => Dispatcher { id, login }))
  })
}

// The library has no index of roles, so this reads every account, a batch at a time. The result is
// a table, by id, so that it's paged as the other lists are.
fn dispatcher_logins(accounts: members.Members) -> store.Table<Text, Text> {
  var logins: store.Table<Text, Text> = store.Table(), after = ""
  loop {
    batch = accounts.list(after, limit: 500)
    for account in batch.items {
      if account.role >= dispatcher_role { logins.put(account.id, account.name) }
    }

    after = batch.next else return logins
  }
}
