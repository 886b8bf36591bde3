// A union hall's dispatch service. NOTES.md lists what must always hold, and README.md says what
// makes sure of each of those rules.
import cores
import settings
import system
import server/auth
import server/config
import server/http
import server/members
import server/saved_state
import server/saved_state_disk
import ./accounts
import ./bars
import ./calls
import ./card_routes
import ./contractors
import ./coverage
import ./dispatch
import ./explanations
import ./hall_rules
import ./job_routes
import ./privacy
import ./returns
import ./roster
import ./state { admin_role, database, dispatcher_role }
import ./timesheets
import ./work_list

fn add_routes(edit router: http.Router<Text>) {
  accounts.add_routes(edit router)
  roster.add_routes(edit router)
  work_list.add_routes(edit router)
  hall_rules.add_routes(edit router)
  contractors.add_routes(edit router)
  calls.add_routes(edit router)
  card_routes.add_routes(edit router)
  dispatch.add_routes(edit router)
  explanations.add_routes(edit router)
  job_routes.add_routes(edit router)
  timesheets.add_routes(edit router)
  returns.add_routes(edit router)
  coverage.add_routes(edit router)
  bars.add_routes(edit router)
  router.health("/healthz", () => true)
}

fn sign_in(request: http.SignInRequest) -> auth.SignIn<Text> {
  members.identify_caller(request, database.members())
}

fn main() {
  system.private_file_modes()  // so that this machine's other users can't read what it saves
  host = settings.host("HOST") else "127.0.0.1"
  port = settings.port("PORT") else 8080
  http_config = http.Config { max_body: 65_536, staff_role: dispatcher_role, logged_params: ["id"] }

  // Check the settings first, since opening the data may upgrade it, and that can't be undone.
  http_config.validate(host)
  with saved_state.Store = saved_state_disk.open(database) {
    members.add_admin_from_env("ADMIN_NAME", "ADMIN_PASSWORD", database, role: admin_role)
    cores.each(config.core_count(port), _ => {
      http.serve(
        host,
        port,
        http_config,
        sign_in,
        http.coded_errors,
        add_routes,
        store: database.upkeep(),
      )
    })
  }
}
