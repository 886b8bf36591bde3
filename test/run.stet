// Runs the built server on real sockets and files, and kills it partway through.
import exec
import json { Json }
import settings
import web

data Login is Json { name: Text, password: Text }
data Session is Json { token: Text }
data Row is Json { id: Text }
data Rows is Json { items: List<Row> }

const password = "a long password"

// Starts the server, and waits until it says that it's ready.
fn start() -> exec.Child {
  program = settings.program("PROGRAM") else panic("PROGRAM isn't set")
  options = exec.Start {
    output: :pipe,
    error: :inherit,
    overrides: exec.any_environment(),
    settings: [
      exec.EnvVar { name: "ADMIN_NAME", value: "hall" },
      exec.EnvVar { name: "ADMIN_PASSWORD", value: password },
    ],
  }

  :started(server) = exec.start(program, options) else panic("the server didn't start")
  if Exec.stream(server, :output)?.next() is none { panic("the server didn't start") }
  server
}

fn signed_in(path: Url, name: Str) -> web.Client {
  url = settings.url("URL") else panic("URL isn't set")
  var api = web.Client { site: web.site(url) }
  token = api.post_json<Session>(path, json.encode(Login { name, password })).token
  api.auth = web.bearer_from_secret(copy token, url)
  api
}

fn main() {
  var server = start()
  hall = signed_in("/login", "hall")
  (ann, acme) = (signed_in("/join", "ann"), signed_in("/join", "acme"))
  _ = hall.post_json<Row>("/members", `{"login":"ann","name":"Ann"}`)
  _ = hall.post_json<Row>("/contractors", `{"login":"acme","name":"Acme"}`)
  _ = hall.request("/rules", web.Request { method: "PATCH", body: :json(`{"bidding_seconds":10}`) })
  _ = ann.request("/members/me/place", web.Request { method: "POST" })
  call = acme.post_json<Row>("/calls", `{"description":"Deck","headcount":1}`).id
  _ = ann.request("/calls/{call}/bid", web.Request { method: "PUT" })

  // The call and the bid are really on the disk, and the next process fills the call.
  _ = exec.stop(server, :kill, 0s)
  server = start()
  deadline = Clock.monotonic() + 60s
  while ann.get_json<Rows>("/members/me/jobs").items.is_empty() {
    if Clock.monotonic() > deadline { panic("Ann wasn't sent") }
    _ = Timer.sleep(200ms)
  }

  if exec.stop(server, :term, 10s) is not :exited(0) { panic("the server didn't stop cleanly") }
}
