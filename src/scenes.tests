// Steps that the scenario tests share. They run the real server on a simulated network, disk and
// clock, which starts on Monday 2027-03-01 just after 09:00 UTC.
import json
import server/scenarios { Reply, TestClient, anonymous, as_user }
import ./main

pub fn with_server(scene: fn()) {
  scenarios.run(main.main, settings: ["ADMIN_NAME=hall", "ADMIN_PASSWORD=hall password"], scene)
}

pub fn sign_up(name: Str) -> TestClient {
  as_user(name).with_login(anonymous().post("/join", "name={name}&password={name}+password", :form))
}

pub fn log_in(name: Str) -> TestClient {
  as_user(name)
    .with_login(anonymous().post("/login", "name={name}&password={name}+password", :form))
}

pub fn is_refused(reply: Reply, status: Int, code: Str) -> Bool {
  reply.status() == status and reply.text_at("error") == code
}

pub data Person { id: Text, client: TestClient }

pub fn new_member(hall: TestClient, name: Str, skills: List<Text> = []) -> Person {
  client = sign_up(name)
  body = json.object().put("login", name).put("name", name).put("skills", skills).finish()
  Person { id: hall.post("/members", body).text_at("id"), client }
}
