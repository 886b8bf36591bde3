// Steps that the scenario tests share. They run the real server on a simulated network, disk and
// clock, which starts on Monday 2027-03-01 just after 09:00 UTC.
import json
import time
import server/scenarios { Reply, TestClient, anonymous, as_user, checkpoint, move_clock, wait }
import ./main

pub fn with_server(scene: fn()) {
  scenarios.run(main.main, settings: ["ADMIN_NAME=hall", "ADMIN_PASSWORD=hall password"], scene)
}

pub fn log_in(name: Str) -> TestClient {
  as_user(name)
    .with_login(anonymous().post("/login", "name={name}&password={name}+password", :form))
}

pub fn is_refused(reply: Reply, status: Int, code: Str) -> Bool {
  reply.status() == status and reply.text_at("error") == code
}

pub data Person { id: Text, client: TestClient }

// Signs up an account that isn't enrolled.
pub fn sign_up(name: Str) -> Person {
  joined = anonymous().post("/join", "name={name}&password={name}+password", :form)
  Person { id: joined.text_at("id"), client: as_user(name).with_login(joined) }
}

pub fn set_access(by: TestClient, person: Person, access: Str) -> Reply {
  by.put("/accounts/{person.id}/access", json.object().put("access", access).finish())
}

pub fn new_member(hall: TestClient, name: Str, skills: List<Text> = []) -> Person {
  account = sign_up(name)
  body = json.object().put("login", name).put("name", name).put("skills", skills).finish()
  expect hall.post("/members", body).text_at("id") == account.id
  account
}

// Enrolls a member, who then signs the list.
pub fn listed(hall: TestClient, name: Str, skills: List<Text> = []) -> Person {
  member = new_member(hall, name, skills)
  expect member.client.post("/members/me/place", "").status() == 201
  member
}

// One field of each item of a list in a reply.
pub fn column(reply: Reply, field: Str, list: Str = "items") -> List<Text> {
  List.filled_by(reply.int_at("{list}.size"), i => reply.text_at("{list}.{i}.{field}"))
}

pub fn list_order(hall: TestClient) -> List<Text> { column(hall.get("/list"), "name") }

pub fn new_contractor(hall: TestClient, name: Str, share: Int = 25) -> Person {
  account = sign_up(name)
  body =
    json.object().put("login", name).put("name", name).put("name_share_percent", share).finish()
  expect hall.post("/contractors", body).text_at("id") == account.id
  account
}

pub const north_and_south = `{"areas":["north","south"]}`

// Returns the call's id. `terms` is written as area/pay/days.
pub fn post_call(
  contractor: Person,
  headcount: Int,
  skills: List<Text> = [],
  by_name: List<Person> = [],
  terms: Str = "",
) -> Text {
  var body = json.object()
    .put("description", "Deck work for {contractor.client.name}")
    .put("headcount", headcount)
    .put("skills", skills)
    .put("by_name", by_name.map(member => copy member.id))
    .finish()
  if terms.split('/').list() is [area, pay, days] {
    body.insert(1, "\"area\":\"{area}\",\"pay\":{pay},\"days\":{days},")
  }

  contractor.client.post("/calls", body).text_at("id")
}

pub fn change_pay(contractor: Person, call: Str, pay: Str) -> Reply {
  contractor.client.patch("/calls/{call}", "\{\"pay\":{pay}}")
}

pub fn bid(call: Str, members: [Person]) {
  for member in members {
    expect member.client.put("/calls/{call}/bid", "").status() == 204
  }
}

pub fn withdraw(call: Str, member: Person) {
  expect member.client.delete("/calls/{call}/bid").status() == 204
}

pub fn put_card(member: Person, card: Str) {
  expect member.client.put("/members/me/card", card).status() == 200
}

pub fn remove_card(member: Person) {
  expect member.client.delete("/members/me/card").status() == 204
}

// Lets a day pass, so that every open call is filled.
pub fn close_bidding() {
  move_clock(24h)
  wait(3s)
}

pub fn job_of(member: Person) -> Text { member.client.get("/members/me").text_at("job") }

// Posts a call that only this member bids on, lets a day pass, and returns their job.
pub fn hire(contractor: Person, member: Person) -> Text {
  bid(post_call(contractor, 1), [member])
  close_bidding()
  job_of(member)
}

pub fn report_hours(by: TestClient, job: Str, date: Str, hours: Str) -> Reply {
  by.put("/jobs/{job}/hours/{date}", "\{\"hours\":{hours}}")
}

// The body that ends a job with no hours.
pub const rained_out = `{"grounds":"Rained out"}`

// Hires a member, reports one day's hours and ends the job, which it returns.
pub fn work_a_day(contractor: Person, member: Person, hours: Str) -> Text {
  job = hire(contractor, member)
  expect report_hours(contractor.client, job, today(), hours).status() == 200
  expect contractor.client.post("/jobs/{job}/end", if hours == "0" { rained_out } else { "" })
      .status()
    == 200
  job
}

pub fn today() -> Text { "{time.date(Moment.from_ms(checkpoint().at))}" }

pub fn refuse_job(member: Person) -> Reply {
  member.client.post("/jobs/{job_of(member)}/refuse", "")
}

// Reports 8 hours on a member's job, and ends it.
pub fn finish_job(contractor: Person, member: Person) {
  job = job_of(member)
  expect report_hours(contractor.client, job, today(), "8").status() == 200
  expect contractor.client.post("/jobs/{job}/end", "").status() == 200
}

pub fn refusals(member: Person) -> Int {
  member.client.get("/members/{member.id}").int_at("place.refusals")
}

// The reason for a member's latest pass, any terms that it lists, and whether it was a refusal.
pub fn last_pass(member: Person) -> Text {
  passes = member.client.get("/members/{member.id}/passes?limit=1")
  var told = passes.text_at("items.0.reason")
  if passes.contains("unmet") { told.add(" {passes.json_at("items.0.unmet")}") }
  if passes.json_at("items.0.is_refusal") == "true" { told.add(", a refusal") }
  told
}

pub data HallOfTwo { hall: TestClient, ann: Person, bob: Person, acme: Person }

// Ann is ahead of Bob. She wants north, 40 an hour and 5 days, and he'll take anything.
pub fn hall_with_three_term_card(share: Int = 25) -> HallOfTwo {
  hall = log_in("hall")
  _ = hall.patch("/rules", north_and_south)
  (ann, bob) = (listed(hall, "ann"), listed(hall, "bob", ["welding"]))
  put_card(ann, `{"areas":["north"],"min_pay":40,"min_days":5}`)
  put_card(bob, north_and_south)
  HallOfTwo { hall, ann, bob, acme: new_contractor(hall, "acme", share) }
}

// Ann is ahead of Bob. Both want north, and she also wants 40 an hour.
pub fn hall_with_min_pay_card() -> HallOfTwo {
  people = hall_with_three_term_card()
  put_card(people.ann, `{"areas":["north"],"min_pay":40}`)
  put_card(people.bob, `{"areas":["north"]}`)
  people
}

// Whether the member is told that they've bid on the call.
pub fn shows_bid(member: Person, call: Str) -> Bool {
  member.client.get("/calls/{call}").json_at("has_bid") == "true"
}

pub fn job_pay(member: Person) -> Text {
  member.client.get("/jobs/{job_of(member)}").json_at("pay")
}

pub data HallOfThree { hall: TestClient, ann: Person, bob: Person, cy: Person, acme: Person }

// Ann, Bob and Cy are listed in that order, with no cards, and Acme may ask for nobody by name.
// Bidding lasts a minute, and the hour limit is 20.
pub fn hall_with_minute_bidding() -> HallOfThree {
  hall = log_in("hall")
  _ = hall.patch("/rules", `{"areas":["north"],"bidding_seconds":60,"short_job_hours":20}`)
  (ann, bob, cy) = (listed(hall, "ann"), listed(hall, "bob"), listed(hall, "cy"))
  HallOfThree { hall, ann, bob, cy, acme: new_contractor(hall, "acme", share: 0) }
}

pub fn time_at(reply: Reply, field: Str) -> Moment {
  time.parse(reply.text_at(field)) else panic("it's a time")
}

pub fn posted_at(hall: TestClient, call: Str) -> Moment {
  time_at(hall.get("/calls/{call}"), "posted_at")
}

pub fn move_clock_to(then: Moment) { move_clock(then - Moment.from_ms(checkpoint().at)) }
