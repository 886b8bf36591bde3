import json
import server/scenarios
import ./scenes { log_in, new_member, with_server }

with scenarios

test "an amendment keeps the rest of the rules, and the old version can still be read" {
  with_server(() => {
    hall = log_in("hall")
    ann = new_member(hall, "ann").client
    expect ann.patch("/rules", `{"refusals_allowed":9}`).status() == 403
    expect hall.patch("/rules", `{"short_job_hours":37.5}`).int_at("version") == 1
    expect hall.patch("/rules", `{"refusals_allowed":0}`).int_at("version") == 2

    expect ann.get("/rules").json_at("rules.short_job_hours") == "37.50"
    expect ann.get("/rules").int_at("rules.refusals_allowed") == 0
    expect ann.get("/rules/1").int_at("rules.refusals_allowed") == 2
    expect ann.get("/rules/0").json_at("rules.short_job_hours") == "80.00"
    expect ann.get("/rules/0").json_at("rules.card_excuses") == `["area"]`
    expect ann.get("/rules/3").status() == 404
  })
}

test "a rule that's out of range or misspelled is refused" {
  with_server(() => {
    body = each(
      `{"short_job_hours":-1}`,
      `{"bidding_seconds":0}`,
      `{"refusals":1}`,
      `{"refusal_seconds":0}`,
      `{"refusal_seconds":2592001}`,
      `{"areas":["north","north"]}`,
      `{"areas":["North"]}`,
      `{"areas":[""]}`,
      `{"card_excuses":["pay","pay"]}`,
      `{"card_excuses":["skills"]}`,
    )
    expect log_in("hall").patch("/rules", body).status() == 400
  })
}

test "a hall has no areas until it names some, and at most 50" {
  with_server(() => {
    hall = log_in("hall")
    expect hall.get("/rules").json_at("rules.areas") == "[]"
    (count, status) = each((50, 200), (51, 400))
    areas: List<Text> = List.filled_by(count, n => "area-{n}")
    expect hall.patch("/rules", json.object().put("areas", areas).finish()).status() == status
  })
}
