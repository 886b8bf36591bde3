import server/scenarios { anonymous }
import ./old_hall
import ./scenes {
  column, is_refused, listed, log_in, new_contractor, north_and_south, put_card, set_access,
  sign_up, with_server,
}

with scenarios

test "a card is replaced whole or removed, and each change is in its member's history" {
  with_server(() => {
    hall = log_in("hall")
    _ = hall.patch("/rules", north_and_south)
    ann = listed(hall, "ann").client
    expect ann.get("/members/me/card").status() == 404

    first = `{"areas":["south","north"],"min_pay":40.00,"min_days":5}`
    saved = ann.put("/members/me/card", first)
    expect saved.status() == 200 and saved.body == first
    expect ann.get("/members/me/card").body == first

    second = `{"areas":["south"],"min_pay":null,"min_days":null}`
    expect ann.put("/members/me/card", `{"areas":["south"]}`).body == second
    expect ann.get("/members/me/card").body == second

    for _ in 0..2 { expect ann.delete("/members/me/card").status() == 204 }
    expect ann.get("/members/me/card").status() == 404

    history = ann.get("/members/me/history?limit=4")
    expect column(history, "event.type")
      == ["card_changed", "card_changed", "card_changed", "signed_list"]
    for at, card in ["null", second, first] {
      expect history.json_at("items.{at}.event.card") == card
    }
  })
}

test "a card has some of the hall's areas, once each, and minimums in a call's ranges" {
  with_server(() => {
    hall = log_in("hall")
    ann = listed(hall, "ann").client
    expect is_refused(ann.put("/members/me/card", `{"areas":["north"]}`), 422, "no_such_area")

    _ = hall.patch("/rules", north_and_south)
    for body in [`{"areas":["east"]}`, `{"areas":["north","North"]}`] {
      expect is_refused(ann.put("/members/me/card", body), 422, "no_such_area")
    }

    for (body, status) in [
      (`{}`, 400),
      (`{"areas":[]}`, 400),
      (`{"areas":["north","north"]}`, 400),
      (`{"areas":["north"],"min_pay":0}`, 400),
      (`{"areas":["north"],"min_pay":1000.01}`, 400),
      (`{"areas":["north"],"min_pay":40.001}`, 400),
      (`{"areas":["north"],"min_days":0}`, 400),
      (`{"areas":["north"],"min_days":1001}`, 400),
      (`{"areas":["north"],"min_pay":0.01,"min_days":1}`, 200),
      (`{"areas":["north"],"min_pay":1000,"min_days":1000}`, 200),
    ] {
      expect ann.put("/members/me/card", body).status() == status
    }
  })
}

test "only its member changes a card, and only they and the dispatchers read it" {
  with_server(() => {
    hall = log_in("hall")
    _ = hall.patch("/rules", north_and_south)
    (ann, bob, acme) = (listed(hall, "ann"), listed(hall, "bob"), new_contractor(hall, "acme"))
    put_card(ann, `{"areas":["north"]}`)
    path: Text = "/members/{ann.id}/card"
    for (other, reading, changing) in [
      (hall, 200, 403),
      (bob.client, 404, 404),
      (acme.client, 404, 404),
      (sign_up("stranger").client, 404, 404),
      (anonymous(), 401, 401),
    ] {
      expect other.get(path).status() == reading
      expect other.delete(path).status() == changing
      for body in [`{"areas":["south"]}`, `{"areas":["east"]}`, `{}`] {
        expect other.put(path, body).status() == changing
      }
    }

    expect ann.client.get(path).json_at("areas") == `["north"]`
    for other in [hall, acme.client] {
      expect other.put("/members/me/card", `{"areas":["south"]}`).status() == 404
    }

    // Being a dispatcher doesn't take that right away.
    _ = set_access(hall, ann, "dispatcher")
    expect ann.client.put(path, `{"areas":["south"]}`).status() == 200
  })
}

test "a card lasts through leaving the list, and through a change of areas" {
  with_server(() => {
    hall = log_in("hall")
    _ = hall.patch("/rules", north_and_south)
    ann = listed(hall, "ann")
    put_card(ann, `{"areas":["north"]}`)
    expect ann.client.delete("/members/me/place").status() == 204
    expect hall.patch("/rules", `{"areas":[]}`).status() == 200
    expect ann.client.get("/members/me/card").json_at("areas") == `["north"]`
  })
}

test "a card that was kept under a saved cut is still the one that its member had at the call" {
  var hall = old_hall.after_cut()
  south = Card { areas: ["south"] }
  hall.past_cards.put(("bob", "cut"), PastCard { card: south })
  hall.cards.put("bob", Card { areas: ["north"] })
  after = old_hall.changed(hall, "bob", (state, tx) => save_card(edit state, edit tx, "bob", none))
  expect after.card_at_posting("bob", "call") == south
}
