test "only its member changes a card, and that's recorded" {
  user = each("ann", "hall", "bo", "acme", "")
  broken = broken_rule(small_hall(), user, (state, tx) => give_card(edit state, edit tx))
  expect if user == "ann" { broken == "" } else { broken.contains("changes a card") }
  expect broken_rule(small_hall(), "ann", (state, _) => state.cards.put("ann", north))
    .contains("changes a card")
}

test "the card that a member had when a call was posted is kept" {
  var hall = small_hall()
  slip = each(0..5)
  if slip == 4 {
    hall.past_cards.put(("ann", "call"), PastCard { card: north })
  }

  expect broken_rule(hall, "ann", (state, tx) => {
    give_card(edit state, edit tx)
    match slip {
      0 => state.past_cards.remove(("ann", "call"))
      1 => state.past_cards.put(("ann", "call"), PastCard { card: north })
      2 => state.past_cards.put(("ann", "an earlier call"), PastCard { card: none })
      3 => state.past_cards.put(("bo", "call"), PastCard { card: none })
      else => {}  // It has overwritten the one that was kept.
    }
  }).contains("is kept")
}
