// The rules about changing a card.
part of state

fn guard_own_card(before: State, after: State, edit tx: Tx) {
  own_card = after.cards.all_changes(before.cards, (member, _, _) => {
    member == tx.user_id and after.history.count_under(member) > before.history.count_under(member)
  })

  kept = tx.keeps_rule("only its member changes a card, and that's recorded", own_card)
  proved require kept
}

fn guard_past_cards(before: State, after: State, edit tx: Tx) {
  is_kept = after.cards.all_changes(before.cards, (member, _, _) => {
    key = before.past_card_key() else return true
    after.past_cards.has((member, key))
  })

  are_true = after.past_cards.all_changes(before.past_cards, ((member, key), was, now) => {
    was is none
      and member == tx.user_id
      and before.past_card_key() == key
      and now is some(past)
      and past.card == before.cards.get(member)
  })

  kept =
    tx.keeps_rule("the card that a member had when a call was posted is kept", is_kept and are_true)
  proved require kept
}
