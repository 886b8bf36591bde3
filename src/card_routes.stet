// The routes for members' cards.
import error
import server/http { Request, Response, SignedIn }
import server/saved_state { Tx }
import server/verbs { Verbs }
import ./access
import ./cards { Card }
import ./hall_rules
import ./history { CardChanged }
import ./old_cuts
import ./state { database, PastCard, State }

pub fn add_routes(edit router: http.Router<Text>) {
  router.read("GET /members/:id/card", show)
  router.write("PUT /members/:id/card", replace_card)
  router.write("DELETE /members/:id/card", remove_card)
}

fn show(caller: SignedIn<Text>, request: Request, id: Str) -> Card {
  database.read(request, state => card_of(state, caller, id))
}

pub fn card_of(state: State, caller: SignedIn<Text>, id: Str) -> Card {
  error.found(state.cards.get(access.member(state, caller, id).0))
}

// Anyone but its member is refused, whatever they've sent.
fn replace_card(
  caller: SignedIn<Text>,
  request: Request,
  id: Str,
  body: http.Later<Card>,
) -> Response {
  database.write(request, caller, (state, tx) => {
    member = access.card_holder(state, tx, id)

    // allow(mass-assignment): a member sets every field of their card
    (card, policy) = (body.read(), state.policy())
    for area in card.areas { hall_rules.check_area(policy, area) }
    save_card(edit state, edit tx, member, card)
    http.json_of(200, card)
  })
}

fn remove_card(caller: SignedIn<Text>, request: Request, id: Str) -> Response {
  database.write(request, caller, (state, tx) => {
    member = access.card_holder(state, tx, id)
    if state.cards.has(member) { save_card(edit state, edit tx, member, none) }
    http.empty(204)
  })
}

fn save_card(edit state: State, edit tx: Tx, member: Str, card: Card?) {
  claim state.cards.row(member) == card and state.cards.differs_only_at(old state.cards, member)

  // That doesn't alter which card they had when any call was posted. `guard_past_cards` only lets a
  // past card be kept under an id that has been given out.
  spec are_under_keys = every id: Text {
    (old state).past_cards.row((member, id)) is none or is_card_key(old state, id)
  }

  claim every call: Text, had: Card? {
    if are_under_keys and is_card_key(state, call) and (old state).had_card(member, call, had) {
      state.had_card(member, call, had)
    }
  }

  if state.past_card_key() is some(key) and not state.past_cards.has((member, key)) {
    state.past_cards.insert((member, key), PastCard { card: state.cards.get(member) })
  }

  if card is some(new) { state.cards.put(member, new) } else { state.cards.remove(member) }
  state.record(edit tx, member, state.member(member), :card_changed(CardChanged { card }))
}

// Whether `past_card_key` could have returned this id by now.
spec fn is_card_key(state: State, id: Text) -> Bool {
  state.calls.row(id) is not none or old_cuts.may_be_a_cut(state, id)
}
