// When a member's card counts as their bid.
import ./cards { Term }
import ./state { Call, State }

// The terms on which a member's card fails a call. Returns none if they have no card, or the call
// has no terms.
pub fn unmet(state: State, call: Call, member: Str) -> List<Term>? {
  (try state.cards.get(member)).unmet(try call.terms)
}

// Whether their card bids on an open call, provided that their account isn't disabled.
pub fn has_card_bid(state: State, call_id: Str, call: Call, member: Str) -> Bool {
  unmet(state, call, member) is some([])
    and not state.withdrawals.has((call_id, member))
    and not state.was_sent(call_id, member)
}
