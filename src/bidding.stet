// Whether a member has a bid on a call, by hand or by their card.
import ./cards { Card, covers, Term }
import ./old_cuts
import ./state { Bid, Call, State }

// `by_hand` is their stored bid, which a dispatch reads for the whole list at once. `is_disabled`
// tells of their account, and is only asked if it matters.
pub inline fn has_bid(
  state: State,
  call_id: Str,
  call: Call,
  member: Str,
  by_hand: Bid?,
  is_disabled: fn() -> Bool,
) -> Bool {
  (by_hand is some(bid) and not old_cuts.took_away(bid, call))
    or (call.stage is :open(_) and has_card_bid(state, call_id, call, member) and not is_disabled())
}

// Whether the call pays at least what it did when this bid by hand was made.
pub spec fn pays_what_was_bid(call: Call, bid: Bid) -> Bool {
  terms = call.terms else return true
  asked = bid.pay else call.past_pay?.posted else terms.pay
  terms.pay.units >= asked.units
}

// Whether every bid by hand that stood before a call changed still does, and every card that
// covered it.
pub spec fn keeps_every_bid(before: Call, after: Call) -> Bool {
  by_hand = every bid: Bid {
    if pays_what_was_bid(before, bid) { pays_what_was_bid(after, bid) }
  }

  by_hand and every card: Card {
    if before.terms is some(was) and covers(card, was) {
      after.terms is some(now) and covers(card, now)
    }
  }
}

// The terms on which a member's card fails a call. Returns none if they have no card, or the call
// has no terms.
pub fn unmet(state: State, call: Call, member: Str) -> List<Term>? {
  (try state.cards.get(member)).unmet(try call.terms)
}

// Whether their card bids on an open call, provided that their account isn't disabled.
fn has_card_bid(state: State, call_id: Str, call: Call, member: Str) -> Bool {
  claim result == card_may_send(state, call_id, call, member)

  unmet(state, call, member) is some([])
    and not state.withdrawals.has((call_id, member))
    and not state.was_sent(call_id, member)
}

// Whether a member's card covers a call that they've never withdrawn from or been sent to.
pub spec fn card_may_send(state: State, call_id: Text, call: Call, member: Text) -> Bool {
  state.cards.row(member) is some(card)
    and call.terms is some(terms)
    and covers(card, terms)
    and state.withdrawals.row((call_id, member)) is none
    and every id: Text {
      if state.jobs.row(id) is some(job) { job.call != call_id or job.member != member }
    }
}
