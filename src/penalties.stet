// What counts as a refusal, and what one costs.
import server/saved_state { Tx }
import ./cards { Card, falls_short }
import ./disabling
import ./history { Refusal }
import ./old_cuts
import ./places { Place }
import ./policy { Policy }
import ./state { Call, State }
import ./terms { CallTerms }

// Whether it's a refusal that a member didn't bid on a call that's being filled. `policy` and
// `call` are passed in so that a dispatch doesn't copy them for each member.
pub fn is_missed_bid_a_refusal(
  state: State,
  tx: Tx,
  policy: Policy,
  call_id: Str,
  call: Call,
  member: Str,
  would_have_won: Bool,
) -> Bool {
  policy.missed_bid_is_refusal
    and would_have_won
    and was_free_to_bid(state, tx, member, call)
    and not old_cuts.was_cut(call)
    and not is_excused_by_card(state, member, call_id)
}

// They may not have been if their account is disabled, or if anything but a change of card happened
// to them after the call was posted. That includes another refusal, so calls that are open together
// cost one at most.
fn was_free_to_bid(state: State, tx: Tx, member: Str, call: Call) -> Bool {
  not disabling.is_disabled(tx, member) and state.member(member).changed_at <= call.posted_at
}

// Whether the card that a member had when a call was posted fails it on a term that the hall
// excuses. A later card doesn't count, or they could wait to see each call and then rule it out.
// The card is tried against the pay that the call was posted at, so that no raise undoes that.
fn is_excused_by_card(state: State, member: Str, call_id: Str) -> Bool {
  claim result == was_ruled_out(state, member, call_id)

  call = state.call(call_id)
  (some(terms), some(pay)) = (call.terms, call.posted_pay()) else return false
  card = state.card_at_posting(member, call_id) else return false
  excuses = state.policy().card_excuses
  card.unmet(CallTerms { ..terms, pay }).any(term => excuses.has(term))
}

// Whether a member mustn't be charged for not bidding on a call, because their card had ruled it
// out or because it has a saved cut (old_cuts.stet).
pub spec fn is_exempt(state: State, member: Text, call_id: Text) -> Bool {
  was_ruled_out(state, member, call_id) or state.calls.row(call_id)?.past_pay?.last_cut is not none
}

spec fn was_ruled_out(state: State, member: Text, call_id: Text) -> Bool {
  call = state.calls.row(call_id) else return false
  terms = call.terms else return false
  as_posted = if call.past_pay is some(past) {
    CallTerms { ..terms, pay: past.posted }
  } else {
    terms
  }

  any card: Card {
    state.had_card(member, call_id, card)
      and any term in state.policy().card_excuses { falls_short(as_posted, card, term) }
  }
}

// Returns the place that a member has after refusing a call, and how it was worked out.
pub fn charge(edit state: State, now: Moment, call: Str, was: Place) -> (Place, Refusal) {
  allowed = state.policy().refusals_allowed
  place = places.after_refusal(was, allowed, state.next_place(now))

  // A number is only used up if it's taken, or the gap would tell others of the refusal.
  is_sent_to_bottom = place.number != was.number
  if is_sent_to_bottom { _ = state.new_place(now) }
  refusal = Refusal {
    call,
    count: was.refusals + 1,
    allowed,
    is_sent_to_bottom,
    place_number: place.number,
  }

  (place, refusal)
}
