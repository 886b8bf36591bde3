// What counts as a refusal, and what one costs.
import ./cards { Card, falls_short }
import ./history { Refusal }
import ./old_cuts
import ./places { Place }
import ./policy { Policy }
import ./state { Call, Member, State }
import ./terms { CallTerms }

// Whether it's a refusal that a member didn't bid on a call which a bid would have won. It isn't if
// anything but a change of card happened to them after the call was posted, as they may not have
// been free to bid all that time. That includes another refusal, so calls that are open together
// cost one at most.
pub fn is_missed_bid_a_refusal(policy: Policy, member: Member, call: Call) -> Bool {
  policy.missed_bid_is_refusal
    and member.changed_at <= call.posted_at
    and not old_cuts.was_cut(call)
}

// Whether the card that a member had when a call was posted fails it on a term that the hall
// excuses. A later card doesn't count, or they could wait to see each call and then rule it out.
// The card is tried against the pay that the call was posted at, so that no raise undoes that.
pub fn is_excused_by_card(state: State, member: Str, call_id: Str) -> Bool {
  claim result == was_ruled_out(state, member, call_id)

  call = state.call(call_id)
  terms = call.terms else return false
  card = state.card_at_posting(member, call_id) else return false
  excuses = state.policy().card_excuses
  card.unmet(CallTerms { ..terms, pay: call.past_pay?.posted else terms.pay })
    .any(term => excuses.has(term))
}

pub spec fn was_ruled_out(state: State, member: Text, call_id: Text) -> Bool {
  call = state.calls.row(call_id) else return false
  terms = call.terms else return false
  as_posted = if call.past_pay is some(past) {
    CallTerms { ..terms, pay: past.posted }
  } else {
    terms
  }

  any card: Card {
    state.had_card(member, call_id, card)
      and any term in state.policy().card_excuses { falls_short(as_posted, card, term) }
  }
}

// Returns the place that a member has after refusing a call, and how it was worked out.
pub fn charge(edit state: State, now: Moment, call: Str, was: Place) -> (Place, Refusal) {
  allowed = state.policy().refusals_allowed
  place = places.after_refusal(was, allowed, state.next_place(now))

  // A number is only used up if it's taken, or the gap would tell others of the refusal.
  is_sent_to_bottom = place.number != was.number
  if is_sent_to_bottom { _ = state.new_place(now) }
  refusal = Refusal {
    call,
    count: was.refusals + 1,
    allowed,
    is_sent_to_bottom,
    place_number: place.number,
  }

  (place, refusal)
}
