// What counts as a refusal, and what one costs.
import ./bidding
import ./cards { Card, covers, falls_short }
import ./history { Refusal }
import ./places { Place }
import ./policy { Policy }
import ./state { Call, Member, State }
import ./terms { CallTerms }

// Whether it's a refusal that a member didn't bid on a call which a bid would have won. It isn't if
// anything but a change of card happened to them after the call was posted, as they may not have
// been free to bid all that time. That includes another refusal, so calls that are open together
// cost one at most.
pub fn is_missed_bid_a_refusal(policy: Policy, member: Member, call: Call) -> Bool {
  policy.missed_bid_is_refusal and member.changed_at <= call.posted_at
}

// Whether the card that a member had when a call was posted fails it on a term that the hall
// excuses. A later card doesn't count, or they could wait to see each call and then rule it out.
// The card is tried against the lowest pay that the call has had, so that no raise undoes that.
pub fn is_excused_by_card(state: State, member: Str, call_id: Str) -> Bool {
  claim result == was_ruled_out(state, member, call_id)

  call = state.call(call_id)
  terms = call.terms else return false
  card = state.card_at_offer(member, call_id) else return false
  excuses = state.policy().card_excuses
  card.unmet(CallTerms { ..terms, pay: call.past_pay?.lowest else terms.pay })
    .any(term => excuses.has(term))
}

pub spec fn was_ruled_out(state: State, member: Text, call_id: Text) -> Bool {
  call = state.calls.row(call_id) else return false
  terms = call.terms else return false
  at_lowest = if call.past_pay is some(past) {
    CallTerms { ..terms, pay: past.lowest }
  } else {
    terms
  }

  any card: Card {
    state.had_card(member, call_id, card)
      and any term in state.policy().card_excuses { falls_short(at_lowest, card, term) }
  }
}

// Whether a cut in a call's pay took a member's bid away. That's no refusal of theirs, since it may
// have come too late for them to bid again. Here too, a card that they got afterward doesn't count.
pub fn is_undercut(state: State, member: Str, call_id: Str, call: Call) -> Bool {
  claim result == lost_bid_to_cut(state, member, call_id, call)

  (some(terms), some(past)) = (call.terms, call.past_pay) else return false
  if state.bids.get((call_id, member)) is some(bid) and not bidding.stands(bid, call) {
    return true
  }

  if state.withdrawals.get((call_id, member)) is some(withdrawal) { return withdrawal.was_undercut }
  cut = past.last_cut else return false
  card = state.card_at_offer(member, cut) else return false
  card.unmet(CallTerms { ..terms, pay: past.highest }).is_empty()
    and not card.unmet(terms).is_empty()
}

pub spec fn lost_bid_to_cut(state: State, member: Text, call_id: Text, call: Call) -> Bool {
  (some(terms), some(past)) = (call.terms, call.past_pay) else return false
  withdrawal = state.withdrawals.row((call_id, member))
  (state.bids.row((call_id, member)) is some(bid) and not bidding.pays_what_was_bid(call, bid))
    or withdrawal?.was_undercut == true
    or (withdrawal is none and past.last_cut is some(cut) and any card: Card {
      state.had_card(member, cut, card)
        and covers(card, CallTerms { ..terms, pay: past.highest })
        and not covers(card, terms)
    })
}

// Returns the place that a member has after refusing a call, and how it was worked out.
pub fn charge(edit state: State, now: Moment, call: Str, was: Place) -> (Place, Refusal) {
  allowed = state.policy().refusals_allowed
  place = places.after_refusal(was, allowed, state.next_place(now))

  // A number is only used up if it's taken, or the gap would tell others of the refusal.
  is_sent_to_bottom = place.number != was.number
  if is_sent_to_bottom { _ = state.new_place(now) }
  refusal = Refusal {
    call,
    count: was.refusals + 1,
    allowed,
    is_sent_to_bottom,
    place_number: place.number,
  }

  (place, refusal)
}
