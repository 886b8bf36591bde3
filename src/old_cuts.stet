// This is only for saved data. A call's pay can now only be raised, but an earlier version let its
// contractor cut it, and a hall may still have such calls. That version noted each cut's id in the
// call's `past_pay.last_cut` and in `State.last_cut`. Nothing sets those now, and in a hall that
// has neither, nothing here makes any difference.
import ./bidding
import ./state { Bid, Call, State }

// Whether the call pays less than when this bid by hand was made. The bid doesn't count unless a
// raise brings the pay back up. This is the reason that a bid notes its pay.
pub fn took_away(bid: Bid, call: Call) -> Bool {
  claim result == not bidding.pays_what_was_bid(call, bid)

  (some(terms), some(asked)) = (call.terms, bid.pay else call.posted_pay()) else return false
  terms.pay < asked
}

// A cut may have taken anyone's bid away, so no missed bid on such a call is a refusal.
pub fn was_cut(call: Call) -> Bool { call.past_pay?.last_cut is not none }

// That version kept a past card under the id of the latest call or cut. One that's kept now mustn't
// sort before any of those, so this returns the last cut's id if it's later than the latest call's.
pub fn later_of_call_and_cut(state: State, latest_call: Text?) -> Text? {
  call = latest_call else return state.last_cut
  if state.last_cut is some(cut) and cut > call { cut } else { call }
}

// Whether this could be a cut's id, and so have past cards under it.
pub spec fn may_be_a_cut(state: State, id: Text) -> Bool {
  state.last_cut is some(cut) and id <= cut
}
