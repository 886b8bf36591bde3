// What a refusal costs.
import ./history { Refusal }
import ./places { Place }
import ./state { State }

// Returns the place that a member has after refusing a call, and how it was worked out.
pub fn charge(edit state: State, now: Moment, call: Str, was: Place) -> (Place, Refusal) {
  allowed = state.policy().refusals_allowed
  place = places.after_refusal(was, allowed, state.new_place(now))
  refusal = Refusal {
    call,
    count: was.refusals + 1,
    allowed,
    is_sent_to_bottom: place.number != was.number,
    place_number: place.number,
  }

  (place, refusal)
}
