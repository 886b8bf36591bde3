// A member's place on the out-of-work list, and what can move it.
import ./terms { Hours }

// Places are numbered as they're given out, and the lowest number is at the top of the list.
// `since` is when the member became unemployed, and `refusals` is how many they've made from this
// place.
pub data Place { number: Int, since: Moment, refusals: Size = 0 }

// Where a member goes when a job ends. `held` is the place that their earlier jobs give them, and
// `total` is the hours of their jobs since they got it, including this one.
pub fn after_job(held: Place, total: Hours, limit: Hours, bottom: Place) -> Place {
  claim result == if total < limit { held } else { bottom }

  if total >= limit { return bottom }
  held
}

// Where a member goes after a refusal.
pub fn after_refusal(place: Place, allowed: Size, bottom: Place) -> Place {
  claim if place.refusals + 1 > allowed {
    result == bottom
  } else {
    result.number == place.number
      and result.since == place.since
      and result.refusals == place.refusals + 1
  }

  if place.refusals >= allowed { return bottom }
  Place { ..place, refusals: place.refusals + 1 }
}
