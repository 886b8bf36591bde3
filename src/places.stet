// A member's place on the out-of-work list, and what can move it.
import ./terms { Hours }

// Places are numbered as they're given out, and the lowest number is at the top of the list.
// `since` is when the member became unemployed.
pub data Place { number: Int, since: Moment }

// Where a member goes when a job ends. `held` is the place that they were sent from, and `total` is
// the hours of all the jobs that they've had from that place, including this one.
pub fn after_job(held: Place, total: Hours, limit: Hours, bottom: Place) -> Place {
  claim result == if total < limit { held } else { bottom }

  if total >= limit { return bottom }
  held
}
