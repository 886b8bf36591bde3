// What a member's history records.
import json { Json }
import ./cards { Card }
import ./selection { Route }
import ./terms { Hours, Skills, Standing }

pub type Event =
  | record_changed(RecordChanged)
  | signed_list(SignedList)
  | left_list
  | sent(Sent)
  | job_ended(Settled)
  | hours_corrected(Settled)
  | refused_job(Refusal)
  | missed_bid(Refusal)
  | barred(Barred)
  | bar_lifted(BarLifted)
  | password_reset
  | account_disabled
  | account_enabled
  | card_changed(CardChanged)

pub Event is Json { tag = :member("type") }

pub data RecordChanged { skills: Skills, standing: Standing }
pub data SignedList { place_number: Int }
pub data Sent { job: Text, route: Route }
pub data Barred { contractor: Text, grounds: Text }
pub data BarLifted { contractor: Text }

// `card` is none if it was removed.
pub data CardChanged { card: Card? }
pub CardChanged is Json { writes_null = true }

// `job` is the last that they've ended, and `total_hours` is what it brought their total to.
// `is_restored` says that they're no lower than the place that they were sent to it from.
pub data Settled {
  job: Text,
  total_hours: Hours,
  hour_limit: Hours,
  is_restored: Bool,
  place_number: Int,
}

// `count` is their refusals from that place, including this one.
pub data Refusal {
  call: Text,
  count: Int,
  allowed: Int,
  is_sent_to_bottom: Bool,
  place_number: Int,
}

// `by` is the account that did it, or none if the service did.
pub data Entry is Json { at: Moment, by: Text?, event: Event }
