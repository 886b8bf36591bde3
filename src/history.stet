// What a member's history records.
import json { Json }
import ./selection { Route }
import ./terms { Skills, Standing }

pub type Event = record_changed(RecordChanged) | signed_list(SignedList) | left_list | sent(Sent)

pub Event is Json { tag = :member("type") }

pub data RecordChanged { skills: Skills, standing: Standing }
pub data SignedList { place_number: Int }
pub data Sent { job: Text, route: Route }

// `by` is the account that did it, or none if the service did.
pub data Entry is Json { at: Moment, by: Text?, event: Event }
