// The hall's locally agreed rules. Every version is kept, so that a decision can cite the one that
// it was made under.
import json { Json }
import ./cards { Term }
import ./terms { are_distinct, Areas, Hours }

pub type HourLimit = Hours where 0 <= it <= 100_000
pub type RefusalLimit = Int where 0 <= it <= 1_000
pub type BiddingSeconds = Int where 1 <= it <= 2_592_000  // 30 days
pub type RefusalSeconds = Int where 1 <= it <= 2_592_000
pub type CoverageMonths = Int where 1 <= it <= 24
pub type Excuses = List<Term> where are_distinct(it), "must give each term at most once"

// The defaults are version 0, which saved decisions cite. So don't change them.
pub data Policy is Json {
  short_job_hours: HourLimit = 80,
  refusals_allowed: RefusalLimit = 2,
  missed_bid_is_refusal: Bool = true,
  bidding_seconds: BiddingSeconds = 86_400,
  refusal_seconds: RefusalSeconds = 86_400,
  coverage_hours: HourLimit = 360,
  coverage_months: CoverageMonths = 3,
  areas: Areas = [],
  card_excuses: Excuses = [:area],
}

pub data Adopted { policy: Policy, at: Moment, by: Text }
