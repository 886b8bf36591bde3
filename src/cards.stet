// A member's card, which says what work they'd take.
import json { Json }
import ./terms { are_distinct, CallTerms, Days, Pay }

pub type CardAreas = List<Text>
  where it.size >= 1 and are_distinct(it), "must be at least one area, each given once"

pub data Card { areas: CardAreas, min_pay: Pay? = none, min_days: Days? = none }
pub Card is Json { writes_null = true }

pub type Term = area | pay | days
pub Term is Json

// The terms on which the card fails a call. It covers the call if there are none.
pub fn Card.unmet(self, terms: CallTerms) -> List<Term> {
  var unmet = List<Term>()
  if not @areas.has(terms.area) { unmet.push(:area) }
  if @min_pay is some(pay) and terms.pay < pay { unmet.push(:pay) }
  if @min_days is some(days) and terms.days < days { unmet.push(:days) }
  unmet
}
