// A member's card, which says what work they'd take.
import json { Json }
import ./terms { are_distinct, CallTerms, Days, Pay }

pub type CardAreas = List<Text>
  where it.size >= 1 and are_distinct(it), "must be at least one area, each given once"

pub data Card { areas: CardAreas, min_pay: Pay? = none, min_days: Days? = none }
pub Card is Json { writes_null = true }

pub type Term = area | pay | days
pub Term is Json

// The claims use these two in place of `unmet`, so that a slip in it isn't in them too.
pub spec fn falls_short(terms: CallTerms, card: Card, term: Term) -> Bool {
  match term {
    :area => every area in card.areas { area != terms.area }
    :pay => card.min_pay is some(least) and terms.pay.units < least.units
    :days => card.min_days is some(least) and terms.days < least
  }
}

pub spec fn covers(card: Card, terms: CallTerms) -> Bool {
  not falls_short(terms, card, :area)
    and not falls_short(terms, card, :pay)
    and not falls_short(terms, card, :days)
}

// The terms on which the card fails a call. It covers the call if there are none.
pub fn Card.unmet(self, terms: CallTerms) -> List<Term> {
  claim every term: Term { result.has(term) == falls_short(terms, self, term) }
  claim result.is_empty() == covers(self, terms)
  claim every i in 1..result.size { Int(result[i - 1]) < Int(result[i]) }

  var unmet = List<Term>()
  if not @areas.has(terms.area) { unmet.push(:area) }
  if @min_pay is some(pay) and terms.pay < pay { unmet.push(:pay) }
  if @min_days is some(days) and terms.days < days { unmet.push(:days) }
  unmet
}
