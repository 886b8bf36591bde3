// A member's card, which says what work they'd take.
import json { Json }
import ./terms { are_distinct, Days, Pay }

pub type CardAreas = List<Text>
  where it.size >= 1 and are_distinct(it), "must be at least one area, each given once"

pub data Card { areas: CardAreas, min_pay: Pay? = none, min_days: Days? = none }
pub Card is Json { writes_null = true }
