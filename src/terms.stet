// The small values that the whole service is written in.
import json { Json }

pub type Name = Text where 1 <= it.size <= 200 and not it.is_blank()
pub type Description = Text where 1 <= it.size <= 2_000 and not it.is_blank()
pub type Headcount = Int where 1 <= it <= 500

const skill_characters = ascii_set("abcdefghijklmnopqrstuvwxyz0123456789-")

// A skill has one spelling, so that nobody misses a call over a capital letter or a space.
pub type Skill = Text
  where 1 <= it.size <= 40 and it.bytes.all(byte => skill_characters.has(byte)),
    "must be 1 to 40 lower-case letters, digits and hyphens"

pub type Skills = List<Skill> where it.size <= 50

// The hall names its areas as it does skills.
pub type Areas = List<Skill>
  where it.size <= 50 and are_distinct(it), "must be up to 50 names, each given once"

pub fn are_distinct<T: Key + Copy + Owned>(items: [T]) -> Bool { Set.of(items).size == items.size }

pub type Dollars = Decimal(2)
pub type Pay = Dollars where 0.01 <= it <= 1_000  // for an hour
pub type Days = Int where 1 <= it <= 1_000

// A call's terms. `days` is how long the work is expected to last.
pub data CallTerms { area: Text, pay: Pay, days: Days }

// A member who is excused, as for illness or jury duty, or suspended, as for unpaid dues, keeps
// their place but isn't sent to work.
pub type Standing = good | excused | suspended
pub Standing is Json

pub type Hours = Decimal(2)
pub type WorkedHours = Hours where 0 <= it
pub type DayHours = Hours where 0 <= it <= 24
