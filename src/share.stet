// How many of a contractor's hires may be requests by name.
//
// A hire by name counts from the moment that they're sent, but a hire from the list only once
// they've worked. So nothing that happens later, such as a refusal, can push the share over its
// limit.
import server/store

pub type Percent = Int where 0 <= it <= 100

// A contractor's hires since their share was last changed. Each change begins a new `period`.
pub type Tally {
  pub readonly percent: Percent,
  pub readonly period: Int = 1,
  pub readonly by_name: Size = 0,
  pub readonly from_list: Size = 0,
}
  claim 100 * @by_name <= @percent * (@by_name + @from_list)

pub Tally is store.Row
pub Tally is Equal

pub fn Tally.new(percent: Percent) -> Tally { Tally { percent } }

// Returns how many of `wanted` more hires by name the share has room for.
pub fn Tally.room_for(self, wanted: Size) -> Size {
  claim result <= wanted
  claim 100 * (@by_name + result) <= @percent * (@by_name + result + @from_list)
  claim result == wanted
    or 100 * (@by_name + result + 1) > @percent * (@by_name + result + 1 + @from_list)

  if @percent == 100 { return wanted }
  min(wanted, @percent * @from_list / (100 - @percent) - @by_name)
}

// Counts as many of `wanted` hires by name as there's room for, and returns how many that was.
pub fn Tally.grant(edit self, wanted: Size) -> Size {
  claim result == (old self).room_for(wanted)
  claim @by_name == old @by_name + result
  claim @from_list == old @from_list and @percent == old @percent

  granted = @room_for(wanted)
  @by_name += granted
  granted
}

// For someone who was sent by name in that period, and turned the job down.
pub fn Tally.release(edit self, period: Int) {
  if period == @period { @by_name -= 1 }
}

// For someone who was sent from the list in that period, and has now worked.
pub fn Tally.count_from_list(edit self, period: Int) {
  if period == @period { @from_list += 1 }
}

// Past hires may not fit a lower share, so a new share starts a new count.
pub fn Tally.set_percent(edit self, percent: Percent) {
  if percent != @percent { self = Tally { percent, period: @period + 1 } }
}
