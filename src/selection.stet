// Who is sent to a call, and why each member ahead of them isn't.
import json { Json }
import ./share { Tally }
import ./terms { Standing }

// What matters about one member on the list, for one call.
pub data Candidate {
  standing: Standing,
  is_barred: Bool,
  has_skills: Bool,
  has_bid: Bool,
  is_outside_card: Bool,  // They have a card that doesn't cover the call.
  is_named: Bool,
}

pub type Route = in_turn | by_name
pub Route is Json

pub table Reason    | explanation: Str {
  suspended         | "You were suspended from dispatch."
  excused           | "You were excused from dispatch."
  barred            | "The hall had this contractor's letter on file, asking that you not be sent."
  lacks_skill       | "The call needed a skill that the hall didn't have on record for you."
  no_bid            | "You had no bid on this call when it was filled. If you were sent to it before, that used up your bid."
  requested_by_name | "The remaining openings went to members whom the contractor asked for by name, within its share."
  outside_card      | "You had no bid on this call when it was filled, and your card didn't cover it."
}

pub Reason is Json

// Nobody behind a member who is `not_reached` was sent.
pub type Outcome = sent(Route) | passed_over(Reason) | not_reached

// Returns what stops this member from being sent, whatever their place.
fn Candidate.obstacle(self) -> Reason? {
  if @standing is :suspended { return :suspended }
  if @standing is :excused { return :excused }
  if @is_barred { return :barred }
  if not @has_skills { return :lacks_skill }
  if not @has_bid {
    return if @is_outside_card { :outside_card } else { :no_bid }
  }

  none
}

// The claims use these two in place of `obstacle`, so that a slip in it isn't in them too.
spec fn can_go(member: Candidate) -> Bool {
  member.standing is :good and not member.is_barred and member.has_skills and member.has_bid
}

spec fn lacks_only_a_bid(member: Candidate) -> Bool {
  not member.has_bid and can_go(Candidate { ..member, has_bid: true })
}

spec fn is_true_of(member: Candidate, reason: Reason) -> Bool {
  match reason {
    :suspended => member.standing is :suspended
    :excused => member.standing is :excused
    :barred => member.is_barred
    :lacks_skill => not member.has_skills
    :no_bid => lacks_only_a_bid(member) and not member.is_outside_card
    :outside_card => lacks_only_a_bid(member) and member.is_outside_card
    :requested_by_name => can_go(member)
  }
}

spec fn able(list: [Candidate]) -> Int { list.count(member => can_go(member)) }

spec fn requested(list: [Candidate]) -> Int {
  list.count(member => can_go(member) and member.is_named)
}

// How many of these members would have to go in turn, if that many requests are granted.
spec fn in_line(list: [Candidate], granted: Int) -> Int {
  able(list) - min(requested(list), granted)
}

// Returns an outcome for each candidate, who are in the order of the list. Requests by name are
// granted first, in that order and as far as the tally has room, and the other openings go in turn.
pub fn choose(list: [Candidate], openings: Size, edit tally: Tally) -> List<Outcome> {
  claim result.size == list.size

  // Whoever is ahead of someone who is sent is sent too, or is given a reason that's true.
  claim every j in 0..list.size {
    if result[j] is :sent(_) {
      every i in 0..j { result[i] is not :not_reached }
    }
  }

  claim every i in 0..list.size {
    if result[i] is :passed_over(reason) { is_true_of(list[i], reason) }
  }

  // Only a request by name gets anyone ahead of a member who could go.
  claim every j in 0..list.size {
    if result[j] is :sent(:in_turn) {
      every i in 0..j {
        if can_go(list[i]) { result[i] is :sent(_) }
      }
    }
  }

  // Nobody is sent who can't go, and no opening stays empty while somebody could.
  claim every i in 0..list.size {
    (result[i] is not :sent(_) or can_go(list[i]))
      and (result[i] is not :sent(:by_name) or list[i].is_named)
  }

  claim result.count(outcome => outcome is :sent(_))
    == min(openings, list.count(member => can_go(member)))

  // Requests are granted as far as there's room. Each is counted, so Tally's claim covers them all.
  claim result.count(outcome => outcome is :sent(:by_name))
    == (old tally).room_for(min(openings, list.count(member => can_go(member) and member.is_named)))
  claim tally.by_name == old tally.by_name + result.count(outcome => outcome is :sent(:by_name))
  claim tally.from_list == old tally.from_list and tally.percent == old tally.percent

  // Exactly who goes: the first of those who were asked for, and then the first of the rest.
  claim every i in 0..list.size {
    granted = tally.by_name - old tally.by_name
    is_granted = can_go(list[i]) and list[i].is_named and requested(list[..i]) < granted
    has_turn = in_line(list[..i], granted) < min(openings, able(list)) - granted
    (result[i] is :sent(:by_name)) == is_granted
      and (result[i] is :sent(:in_turn)) == (can_go(list[i]) and not is_granted and has_turn)
  }

  to_send = min(openings, list.count(member => member.obstacle() is none))
  requests = list.count(member => member.obstacle() is none and member.is_named)
  granted = tally.grant(min(to_send, requests))
  var names_left: Int = granted, turns_left = to_send - granted, outcomes = List<Outcome>()
  for at, member in list {
    invariant outcomes.size == at and names_left >= 0 and turns_left >= 0
    invariant outcomes.count(outcome => outcome is :sent(_)) == to_send - names_left - turns_left
    invariant outcomes.count(outcome => outcome is :sent(:by_name)) == granted - names_left

    invariant names_left == granted - min(requested(list[..at]), granted)
    invariant turns_left == max(to_send - granted - in_line(list[..at], granted), 0)
    invariant every i in 0..at {
      is_granted = can_go(list[i]) and list[i].is_named and requested(list[..i]) < granted
      has_turn = in_line(list[..i], granted) < to_send - granted
      (outcomes[i] is :sent(:by_name)) == is_granted
        and (outcomes[i] is :sent(:in_turn)) == (can_go(list[i]) and not is_granted and has_turn)
    }

    // There are enough members further down for what's left.
    invariant names_left <= list[at..].count(later => can_go(later) and later.is_named)
    invariant names_left + turns_left <= list[at..].count(later => can_go(later))

    invariant every i in 0..at {
      if outcomes[i] is :not_reached { names_left + turns_left == 0 }
    }

    invariant every i in 0..at {
      if can_go(list[i]) and outcomes[i] is not :sent(_) { turns_left == 0 }
    }

    invariant every j in 0..at {
      if outcomes[j] is :sent(_) {
        every i in 0..j { outcomes[i] is not :not_reached }
      }
    }

    invariant every j in 0..at {
      if outcomes[j] is :sent(:in_turn) {
        every i in 0..j {
          if can_go(list[i]) { outcomes[i] is :sent(_) }
        }
      }
    }

    if names_left == 0 and turns_left == 0 {
      outcomes.push(:not_reached)
    } else if member.obstacle() is some(reason) {
      outcomes.push(:passed_over(reason))
    } else if member.is_named and names_left > 0 {
      names_left -= 1
      outcomes.push(:sent(:by_name))
    } else if turns_left > 0 {
      turns_left -= 1
      outcomes.push(:sent(:in_turn))
    } else {
      outcomes.push(:passed_over(:requested_by_name))
    }
  }

  outcomes
}

// Returns, for each outcome, whether that member lost their turn by not bidding.
pub fn missed_turns(outcomes: [Outcome]) -> List<Bool> {
  claim result.size == outcomes.size
  claim every i in 0..outcomes.size {
    result[i]
      == (outcomes[i] is :passed_over(:no_bid | :outside_card)
        and any j in i + 1..outcomes.size { outcomes[j] is :sent(:in_turn) })
  }

  last_in_turn = outcomes.find_last_where(outcome => outcome is :sent(:in_turn)) else 0
  List.filled_by(
    outcomes.size,
    i => i < last_in_turn and outcomes[i] is :passed_over(:no_bid | :outside_card),
  )
}

// Whoever is said to have missed their turn would really have been sent, had they bid and nothing
// else been different. Nothing calls this, which is here to be proved.
pub fn a_bid_would_have_won(list: [Candidate], openings: Size, tally: Tally, at: Size) -> Bool {
  claim result

  var real_tally = copy tally, other_tally = copy tally
  outcomes = choose(list, openings, edit real_tally)
  if at >= list.size or not missed_turns(outcomes)[at] { return true }

  var with_bid = copy list
  with_bid[at].has_bid = true
  other_outcomes = choose(with_bid, openings, edit other_tally)

  // There was a turn left when the list reached them, and their bid changes nothing ahead of them.
  spec granted = real_tally.by_name - tally.by_name
  prove every j in at..list.size { in_line(list[..at], granted) <= in_line(list[..j], granted) }

  // So those in line ahead of them didn't use up the turns.
  prove in_line(list[..at], granted) < min(openings, able(list)) - granted

  spec other_granted = other_tally.by_name - tally.by_name

  // If it wins the contractor another request, then all of them are granted, including theirs.
  prove other_granted == granted or (list[at].is_named and other_granted > requested(list))
  other_outcomes[at] is :sent(_)
}
