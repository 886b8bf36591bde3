// The rules that keep each member's history whole and true.
part of state

fn guard_changes_recorded(before: State, after: State, edit tx: Tx) {
  is_recorded = after.members.all_changes(before.members, (id, _, _) => {
    after.history.count_under(id) > before.history.count_under(id)
  })

  kept = tx.keeps_rule("every change to a member is in their history", is_recorded)
  proved require kept
}

fn guard_history_fixed(before: State, after: State, edit tx: Tx) {
  history_fixed = after.history.all_old_rows(before.history, _ => false)
  kept = tx.keeps_rule("history is never rewritten", history_fixed)
  proved require kept
}

// The entries that a change adds are played back over the member's old row, and have to arrive at
// the new one.
fn guard_history_true(before: State, after: State, edit tx: Tx) {
  news = new_entries(before, after)
  replays = news.all((id, entries) => {
    replayed(before, after, tx, id, entries) is some(member) and after.members.get(id) == member
  })

  bars_told = after.bars.all_changes(before.bars, ((contractor, member), _, now) => {
    entries = news.get(member) else return false
    entries.any(entry => match entry.event {
      :barred(barred) => now is not none and barred.contractor == contractor
      :bar_lifted(lifted) => now is none and lifted.contractor == contractor
      else => false
    })
  })

  cards_told = after.cards.all_changes(before.cards, (member, _, _) => {
    news.get(member) is some(entries) and entries.any(entry => entry.event is :card_changed(_))
  })

  tx.guard_rule(
    "a member's history tells what really happened",
    replays and bars_told and cards_told,
  )
}

// The entries that this change added for each member, oldest first.
fn new_entries(before: State, after: State) -> Map<Text, List<Entry>> {
  var added = List<((Text, Text), Entry)>()
  _ = after.history.all_changes(before.history, (key, _, now) => {
    if now is some(entry) { added.push((key, entry)) }
    true
  })

  added.sort_by(((key, _)) => key.1[..])
  var news = Map<Text, List<Entry>>()
  for ((member, _), entry) in take added { news.get_or_insert(member, []).push(entry) }
  news
}

// Returns the row that these entries say a member now has, or none if one of them is untrue.
fn replayed(before: State, after: State, tx: Tx, id: Str, entries: [Entry]) -> Member? {
  name = (try after.members.get(id)).name
  var member = before.members.get(id) else Member { name, skills: [] }
  for entry in entries {
    if entry.at != tx.now or (entry.by else "") != tx.user_id { return none }
    if entry.event is not :card_changed(_) { member.changed_at = entry.at }
    member.status = try status_after(before, after, tx, id, member.status, entry.event)
    if entry.event is :record_changed(record) {
      member = Member { ..member, name, skills: record.skills, standing: record.standing }
    }
  }

  member
}

// Returns none if the event didn't happen as it's told.
fn status_after(
  before: State,
  after: State,
  tx: Tx,
  id: Str,
  was: Status,
  event: Event,
) -> Status? {
  match (was, event) {
    (:off_list, :signed_list(signed)) =>
      :waiting(Place { number: signed.place_number, since: tx.now })
    (:waiting(_), :left_list) => :off_list
    (:waiting(place), :sent(sent)) => {
      job = try after.jobs.get(sent.job)
      if job.held == place and job.route == sent.route { :on_job(sent.job) } else { none }
    }
    (:on_job(job_id), :job_ended(settled)) if settled.job == job_id =>
      :waiting(try settled_place(after, id, (try after.jobs.get(job_id)).held, settled))
    (:waiting(place), :hours_corrected(settled)) if settled.place_number != place.number =>
      :waiting(try settled_place(after, id, place, settled))
    (:on_job(job_id), :refused_job(refusal)) => {
      job = try after.jobs.get(job_id)
      if job.stage is not :refused or job.call != refusal.call { return none }
      :waiting(try charged_place(before, tx.now, job.held, refusal))
    }
    (:waiting(place), :missed_bid(refusal)) if missed_call(before, after, id) == refusal.call =>
      :waiting(try charged_place(before, tx.now, place, refusal))
    else => if is_true_note(before, after, tx, id, event) { was } else { none }
  }
}

// Whether it's one of the events that move nobody, and is true.
fn is_true_note(before: State, after: State, tx: Tx, id: Str, event: Event) -> Bool {
  match event {
    :record_changed(_) | :password_reset => has_power_over(tx, id)
    :barred(barred) => after.bars.get((barred.contractor, id)) == barred.grounds
    :bar_lifted(lifted) =>
      before.bars.has((lifted.contractor, id)) and not after.bars.has((lifted.contractor, id))
    :account_disabled => tx.members.get(id)?.disabled == true
    :account_enabled => tx.members.get(id)?.disabled == false
    :card_changed(changed) => id == tx.user_id and after.cards.get(id) == changed.card
    :signed_list(_)
      | :left_list
      | :sent(_)
      | :job_ended(_)
      | :hours_corrected(_)
      | :refused_job(_)
      | :missed_bid(_) => false
  }
}

// Returns the place that the entry tells of, if its numbers are true. `was` is their last place.
fn settled_place(state: State, member: Str, was: Place, settled: Settled) -> Place? {
  (job, due) = (try state.jobs.get(settled.job), replay(state, member, was))
  is_true = due.job == settled.job
    and settled.total_hours == due.total
    and settled.hour_limit == job.hour_limit
    and settled.is_restored == (due.place.number <= job.held.number)
    and settled.place_number == due.place.number
  if is_true { due.place } else { none }
}

// The same, for a refusal that was made from the place `was`.
fn charged_place(before: State, at: Moment, was: Place, refusal: Refusal) -> Place? {
  place = if refusal.is_sent_to_bottom {
    Place { number: refusal.place_number, since: at }
  } else {
    Place { ..was, refusals: was.refusals + 1 }
  }

  is_true = refusal.count == was.refusals + 1
    and refusal.allowed == before.policy().refusals_allowed
    and refusal.is_sent_to_bottom == (refusal.count > refusal.allowed)
    and refusal.place_number == place.number
  if is_true { place } else { none }
}
