// These run after every change, whichever route or job made it, and nothing is saved if one is
// broken. They don't call the code that makes the decisions, or they would share its mistakes.
part of state

pub State is saved_state.Stored {
  keeps_members = true

  fn rules(before: State, after: State, edit tx: Tx) {
    // A new table won't compile until it's listed here.
    State {
      policies: _,
      members: _,
      history: _,
      cards: _,
      past_cards: _,
      contractors: _,
      bars: _,
      calls: _,
      bids: _,
      withdrawals: _,
      dispatches: _,
      passes: _,
      jobs: _,
      shifts: _,
      reports: _,
      last_place_number: _,
      last_cut: _,
    } = after

    // stored_rules/dispatchers.stet
    guard_appointments(edit tx)
    guard_amendments(before, after, edit tx)
    guard_roster(before, after, edit tx)
    guard_bars(before, after, edit tx)

    // stored_rules/places.stet
    guard_giving_up_a_place(before, after, edit tx)
    guard_fair_moves(before, after, edit tx)
    guard_due_moves(before, after, edit tx)
    guard_list_size(before, after, edit tx)

    // stored_rules/cards.stet
    guard_own_card(before, after, edit tx)
    guard_past_cards(before, after, edit tx)

    // stored_rules/calls.stet
    guard_call_terms(before, after, edit tx)
    guard_call_area(before, after, edit tx)
    guard_canceling(before, after, edit tx)
    guard_daily_calls(before, after, edit tx)

    // stored_rules/pay.stet
    guard_own_pay(before, after, edit tx)
    guard_pay_never_falls(before, after, edit tx)
    guard_closing_time(before, after, edit tx)
    guard_time_to_answer(before, after, edit tx)
    guard_past_pay(before, after, edit tx)

    // stored_rules/bids.stet
    guard_own_bids(before, after, edit tx)
    guard_withdrawals(before, after, edit tx)
    guard_bid_pay(before, after, edit tx)

    guard_setting_a_share(before, after, edit tx)
    guard_job_pay(before, after, edit tx)
    guard_dispatches(before, after, edit tx)
    guard_jobs(before, after, edit tx)
    guard_reports(before, after, edit tx)

    // stored_rules/history.stet
    guard_changes_recorded(before, after, edit tx)
    guard_history_fixed(before, after, edit tx)
    guard_history_true(before, after, edit tx)
  }
}

fn guard_dispatches(before: State, after: State, edit tx: Tx) {
  reasons_fixed = after.dispatches.all_old_rows(before.dispatches, _ => false)
    and after.passes.all_old_rows(before.passes, _ => false)
  kept_reasons_fixed =
    tx.keeps_rule("a dispatch and its reasons are never rewritten", reasons_fixed)
  proved require kept_reasons_fixed

  // Every new job has to be part of a new dispatch, so that the next rule sees it.
  properly_sent = after.jobs.all_changes(before.jobs, (id, was, now) => {
    job = now else return false
    was is not none or is_properly_sent(before, after, tx, id, job)
  })

  tx.guard_rule("a member is only sent to an opening that they can fill and bid on", properly_sent)

  cites_rules = after.dispatches.all_changes(before.dispatches, (_, _, now) => {
    now is some(dispatch)
      and dispatch.at == tx.now
      and dispatch.rules_version == before.policies.size()
  })

  kept_cites_rules = tx.keeps_rule("a dispatch cites the rules that are in force", cites_rules)
  proved require kept_cites_rules

  // Every new job and pass is part of a new dispatch, so this spares members all of those.
  not_locked_out = after.dispatches.all_changes(before.dispatches, (_, _, now) => {
    dispatch = now else return false
    call = before.calls.get(dispatch.call) else return false
    tx.members.get(call.contractor)?.disabled != true
  })

  kept_not_locked_out = tx.keeps_rule("no call is filled for a disabled contractor", not_locked_out)
  proved require kept_not_locked_out

  // Every new pass has to be part of a new dispatch, so that the next two rules see it.
  in_new_dispatch = after.passes.all_changes(before.passes, ((_, dispatch), _, _) => {
    after.dispatches.has(dispatch) and not before.dispatches.has(dispatch)
  })

  explained = after.dispatches.all_changes(before.dispatches, (id, _, now) => {
    now is some(dispatch) and is_explained(before, after, tx, id, dispatch)
  })

  tx.guard_rule("nobody is passed over without a true reason", in_new_dispatch and explained)

  fairly_charged = after.dispatches.all_changes(before.dispatches, (id, _, now) => {
    now is some(dispatch) and is_fairly_charged(before, after, tx, id, dispatch.call)
  })

  tx.guard_rule(
    "a missed bid counts exactly when its member was free to bid, had no excuse and would have won",
    fairly_charged,
  )
}

fn is_properly_sent(before: State, after: State, tx: Tx, id: Str, job: Job) -> Bool {
  (member, call) = (before.member(job.member), before.call(job.call))
  not before.dispatches.has(job.dispatch)
    and after.dispatches.get(job.dispatch)?.call == job.call
    and member.place() == job.held
    and job.position == before.position(job.held)
    and after.member(job.member).status == :on_job(id)
    and qualifies(before, job.member, member, call)
    and has_bid(before, tx, job.call, call, job.member)
    and (job.route is :in_turn or call.by_name.has(job.member))
    and call.stage is :open(_)
    and job.contractor == call.contractor
    and job.share_period == after.contractor(call.contractor).tally.period
    and after.hired(job.call) <= call.headcount
}

fn qualifies(state: State, id: Str, member: Member, call: Call) -> Bool {
  member.standing is :good
    and not state.bars.has((call.contractor, id))
    and call.skills.all(skill => member.skills.has(skill))
}

// Whether they've bid by hand, or their card does it for them.
fn has_bid(state: State, tx: Tx, call_id: Str, call: Call, member: Str) -> Bool {
  has_hand_bid(state, call_id, call, member)
    or (call.terms is some(terms)
      and state.cards.get(member) is some(card)
      and Term.all.all(term => meets(terms, card, term))
      and not state.withdrawals.has((call_id, member))
      and not state.was_sent(call_id, member)
      and tx.members.get(member)?.disabled != true)
}

// Whether they've bid by hand, and the call doesn't pay less than it did then.
fn has_hand_bid(state: State, call_id: Str, call: Call, member: Str) -> Bool {
  bid = state.bids.get((call_id, member)) else return false
  (some(terms), some(past)) = (call.terms, call.past_pay) else return true
  terms.pay >= (bid.pay else past.posted)
}

fn failed_terms(call: Call, card: Card?) -> List<Term> {
  (some(terms), some(wanted)) = (call.terms, card) else return []
  Term.all.filter(term => not meets(terms, wanted, term))
}

fn meets(terms: CallTerms, card: Card, term: Term) -> Bool {
  match term {
    :area => card.areas.any(area => area == terms.area)
    :pay => terms.pay >= (card.min_pay else terms.pay)
    :days => terms.days >= (card.min_days else terms.days)
  }
}

fn at_pay(terms: CallTerms, pay: Pay?) -> CallTerms {
  CallTerms { ..terms, pay: pay else terms.pay }
}

// The number of the lowest place that a dispatch sent anyone from in turn, or 0 if there's none.
fn last_in_turn(state: State, dispatch: Str) -> Int {
  sent = state.jobs.all_with_key(it => it.dispatch, dispatch).values()
  sent.filter(job => job.route is :in_turn).map(job => job.held.number).max() else 0
}

// Whether those who were passed over, and nobody else, have a pass that's true.
fn is_explained(before: State, after: State, tx: Tx, id: Str, dispatch: Dispatch) -> Bool {
  (call, last_turn) = (before.call(dispatch.call), last_in_turn(after, id))
  sent = after.jobs.all_with_key(it => it.dispatch, id).values()
  last_sent = sent.map(job => job.held.number).max() else 0
  hired = Set.of(sent.map(job => copy job.member))
  var position = 0, passed = 0
  for row in before.members.all_by(it => it.list).before(last_sent) {
    (member_id, member) = (row.key(), row.value())
    position += 1
    if hired.has(member_id) { continue }
    pass = after.passes.get((member_id, id)) else return false
    unmet = failed_terms(call, before.cards.get(member_id))
    is_true = match pass.reason {
      :suspended => member.standing is :suspended
      :excused => member.standing is :excused
      :barred => before.bars.has((call.contractor, member_id))
      :lacks_skill => call.skills.any(skill => not member.skills.has(skill))
      :no_bid => not has_bid(before, tx, dispatch.call, call, member_id) and unmet.is_empty()
      :outside_card =>
        not has_hand_bid(before, dispatch.call, call, member_id) and not unmet.is_empty()
      :requested_by_name => member.place() is some(place)
        and place.number > last_turn
        and qualifies(before, member_id, member, call)
        and has_bid(before, tx, dispatch.call, call, member_id)
    }

    if not is_true or pass.position != position { return false }
    if pass.unmet != (if pass.reason is :outside_card { some(unmet) } else { none }) {
      return false
    }

    passed += 1
  }

  after.passes.all_by(it => it.dispatch).under(id).count() == passed
}

// Whether each pass says it's a refusal, and its member was moved for it, just when they should be.
fn is_fairly_charged(before: State, after: State, tx: Tx, id: Str, call_id: Str) -> Bool {
  (call, excuses) = (before.call(call_id), before.policy().card_excuses)
  (counts, last_turn) = (before.policy().missed_bid_is_refusal, last_in_turn(after, id))
  for row in after.passes.all_by(it => it.dispatch).under(id) {
    (member_id, pass) = (row.key().0, row.value())
    member = before.member(member_id)
    place = member.place() else return false

    // Someone who qualified, and was ahead of a member who went in turn, has no other true reason.
    would_have_won = place.number < last_turn and qualifies(before, member_id, member, call)
    was_free = member.changed_at <= call.posted_at and tx.members.get(member_id)?.disabled != true
    was_ruled_out = call.terms is some(terms)
      and before.card_at_offer(member_id, call_id) is some(card)
      and excuses.any(term => not meets(at_pay(terms, call.past_pay?.posted), card, term))
    is_due = counts
      and would_have_won
      and was_free
      and not was_ruled_out
      and call.past_pay?.last_cut is none
    is_moved = after.member(member_id).status != member.status
    if pass.is_refusal != is_due or is_moved != is_due { return false }
  }

  true
}

fn guard_jobs(before: State, after: State, edit tx: Tx) {
  steps_forward = after.jobs.all_changes(before.jobs, (id, was, now) => {
    job = now else return false
    old_job = was else return true
    job == Job { ..old_job, stage: job.stage, has_worked: job.has_worked, hours: job.hours }
      and (old_job.stage is :active or job.stage == old_job.stage)
      and (job.stage is :active) == (after.member(job.member).status == :on_job(id))
  })

  tx.guard_rule("a job's terms are fixed, and its member is back once it's over", steps_forward)

  // The rules about places rely on the limit and the ending in a job's row. These keep them true.
  starts_true = after.jobs.all_changes(before.jobs, (_, was, now) => {
    job = now else return false
    was is not none
      or (job.hour_limit == before.policy().short_job_hours
        and job.sent_at == tx.now
        and job.stage is :active
        and not job.has_worked
        and job.hours == 0)
  })

  kept_starts_true =
    tx.keeps_rule("a job starts with no hours, under the hall's limit at that time", starts_true)
  proved require kept_starts_true

  ends_true = after.jobs.all_changes(before.jobs, (_, was, now) => {
    some(:ended(ending)) = now?.stage else return true
    was?.stage == now?.stage
      or (ending.at == tx.now and is_at_bottom(before, after, tx.now, ending.bottom))
  })

  kept_ends_true =
    tx.keeps_rule("a job's ending notes the bottom of the list at that time", ends_true)
  proved require kept_ends_true

  has_grounds = after.jobs.all_changes(before.jobs, (_, was, now) => {
    job = now else return false
    :ended(ending) = job.stage else return true
    was?.stage == job.stage or job.hours > 0 or ending.grounds is not none
  })

  kept_has_grounds = tx.keeps_rule("a job with no hours only ends on grounds", has_grounds)
  proved require kept_has_grounds

  refused_in_time = after.jobs.all_changes(before.jobs, (_, was, now) => {
    job = now else return false
    deadline = job.sent_at + Duration.from_seconds(before.policy().refusal_seconds)
    job.stage is not :refused
      or was?.stage == job.stage
      or (job.member == tx.user_id and tx.now < deadline)
      or is_neutral(tx, job)
  })

  kept_refused_in_time = tx.keeps_rule(
    "a job is refused by its member in time, or by a neutral dispatcher",
    refused_in_time,
  )
  proved require kept_refused_in_time

  ended_by_employer = after.jobs.all_changes(before.jobs, (_, was, now) => {
    job = now else return false
    job.stage is not :ended(_)
      or was?.stage == job.stage
      or job.contractor == tx.user_id
      or is_neutral(tx, job)
  })

  kept_ended_by_employer =
    tx.keeps_rule("a job is ended by its contractor, or by a neutral dispatcher", ended_by_employer)
  proved require kept_ended_by_employer

  // Tally's claim keeps its numbers within the share, and this keeps them true.
  tallies_match = after.contractors.all_changes(
    before.contractors,
    (id, _, _) => is_tally_true(after, id),
  )
    and after.jobs.all_changes(
      before.jobs,
      (_, _, now) => now is some(job) and is_tally_true(after, job.contractor),
    )
  tx.guard_rule("a contractor's tally counts their hires", tallies_match)

  hours_add_up = after.shifts.totals_match(
    before.shifts,
    key: shift => shift.job,
    amount: shift => shift.hours.units,
    totals: after.jobs,
    totals_before: before.jobs,
    total: job => job.hours.units,
  )

  kept_hours_add_up = tx.keeps_rule("a job's hours are those of its shifts", hours_add_up)
  proved require kept_hours_add_up

  by_employer = after.shifts.all_changes(before.shifts, ((member, _, id), _, now) => {
    job = after.jobs.get(id) else return false
    now?.job == id
      and job.member == member
      and (job.contractor == tx.user_id or is_neutral(tx, job))
  })

  kept_by_employer =
    tx.keeps_rule("a job's contractor or a neutral dispatcher reports its hours", by_employer)
  proved require kept_by_employer

  // This goes by the day, so that no figure can be lowered under cover of raising another.
  hours_stay = after.shifts.all_changes(before.shifts, ((_, _, id), was, now) => {
    (some(earlier), some(job)) = (was, before.jobs.get(id)) else return true
    job.stage is not :ended(_)
      or (now is some(shift) and shift.hours >= earlier.hours)
      or is_neutral(tx, job)
  })

  kept_hours_stay =
    tx.keeps_rule("once a job has ended, only a neutral dispatcher takes hours away", hours_stay)
  proved require kept_hours_stay
}

fn guard_reports(before: State, after: State, edit tx: Tx) {
  on_record = after.shifts.all_changes(before.shifts, ((_, date, job), _, _) => {
    key = (job, after.reports.count_under(job))
    not before.reports.has(key) and after.reports.get(key)?.date == date
  })

  kept_on_record = tx.keeps_rule("every change to a day's hours has a new report", on_record)
  proved require kept_on_record

  are_true = after.reports.all_changes(before.reports, ((id, _), was, now) => {
    report = now else return false
    job = after.jobs.get(id) else return false
    day = (job.member, report.date, id)
    was is none
      and after.shifts.get(day)?.hours == report.hours
      and before.shifts.get(day)?.hours == report.was
      and report.by == tx.user_id
      and report.at == tx.now
      and (job.contractor == tx.user_id or is_neutral(tx, job))
  })

  kept_are_true = tx.keeps_rule("a report is true, and is never rewritten", are_true)
  proved require kept_are_true
}

fn is_tally_true(state: State, id: Str) -> Bool {
  tally = state.contractor(id).tally
  tally.by_name == state.jobs.count_by(it => it.hires, (id, tally.period, Route.by_name.name))
    and tally.from_list
      == state.jobs.count_by(it => it.hires, (id, tally.period, Route.in_turn.name))
}

fn guard_setting_a_share(before: State, after: State, edit tx: Tx) {
  by_dispatcher = after.contractors.all_changes(before.contractors, (id, was, now) => {
    is_same = was?.name == now?.name
      and was?.tally.percent == now?.tally.percent
      and was?.tally.period == now?.tally.period
    now is not none and (is_same or has_power_over(tx, id))
  })

  kept = tx.keeps_rule(
    "a dispatcher sets a share for others, and no contractor is removed",
    by_dispatcher,
  )
  proved require kept
}

fn guard_job_pay(before: State, after: State, edit tx: Tx) {
  pays_as_filled = after.jobs.all_changes(before.jobs, (_, was, now) => {
    job = now else return false
    job.pay
      == if was is some(old_job) { old_job.pay } else { before.calls.get(job.call)?.terms?.pay }
  })

  kept = tx.keeps_rule("a job keeps the pay that its call was filled at", pays_as_filled)
  proved require kept
}
