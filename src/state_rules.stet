// The list of the stored rules. They run after every change, whichever route or job made it, and
// nothing is saved if one is broken. One that uses `keeps_rule` is also proved of every route and
// job. They don't call the code that makes the decisions, or they would share its mistakes.
//
// Only the first that's broken is reported, so the tests that break them depend on this order.
part of state

pub State is saved_state.Stored {
  keeps_members = true

  fn rules(before: State, after: State, edit tx: Tx) {
    // A new table won't compile until it's listed here.
    State {
      policies: _,
      members: _,
      history: _,
      cards: _,
      past_cards: _,
      contractors: _,
      bars: _,
      calls: _,
      bids: _,
      withdrawals: _,
      dispatches: _,
      passes: _,
      jobs: _,
      shifts: _,
      reports: _,
      last_place_number: _,
      last_cut: _,
    } = after

    // One rule has to be kept here. Without a `proved require` of its own, this function wouldn't
    // pass the others' on to the routes and jobs. Its condition is in
    // stored_rules/dispatchers.stet.
    only_amended = is_fair_amendment(before, after, tx)
    kept = tx.keeps_rule("a dispatcher amends the rules, and old versions stay", only_amended)
    proved require kept

    // stored_rules/dispatchers.stet
    guard_appointments(edit tx)
    guard_roster(before, after, edit tx)
    guard_bars(before, after, edit tx)

    // stored_rules/places.stet
    guard_giving_up_a_place(before, after, edit tx)
    guard_fair_moves(before, after, edit tx)
    guard_due_moves(before, after, edit tx)
    guard_list_size(before, after, edit tx)

    // stored_rules/cards.stet
    guard_own_card(before, after, edit tx)
    guard_past_cards(before, after, edit tx)

    // stored_rules/calls.stet
    guard_call_terms(before, after, edit tx)
    guard_call_area(before, after, edit tx)
    guard_canceling(before, after, edit tx)
    guard_daily_calls(before, after, edit tx)

    // stored_rules/pay.stet
    guard_own_pay(before, after, edit tx)
    guard_pay_never_falls(before, after, edit tx)
    guard_closing_time(before, after, edit tx)
    guard_time_to_answer(before, after, edit tx)
    guard_past_pay(before, after, edit tx)

    // stored_rules/bids.stet
    guard_own_bids(before, after, edit tx)
    guard_withdrawals(before, after, edit tx)
    guard_bid_pay(before, after, edit tx)

    // stored_rules/dispatches.stet
    guard_reasons_fixed(before, after, edit tx)
    guard_properly_sent(before, after, edit tx)
    guard_rules_cited(before, after, edit tx)
    guard_contractor_enabled(before, after, edit tx)
    guard_true_reasons(before, after, edit tx)
    guard_missed_bids(before, after, edit tx)

    // stored_rules/jobs.stet
    guard_job_pay(before, after, edit tx)
    guard_job_terms(before, after, edit tx)
    guard_job_start(before, after, edit tx)
    guard_job_ending(before, after, edit tx)
    guard_grounds(before, after, edit tx)
    guard_who_refuses(before, after, edit tx)
    guard_who_ends(before, after, edit tx)

    // stored_rules/shares.stet
    guard_setting_a_share(before, after, edit tx)
    guard_tallies(before, after, edit tx)

    // stored_rules/hours.stet
    guard_hours_add_up(before, after, edit tx)
    guard_who_reports(before, after, edit tx)
    guard_fewer_hours(before, after, edit tx)
    guard_hours_recorded(before, after, edit tx)
    guard_true_reports(before, after, edit tx)

    // stored_rules/history.stet
    guard_changes_recorded(before, after, edit tx)
    guard_history_fixed(before, after, edit tx)
    guard_history_true(before, after, edit tx)
  }
}
