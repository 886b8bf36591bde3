// The rules about raising a call's pay.
part of state

fn guard_own_pay(before: State, after: State, edit tx: Tx) {
  own_pay = after.calls.all_changes(before.calls, (_, was, now) => {
    (some(old_call), some(call)) = (was, now) else return true
    call.terms == old_call.terms
      or (old_call.contractor == tx.user_id
        and old_call.closes_at() is some(closes_at)
        and tx.now < closes_at)
  })

  kept = tx.keeps_rule("only its contractor changes a call's pay, while bidding is open", own_pay)
  proved require kept
}

// Bids and cards set a least pay and no most, so only a fall in pay could take one away.
fn guard_pay_never_falls(before: State, after: State, edit tx: Tx) {
  never_falls = after.calls.all_changes(before.calls, (_, was, now) => {
    (some(old_terms), some(terms)) = (was?.terms, now?.terms) else return true
    terms.pay >= old_terms.pay
  })

  kept = tx.keeps_rule("a call's pay never falls", never_falls)
  proved require kept
}

// Calls are filled in the order of their closing times and ids, so this keeps that order too.
fn guard_closing_time(before: State, after: State, edit tx: Tx) {
  closes_as_before = after.calls.all_changes(before.calls, (_, was, now) => {
    (some(old_call), some(call)) = (was, now) else return true
    call.terms == old_call.terms or call.stage == old_call.stage
  })

  kept = tx.keeps_rule("a change of pay doesn't move a call's closing", closes_as_before)
  proved require kept
}

fn guard_time_to_answer(before: State, after: State, edit tx: Tx) {
  leaves_time = after.calls.all_changes(before.calls, (_, was, now) => {
    (some(old_call), some(call)) = (was, now) else return true
    notice = Duration.from_ms(500 * before.policy().bidding_seconds)
    call.terms == old_call.terms
      or (call.closes_at() is some(closes_at) and tx.now + notice <= closes_at)
  })

  kept = tx.keeps_rule("members have half a period of bidding to answer a new pay", leaves_time)
  proved require kept
}

// That's its posted pay, and the marks of any saved cut (old_cuts.stet).
fn guard_past_pay(before: State, after: State, edit tx: Tx) {
  past_is_true = after.calls.all_changes(before.calls, (_, was, now) => {
    call = now else return false
    old_call = was else return call.past_pay is none
    is_past_pay_true(old_call, call)
  })

  kept = tx.keeps_rule(
    "the pay that a call has had is kept",
    past_is_true and after.last_cut == before.last_cut,
  )
  proved require kept
}

fn is_past_pay_true(was: Call, now: Call) -> Bool {
  if now.terms == was.terms { return now.past_pay == was.past_pay }
  (some(old_terms), some(past)) = (was.terms, now.past_pay) else return false
  past.posted == (was.past_pay?.posted else old_terms.pay)
    and past.last_cut == was.past_pay?.last_cut
}
