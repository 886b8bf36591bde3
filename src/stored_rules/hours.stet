// The rules about reporting hours.
part of state

fn guard_hours_add_up(before: State, after: State, edit tx: Tx) {
  hours_add_up = after.shifts.totals_match(
    before.shifts,
    key: shift => shift.job,
    amount: shift => shift.hours.units,
    totals: after.jobs,
    totals_before: before.jobs,
    total: job => job.hours.units,
  )

  kept = tx.keeps_rule("a job's hours are those of its shifts", hours_add_up)
  proved require kept
}

fn guard_who_reports(before: State, after: State, edit tx: Tx) {
  by_employer = after.shifts.all_changes(before.shifts, ((member, _, id), _, now) => {
    job = after.jobs.get(id) else return false
    now?.job == id
      and job.member == member
      and (job.contractor == tx.user_id or is_neutral(tx, job))
  })

  kept = tx.keeps_rule("a job's contractor or a neutral dispatcher reports its hours", by_employer)
  proved require kept
}

// This goes by the day, so that no figure can be lowered under cover of raising another.
fn guard_fewer_hours(before: State, after: State, edit tx: Tx) {
  hours_stay = after.shifts.all_changes(before.shifts, ((_, _, id), was, now) => {
    (some(earlier), some(job)) = (was, before.jobs.get(id)) else return true
    job.stage is not :ended(_)
      or (now is some(shift) and shift.hours >= earlier.hours)
      or is_neutral(tx, job)
  })

  kept =
    tx.keeps_rule("once a job has ended, only a neutral dispatcher takes hours away", hours_stay)
  proved require kept
}

fn guard_hours_recorded(before: State, after: State, edit tx: Tx) {
  on_record = after.shifts.all_changes(before.shifts, ((_, date, job), _, _) => {
    key = (job, after.reports.count_under(job))
    not before.reports.has(key) and after.reports.get(key)?.date == date
  })

  kept = tx.keeps_rule("every change to a day's hours has a new report", on_record)
  proved require kept
}

fn guard_true_reports(before: State, after: State, edit tx: Tx) {
  are_true = after.reports.all_changes(before.reports, ((id, _), was, now) => {
    report = now else return false
    job = after.jobs.get(id) else return false
    day = (job.member, report.date, id)
    was is none
      and after.shifts.get(day)?.hours == report.hours
      and before.shifts.get(day)?.hours == report.was
      and report.by == tx.user_id
      and report.at == tx.now
      and (job.contractor == tx.user_id or is_neutral(tx, job))
  })

  kept = tx.keeps_rule("a report is true, and is never rewritten", are_true)
  proved require kept
}
