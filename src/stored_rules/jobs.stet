// The rules about starting, ending and refusing a job.
part of state

fn guard_job_pay(before: State, after: State, edit tx: Tx) {
  pays_as_filled = after.jobs.all_changes(before.jobs, (_, was, now) => {
    job = now else return false
    job.pay
      == if was is some(old_job) { old_job.pay } else { before.calls.get(job.call)?.terms?.pay }
  })

  kept = tx.keeps_rule("a job keeps the pay that its call was filled at", pays_as_filled)
  proved require kept
}

fn guard_job_terms(before: State, after: State, edit tx: Tx) {
  steps_forward = after.jobs.all_changes(before.jobs, (id, was, now) => {
    job = now else return false
    old_job = was else return true
    job == Job { ..old_job, stage: job.stage, has_worked: job.has_worked, hours: job.hours }
      and (old_job.stage is :active or job.stage == old_job.stage)
      and (job.stage is :active) == (after.member(job.member).status == :on_job(id))
  })

  tx.guard_rule("a job's terms are fixed, and its member is back once it's over", steps_forward)
}

// `replay` works out places from the limit in a job's row, so that has to be true.
fn guard_job_start(before: State, after: State, edit tx: Tx) {
  starts_true = after.jobs.all_changes(before.jobs, (_, was, now) => {
    job = now else return false
    was is not none
      or (job.hour_limit == before.policy().short_job_hours
        and job.sent_at == tx.now
        and job.stage is :active
        and not job.has_worked
        and job.hours == 0)
  })

  kept =
    tx.keeps_rule("a job starts with no hours, under the hall's limit at that time", starts_true)
  proved require kept
}

// `replay` also relies on the bottom of the list that's in a job's ending.
fn guard_job_ending(before: State, after: State, edit tx: Tx) {
  ends_true = after.jobs.all_changes(before.jobs, (_, was, now) => {
    some(:ended(ending)) = now?.stage else return true
    was?.stage == now?.stage
      or (ending.at == tx.now and is_at_bottom(before, after, tx.now, ending.bottom))
  })

  kept = tx.keeps_rule("a job's ending notes the bottom of the list at that time", ends_true)
  proved require kept
}

fn guard_grounds(before: State, after: State, edit tx: Tx) {
  has_grounds = after.jobs.all_changes(before.jobs, (_, was, now) => {
    job = now else return false
    :ended(ending) = job.stage else return true
    was?.stage == job.stage or job.hours > 0 or ending.grounds is not none
  })

  kept = tx.keeps_rule("a job with no hours only ends on grounds", has_grounds)
  proved require kept
}

fn guard_who_refuses(before: State, after: State, edit tx: Tx) {
  refused_in_time = after.jobs.all_changes(before.jobs, (_, was, now) => {
    job = now else return false
    deadline = job.sent_at + Duration.from_seconds(before.policy().refusal_seconds)
    job.stage is not :refused
      or was?.stage == job.stage
      or (job.member == tx.user_id and tx.now < deadline)
      or is_neutral(tx, job)
  })

  kept = tx.keeps_rule(
    "a job is refused by its member in time, or by a neutral dispatcher",
    refused_in_time,
  )
  proved require kept
}

fn guard_who_ends(before: State, after: State, edit tx: Tx) {
  ended_by_employer = after.jobs.all_changes(before.jobs, (_, was, now) => {
    job = now else return false
    job.stage is not :ended(_)
      or was?.stage == job.stage
      or job.contractor == tx.user_id
      or is_neutral(tx, job)
  })

  kept =
    tx.keeps_rule("a job is ended by its contractor, or by a neutral dispatcher", ended_by_employer)
  proved require kept
}
