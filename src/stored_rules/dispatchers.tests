import server/members
import ../history { Barred, RecordChanged }

test "a dispatcher amends the rules, and old versions stay" {
  hall = small_hall()
  expect broken_rule(hall, "hall", (state, _) => state.policies.put(2, adopted)) == ""
  expect broken_rule(hall, "ann", (state, _) => state.policies.put(2, adopted)).contains("amends")
  expect broken_rule(hall, "hall", (state, _) => state.policies.remove(1)).contains("amends")
}

test "only the first account appoints a dispatcher" {
  roles = [0, dispatcher_role, admin_role]
  (role, given) = (each(roles), each(roles))
  broken = broken_rule_as(small_hall(), "dan", role, (_, tx) => {
    spare = members.add_account(edit tx, "spare", members.no_password(), database)
    members.set_role(edit tx, spare.id, given, members.allowed_by_app(), database)
  })

  expect if given == 0 or role == admin_role { broken == "" } else { broken.contains("appoints") }
}

test "only a dispatcher keeps the roster, and nobody is removed" {
  hall = small_hall()
  skilled = Member { ..hall.member("ann"), skills: ["welding"] }
  event = Event.record_changed(RecordChanged { skills: ["welding"], standing: :good })
  expect broken_rule(hall, "hall", (state, tx) => state.record(edit tx, "ann", skilled, event))
    == ""
  expect broken_rule(hall, "ann", (state, tx) => state.record(edit tx, "ann", skilled, event))
    .contains("keeps the roster")
  expect broken_rule(hall, "hall", (state, _) => state.members.remove("ann"))
    .contains("nobody is removed")
}

test "only a dispatcher bars a member, who is told" {
  (user, is_told) = (each("hall", "acme"), each(false, true))
  broken = broken_rule(small_hall(), user, (state, tx) => {
    state.bars.put(("acme", "ann"), "No harness")
    if is_told {
      state.record(
        edit tx,
        "ann",
        state.member("ann"),
        :barred(Barred { contractor: "acme", grounds: "No harness" }),
      )
    }
  })

  expect if user == "hall" and is_told { broken == "" } else { broken.contains("bars a member") }
}

type Power =
  | enroll
  | rename_member
  | excuse
  | reset
  | rename_firm
  | set_share
  | bar
  | end
  | refuse
  | report

// Uses a dispatcher's power on Ann or Acme, and returns those who mustn't be the dispatcher.
fn use_power(edit state: State, edit tx: Tx, power: Power) -> List<Text> {
  (ann, acme) = (state.member("ann"), state.contractor("acme"))
  changed = RecordChanged { skills: [], standing: :good }
  match power {
    :enroll => {
      state.record(edit tx, "cy", Member { name: "Cy", skills: [] }, :record_changed(changed))
      return ["cy"]
    }
    :rename_member =>
      state.record(edit tx, "ann", Member { ..ann, name: "Anne" }, :record_changed(changed))
    :excuse => {
      event = Event.record_changed(RecordChanged { ..changed, standing: :excused })
      state.record(edit tx, "ann", Member { ..ann, standing: :excused }, event)
    }
    :reset => state.record(edit tx, "ann", ann, :password_reset)
    :rename_firm => state.contractors.put("acme", Contractor { ..acme, name: "Apex" })
    :set_share => state.contractors.put("acme", Contractor { ..acme, tally: Tally(100) })
    :bar => {
      state.bars.put(("acme", "ann"), "No harness")
      state.record(edit tx, "ann", ann, :barred(Barred {
        contractor: "acme",
        grounds: "No harness",
      }))
    }
    :end => {
      _ = end_job(edit state, tx.now)
      set_status(edit state, edit tx, "ann", :waiting(top), :job_ended(settled_at(top, 0)))
    }
    :refuse => refuse_job(edit state, edit tx)
    :report => work(edit state, "ann", 8, 8, by: tx.user_id)
  }

  match power {
    :rename_firm | :set_share => ["acme"]
    :bar | :refuse => ["ann", "acme"]
    else => ["ann"]
  }
}

test "nobody uses a dispatcher's powers on their own record" {
  var hall = busy_hall(), parties = List<Text>()
  _ = hall.jobs.update("ann", job => { job.sent_at = Moment.epoch() - 24h })
  (power, user) = (each(Power.all), each("ann", "acme", "bo", "cy"))
  broken = broken_rule_as(hall, user, dispatcher_role, (state, tx) => {
    parties = use_power(edit state, edit tx, power)
  })

  expect (broken != "") == parties.has(user)
}
