// Runs a hall for hundreds of random steps, beside a plain model of its rules that calls none of
// the server's code. The model has no place numbers. It's one queue of marks, with a mark for each
// time that someone came to the bottom, or would have if their job had been long enough.
import json
import random
import server/scenarios { kill, move_clock, start, TestClient, wait }
import ./scenes {
  change_pay, column, is_refused, job_of, job_pay, listed, list_order, log_in, new_contractor,
  north_and_south, Person, post_call, put_card, refuse_job, remove_card, report_hours, shows_bid,
  withdraw, with_server,
}

const hour_limit = 20
const refusals_allowed = 1
const share = 40

// Every report is for this date, so that it replaces the last even if a run has passed midnight.
const work_date = "2027-03-01"

const names: List<Text> = ["ann", "bo", "cy", "di", "ed", "flo"]

const areas: List<Text> = ["north", "south"]
const term_names: List<Text> = ["area", "pay", "days"]

data Terms { area: Text, pay: Int, days: Int }

// A minimum of 0 stands for none.
data Wish { areas: List<Text>, pay: Int, days: Int }

fn shortfall(card: Wish?, given: Terms?) -> List<Text> {
  (some(wish), some(terms)) = (card, given) else return []
  is_short = [not wish.areas.has(terms.area), terms.pay < wish.pay, terms.days < wish.days]
  var failed = List<Text>()
  for at, name in term_names {
    if is_short[at] { failed.push(name) }
  }

  failed
}

data Work { call: Size, is_by_name: Bool, pay: Int?, hours: Int = 0 }

data Mark { who: Size, refusals: Int = 0 }

// `mark` was the last in the queue when the job ended.
data PastJob { id: Text, hours: Int, mark: Size }

// `start` is their mark from signing the list or from too many refusals, and `mark` is where they
// are now.
data Worker {
  is_welder: Bool,
  start: Size,
  mark: Size,
  is_excused: Bool = false,
  card: Wish? = none,
  work: Work? = none,
  past_jobs: List<PastJob> = [],
  short_hours: Int = 0,
  all_hours: Int = 0,
  reasons: List<Text> = [],
  knows_from_call: Size = 0,  // Missing an earlier call than this isn't held against them.
}

// `posted` is its terms when it was posted, and `cards` is everyone's card at that time. Those who
// are `done` have withdrawn or been sent.
data Opening {
  id: Text,
  needs_welder: Bool,
  places: Int,
  bidders: List<Size>,
  named: List<Size>,
  terms: Terms?,
  posted: Terms?,
  cards: List<Wish?>,
  done: List<Size>,
}

fn Opening.has_bid(self, who: Size, card: Wish?) -> Bool {
  is_covered = card is not none and @terms is not none and shortfall(card, @terms).is_empty()
  @bidders.has(who) or (is_covered and not @done.has(who))
}

data Model {
  workers: List<Worker>,
  queue: List<Mark>,
  calls: List<Opening> = [],
  open: List<Size> = [],
  by_name: Int = 0,
  from_list: Int = 0,
  corrections: Int = 0,
  has_areas: Bool = false,
  excuses: List<Text> = ["area"],
  sent_by_card: Int = 0,
  excused_by_card: Int = 0,
  late: List<Size> = [],  // the open calls that are in the second half of their bidding
  raises: Int = 0,
  raises_refused: Int = 0,
  cuts_refused: Int = 0,
}

fn Model.waiting(self) -> List<Size> {
  var waiting = List<Size>()
  for at, mark in @queue {
    if @workers[mark.who].mark == at and @workers[mark.who].work is none { waiting.push(mark.who) }
  }

  waiting
}

fn Model.touch(edit self, who: Size) { @workers[who].knows_from_call = @calls.size }

fn Model.send_to_bottom(edit self, who: Size) {
  @workers[who].start = @queue.size
  @queue.push(Mark { who })
  @add_up_hours(who)
}

fn Model.add_up_hours(edit self, who: Size) {
  edit worker = @workers[who]
  var mark = worker.start, total = 0
  for job in worker.past_jobs.filter(past => past.mark > worker.start) {
    total += job.hours
    if total >= hour_limit {
      mark = job.mark
      total = 0
    }
  }

  worker.mark = mark
  worker.short_hours = total
}

fn Model.refuse(edit self, who: Size) {
  mark = @workers[who].mark
  @queue[mark].refusals += 1
  if @queue[mark].refusals > refusals_allowed { @send_to_bottom(who) } else { @add_up_hours(who) }
  @touch(who)
}

fn Model.excuse_for(self, who: Size, call: Opening) -> Text {
  if @workers[who].is_excused { return "excused" }
  if call.needs_welder and not @workers[who].is_welder { return "lacks_skill" }
  (card, failed) = (@workers[who].card, shortfall(@workers[who].card, call.terms))
  if call.has_bid(who, card) { return "requested_by_name" }
  if failed.is_empty() { "no_bid" } else { "outside_card {json.encode(failed)}" }
}

fn Model.fill(edit self, number: Size) {
  (call, waiting) = (copy @calls[number], @waiting())
  able = waiting.filter(who => @excuse_for(who, call) == "requested_by_name")
  var named = List<Size>()
  for who in able {
    has_room = 100 * (@by_name + 1) <= share * (@by_name + 1 + @from_list)
    if call.named.has(who) and has_room and named.size < call.places {
      named.push(who)
      @by_name += 1
    }
  }

  others = able.filter(who => not named.has(who))
  in_turn = others.first_items(call.places - named.size)
  for at, who in waiting {
    behind = waiting[at + 1..]
    if named.has(who) or in_turn.has(who) {
      @workers[who].work = Work { call: number, is_by_name: named.has(who), pay: call.terms?.pay }
      @calls[number].places -= 1
      @calls[number].bidders.retain(other => other != who)
      @calls[number].done.push(who)
      if not call.bidders.has(who) { @sent_by_card += 1 }
    } else if behind.any(other => named.has(other) or in_turn.has(other)) {
      reason = @excuse_for(who, call)
      @workers[who].reasons.insert(0, copy reason)
      had_no_bid = reason == "no_bid" or reason.starts_with("outside_card")
      could_have_had_it = had_no_bid and behind.any(other => in_turn.has(other))
      if not could_have_had_it or number < @workers[who].knows_from_call { continue }
      ruled_out = shortfall(call.cards[who], call.posted)
      if ruled_out.any(term => @excuses.has(term)) { @excused_by_card += 1 } else { @refuse(who) }
    }
  }
}

data Hall { dispatcher: TestClient, firm: Person, members: List<Person> }

fn some_of(edit rng: random.Rng, in_ten: Int) -> List<Size> {
  var chosen = List<Size>()
  for who in 0..names.size {
    if rng.below(10) < in_ten { chosen.push(who) }
  }

  chosen
}

fn post_and_bid(hall: Hall, edit model: Model, edit rng: random.Rng) {
  (places, needs_welder) = (1 + rng.below(3), rng.below(4) == 0)
  var bidders = some_of(edit rng, 7)
  wanted = some_of(edit rng, 4)

  // Those who are lowest on the list are asked for, since they're the likeliest to pass someone.
  lowest_last = model.waiting().filter(who => wanted.has(who))
  away = wanted.filter(who => not lowest_last.has(who))
  named = copy (away + lowest_last).last_items(places)
  skills: List<Text> = if needs_welder { ["welding"] } else { [] }
  var terms: Terms? = none, written = "", done = List<Size>()
  if model.has_areas {
    (area, pay, days) = (areas[rng.below(2)], 40 + rng.below(3), 1 + rng.below(3))
    terms = Terms { area, pay, days }
    written = "{area}/{pay}/{days}"
    bidders.retain(_ => rng.below(3) == 0)
    done = some_of(edit rng, 1)
  }

  call = post_call(hall.firm, places, skills, named.map(who => copy hall.members[who]), written)
  for who in done { withdraw(call, hall.members[who]) }

  scenes.bid(call, bidders.map(who => copy hall.members[who]))
  model.open.push(model.calls.size)
  cards = model.workers.map(worker => copy worker.card)
  model.calls.push(Opening {
    id: call,
    needs_welder,
    places,
    bidders,
    named,
    terms,
    posted: terms,
    cards,
    done,
  })
}

// Tries to change an open call's pay, after which someone near the top of the list may bid on it or
// withdraw. Whoever is last bids again, since a missed bid only counts if someone behind it is
// sent.
fn haggle(hall: Hall, edit model: Model, edit rng: random.Rng) {
  number = rng.choice(model.open) else return
  waiting = model.waiting()
  who = rng.choice(waiting.first_items(2)) else return
  if model.late.is_empty() and rng.below(12) == 0 {
    move_clock(160s)
    model.late = copy model.open
  }

  edit call = model.calls[number]
  (some(terms), some(posted)) = (call.terms, call.posted) else return
  was = terms.pay
  (pay, roll) = (38 + rng.below(7), rng.below(4))
  reply = change_pay(hall.firm, call.id, "{pay}")
  if pay < was {
    expect is_refused(reply, 409, "pay_cut")
    model.cuts_refused += 1
  } else if pay > was and model.late.has(number) {
    expect is_refused(reply, 409, "pay_fixed")
    model.raises_refused += 1
  } else {
    expect reply.json_at("posted_pay") == "{posted.pay}.00"
    call.terms = Terms { ..terms, pay }
    if pay > was { model.raises += 1 }
  }

  var bidders = copy waiting.last_items(1)
  if roll < 2 { bidders.push(who) }
  for bidder in bidders {
    scenes.bid(call.id, [hall.members[bidder]])
    call.bidders.push_unique(bidder)
  }

  if roll == 2 {
    withdraw(call.id, hall.members[who])
    call.bidders.retain(other => other != who)
    call.done.push(who)
  }

  for other, member in hall.members {
    expect shows_bid(member, call.id) == call.has_bid(other, model.workers[other].card)
  }
}

// Changes a member's card, or sometimes the hall's rules about cards. Neither is a `touch`.
fn change_cards(hall: Hall, edit model: Model, edit rng: random.Rng) {
  (who, roll) = (rng.below(names.size), rng.below(10))
  if roll == 0 {
    model.has_areas = rng.below(6) > 0
    model.excuses = term_names.filter(_ => rng.below(3) > 0)
    named: List<Text> = if model.has_areas { areas } else { [] }
    rules = json.object().put("areas", named).put("card_excuses", model.excuses).finish()
    expect hall.dispatcher.patch("/rules", rules).status() == 200
  } else if roll == 1 {
    remove_card(hall.members[who])
    model.workers[who].card = none
  } else if model.has_areas {
    wish = Wish {
      areas: if rng.below(2) == 0 { areas } else { [areas[rng.below(2)]] },
      pay: [0, 0, 41, 42][rng.below(4)],
      days: [0, 0, 2, 3][rng.below(4)],
    }

    var body = json.object().put("areas", wish.areas)
    if wish.pay > 0 { body = body.put("min_pay", wish.pay) }
    if wish.days > 0 { body = body.put("min_days", wish.days) }
    put_card(hall.members[who], body.finish())
    model.workers[who].card = wish
  }
}

// Each pass's reason, newest first, with any terms that it lists.
fn reasons_of(member: TestClient) -> List<Text> {
  passes = member.get("/members/me/passes?limit=200")
  var reasons = column(passes, "reason")
  for at in 0..reasons.size {
    if reasons[at] == "outside_card" { reasons[at].add(" {passes.json_at("items.{at}.unmet")}") }
  }

  reasons
}

// Someone who is on a job either turns it down or works a day, after which it may end.
fn go_on_with_job(hall: Hall, edit model: Model, edit rng: random.Rng, who: Size, work: Work) {
  expect job_pay(hall.members[who]) == if work.pay is some(pay) { "{pay}.00" } else { "null" }
  if work.hours == 0 and rng.below(4) == 0 {
    expect refuse_job(hall.members[who]).status() == 200
    model.workers[who].work = none
    model.refuse(who)
    if work.is_by_name { model.by_name -= 1 }
    model.calls[work.call].places += 1
    model.open.push_unique(work.call)
    return
  }

  (job, hours) = (job_of(hall.members[who]), 5 * (1 + rng.below(3)))
  expect report_hours(hall.firm.client, job, work_date, "{hours}").status() == 200
  if work.hours == 0 and not work.is_by_name { model.from_list += 1 }
  model.workers[who].all_hours += hours - work.hours
  model.workers[who].work = Work { ..work, hours }
  if rng.below(4) == 0 { return }

  expect hall.firm.client.post("/jobs/{job}/end", "").status() == 200
  model.workers[who].work = none
  model.workers[who].past_jobs.push(PastJob { id: job, hours, mark: model.queue.size })
  model.queue.push(Mark { who })
  model.add_up_hours(who)
  model.touch(who)
}

// Changes the hours of one of their last few jobs, wherever they are now. The contractor tries
// first, and a dispatcher does it if they're fewer.
fn correct_past_job(hall: Hall, edit model: Model, edit rng: random.Rng, who: Size) {
  (count, was) = (model.workers[who].past_jobs.size, model.workers[who].mark)
  if count == 0 { return }

  edit worker = model.workers[who]
  (at, hours) = (count - 1 - rng.below(min(count, 4)), 5 * rng.below(5))
  var reply = report_hours(hall.firm.client, worker.past_jobs[at].id, work_date, "{hours}")
  if hours < worker.past_jobs[at].hours {
    expect is_refused(reply, 403, "dispatcher_needed")
    reply = report_hours(hall.dispatcher, worker.past_jobs[at].id, work_date, "{hours}")
  }

  expect reply.status() == 200
  worker.all_hours += hours - worker.past_jobs[at].hours
  worker.past_jobs[at].hours = hours
  if worker.work is none { model.add_up_hours(who) }
  if model.workers[who].mark != was {
    model.touch(who)
    model.corrections += 1
  }
}

fn take_step(hall: Hall, edit model: Model, edit rng: random.Rng) {
  (who, roll) = (rng.below(names.size), rng.below(100))
  member = hall.members[who]
  if model.workers[who].work is some(work) and roll < 80 {
    go_on_with_job(hall, edit model, edit rng, who, work)
  } else if roll < 45 {
    post_and_bid(hall, edit model, edit rng)
  } else if roll < 88 {
    move_clock(5m)
    wait(3s)
    for call in replace(edit model.open, []) { model.fill(call) }
    model.late.clear()
  } else if roll < 95 {
    is_excused = rng.below(3) == 0
    body = json.object().put("standing", if is_excused { "excused" } else { "good" }).finish()
    expect hall.dispatcher.patch("/members/{member.id}", body).status() == 200
    model.workers[who].is_excused = is_excused
    model.touch(who)
  } else if roll < 98 and model.workers[who].work is none {
    _ = (member.client.delete("/members/me/place"), member.client.post("/members/me/place", ""))
    model.send_to_bottom(who)
    model.touch(who)
  } else {
    kill()
    start([])
  }
}

test "the server agrees with a plain queue" with scenarios {
  set_time_limit(5m)
  seed = each(1, 2, 3, 4)
  (has_cards, changes_pay) = each((false, false), (true, false), (true, true))
  var rng = random.new(seed)
  with_server(() => {
    dispatcher = log_in("hall")
    _ = dispatcher.patch(
      "/rules",
      `{"short_job_hours":20,"refusals_allowed":1,"bidding_seconds":300}`,
    )
    members = List.filled_by(
      names.size,
      who => listed(dispatcher, names[who], if who % 2 == 0 { ["welding"] } else { [] }),
    )
    hall = Hall { dispatcher, firm: new_contractor(dispatcher, "acme", share), members }
    var model = Model {
      workers: List.filled_by(names.size, who => Worker {
        is_welder: who % 2 == 0,
        start: who,
        mark: who,
      }),
      queue: List.filled_by(names.size, who => Mark { who }),
      has_areas: has_cards,
    }

    if has_cards { _ = dispatcher.patch("/rules", north_and_south) }

    // With haggling more members bid, so it takes more steps to meet each kind of missed bid.
    steps = if changes_pay { 800 } else { 300 }
    for _ in 0..steps {
      wait(10ms)  // so that no two steps have the same time
      take_step(hall, edit model, edit rng)
      if changes_pay {
        for _ in 0..rng.below(4) { haggle(hall, edit model, edit rng) }
      }

      if has_cards and rng.below(2) == 0 { change_cards(hall, edit model, edit rng) }
      if rng.below(3) == 0 {
        wait(10ms)
        correct_past_job(hall, edit model, edit rng, rng.below(names.size))
      }

      expect list_order(dispatcher) == model.waiting().map(who => copy names[who])
      for who in model.waiting() {
        (worker, me) = (model.workers[who], members[who].client.get("/members/me"))
        expect me.int_at("place.refusals") == model.queue[worker.mark].refusals
        expect me.json_at("place.short_job_hours") == "{worker.short_hours}.00"
      }

      tally = hall.firm.client.get("/contractors/me")
      expect tally.int_at("hires_by_name") == model.by_name
        and tally.int_at("hires_from_list") == model.from_list
    }

    for who, worker in model.workers {
      client = members[who].client
      expect reasons_of(client) == worker.reasons
      expect client.get("/members/me/coverage").json_at("hours") == "{worker.all_hours}.00"
    }

    expect model.by_name > 0
      and model.corrections > 0
      and model.workers.any(worker => worker.reasons.has("requested_by_name"))
    if has_cards { expect model.sent_by_card > 0 and model.excused_by_card > 0 }
    if changes_pay {
      expect model.raises > 0 and model.raises_refused > 0 and model.cuts_refused > 0
    }
  })
}
