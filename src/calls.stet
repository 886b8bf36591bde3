// The routes for contractors' calls and members' bids on them.
import error
import json { Json }
import server/http { Created, Reply, Request, Response, SignedIn }
import server/verbs { Verbs }
import ./access
import ./bidding
import ./hall_rules
import ./paging { Page, Wanted }
import ./policy { Policy }
import ./state { Bid, Call, database, max_daily_calls, PastPay, State, Withdrawal }
import ./terms { CallTerms, Days, Description, Headcount, Pay, Skills }

pub fn add_routes(edit router: http.Router<Text>) {
  router.write("POST /calls", post)
  router.read("GET /calls", list_open)
  router.read("GET /contractors/:id/calls", list_own)
  router.read("GET /calls/:id", show)
  router.write("PATCH /calls/:id", raise_pay)
  router.write("POST /calls/:id/cancel", cancel)
  router.write("PUT /calls/:id/bid", place_bid)
  router.write("DELETE /calls/:id/bid", withdraw_bid)
}

const max_open_calls = 200  // for each contractor

// Only a member is sent `has_bid`, and only the contractor and dispatchers are sent `by_name`.
// The terms are always sent, as nulls if there are none.
pub data CallView is Json {
  id: Text,
  contractor: Text,
  contractor_name: Text,
  description: Text,
  skills: Skills,
  headcount: Int,
  area: Text??,
  pay: Pay??,
  posted_pay: Pay??,
  days: Days??,
  hired: Int,
  posted_at: Moment,
  status: Text,
  closes_at: Moment?,
  by_name: List<Text>?,
  has_bid: Bool?,
}

fn view(state: State, caller: SignedIn<Text>, id: Str, call: Call) -> CallView {
  CallView {
    id,
    contractor: call.contractor,
    contractor_name: state.contractor(call.contractor).name,
    description: call.description,
    skills: call.skills,
    headcount: call.headcount,
    area: some(call.terms?.area),
    pay: some(call.terms?.pay),
    posted_pay: some(call.posted_pay()),
    days: some(call.terms?.days),
    hired: state.hired(id),
    posted_at: call.posted_at,
    status: match call.stage {
      :open(_) => "open"
      :closed => "closed"
      :canceled => "canceled"
    },
    closes_at: call.closes_at(),
    by_name: if access.acts_for(caller, call.contractor) { call.by_name } else { none },
    has_bid: if state.members.has(caller.id) {
      has_own_bid(state, id, call, caller.id)
    } else {
      none
    },
  }
}

// The member is signed in, so their account isn't disabled.
fn has_own_bid(state: State, id: Str, call: Call, member: Str) -> Bool {
  bidding.has_bid(state, id, call, member, state.bids.get((id, member)), is_disabled: () => false)
}

data NewCall is Json {
  description: Description,
  skills: Skills = [],
  headcount: Headcount,
  by_name: List<Text> = [],
  area: Text?,
  pay: Pay?,
  days: Days?,
}

fn NewCall.terms(self, policy: Policy) -> CallTerms? {
  match (@area, @pay, @days) {
    (some(area), some(pay), some(days)) => {
      hall_rules.check_area(policy, area)
      CallTerms { area, pay, days }
    }
    (none, none, none) if policy.areas.is_empty() => none
    else => fail error.new(422, "give the call's area, pay and days", code: "terms_needed")
  }
}

fn post(caller: SignedIn<Text>, request: Request, new: NewCall) -> Response {
  database.write(request, caller, (state, tx) => {
    access.permit_contractor(state, caller)
    NewCall { description, skills, headcount, by_name, .. } = new
    if by_name.size > headcount or Set.of(by_name).size != by_name.size {
      fail error.bad_request(
        "name each member once, and no more than the headcount",
        code: "bad_names",
      )
    }

    if not by_name.all(member => state.members.has(member)) {
      fail error.new(422, "one of those ids isn't a member's", code: "no_such_member")
    }

    terms = new.terms(state.policy())
    if state.calls.count_by(it => it.open_by_contractor, caller.id) >= max_open_calls {
      fail error.conflict("you have too many open calls", code: "too_many_calls")
    }

    if state.daily_calls(caller.id, tx.now) >= max_daily_calls {
      fail error.conflict("you've posted too many calls in 24 hours", code: "too_many_calls")
    }

    stage = state.new_bidding(tx.now)
    call = Call {
      contractor: tx.user_id,
      description,
      skills,
      headcount,
      by_name,
      posted_at: tx.now,
      stage,
      terms,
    }

    id = tx.new_id()
    state.calls.insert(id, call)
    Created(view(state, caller, id, call)).respond()
  })
}

// These are in the order that they'll be filled.
fn list_open(caller: SignedIn<Text>, request: Request, wanted: Wanted) -> Page<CallView> {
  database.read(request, state => {
    access.permit_hall(state, caller)
    open = state.calls.all_by(it => it.closes)
    paging.reply(open.page(wanted.from, wanted.limit, (id, call) => view(state, caller, id, call)))
  })
}

fn list_own(caller: SignedIn<Text>, request: Request, id: Str, wanted: Wanted) -> Page<CallView> {
  database.read(request, state => {
    (contractor_id, _) = access.contractor(state, caller, id)
    own = state.calls.all_with_key(it => it.contractor, contractor_id).reversed()
    paging.reply(
      own.page(wanted.from, wanted.limit, (call_id, call) => view(state, caller, call_id, call))
    )
  })
}

fn show(caller: SignedIn<Text>, request: Request, id: Str) -> CallView {
  database.read(request, state => one_call(state, caller, id))
}

pub fn one_call(state: State, caller: SignedIn<Text>, id: Str) -> CallView {
  view(state, caller, id, access.visible_call(state, caller, id))
}

data NewPay is Json { pay: Pay }

// Anyone but its contractor is refused, whatever they've sent.
fn raise_pay(
  caller: SignedIn<Text>,
  request: Request,
  id: Str,
  body: http.Later<NewPay>,
) -> Response {
  database.write(request, caller, (state, tx) => {
    call = access.call_to_raise(state, tx, id)
    pay = body.read().pay
    time_left = bidding_left(call, tx.now)
    save_raise(edit state, id, pay, time_left)
    http.json_of(200, view(state, caller, id, state.call(id)))
  })
}

// The pay that the call already has is accepted, and changes nothing.
fn save_raise(edit state: State, id: Str, pay: Pay, time_left: Duration) {
  // Nobody loses a bid, whether it's by hand or by card.
  claim if succeeds {
    (old state).calls.row(id) is some(before)
      and state.calls.row(id) is some(after)
      and bidding.keeps_every_bid(before, after)
  }

  call = state.call(id)
  terms = call.terms else fail error.conflict("that call has no pay to change", code: "no_terms")
  was = terms.pay
  if pay == was { return }
  if pay < was {
    fail error.conflict("to pay less, cancel the call and post another", code: "pay_cut")
  }

  // Those who passed the call up at its old pay need time to bid.
  if time_left * 2 < Duration.from_seconds(state.policy().bidding_seconds) {
    fail error.conflict("it's too near closing to raise that call's pay", code: "pay_fixed")
  }

  past_pay = call.past_pay else PastPay { posted: was }
  state.calls.put(id, Call { ..call, terms: CallTerms { ..terms, pay }, past_pay })
}

fn cancel(caller: SignedIn<Text>, request: Request, id: Str) -> Response {
  database.write(request, caller, (state, tx) => {
    access.permit_canceling(state, tx, id)
    state.cancel_call(id)
    http.json_of(200, view(state, caller, id, state.call(id)))
  })
}

// Any member may bid. Whether they can be sent is judged when the call is filled.
fn place_bid(caller: SignedIn<Text>, request: Request, id: Str) -> Response {
  database.write(request, caller, (state, tx) => {
    check_bidding(state, caller, id, tx.now)
    state.bids.put((id, tx.user_id), Bid { at: tx.now, pay: state.call(id).terms?.pay })
    http.empty(204)
  })
}

// This also stops any card of theirs from bidding on the call, for good.
fn withdraw_bid(caller: SignedIn<Text>, request: Request, id: Str) -> Response {
  database.write(request, caller, (state, tx) => {
    check_bidding(state, caller, id, tx.now)
    state.bids.remove((id, tx.user_id))
    state.withdrawals.put((id, tx.user_id), Withdrawal { at: tx.now })
    http.empty(204)
  })
}

fn check_bidding(state: State, caller: SignedIn<Text>, id: Str, now: Moment) {
  access.permit_member(state, caller)
  _ = bidding_left(error.found(state.calls.get(id)), now)
}

// Fails unless bidding on the call is open.
fn bidding_left(call: Call, now: Moment) -> Duration {
  if call.closes_at() is some(closes_at) and now < closes_at { return closes_at - now }
  fail error.conflict("bidding on that call is over", code: "bidding_closed")
}
