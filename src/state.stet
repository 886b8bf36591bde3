// The stored data. Its parts have the rules that every change to it has to pass.
part state_rules
part stored_rules/bids, stored_rules/calls, stored_rules/cards, stored_rules/dispatchers
part stored_rules/dispatches, stored_rules/history, stored_rules/hours, stored_rules/jobs
part stored_rules/pay, stored_rules/places, stored_rules/shares

import json { Json }
import time
import server/saved_state { Tx }
import server/store
import ./cards { Card, Term }
import ./history { Entry, Event, Refusal, Settled }
import ./old_cuts
import ./places { Place }
import ./policy { Adopted, Policy }
import ./selection { Reason, Route }
import ./share { Tally }
import ./terms {
  CallTerms, DayHours, Description, Headcount, Hours, Name, Pay, Skills, Standing, WorkedHours,
}

// The lowest role of an account that works for the hall.
pub const dispatcher_role = 1

// The first account outranks the dispatchers, so that it can dismiss one.
pub const admin_role = dispatcher_role + 1

// A dispatch is one change, which may write to everyone on the list, and a change has a size limit.
// Those on jobs count too, so that there's always room for them to return.
pub const max_signed = 10_000

// Every call stays in memory, even a canceled one, so a contractor's posts in 24 hours are limited.
pub const max_daily_calls = 500

pub type Status = off_list | waiting(Place) | on_job(Text)

// `changed_at` is the time of the latest entry in their history, leaving out changes of card.
pub data Member {
  name: Name,
  skills: Skills,
  standing: Standing = :good,
  status: Status = :off_list,
  changed_at: Moment = Moment.epoch(),
}

// Returns none unless they're on the list.
pub fn Member.place(self) -> Place? {
  if @status is :waiting(place) { place } else { none }
}

// `list` is the out-of-work list, and `signed` has everyone who is on it or will return to it.
pub data MemberIndexes { list: store.Index<Int>, signed: store.Index<Text> }

pub MemberIndexes is store.Indexes<Text, Member> {
  fn add_keys(edit self, id: Text, member: Member) {
    if member.status is not :off_list { @signed.add(id) }
    if member.place() is some(place) { @list.add_unique(place.number) }
  }
}

// The card that a member had when a call was posted, which they've changed since.
pub data PastCard { card: Card? }

pub data Contractor { name: Name, tally: Tally }

// `wakes_at` is when the dispatch job next looks at the call, which starts as `closes_at`.
pub data Bidding { closes_at: Moment, wakes_at: Moment }

pub type Stage = open(Bidding) | closed | canceled

// The pay that a call was posted at.
pub data PastPay {
  posted: Pay,
  last_cut: Text? = none,  // only in saved data (old_cuts.stet)
}

pub PastPay is store.Row { removed = ["lowest", "highest"] }

// `by_name` is the members that the contractor has asked for. `terms` has the pay as it is now, and
// `past_pay` is none until that first changes.
pub data Call {
  contractor: Text,
  description: Description,
  skills: Skills,
  headcount: Headcount,
  by_name: List<Text>,
  posted_at: Moment,
  stage: Stage,
  terms: CallTerms? = none,
  past_pay: PastPay? = none,
}

// Returns none if it has no terms.
pub fn Call.posted_pay(self) -> Pay? { @past_pay?.posted else @terms?.pay }

// Returns none unless it's open.
pub fn Call.closes_at(self) -> Moment? {
  if @stage is :open(bidding) { bidding.closes_at } else { none }
}

pub data CallIndexes {
  contractor: store.Index<Text>,
  posted: store.Index<(Text, Moment)>,  // by contractor
  open_by_contractor: store.Index<Text>,
  closes: store.Index<Moment>,
  wakes: store.Due,
}

pub CallIndexes is store.Indexes<Text, Call> {
  fn add_keys(edit self, _id: Text, call: Call) {
    @contractor.add(call.contractor)
    @posted.add((call.contractor, call.posted_at))
    if call.stage is :open(bidding) {
      @open_by_contractor.add(call.contractor)
      @closes.add(bidding.closes_at)
      @wakes.add(bidding.wakes_at)
    }
  }
}

// A bid by hand. `pay` is the call's at that time. A bid that was saved before pay could change has
// none, and was made at the posted pay.
pub data Bid { at: Moment, pay: Pay? }

pub Bid is store.Row {
  version = 2
  fn upgrade(take at: Moment) -> Bid { Bid { at, pay: none } }
}

pub data Withdrawal { at: Moment }

pub Withdrawal is store.Row {
  version = 2
  removed = ["was_undercut"]
  fn upgrade(take at: Moment) -> Withdrawal { Withdrawal { at } }
}

// One run down the list for a call.
pub data Dispatch { call: Text, at: Moment, openings: Int, rules_version: Int }

pub data DispatchIndexes { call: store.Index<Text> }

pub DispatchIndexes is store.Indexes<Text, Dispatch> {
  fn add_keys(edit self, _id: Text, dispatch: Dispatch) { @call.add(dispatch.call) }
}

// Why a member wasn't sent in a dispatch that sent someone behind them. `unmet` is the terms that
// their card failed, if that's the reason.
pub data Pass { position: Int, reason: Reason, is_refusal: Bool = false, unmet: List<Term>? = none }

pub data PassIndexes { dispatch: store.Index<(Text, Int)> }

pub PassIndexes is store.Indexes<(Text, Text), Pass> {
  fn add_keys(edit self, key: (Text, Text), pass: Pass) { @dispatch.add((key.1, pass.position)) }
}

// `bottom` is the place that the member got, or would have got, if the job reached the hour limit.
pub data Ending { at: Moment, bottom: Place, grounds: Description? = none }

pub type JobStage = active | ended(Ending) | refused

// `position` and `held` are where the member stood when they were sent. `has_worked` stays true
// once any hours have been reported, even if they're corrected to 0. `hour_limit` is the hall's
// limit when they were sent, since that's the one that they took the job under. `pay` is the
// call's at that time. A job that was saved before pay could change has none, and pays as posted.
pub data Job {
  call: Text,
  dispatch: Text,
  contractor: Text,
  member: Text,
  route: Route,
  share_period: Int,
  position: Int,
  held: Place,
  sent_at: Moment,
  hour_limit: Hours,
  stage: JobStage = :active,
  has_worked: Bool = false,
  hours: WorkedHours = 0,
  pay: Pay? = none,
}

pub data JobIndexes {
  dispatch: store.Index<Text>,
  member: store.Index<Text>,
  contractor: store.Index<Text>,
  sent: store.Index<(Text, Text)>,  // by call and member

  // These leave out the jobs that were refused.
  filling: store.Index<Text>,             // by call
  hires: store.Index<(Text, Int, Text)>,  // by contractor, share period and route
}

pub JobIndexes is store.Indexes<Text, Job> {
  fn add_keys(edit self, _id: Text, job: Job) {
    @dispatch.add(job.dispatch)
    @member.add(job.member)
    @contractor.add(job.contractor)
    @sent.add((job.call, job.member))
    if job.stage is :refused { return }

    @filling.add(job.call)
    if job.route is :by_name or job.has_worked {
      @hires.add((job.contractor, job.share_period, job.route.name))
    }
  }
}

// One day's work on a job.
pub data Shift { job: Text, hours: DayHours }

pub type ShiftKey = (Text, time.Date, Text)  // member, date and job

pub data ShiftIndexes { job: store.Index<Text> }

pub ShiftIndexes is store.Indexes<ShiftKey, Shift> {
  fn add_keys(edit self, _key: ShiftKey, shift: Shift) { @job.add(shift.job) }
}

// A report of one day's hours. `was` is the figure that it replaced, and `by` is who made it.
pub data Report { date: time.Date, hours: DayHours, was: DayHours?, by: Text, at: Moment }
pub Report is Json { writes_null = true }

// `refusals` is by the number of the place that each was made from. It leaves out one that cost its
// member the place, since nothing can return them to it.
pub data HistoryIndexes { refusals: store.Index<Int> }

pub HistoryIndexes is store.Indexes<(Text, Text), Entry> {
  fn add_keys(edit self, _key: (Text, Text), entry: Entry) {
    if entry.event is :refused_job(refusal) | :missed_bid(refusal) {
      if not refusal.is_sent_to_bottom { @refusals.add(refusal.place_number) }
    }
  }
}

// A member's or a contractor's id is that of their account.
pub type State {
  pub policies: store.Table<Int, Adopted> = store.Table(),  // by version, from 1
  pub members: store.Table<Text, Member, store.InMemory, MemberIndexes> = store.Table(),
  // by member, in order
  pub history: store.Table<(Text, Text), Entry, store.OnDisk, HistoryIndexes> = store.Table(),
  pub cards: store.Table<Text, Card> = store.Table(),  // by member
  // by member and `past_card_key`
  pub past_cards: store.Table<(Text, Text), PastCard, store.OnDisk> = store.Table(),
  pub contractors: store.Table<Text, Contractor> = store.Table(),
  pub bars: store.Table<(Text, Text), Description> = store.Table(),  // by contractor and member
  pub calls: store.Table<Text, Call, store.InMemory, CallIndexes> = store.Table(),
  pub bids: store.Table<(Text, Text), Bid, store.OnDisk> = store.Table(),  // by call and member
  // by call and member, of those who have ever withdrawn from it
  pub withdrawals: store.Table<(Text, Text), Withdrawal, store.OnDisk> = store.Table(),
  pub dispatches: store.Table<Text, Dispatch, store.InMemory, DispatchIndexes> = store.Table(),
  // by member and dispatch
  pub passes: store.Table<(Text, Text), Pass, store.OnDisk, PassIndexes> = store.Table(),
  pub jobs: store.Table<Text, Job, store.InMemory, JobIndexes> = store.Table(),
  pub shifts: store.Table<ShiftKey, Shift, store.OnDisk, ShiftIndexes> = store.Table(),
  // by job, and numbered from 1 for each
  pub reports: store.Table<(Text, Int), Report, store.OnDisk> = store.Table(),
  pub last_place_number: Int = 0,
  pub last_cut: Text? = none,  // only in saved data (old_cuts.stet)
}

pub State is store.Tables

pub const database = saved_state.Database<State>.new()

pub fn State.policy_version(self) -> Int { @policies.size() }

// The rules that are in force.
pub fn State.policy(self) -> Policy { @policies.get(@policy_version())?.policy else Policy {} }

pub fn State.is_enrolled(self, id: Str) -> Bool { @members.has(id) or @contractors.has(id) }

// For an id that came from the store.
pub fn State.member(self, id: Str) -> Member {
  @members.get(id) else panic("members are never removed")
}

pub fn State.contractor(self, id: Str) -> Contractor {
  @contractors.get(id) else panic("contractors are never removed")
}

pub fn State.call(self, id: Str) -> Call { @calls.get(id) else panic("calls are never removed") }

// The id to keep a card under if it's replaced now, which is the latest call's. Later calls have
// later ids, whereas times can tie or go back.
pub fn State.past_card_key(self) -> Text? {
  claim every id: Text {
    if @calls.row(id) is not none { result is some(last) and id <= last }
  }

  claim if @last_cut is some(cut) { result is some(last) and cut <= last }

  old_cuts.later_of_call_and_cut(self, @calls.all().reversed().limit(1).keys().first())
}

// Whether a member had this card when a call was posted. It's the first that they've replaced
// since, or else the one that they still have.
pub spec fn State.had_card(self, member: Text, call: Text, card: Card?) -> Bool {
  is_unchanged = every id: Text { id < call or @past_cards.row((member, id)) is none }
  (is_unchanged and card == @cards.row(member)) or any first: Text {
    @is_first_replaced(member, call, first) and @past_cards.row((member, first))?.card == card
  }
}

pub spec fn State.is_first_replaced(self, member: Text, call: Text, first: Text) -> Bool {
  first >= call and @past_cards.row((member, first)) is not none and every id: Text {
    id < call or id >= first or @past_cards.row((member, id)) is none
  }
}

pub fn State.card_at_posting(self, member: Str, call: Str) -> Card? {
  claim @had_card(member, call, result)

  replaced = @past_cards.all().under(member).from((member, call)).limit(1).to_list()
  (key, past) = replaced.first() else return @cards.get(member)
  prove key.0 == member and key.1 >= call and @past_cards.row(key) == past
  prove @is_first_replaced(member, call, key.1)
  past.card
}

// How many calls a contractor has posted in the last 24 hours, whatever became of them.
pub fn State.daily_calls(self, contractor: Str, now: Moment) -> Int {
  @calls.all_by(it => it.posted).under(contractor).after((contractor, now - 24h)).count()
}

// How many of a call's openings are filled.
pub fn State.hired(self, call: Str) -> Int { @jobs.count_by(it => it.filling, call) }

// Whether a member has ever been sent to a call, whatever became of the job.
pub fn State.was_sent(self, call: Str, member: Str) -> Bool {
  @jobs.count_by(it => it.sent, (call, member)) > 0
}

// The hall's rules say how long bidding lasts, so that nobody can close a call early for a friend.
pub fn State.new_bidding(self, now: Moment) -> Stage {
  closes_at = now + Duration.from_seconds(@policy().bidding_seconds)
  :open(Bidding { closes_at, wakes_at: closes_at })
}

// Nobody else is sent after this. Those who have already been sent keep their jobs.
pub fn State.cancel_call(edit self, id: Str) {
  @calls.put(id, Call { ..@call(id), stage: :canceled })
}

// How many members are on the list, or will return to it.
pub fn State.signed_count(self) -> Int { @members.all_by(it => it.signed).count() }

// The top of the list is position 1.
pub fn State.position(self, place: Place) -> Int {
  @members.all_by(it => it.list).before(place.number).count() + 1
}

// The place that's behind every one that has been given out.
pub fn State.next_place(self, now: Moment) -> Place {
  Place { number: @last_place_number + 1, since: now }
}

// Gives that place out.
pub fn State.new_place(edit self, now: Moment) -> Place {
  place = @next_place(now)
  @last_place_number = place.number
  place
}

// Saves a member's row, and adds the cause of the change to their history.
pub fn State.record(edit self, edit tx: Tx, id: Str, take member: Member, take event: Event) {
  by: Text? = if tx.user_id.is_empty() { none } else { tx.user_id }
  changed_at = if event is :card_changed(_) { member.changed_at } else { tx.now }
  @members.put(id, Member { ..member, changed_at })

  // Entries are numbered for each member, since a gap in ids that count up would tell others of
  // one. Older entries have such ids, which are in hex and so sort before an "n".
  number = @history.count_under(id) + 1
  @history.insert((id, "n{number.zero_pad(16)}"), Entry { at: tx.now, by, event })
}
