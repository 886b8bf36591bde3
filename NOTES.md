# Notes

## Rules that must always hold
README.md says what makes sure of each, under the same number.

1. Nobody is passed over without a recorded reason from the hall's rules, and the reason is true.
2. My place is the one that my hours give me, however late they were reported or corrected. So while
   my short jobs total less than the hour limit, I return to my original place. I'm only sent to the
   bottom for reaching that limit or for too many refusals, and every move is in my history.
3. Requests by name never exceed a contractor's allowed share of hires.
4. I'm only sent to a job that I asked for and can do, and to one at a time. My card only asks for
   work that it covers, and never for a call that I've turned down. A call never gets more people
   than it asked for.
5. Not bidding never costs me a refusal if my card had already ruled the call out on a term that the
   hall excuses.
6. Only the contractor who posted a call changes its pay. That never takes my bid away, or changes
   when the call closes or the order in which calls are filled.
7. My hours toward health coverage are exactly those reported for my jobs, and every change to them
   is on record, with who made it. Once my job has ended, its contractor can't take any away.
8. Only I and the dispatchers can see my history, my coverage, my card and why I was passed over. A
   contractor sees only the hours that I worked for them.
9. Nobody uses a dispatcher's powers on their own record.
10. Only the first account decides who is a dispatcher.
11. Nobody is sent to a disabled contractor, or is passed over or charged on its call.

## Other rules
The list
- There is one list, with no separate books.
- A member starts at the place that they got when they last signed the list, or last went to the
  bottom for refusals. The jobs that they've ended since are added up in order, however they ended,
  even by quitting. Whenever the total reaches that job's limit, their place becomes the bottom as it
  was when that job ended, and the total restarts at 0. Their short-job hours are what remains.
  Earlier jobs only count toward coverage.
- A job's limit is the one in force when the member was sent.
- A place dates from that start, or from the end of the job that reached the hour limit.
- Refusals stay with the place that they were made from. A new place has none, and a correction that
  returns a member to an old one brings its refusals back.
- Leaving the list gives up the place. Being excused, suspended, barred or disabled doesn't.
- Nobody can undo a place that was given up, or a job that was ended or refused in error.
- Members see everyone's name and position on the list, and contractors see neither positions nor
  bids. So members can see that someone was sent or went to the bottom, and may guess why. A call
  that reopens just as someone returns to the list shows who refused it, and the calls that someone
  is and isn't sent to hint at their card.

Calls
- A call gives all three of its terms or none, and a null isn't given. A hall with no areas refuses
  any call with terms, and any card.
- An area that isn't the hall's gets `no_such_area` however it's spelled, but `terms_needed` comes
  first. Changing the hall's areas alters no call or card, so those in a dropped area still match.
- Calls are filled in the order that they close, so a member who bid on several gets the first that
  reaches them. Nobody can close one early.
- A member is judged as they are when the call is filled, and needs every skill that it lists.
- If several reasons apply, the one recorded is the first of: suspended, excused, barred, lacks a
  skill, didn't bid. That last is `outside_card` if they have a card that doesn't cover the call,
  even if they also turned it down or their account is disabled, and otherwise `no_bid`.
- A call that too few bid on closes short, and the contractor posts another.
- A refusal reopens a closed call for a full period of bidding. A job that ends doesn't reopen it,
  even with no hours.
- Canceling a call doesn't end the jobs of those already sent.
- Other writes wait for a dispatch. One that charges nearly all of a full list takes about 2 seconds
  if each member has 50 past jobs, and up to 10 if each has 200.

Bids and cards
- A bid by hand is made at the pay that the call has when it arrives. Any body is ignored, so it
  can't name a pay.
- A card covers a call that's in one of its areas and meets both minimums. It plays no part in a call
  without terms. It lasts through jobs and leaving the list.
- The card that a member has when a call is filled is their bid if it covers the call, even for a
  request by name, unless they've withdrawn from that call or been sent to it before.
- Withdrawing is a `DELETE` of the bid while bidding is open, even with no bid or card. It's for good,
  so after that only a bid by hand counts. One that gets `bidding_closed` changes nothing.
- Being sent uses up a bid. If the call reopens, those who were sent may bid again by hand, and the
  other bids still stand.
- On an open call, `has_bid` is for either kind, even if the member couldn't be sent. On any other,
  it's only for a bid by hand that wasn't used.
- A pass's `unmet` is from the card that they had when the call was filled. Dispatchers see it too.
- Every accepted card is in its member's history, even one that repeats the last. Removing a card
  that isn't there gets 204, and adds nothing.

Raises in pay
- The caller is checked first, then the body, and then `bidding_closed`, `no_terms`, `pay_cut` and
  `pay_fixed`. So once bidding is over, even a cut or the pay that a call has gets `bidding_closed`.
- A raise is in time with exactly half of `bidding_seconds` left, to the millisecond. That's the rule
  in force at the raise, so changing it can end or restore the time for raising an open call's pay.

Refusals
- A refusal is turning down a job that you were sent to, or missing a bid. A member can turn a job
  down for the `refusal_seconds` that are in force when they do it, and not when they were sent. A
  contractor can't do it for them.
- A missed bid is not bidding on a call that you could have had, whether the pass says `no_bid` or
  `outside_card`. It only counts if someone behind the member was sent in turn, and nothing but
  changes of card was added to the member's history after the call was posted. So calls that are
  open together cost one at most.
- A card's excuse goes by the `card_excuses` in force when the call is filled. For a call that has
  reopened, the card is still the one that they had when it was first posted.
- An outage doesn't excuse a missed bid, and nor does a raise, or a rule that changed while the call
  was open.
- A missed bid is charged as its call is filled. If that sends the member to the bottom, it can cost
  them a call that they did bid on and that closes just after, and they get no pass for that one.
- Members who go to the bottom in the same dispatch keep their order.

Requests by name
- A member who is asked for by name still has to be on the list, qualify and bid. Requests are
  granted in the list's order, and count even if that member's turn had come anyway. One that isn't
  granted leaves its opening to the list, and the member their ordinary turn.
- The share is of all a contractor's hires since it was last changed, when both counts restart at 0.
  A request has to be earned first, so a new contractor's first call can't have one unless their
  share is 100%.
- A hire from the list counts toward the share once work has begun. A hire by name counts from when
  they're sent, unless they refuse.

Hours
- Hours have up to two decimal places, and are at most 24 a day on one job. Their date can be up to a
  day outside the job in UTC, to allow for time zones.
- Work has begun once any hours are reported, even 0.01, and even if they're corrected to 0. The job
  then shows `working`, and neither its member nor a dispatcher can refuse it.
- Whoever ends a job whose hours total 0 has to give grounds, which never change. They aren't asked
  for if its hours are corrected to 0 after it has ended.
- Hours can be reported or corrected after a job has ended, with no deadline, and a later report
  replaces that day's. A day that has no figure may be added at any, even 0.
- `dispatcher_needed` comes after every other error, and is also for lowering a figure that a
  dispatcher had raised.
- If a report changes their place, a waiting member moves at once, even while calls are open, and
  their history says so. Those whom they move past are told nothing. One on a job moves when it ends,
  or just after refusing it. The refusal counts at the place that they were sent from, so one too
  many there still sends them to the bottom. No dispatch is redone.
- History gives the numbers for the member's last ended job, whichever was corrected. `is_restored`
  says that they're no lower than the place that they were sent to that job from.
- Every accepted report is kept, even one that repeats the day's figure. One that moves nobody adds
  nothing to their history.
- Coverage is worked out under the hall's current rules, and spare hours aren't banked.

Accounts
- An account is a member or a contractor, and never both. Neither is ever deleted.
- Nothing limits how much one account adds to history or to the reports of hours.
- Only the first account can dismiss a dispatcher, disable one or reset their password. Any other
  that tries to appoint one gets 403 `not_allowed`, whatever the id.
- Starting the server with a new `ADMIN_NAME` adds another account with the first one's powers.
- Rule 9 binds the first account too. It leaves a dispatcher their powers over calls and the hall's
  rules, and one who is a call's contractor may raise its pay.
- A member's history shows a reset of their password, and when they were disabled and let back in,
  but not being made a dispatcher.
- While an account is disabled, a member is charged for no missed bid, and a contractor's calls stay
  open, take bids and reopen at a refusal, which costs what it usually does. A call is canceled if
  its contractor is disabled at any time from its closing until it would be filled, so if the server
  is behind, letting them back in doesn't save it. A dispatcher who is disabled is dismissed, and any
  dispatcher may let them back in, as `ordinary`.

Saved data
- A second server on the same data refuses to start.
- An earlier version allowed cuts in pay. On a call that it cut, a bid by hand only counts, and only
  shows in `has_bid`, while the call pays at least what it did when the member last bid, so a raise
  can bring it back. They may bid again, and their card may still bid for them. If neither does,
  they're passed over as anyone with no bid is. No missed bid on such a call is a refusal for anyone,
  but those that were already charged stand.
- Someone whom an earlier version left misplaced is put right at their next report of hours, ending
  or refusal, which may be a missed bid. Refusals that it wiped only come back if a correction returns
  them to that place again.
- Reports from before they were kept aren't listed, but the next one for that day has their figure
  as `was`.
