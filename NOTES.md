# Notes

## Open questions about the spec
None.

## Rules that must always hold
1. Nobody is passed over without a recorded reason from the hall's rules, and the reason is true.
2. A member whose short jobs total less than the hour limit returns to their original place.
3. Requests by name never exceed a contractor's allowed share of hires.
4. I'm only sent to a job that I asked for, by hand or by my card, and can do, and to one at a time.
   A call never gets more people than it asked for.
5. I'm only sent to the bottom of the list for reaching the hour limit or for too many refusals, and
   every change to my place is in my history.
6. My hours toward health coverage are exactly those reported for my jobs.
7. Only I and the dispatchers can see my history, my coverage and why I was passed over. A contractor
   sees only the hours that I worked for them.
8. My place is the one that my hours give me, however late they were reported or corrected.
9. Nobody uses a dispatcher's powers on their own record.
10. Every change to my hours is on record, with who made it.
11. My card only sends me to work that it covers, and never to a call that I've turned down.
12. Not bidding never costs me a refusal if my card had already ruled the call out on a term that the
    hall excuses.
13. Only I and the dispatchers can see my card.
14. Only the contractor who posted a call changes its pay.
15. Changing a call's pay never changes when it closes, or the order in which calls are filled.
16. No change of pay ever takes my bid away.
17. Once my job has ended, its contractor can't take any of my hours away.
18. Only the first account decides who is a dispatcher.
19. Nobody is sent to a disabled contractor, or is passed over or charged on its call.

## Other rules
The list
- There is one list, with no separate books. The hall can change every default in README.md's table.
- A member starts at the place that they got when they last signed the list, or last went to the
  bottom for refusals. The jobs that they've ended since are added up in order. Whenever the total
  reaches that job's limit, their place becomes the bottom as it was when that job ended, and the
  total restarts at 0. Their short-job hours are what remains. Earlier jobs only count toward coverage.
- A place dates from that start, or from the end of the job that reached the hour limit.
- Exactly the hour limit isn't short. The limit is the one in force when the member was sent.
- Refusals stay with the place that they were made from. A new place has none, and a correction that
  returns a member to an old one brings its refusals back.
- A short job keeps its member's place however it ended, even if they quit.
- Leaving the list gives up the place. Being excused, suspended, barred or locked out doesn't.
- Members see everyone's name and position on the list. Contractors see neither positions nor bids.
- So members can see that someone was sent or went to the bottom, and may guess why, though no reply
  says. A call that reopens just as someone returns to the list shows who refused it.
  In the same way, the calls that someone is and isn't sent to hint at their card.
- Nobody can undo a place that was given up, or a job that was ended or refused in error.

Calls
- A contractor may post 500 calls in 24 hours.
- Calls are filled in the order that they close, so a member who bid on several gets the first that
  reaches them. Nobody can close one early.
- A member is judged as they are when the call is filled, and needs every skill that it lists.
- If several reasons apply, the one recorded is the first of: suspended, excused, barred, lacks a
  skill, didn't bid. That last is `outside_card` if they have a card that doesn't cover the call,
  even if they also turned it down or their account is disabled, and otherwise `no_bid`.
- A member who is asked for by name still has to be on the list, qualify and bid. Requests are
  granted in the list's order, and count even if that member's turn had come anyway. One that isn't
  granted leaves its opening to the list, and the member their ordinary turn.
- A call that too few bid on closes short, and the contractor posts another.
- A refusal reopens a closed call for a full period of bidding. A job that ends doesn't reopen it,
  even with no hours.
- Being sent uses up a bid. If the call reopens, those who were sent may bid again by hand, and the
  other bids still stand.
- A job whose hours total 0 only ends with grounds, whoever ends it. Its member can read them, and
  they never change. They aren't asked for if its hours are corrected to 0 after it has ended.
- Canceling a call doesn't end the jobs of those already sent.
- A call gives all three of its terms or none, and has to give them while the hall has areas. A null
  isn't given. A hall with no areas refuses any call with terms, and any card.
- An area that isn't the hall's gets `no_such_area` however it's spelled, but `terms_needed` comes
  first. Changing the hall's areas alters no call or card, so those in a dropped area still match.

Changes of pay
- A job keeps the pay that its call was filled at, even if the call reopens and its pay changes.
- The caller is checked first, then the body, and then `bidding_closed`, `no_terms`, `pay_cut` and
  `pay_fixed`. So once bidding is over, even a cut or the pay that a call has gets `bidding_closed`.
- A raise is in time with exactly half of `bidding_seconds` left, to the millisecond. That's the rule
  in force at the raise, so changing it can end or restore the time for raising an open call's pay.
- An earlier version allowed cuts. On a call that it cut, a bid by hand only counts while the call pays
  at least what it did when the member last bid, so a raise can bring it back. They may bid again, and
  their card may still bid for them. If neither does, they're passed over as anyone with no bid is.
- A dispatcher who is the call's contractor may change its pay.

Cards
- A card covers a call that's in one of its areas and meets both minimums. It plays no part in a call
  without terms. It lasts through jobs and leaving the list.
- The card that a member has when a call is filled is their bid if it covers the call, even for a
  request by name. It isn't if they've withdrawn from that call or been sent to it before, or while
  their account is disabled. A bid by hand counts whatever the card says.
- Withdrawing is a `DELETE` of the bid while bidding is open, even with no bid or card. It's for good,
  so after that only a bid by hand counts. One that gets `bidding_closed` changes nothing.
- On an open call, `has_bid` is for either kind, even if the member couldn't be sent. On any other,
  it's only for a bid by hand that wasn't used. A bid that doesn't count is neither.
- A pass's `unmet` is from the card that they had when the call was filled. Dispatchers see it too.
- Every accepted card is in its member's history, even one that repeats the last. Removing a card
  that isn't there gets 204, and adds nothing.

Refusals
- A refusal is turning down a job that you were sent to. Unless the hall turns that off, it's also not
  bidding on a call that you could have had, whether the pass says `no_bid` or `outside_card`.
- Not bidding only counts if someone behind the member was sent in turn, and nothing but changes of
  card was added to the member's history after the call was posted. So calls that are open together
  cost one at most.
- It doesn't count if the card that they had when the call was posted fails it on a term that's in
  `card_excuses` when it's filled. For a call that has reopened, that's when it was first posted.
  If the pay has changed, the card is tried against the pay that the call was posted at.
- Nor does it count, for anyone, on a call that an earlier version ever cut. Refusals that it had
  already charged stand.
- Nor does it count while the member's account is disabled. An outage doesn't excuse it, and nor does
  a rule that changed while the call was open.
- Members who go to the bottom in the same dispatch keep their order.
- A member can refuse a job until `refusal_seconds` have passed since they were sent. That's the rule
  in force when they refuse, and not the one when they were sent.
- A dispatcher can refuse a job for a member who didn't turn up, even after that. A contractor can't.

Requests by name
- The share is of all a contractor's hires since it was last changed. A request has to be earned
  first, so a new contractor's first call can't have one unless their share is 100%.
- A hire from the list counts toward the share once any hours are reported for it. A hire by name
  counts from when they're sent, unless they refuse. Even 0.01 hours counts.
- Changing a contractor's share starts both counts again from 0.

Hours
- Hours have up to two decimal places, and are at most 24 a day on one job. Their date can be up to a
  day outside the job in UTC, to allow for time zones.
- Hours can be reported or corrected after a job has ended, with no deadline, and a later report
  replaces that day's. A report that moves nobody adds nothing to their history.
- A day that has no figure may be added at any, even 0. `dispatcher_needed` comes after every other
  error, and is also for lowering a figure that a dispatcher had raised.
- If a report changes their place, a waiting member moves at once, and their history says so. One on
  a job moves when it ends, or just after refusing it. The refusal counts at the place that they
  were sent from, so one too many there still sends them to the bottom. No dispatch is redone.
- History gives the numbers for the member's last ended job, whichever was corrected. `is_restored`
  says that they're no lower than the place that they were sent to that job from.
- Someone whom an earlier version left misplaced is put right at their next report of hours, ending
  or refusal, which may be a missed bid. Refusals that it wiped only come back if a correction returns
  them to that place again.
- Every accepted report is kept, even one that repeats the day's figure. Those made before reports
  were kept aren't listed, but the next one for that day has their figure as `was`.
- Coverage is worked out under the hall's current rules, and spare hours aren't banked.

Accounts
- An account is a member or a contractor, and never both. Neither is ever deleted.
- A disabled member's bids by hand stand, and they're sent on such a bid.
- A disabled contractor's calls stay open, take bids and reopen at a refusal, which costs what it
  usually does. One is canceled if they're disabled at any time from its closing until it would be
  filled. So if the server is behind, letting them back in doesn't save a call that has closed.
- Nothing limits how much one account adds to history or to the reports of hours.
- Only the first account can dismiss a dispatcher, disable one or reset their password. Any other
  that tries to appoint one gets 403 `not_allowed`, whatever the id.
- Disabling a dispatcher dismisses them. Any dispatcher may then let them back in, as `ordinary`.
- Starting the server with a new `ADMIN_NAME` adds another account with the first one's powers.
- When changing their own member or contractor record, or a job or bar that they're a party to, a
  dispatcher has only an ordinary account's rights. That goes for the first account too, and none can
  enroll themselves. They keep their powers over calls and the hall's rules.
- A dispatcher who resets a password could sign in as that person, so a member's history shows it.
  It also shows when they were locked out and let back in, but not being made a dispatcher.
