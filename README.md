# The Hiring Hall List

A union hall's dispatch service, as a JSON API that stores its data.

Members sign the out-of-work list. A contractor posts a call, members bid on it, and when bidding
closes the service fills it from the top of the list. A member can also say once, on a card, what work
they'd take, and it bids for them. Everyone who was skipped can see why, and who was sent from behind
them. The contractor reports hours, which count toward health coverage, and a member whose jobs were
short gets their place back. In the first half of bidding the contractor may raise the pay, but never
cut it. NOTES.md has the finer rules.

## Running it

    stet build
    ADMIN_NAME=hall ADMIN_PASSWORD='a long password' tmp/main

It listens on `HOST` and `PORT` (127.0.0.1:8080) and keeps its data in `DATA` (data/). `ADMIN_NAME`
is the first account, which alone appoints dispatchers. Anyone can sign up, but an account can do
nothing until a dispatcher enrolls it. Anyone can also choose any login, even someone else's email
address, so ask the person for theirs. In another shell:

```sh
api() { curl -s -X "$2" "127.0.0.1:8080$3" ${1:+-H "Authorization: Bearer $1"} ${4:+--json "$4"}; echo; }
field() { grep -o "\"$1\":\"[^\"]*" | head -1 | cut -d'"' -f4; }
token() { api "" POST "$1" "{\"name\":\"$2\",\"password\":\"a long password\"}" | field token; }
hall=$(token /login hall) ann=$(token /join ann) bo=$(token /join bo) acme=$(token /join acme)

api $hall PATCH /rules '{"bidding_seconds":3}'
api $hall POST /members '{"login":"ann","name":"Ann Ruiz"}'
api $hall POST /members '{"login":"bo","name":"Bo Chen","skills":["welding"]}'
api $hall POST /contractors '{"login":"acme","name":"Acme Steel"}'
api $ann POST /members/me/place
api $bo POST /members/me/place

call=$(api $acme POST /calls '{"description":"Bridge deck","skills":["welding"],"headcount":1}' | field id)
api $bo PUT /calls/$call/bid
sleep 5
api $ann GET /members/me/passes    # Ann lacks the skill, so Bo was sent.

job=$(api $bo GET /members/me | field job)
api $acme PUT /jobs/$job/hours/$(date -u +%F) '{"hours":7.5}'
api $acme POST /jobs/$job/end
api $bo GET /members/me            # He has his old place.
api $bo GET /members/me/coverage
```

A call whose contractor is disabled when it's due to be filled is canceled instead, and their jobs
stand. Disabling a member stops their card, but not their bids by hand, so also set their standing to
`excused`.

## Routes

`me` stands for the caller's own member or contractor id, and dispatchers may use anyone's. But a
dispatcher can't enroll themselves, and has only an ordinary account's rights to change their own
record, jobs and bars. A list takes `limit` and `from`, and returns `items` and `next`, which is the
next page's `from`. An error is `{"error": code, "message": text}`. A write may have an
`idempotency-key` header.

| Route | Who | What |
|-|-|-|
| `POST /join`, `POST /login` | anyone | `name`, `password`. Returns an `id` and a bearer `token` |
| `POST /logout`, `PUT /password` | signed in | The second takes `old_password`, `password` |
| `PUT /accounts/:id/access` | dispatcher | `access` is `disabled`, `ordinary` or `dispatcher`. Only the first account may set the last |
| `GET /dispatchers` | dispatcher | The `id` and `login` of every account that has a dispatcher's powers, including the first |
| `PUT /accounts/:id/password` | dispatcher | Replaces a forgotten `password` |
| `GET /rules`, `GET /rules/:version` | enrolled | The hall's rules, now or as they were |
| `PATCH /rules` | dispatcher | Any of the rules below |
| `POST /members` | dispatcher | `login`, `name`, `skills` |
| `PATCH /members/:id` | dispatcher | `name`, `skills`, `standing` (`good`, `excused` or `suspended`) |
| `GET /members` | enrolled | Ids, names and skills |
| `GET /members/:id` | that member | Position, short-job hours, refusals and current job |
| `POST`, `DELETE /members/:id/place` | that member | Signs the list, or leaves it |
| `PUT`, `DELETE /members/:id/card` | that member, in person | Replaces their card with `areas`, and optional `min_pay` and `min_days`, or removes it |
| `GET /members/:id/card` | that member | Their card, or 404 |
| `GET /members/:id/passes` | that member | Each time they were passed over, why, and who was sent. If the reason is `outside_card`, `unmet` lists the terms that their card failed |
| `GET /members/:id/history`, `/jobs` | that member | Every change to their record, place and card, and their jobs |
| `GET /members/:id/coverage` | that member | Hours by month, up to this one or `?through=2027-03` |
| `GET /list`, `GET /calls` | member, dispatcher | The list, and the open calls in the order they close |
| `POST /contractors`, `GET /contractors` | dispatcher | `login`, `name`, `name_share_percent` (25) |
| `PATCH /contractors/:id` | dispatcher | `name`, `name_share_percent` |
| `GET /contractors/:id`, `/calls`, `/jobs`, `/bars` | that contractor | Its share and counts of hires, and its own records |
| `PUT`, `DELETE /contractors/:id/bars/:member` | dispatcher | Files a not-for-rehire letter with its `grounds`, or lifts it |
| `POST /calls` | contractor | `description`, `headcount`, `skills`, `by_name` (member ids), and the terms: `area`, `pay` (hourly, 0.01 to 1,000) and `days` (1 to 1,000). The call and its jobs show those, or nulls. The call also shows `posted_pay`, and a job keeps the pay that it was filled at |
| `GET /calls/:id` | member, its contractor | A member is told whether they've bid, by hand or by card, in `has_bid` |
| `PATCH /calls/:id` | its contractor, in person | Raises its `pay`, or gets 409 `pay_fixed` if less than half of `bidding_seconds` is left. A lower one gets 409 `pay_cut`, so to pay less, cancel and post again |
| `POST /calls/:id/cancel` | its contractor | |
| `PUT`, `DELETE /calls/:id/bid` | member, in person | "I would take this", or not, whatever their card says |
| `GET /calls/:id/dispatches`, `GET /dispatches/:id/passes` | dispatcher | Who was sent, and who was passed over |
| `GET /jobs/:id`, `/hours` | its member or contractor | |
| `GET /jobs/:id/reports` | its member or contractor | Every report of hours, newest first: `date`, `hours`, `was`, `by` and `at` |
| `PUT /jobs/:id/hours/:date` | its contractor | That day's `hours`, such as 7.5. Once the job has ended, only a dispatcher who isn't a party to it may lower a day's figure, and its contractor gets 403 `dispatcher_needed` |
| `POST /jobs/:id/end` | its contractor | Puts the member back on the list. Takes `grounds`, which the job then shows, and needs them if its hours total 0 |
| `POST /jobs/:id/refuse` | its member | Turns it down, within `refusal_seconds` and before any hours are reported |
| `GET /healthz` | anyone | |

| The hall's rule | Default | Meaning |
|-|-|-|
| `short_job_hours` | 80 | A member keeps their place while their jobs from it total less than this |
| `refusals_allowed` | 2 | One more than this sends a member to the bottom |
| `missed_bid_is_refusal` | true | Whether not bidding can be a refusal |
| `bidding_seconds` | 86400 | How long a call is open |
| `refusal_seconds` | 86400 | How long after being sent a member may refuse. A dispatcher can still do it for them |
| `coverage_hours`, `coverage_months` | 360, 3 | The hours that coverage takes, in that many calendar months |
| `areas` | none | Up to 50 names, formed like skills. While there are any, a call has to give its terms |
| `card_excuses` | `["area"]` | Which of `area`, `pay` and `days` excuse a missed bid, if the card that the member had when the call was posted fails it on one, at its posted pay |

Work that was done before a refusal can't be reported, so it counts toward neither the hour limit nor
health coverage.

Three safeguards have limits, which the hall accepts:
- Any hours at all excuse a contractor from giving grounds. They can report 0.01 hours, and end the
  job with no grounds. The job's reports show that.
- A contractor can't lower the hours of a job that has ended, but can still move a member by
  overstating hours or holding them back. A dispatcher can correct either.
- A dispatcher is only kept from their own record through their own account. One who is a member can
  reset their contractor's password and sign in as them, and the first account can appoint a second
  account of its own. A report then names that account, and a contractor has no history to show the
  reset.

The list holds 10,000 members, counting those on jobs. A call is for up to 500, and a contractor may
post one while it has fewer than 200 open. It may post 500 in any 24 hours, counting canceled ones.

## What's proved, checked and tested

*Proved* means that it holds for every input. *Checked* means that the server tests it at each change,
and saves nothing if it fails. The proofs don't show that a request succeeds, and they take the store's
library on trust, including that later ids sort after earlier ones. A rule about who may do something
is about their account, and a dispatcher who resets a password can sign in to that account.

**Proved:**
- **Who is sent** (src/selection.stet). Everyone ahead of someone who is sent is sent too, or gets a
  reason that's true. Those who were asked for by name go first, as far as the share has room, and
  then the first of the rest who can. A member who is said to have missed their turn would have been
  sent had they bid.
  The proof starts from each member's standing, bar, skills, bid and card, and leaves out looking
  those up. If that went wrong, the checks would catch a false reason, or someone being sent who
  couldn't go. An opening left empty, or an ignored request by name, would only be caught by tests.
- **Cards** (src/cards.stet, src/bidding.stet, src/dispatch.stet). A card only sends you to a call
  that it covers, and that you've never withdrawn from or been sent to. A pass is never marked as a
  refusal if the card that you had when the call was posted rules it out, on a term that the hall
  excuses and at the call's posted pay. Changing your card later doesn't alter that.
  It's checked that you aren't passed over for having no bid when your card should bid, that a
  disabled account's card doesn't bid, and that only a marked pass costs a refusal. That a `DELETE`
  of a bid is stored as a withdrawal is only tested, as is `has_bid`.
- **Changes of pay** (src/calls.stet, src/bidding.stet, src/dispatch.stet). Every bid by hand that
  counted before a change of pay still does, and every card that covered the call still covers it. A
  bid by hand never sends you for less than the call paid when your bid arrived. On a call that an
  earlier version cut, your card still can, and no new pass is marked as a refusal.
- **Requests by name** (src/share.stet). A contractor's count of hires by name never exceeds its
  share of its counted hires. Every hire by name is added to that count, and requests are granted as
  far as it has room. That the counts match its jobs is checked.
  This only limits the requests in `by_name`.
- **Short jobs** (src/reckoning.stet, src/returns.stet, src/timesheets.stet). When your job is ended
  or refused, or hours are reported while you wait, you get the place that your jobs give you, added
  up as NOTES.md says. Nobody else's place changes. If the jobs all had the same limit, and it's above
  0, you have your original place just when they total less than it. A new place at the bottom, after
  a job ends, has no refusals.
  It's checked that the routes do apply this, that each job's hours and limit are read correctly, and
  that any other place you move to has the right count of refusals. That the adding up starts from
  when you last signed, or went down for refusals, is only tested.
- **Refusals** (src/places.stet). Given a member's count, a refusal only costs a place once it's over
  the number allowed.
- **Coverage** (src/coverage.stet, src/timesheets.stet). A report is stored as that day's hours on
  that job, and changes no other day's. A coverage reply has each month of the hall's period once,
  with exactly the member's stored hours for it, and its total and verdict follow from those. Every
  period that ends in the year 2 or later gets an answer.
- **Privacy** (src/privacy.stet, src/access.stet). Unless you're a dispatcher:
  - You can only look up your own member or contractor record, and your own jobs. A contractor can
    only look up its own calls.
  - Your history, passes, coverage and lists of jobs are made from your own rows. A job's daily hours
    and reports are that job's alone.
  - Apart from your own history, passes, coverage, daily hours and reports, no GET's reply or error
    depends on anyone's history, passes, daily hours or reports, or on anyone else's card.

  The proof leaves out the two lists of calls, replies to writes, the details that are shown beside
  your own rows, and other data, such as bids, a job's total hours or a member's standing. Those are
  only tested, as is that each route passes the real caller. Timing isn't covered at all.

**Proved of every route and of the dispatch job,** and checked at each change too (the `keeps_rule`
lines in src/state_rules.stet):
- A job starts with no hours, under the hall's hour limit at that time, and its ending notes the
  bottom of the list at that time. A dispatch cites the rules that are in force.
- A job with no hours only ends with grounds.
- A job's hours change by just as much as its days' hours do. Every change to a day's hours adds a
  report, with the true figure, earlier figure, author and time, and no report is ever rewritten.
- A new call has terms in one of the hall's areas, or none if the hall has no areas.
- Only its contractor changes a call's pay, only upward, and only with at least half of
  `bidding_seconds` left. That leaves its closing time, which is what orders the calls, and all its
  other terms as they were. Its posted pay is kept, and so is whether it was ever cut. A bid notes the
  pay that the call has when it arrives, and a job keeps the pay that its call was filled at.
- No dispatch is made for a call whose contractor is disabled at that moment.
- Only its member changes a card, which adds to their history, and the card that they had at the
  latest call is kept. Only the member withdraws from a call, and that's never undone.
- Every change to a member adds to their history. History, dispatches, passes, a call's terms other
  than pay and old versions of the rules are never rewritten, and no member or contractor is removed.
- Only a dispatcher amends the rules. Only one who isn't a party to it changes a name, skills,
  standing or a share, enrolls someone, or files or lifts a bar.
- A job is only ended, and its hours reported, by its contractor. It's only refused by its member, in
  time. A dispatcher who is neither of them may do all three. Once it has ended, only such a
  dispatcher lowers a day's hours.
- A contractor posts their own calls, and a member makes their own bids. Only its contractor or a
  dispatcher cancels a call, or the server itself if that contractor is disabled. Only the member or
  a dispatcher gives up a place.

**Checked at run time,** on every change, by separate code that reads the stored rows, so that a
change which fails isn't saved (the `guard_rule` lines in src/state_rules.stet and
src/history_rules.stet). These aren't proved, and don't look at rows that a change leaves alone:
- Each member who is passed over has a stored, true reason and position, with the terms that their
  card failed if that's the reason, and nobody else has one.
- A member is only sent from the list, to a call that they bid on by hand or by card and qualify for,
  and that has room.
- A missed bid is charged exactly when the hall counts them, the member qualified and was free to
  bid, their card didn't excuse them, the call was never cut, and someone behind them went in turn.
- A place only moves as the rules say. Whenever a member's job or place changes, their jobs are
  added up again, and they have to be moved if that's due.
- Playing back a change's history entries gives the member's new row, and each entry's numbers,
  author and time are true. For a password reset, only that another dispatcher made the entry is
  checked, and for a lockout's start or end, only that the account is now as the entry says.
- A job's terms and grounds are fixed. A contractor's counts match its jobs. Nobody joins a list
  that's full, or posts more than a day's calls.
- Only the first account appoints a dispatcher. That nobody else dismisses one is left to the
  accounts library, and tested.

**Only tested:** that valid requests are accepted, that a change of pay stores the figure sent, that
calls are filled in order and not before bidding closes, that nobody bids or withdraws after that,
that a lockout cancels just the calls that fall due during it, which reason is recorded when several
are true, what the other replies say, and surviving crashes and a failing disk. No stored rule says
who may sign a member onto the list, so that rests on the lookups above and on tests.
- src/state.tests breaks each stored rule on purpose, and src/model.tests runs the server beside a
  plain model of the hall.
- src/privacy.tests plays scenes with and without a member's hours, suspension, bar or card, and
  compares every byte that the others are sent.
- A full list's refusal is tested in the gate on 10,000 rows. slow/longest_list.sh does that over
  HTTP, and fills the largest call from a full list, by hand and then from the largest cards. Each
  takes about a second. Few of its members have past jobs, which take time to add up for each one who
  is charged a missed bid.
