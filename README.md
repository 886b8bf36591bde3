# The Hiring Hall List

This is a dispatch service for a union hiring hall. It sends construction workers to jobs in the order
that they became unemployed, and tells everyone who was passed over why. It's a JSON API that stores
its own data, and it's written in Stet.

Members sign the out-of-work list. A contractor posts a *call* for workers, members *bid* on it, and
when bidding closes the service fills it from the top of the list. A member can also say once, on a
*card*, what work they'd take, and the card then bids for them. In the first half of bidding the
contractor may raise the pay, but it can never cut it. It may also ask for some members by name.

The contractor reports each job's hours, which count toward health coverage. A member whose jobs were
short gets their place back. Turning a job down is a *refusal*, as is not bidding on one that they'd
have won, and too many refusals send a member to the bottom. The hall's staff are *dispatchers*, who
enroll people and set the hall's rules. NOTES.md has the finer points.

## Running it

Build the server, which takes a few minutes the first time, and start it:

    stet build
    ADMIN_NAME=hall ADMIN_PASSWORD='a long password' tmp/main

It listens on `HOST` and `PORT`, which default to 127.0.0.1 and 8080, and keeps its data in the folder
`DATA`, which defaults to data/. `ADMIN_NAME` is the first account, which alone appoints dispatchers.

With the server running on a new data folder, paste this into another shell. It enrolls two members
and a contractor, fills a call for a welder, and ends that job after one day. It needs curl 7.82 or
later.

```sh
api() { curl -s -X "$2" "127.0.0.1:8080$3" ${1:+-H "Authorization: Bearer $1"} ${4:+--json "$4"}; echo; }
field() { grep -o "\"$1\":\"[^\"]*" | head -1 | cut -d'"' -f4; }
token() { api "" POST "$1" "{\"name\":\"$2\",\"password\":\"a long password\"}" | field token; }
hall=$(token /login hall) ann=$(token /join ann) bo=$(token /join bo) acme=$(token /join acme)

api $hall PATCH /rules '{"bidding_seconds":3}'
api $hall POST /members '{"login":"ann","name":"Ann Ruiz"}'
api $hall POST /members '{"login":"bo","name":"Bo Chen","skills":["welding"]}'
api $hall POST /contractors '{"login":"acme","name":"Acme Steel"}'
api $ann POST /members/me/place
api $bo POST /members/me/place

call=$(api $acme POST /calls '{"description":"Bridge deck","skills":["welding"],"headcount":1}' | field id)
api $bo PUT /calls/$call/bid
sleep 5
api $ann GET /members/me/passes    # Ann lacks the skill, so Bo was sent.

job=$(api $bo GET /members/me | field job)
api $acme PUT /jobs/$job/hours/$(date -u +%F) '{"hours":7.5}'
api $acme POST /jobs/$job/end
api $bo GET /members/me            # He has his old place.
api $bo GET /members/me/coverage
```

Ann's pass has the reason `lacks_skill`, and names Bo as the one who was sent from behind her. Bo is
back at position 2, with 7.50 hours toward both the hour limit and his coverage.

Anyone can sign up, but an account can do nothing until a dispatcher enrolls it. Anyone can also choose
any login, even someone else's email address, so ask the person for theirs.

Disabling a member's account stops their card, but not their bids by hand, so also set their standing
to `excused`. If a contractor is disabled when one of its calls is due to be filled, the call is
canceled instead. Its jobs go on.

## Routes

`me` stands for the caller's own member or contractor id, and dispatchers may use anyone's. But a
dispatcher can't enroll themselves, and has only an ordinary account's rights to change their own
record, jobs and bars. A list takes `limit` and `from`, and returns `items` and `next`, which is the
next page's `from`. An error is `{"error": code, "message": text}`. A write may have an
`idempotency-key` header.

| Route | Who | What |
|-|-|-|
| `POST /join`, `POST /login` | anyone | `name`, `password`. Returns an `id` and a bearer `token` |
| `POST /logout`, `PUT /password` | signed in | The second takes `old_password`, `password` |
| `PUT /accounts/:id/access` | dispatcher | `access` is `disabled`, `ordinary` or `dispatcher`. Only the first account may set the last |
| `GET /dispatchers` | dispatcher | The `id` and `login` of every account that has a dispatcher's powers, including the first |
| `PUT /accounts/:id/password` | dispatcher | Replaces a forgotten `password` |
| `GET /rules`, `GET /rules/:version` | enrolled | The hall's rules, now or as they were |
| `PATCH /rules` | dispatcher | Any of the hall's rules, below |
| `POST /members` | dispatcher | `login`, `name`, `skills` |
| `PATCH /members/:id` | dispatcher | `name`, `skills`, `standing` (`good`, `excused` or `suspended`) |
| `GET /members` | enrolled | Ids, names and skills |
| `GET /members/:id` | that member | Position, short-job hours, refusals and current job |
| `POST`, `DELETE /members/:id/place` | that member | Signs the list, or leaves it |
| `PUT`, `DELETE /members/:id/card` | that member, in person | Replaces their card with `areas`, and optional `min_pay` and `min_days`, or removes it |
| `GET /members/:id/card` | that member | Their card, or 404 |
| `GET /members/:id/passes` | that member | Each time they were passed over, why, and who was sent. If the reason is `outside_card`, `unmet` lists the terms that their card failed |
| `GET /members/:id/history`, `/jobs` | that member | Every change to their record, place and card, and their jobs |
| `GET /members/:id/coverage` | that member | Hours by month, up to this one or `?through=2027-03` |
| `GET /list`, `GET /calls` | member, dispatcher | The list, and the open calls in the order they close |
| `POST /contractors`, `GET /contractors` | dispatcher | `login`, `name`, `name_share_percent` (25) |
| `PATCH /contractors/:id` | dispatcher | `name`, `name_share_percent` |
| `GET /contractors/:id`, `/calls`, `/jobs`, `/bars` | that contractor | Its share and counts of hires, and its own records |
| `PUT`, `DELETE /contractors/:id/bars/:member` | dispatcher | Files a not-for-rehire letter with its `grounds`, or lifts it |
| `POST /calls` | contractor | `description`, `headcount`, `skills`, `by_name` (member ids), and the terms: `area`, `pay` (hourly, 0.01 to 1,000) and `days` (1 to 1,000). The call and its jobs show those, or nulls. The call also shows `posted_pay`, and a job keeps the pay that it was filled at |
| `GET /calls/:id` | member, its contractor | A member is told whether they've bid, by hand or by card, in `has_bid` |
| `PATCH /calls/:id` | its contractor, in person | Raises its `pay`, or gets 409 `pay_fixed` if less than half of `bidding_seconds` is left. A lower one gets 409 `pay_cut`, so to pay less, cancel and post again |
| `POST /calls/:id/cancel` | its contractor | |
| `PUT`, `DELETE /calls/:id/bid` | member, in person | "I would take this", or not, whatever their card says |
| `GET /calls/:id/dispatches`, `GET /dispatches/:id/passes` | dispatcher | Who was sent, and who was passed over |
| `GET /jobs/:id`, `/hours` | its member or contractor | |
| `GET /jobs/:id/reports` | its member or contractor | Every report of hours, newest first: `date`, `hours`, `was`, `by` and `at` |
| `PUT /jobs/:id/hours/:date` | its contractor | That day's `hours`, such as 7.5. Once the job has ended, only a dispatcher who isn't a party to it may lower a day's figure, and its contractor gets 403 `dispatcher_needed` |
| `POST /jobs/:id/end` | its contractor | Puts the member back on the list. Takes `grounds`, which the job then shows, and needs them if its hours total 0 |
| `POST /jobs/:id/refuse` | its member | Turns it down, within `refusal_seconds` and before any hours are reported |
| `GET /healthz` | anyone | |

## The hall's rules

A dispatcher changes these with `PATCH /rules`, and every version is kept.

| Rule | Default | Meaning |
|-|-|-|
| `short_job_hours` | 80 | A member keeps their place while their jobs from it total less than this |
| `refusals_allowed` | 2 | One more than this sends a member to the bottom |
| `missed_bid_is_refusal` | true | Whether not bidding can be a refusal |
| `bidding_seconds` | 86400 | How long a call is open |
| `refusal_seconds` | 86400 | How long after being sent a member may refuse. A dispatcher can still do it for them |
| `coverage_hours`, `coverage_months` | 360, 3 | The hours that coverage takes, in that many calendar months |
| `areas` | none | Up to 50 names, formed like skills. While there are any, a call has to give its terms |
| `card_excuses` | `["area"]` | Which of `area`, `pay` and `days` excuse a missed bid, if the card that the member had when the call was posted fails it on one, at its posted pay |

## Limits

The list holds 10,000 members, counting those on jobs. A call is for up to 500, and a contractor may
post one while it has fewer than 200 open. It may post 500 in any 24 hours, counting canceled ones.

Work that was done before a refusal can't be reported, so it counts toward neither the hour limit nor
health coverage.

Three safeguards have limits, which the hall accepts:
- Any hours at all excuse a contractor from giving grounds. They can report 0.01 hours, and end the
  job with no grounds. The job's reports show that.
- A contractor can't lower the hours of a job that has ended, but can still move a member by
  overstating hours or holding them back. A dispatcher can correct either.
- A dispatcher is only kept from their own record through their own account. One who is a member can
  reset their contractor's password and sign in as them, to report hours or raise a call's pay, and
  the first account can appoint a second account of its own. A report then names that account, and a
  contractor has no history to show the reset.

## What's proved, and what's only tested

There is a section below for each rule that must always hold, numbered as in NOTES.md. They use three
words:
- **Proved** means that it holds for every input. `stet prove --thorough` shows that.
- **Checked** means that a *stored rule* tests it at each change, and nothing is saved if it fails.
  Those are listed in src/state_rules.stet. They don't look at rows that a change leaves alone.
- **Only tested** means that it has been tried on examples, by `stet test --thorough --scripts`.

The proofs don't show that a request succeeds, and they take the store's library on trust, including
that later ids sort after earlier ones. A rule about who may do something is about their account, and
a dispatcher who resets a password can sign in to that account.

### 1. Nobody is passed over without a true, recorded reason
- **Proved:** Everyone ahead of someone who is sent is sent too, or gets a reason that's true. Those
  who were asked for by name go first, as far as the share has room, and then the first of the rest
  who can. A dispatch cites the hall's rules that are in force, and neither it, its passes nor those
  rules are ever rewritten.
- **Checked:** The proof starts from each member's standing, bar, skills, bid and card, and leaves out
  looking those up. So it's checked that each member who is passed over has a stored pass with a true
  reason, position and list of unmet terms, and that nobody else has one.
- **Only tested:** Tests show which reason is recorded when several are true, and that a slip in those
  lookups hasn't left an opening empty or a request by name ignored.

### 2. My place is the one that my hours give me
- **Proved:** When my job is ended or refused, or hours are reported while I wait, I get the place
  that my jobs give me, added up as NOTES.md says, and nobody else moves. If the jobs all had the same
  limit, and it's above 0, I have my original place just when they total less than it. A job starts
  with no hours, under the hall's limit at that time, and its ending notes the bottom of the list at
  that time. A new place at the bottom after a job has no refusals, and given my count, a refusal only
  costs my place once I'm over the number allowed. Only I or a dispatcher can give my place up. Every
  change to my record adds to my history, which is never rewritten.
- **Checked:** A place only moves as the rules say, and has the right count of refusals. Whenever my
  job or place changes, separate code adds up my stored jobs again, and I have to be moved if that's
  due. Playing back a change's history entries gives my new record, and each entry's numbers, author
  and time are true. For a password reset, it's only checked that another dispatcher made the entry,
  and for being disabled or let back in, only that the account is now as the entry says.
- **Only tested:** The adding up starts from when I last signed the list, or went down for refusals.
  Nobody but me or a dispatcher can sign me onto the list, which no stored rule says.

### 3. Requests by name never exceed a contractor's share
- **Proved:** A contractor's count of hires by name never exceeds its share of its counted hires.
  Every hire by name is added to that count, and requests are granted as far as it has room.
- **Checked:** Those counts match the contractor's jobs.
- **Left out:** This only limits the requests in `by_name`, and not other ways of favoring someone,
  such as those under Limits.

### 4. I'm only sent to a job that I asked for and can do
- **Proved:** A dispatch only sends me on my bid by hand or on my card. A bid by hand never sends me
  for less than the call paid when the bid arrived. My card only sends me to a call that it covers,
  and that I've never withdrawn from or been sent to. Only I make my bids, change my card or withdraw
  from a call. A change of card adds to my history, and a withdrawal is never undone.
- **Checked:** I'm only sent from the list, to a call that I qualify for and that has room. My card
  doesn't bid while my account is disabled, and I'm not passed over for having no bid when it should.
- **Only tested:** A `DELETE` of my bid is stored as a withdrawal, nobody bids or withdraws once
  bidding has closed, and `has_bid` tells me the truth.
- **Left out:** On a call that an earlier version cut, my card can send me for less than I bid by hand.

### 5. A call that my card had ruled out never costs me a refusal
- **Proved:** My pass is never marked as a refusal if the card that I had when the call was posted
  rules it out, on a term that the hall excuses and at the posted pay. That card is kept, so changing
  it later doesn't alter this. Nor is any new pass marked on a call that an earlier version cut. From
  the same facts as in rule 1, anyone who is said to have missed their turn would have been sent had
  they bid.
- **Checked:** Only a marked pass costs a refusal. A pass is marked and charged exactly when the hall
  counts missed bids, I qualified and was free to bid, my card didn't excuse me, the call was never
  cut, and someone behind me went in turn.

### 6. Only its contractor changes a call's pay, and that costs nobody a bid
- **Proved:** Only its contractor changes a call's pay, only upward, and only with at least half of
  `bidding_seconds` left. That leaves its closing time, which is what orders the calls, and all its
  other terms as they were. Every bid by hand that counted still does, and every card that covered the
  call still covers it. The call keeps its posted pay and any mark of an old cut, a bid notes the pay
  that it was made at, and a job keeps the pay that its call was filled at.
- **Only tested:** A raise stores the figure that was sent. Calls are filled in the order that they
  close, and not before.

### 7. My hours are exactly those reported, and every change is on record
- **Proved:** A report is stored as that day's hours on that job, and changes no other day's. A job's
  hours change by just as much as its days' hours do. Every change to a day's hours adds a report with
  the true figure, earlier figure, author and time, and no report is ever rewritten. Only the job's
  contractor or a dispatcher who isn't a party to it reports hours, and once it has ended only such a
  dispatcher lowers a day's. A coverage reply has each month of the hall's period once, with exactly
  my stored hours for it, and its total and verdict follow from those. Every period that ends in the
  year 2 or later gets an answer.
- **Left out:** Nothing can tell whether the reported hours are the ones that I worked.

### 8. Only I and the dispatchers see my history, coverage, card and passes
- **Proved:** Anyone who isn't a dispatcher can only look up their own member or contractor record
  and their own jobs, and a contractor only its own calls. Their history, passes, coverage and lists
  of jobs are made from their own rows, and a job's daily hours and reports are that job's alone.
  Apart from their own history, passes, coverage, daily hours and reports, no GET's reply or error
  depends on anyone's history, passes, daily hours or reports, or on anyone else's card.
- **Only tested:** The proof leaves out the two lists of calls, replies to writes, the details that
  are shown beside my own rows, that each route passes the real caller, and other data, such as bids,
  a job's total hours or a member's standing. src/privacy.tests plays scenes with and without a
  member's hours, suspension, bar or card, and compares every byte that the others are sent.
- **Left out:** Timing isn't covered at all, and NOTES.md says what members can guess from the list.

### 9. Nobody uses a dispatcher's powers on their own record
- **Proved:** Only a dispatcher who isn't a party to it enrolls someone, changes a name, skills,
  standing or a share, or files or lifts a bar. A job is only ended by its contractor, and only
  refused by its member, in time, unless a dispatcher who is neither of them does it. Rule 7 says the
  same of hours.
- **Left out:** A dispatcher can work through another account, as Limits says.

### 10. Only the first account decides who is a dispatcher
- **Checked:** Only the first account appoints a dispatcher.
- **Only tested:** Nobody else dismisses one, which is left to the accounts library.

### 11. No call is filled for a disabled contractor
- **Proved:** No dispatch is made for a call whose contractor is disabled at that moment.
- **Checked:** Nobody is sent, passed over or charged for a missed bid except in a dispatch.
- **Only tested:** The calls that are canceled are just those that fall due while it's disabled.

### Everything else
- **Proved:** Only a dispatcher amends the hall's rules, and no member or contractor is removed. A
  contractor posts its own calls, which have terms in one of the hall's areas, or none if it has no
  areas. Only its contractor or a dispatcher cancels a call, or the server if that contractor is
  disabled. A job with no hours only ends with grounds.
- **Checked:** A job's terms and grounds are fixed. Nobody joins a list that's full, or posts more
  than a day's calls.
- **Only tested:** Valid requests are accepted, the other replies are right, and the server survives
  crashes and a failing disk. Backups haven't been tried.

The tests in src/stored_rules/ break each stored rule on purpose, and src/model.tests runs the server
beside a plain model of the hall. A full list's refusal is tested on 10,000 rows.
`slow/longest_list.sh tmp/main` does that over HTTP, and fills the largest call from a full list, by
hand and then from the largest cards. Each takes under two seconds. Few of its members have past jobs,
which make a dispatch slower, as NOTES.md says.
