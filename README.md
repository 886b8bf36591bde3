# The Hiring Hall List

A union hall's dispatch service, as a JSON API that stores its data.

Members sign the out-of-work list. A contractor posts a call, members bid on it, and when bidding
closes the service fills it from the top of the list. Everyone who was skipped can see why, and who
was sent from behind them. The contractor reports hours, which count toward health coverage, and a
member whose jobs were short gets their place back. NOTES.md has the finer rules, and the open
questions.

## Running it

    stet build
    ADMIN_NAME=hall ADMIN_PASSWORD='a long password' tmp/main

It listens on `HOST` and `PORT` (127.0.0.1:8080) and keeps its data in `DATA` (data/). `ADMIN_NAME`
is the first dispatcher, who can appoint others. Anyone can sign up, but an account can do nothing
until a dispatcher enrolls it. In another shell:

```sh
api() { curl -s -X "$2" "127.0.0.1:8080$3" ${1:+-H "Authorization: Bearer $1"} ${4:+--json "$4"}; echo; }
field() { grep -o "\"$1\":\"[^\"]*" | head -1 | cut -d'"' -f4; }
token() { api "" POST "$1" "{\"name\":\"$2\",\"password\":\"a long password\"}" | field token; }
hall=$(token /login hall) ann=$(token /join ann) bo=$(token /join bo) acme=$(token /join acme)

api $hall PATCH /rules '{"bidding_seconds":3}'
api $hall POST /members '{"login":"ann","name":"Ann Ruiz"}'
api $hall POST /members '{"login":"bo","name":"Bo Chen","skills":["welding"]}'
api $hall POST /contractors '{"login":"acme","name":"Acme Steel"}'
api $ann POST /members/me/place
api $bo POST /members/me/place

call=$(api $acme POST /calls '{"description":"Bridge deck","skills":["welding"],"headcount":1}' | field id)
api $bo PUT /calls/$call/bid
sleep 5
api $ann GET /members/me/passes    # Ann lacks the skill, so Bo was sent.

job=$(api $bo GET /members/me | field job)
api $acme PUT /jobs/$job/hours/$(date -u +%F) '{"hours":7.5}'
api $acme POST /jobs/$job/end
api $bo GET /members/me            # He has his old place.
api $bo GET /members/me/coverage
```

## Routes

`me` stands for the caller's own member or contractor id, and dispatchers may use anyone's. A list
takes `limit` and `from`, and returns `items` and `next`, which is the next page's `from`. An error
is `{"error": code, "message": text}`. A write may have an `idempotency-key` header.

| Route | Who | What |
|-|-|-|
| `POST /join`, `POST /login` | anyone | `name`, `password`. Returns an `id` and a bearer `token` |
| `POST /logout`, `PUT /password` | signed in | The second takes `old_password`, `password` |
| `PUT /accounts/:id/access` | dispatcher | `access` is `disabled`, `ordinary` or `dispatcher` |
| `PUT /accounts/:id/password` | dispatcher | Replaces a forgotten `password` |
| `GET /rules`, `GET /rules/:version` | enrolled | The hall's rules, now or as they were |
| `PATCH /rules` | dispatcher | Any of the rules below |
| `POST /members` | dispatcher | `login`, `name`, `skills` |
| `PATCH /members/:id` | dispatcher | `name`, `skills`, `standing` (`good`, `excused` or `suspended`) |
| `GET /members` | enrolled | Ids, names and skills |
| `GET /members/:id` | that member | Position, short-job hours, refusals and current job |
| `POST`, `DELETE /members/:id/place` | that member | Signs the list, or leaves it |
| `GET /members/:id/passes` | that member | Each time they were passed over, why, and who was sent |
| `GET /members/:id/history`, `/jobs` | that member | Every change to their record and place, and their jobs |
| `GET /members/:id/coverage` | that member | Hours by month, up to this one or `?through=2027-03` |
| `GET /list`, `GET /calls` | member, dispatcher | The list, and the open calls in the order they close |
| `POST /contractors`, `GET /contractors` | dispatcher | `login`, `name`, `name_share_percent` (25) |
| `PATCH /contractors/:id` | dispatcher | `name`, `name_share_percent` |
| `GET /contractors/:id`, `/calls`, `/jobs`, `/bars` | that contractor | Its share and counts of hires, and its own records |
| `PUT`, `DELETE /contractors/:id/bars/:member` | dispatcher | Files a not-for-rehire letter with its `grounds`, or lifts it |
| `POST /calls` | contractor | `description`, `headcount`, `skills`, `by_name` (member ids) |
| `GET /calls/:id` | member, its contractor | |
| `POST /calls/:id/cancel` | its contractor | |
| `PUT`, `DELETE /calls/:id/bid` | member, in person | "I would take this", or not |
| `GET /calls/:id/dispatches`, `GET /dispatches/:id/passes` | dispatcher | Who was sent, and who was passed over |
| `GET /jobs/:id`, `/hours` | its member or contractor | |
| `PUT /jobs/:id/hours/:date` | its contractor | That day's `hours`, such as 7.5 |
| `POST /jobs/:id/end` | its contractor | Puts the member back on the list |
| `POST /jobs/:id/refuse` | its member | Turns it down, before any hours are reported |
| `GET /healthz` | anyone | |

| The hall's rule | Default | Meaning |
|-|-|-|
| `short_job_hours` | 80 | A member keeps their place while their jobs from it total less than this |
| `refusals_allowed` | 2 | One more than this sends a member to the bottom |
| `missed_bid_is_refusal` | true | Whether not bidding can be a refusal |
| `bidding_seconds` | 86400 | How long a call is open |
| `coverage_hours`, `coverage_months` | 360, 3 | The hours that coverage takes, in that many calendar months |

The list holds 10,000 members, counting those on jobs. A call is for up to 500, and a contractor may
post one while it has fewer than 200 open.

## What's proved, checked and tested

**Proved,** for every input:
- Given each listed member's standing, bar, skills and bid, everyone ahead of someone who is sent is
  sent too or gets a reason that's true. Only a request by name gets anyone ahead of a member who
  could go. Nobody is sent who can't go, and a call gets as many as it needs or as could go,
  whichever is fewer (src/selection.stet).
- A contractor's count of hires by name never exceeds its share of its counted hires. Every hire by
  name is added to that count, and requests are granted as far as it has room (src/share.stet).
- Given a member's total hours, they get back the place that they left if it's under the limit, and
  otherwise the bottom one. A refusal only costs a place once it's over the number allowed
  (src/places.stet).
- The lookups of a member, a contractor, a job or a contractor's own call only succeed for someone
  it belongs to, or a dispatcher (src/access.stet). That each route uses them is only tested.

**Checked on every change,** by separate code that reads the stored rows, so that a change which
fails isn't saved (src/state_rules.stet). This covers what feeds those proofs and saves their answers:
- Each member who is passed over has a stored, true reason, which is never rewritten.
- A member is only sent from the list, to a call that they bid on and qualify for, and that has room.
- A member's short jobs are added up again, and their place only moves as the rules say. Each change
  to it comes with an entry in their history.
- A contractor's counts match its jobs, and a job's hours match its daily reports.

**Only tested:** which missed bids count as refusals, the order in which calls are filled, that a late
report of hours moves a place when it should, the coverage totals, what each reply says, and surviving
crashes and a failing disk. One test runs the server beside a plain model of the hall, and
slow/longest_list.sh fills the largest call from a full list, which takes about half a second.
