# Reviews
The bug in the two reviews of 2027-01-09 has been fixed, and the owner has settled their questions.
README.md and NOTES.md say what holds now.

## 2027-01-09, at 29d4ce3

### Bug: by cutting the pay one cent, a contractor hires whom it likes and uses none of its share
The hall has `areas` north and `bidding_seconds` 3. Ann, Bob and Cy sign the list in that order, and
have no cards. Acme's `name_share_percent` is 0.

1. Acme posts a call for one person, at north, 44.99 and 10 days. Cy, whom it wants, bids at once.
2. Acme changes the pay to 45. Ann and Bob see 45, and bid.
3. With 0.3 s of bidding left, Acme changes the pay back to 44.99.

**Right answer:** Acme doesn't get to choose Cy over Ann and Bob, who are ahead of him, qualify, bid
and never withdrew. SPEC.md sends members in the list's order, and limits a contractor's choice of
people to its share, which is none here. Without step 3, Ann is sent.

**What it did:** Cy is sent, as `in_turn`. Once he has hours, Acme shows `hires_by_name` 0 and
`hires_from_list` 1, so under a share above 0 the hire would even earn it requests by name. Ann and
Bob are passed over as `no_bid`, with no refusal. They're told "You had no bid on this call when it
was filled. If you were sent to it before, that used up your bid." Nothing that they can read tells
of the cut: the call shows `pay` 44.99 and `posted_pay` 44.99, as if it had never changed.

It also works on a call posted at 45, if it's cut and restored around Cy's bid, and there it gets
past a card whose `min_pay` is 45 too. Only a member whose card covers the lower pay is safe.
NOTES.md asks whether a bid should survive a cut, but doesn't name this result of the answer.

### For the owner to decide
Each of these was seen, and is as NOTES.md says. Each starts a fresh hall with the default rules and
the area north, where Ann is first on the list.
1. **Should a card send its member for less than they bid by hand?** Ann's card has no `min_pay`. She
   bids by hand at 45, and Acme cuts the pay to 0.01 at the last moment. Her card sends her at 0.01,
   and turning the job down costs her a refusal. README.md said "nobody is sent for less than they
   bid at", which this review corrects.
2. **Should a bid name its pay?** Ann reads a call at 45, Acme cuts it to 5, and she bids. She's sent
   at 5, and refusing costs her a refusal. Sending `{"pay":45}` with the bid gets 204, and is ignored.
3. **Should a late raise excuse a missed bid, as a late cut does?** A call stands at 5, and nobody
   bids. Acme raises it to 60 at the last moment, and Cy's card, with `min_pay` 60, wins it. Ann has
   no card and had no time to bid, and is charged a refusal.
4. **Should a second cut undo the excuse from the first?** Ann's card has `min_pay` 40. A call is cut
   from 45 to 35, she removes her card, and Bob is sent. She isn't charged. But if Acme also cuts it
   to 34 after she removes her card, she is.
5. **Should a contractor's record show a password reset?** A dispatcher gets 403 for changing a call's
   pay, but can reset Acme's password, sign in as Acme and change it, and Acme has no history to show
   that. The hall accepted this for reports of hours, before pay could change.

### What else was tried, with nothing found
All of it was on the built server.
- Odd pay, dates, months, names, logins, cursors and bodies, a repeated `idempotency-key`, reads by a
  stranger and by the wrong party, and a dispatcher's powers over their own account.
- 130,000 random requests from six callers at once, with eight kills and restarts. No reply was a
  500, no call was stuck or overfilled, no accepted report was lost, and coverage matched the jobs.
  The same held when the data began on the build at ebde6cf and was opened by this one.
- 1,000 calls that closed during an outage, which were filled in order.
- A list of 10,000, all bidding by hand on a call for 500, and paging through 204 such calls' passes.
- Past jobs, which README.md names as a gap. A dispatch that charges nearly all of the 10,000 took
  0.6 s with none, 2 s with 50 each, and 4 to 10 s with 120 to 200 each. It always finished, but
  other writes wait for it. A ticket asked for "a few seconds".

## 2027-01-09, a second review, at 89a6bac

No new bug was found. No code has changed since the review above, so its bug is still open.

### For the owner to decide
Each of these was seen on the built server, and none breaks a rule in NOTES.md as it's written. The
worst is first. Each starts a fresh hall, with short bidding and otherwise the default rules.
1. **Should a contractor's correction of hours move a member at once, while its own call is open?**
   That's another way to hire whom it likes with a 0% share, and a cure for the cut in pay won't close
   it. The hour limit is 20. Cy was first, worked 24 hours for Acme, and is now behind Ann and Bob.
   All three bid on Acme's next call. Just before it closes, Acme corrects Cy's hours to 0, and once
   he's sent it puts them back. He goes `in_turn`, and keeps all his hours toward coverage. This
   worked three times running. Ann and Bob get no pass and nothing in their history, since he was
   ahead of them at that moment. Only the job's reports and Cy's history show it, and they can read
   neither. It works downward too: Acme raises Ann's old job from 8 hours to 24, gets Bob, and puts
   it back. She's first again, with two `hours_corrected` and no pass.
2. **Should hours that are corrected to 0 still count as work begun?** Acme reports 0.01 hours as soon
   as Ann is sent, and corrects it to 0. Her job shows `working` with 0 hours. She gets 409
   `job_begun` for refusing it, and so does a dispatcher, as they would for a no-show whose hours were
   a slip. She's off the list until Acme or a dispatcher ends the job. It also stays a hire from the
   list: three such jobs, with 0 hours in all, earned Acme a request by name at 25%.
3. **Should the first account be able to see who the dispatchers are?** Dan, a dispatcher, appoints a
   spare account that isn't enrolled. The first account disables Dan. The spare makes him a dispatcher
   again (204), and he signs in. No route lists dispatchers or appointments, so the id that's needed
   to dismiss the spare is only in the server's log.
4. **Should a missed bid cost a member a call that they did bid on, which closes with it?**
   `refusals_allowed` is 0, which stands for a member who has used theirs up. Acme posts two calls for
   one person, a moment apart. Ann is first, and bids only on the second, as does Cy. Bob bids on the
   first. Filling that one sends Ann to the bottom, so Cy gets the second, and she has no pass for it.
5. **Should a refusal reopen a disabled contractor's call?** Ann is sent to Acme, and Acme is then
   disabled. README.md says to cancel its open calls, and it has none. Ann refuses, and the call
   reopens. Cy's card sends him to a contractor who can't sign in, and Bob is charged for not bidding.
6. **Should a reopened call go by the card that a member had when it reopened?** Bob's card is north.
   A call in north is filled by Ann, ahead of him, and he then changes his card to south. She refuses,
   the call reopens, and Cy is sent. Bob is charged, though his card had ruled out north, which the
   hall excuses, for the whole of that period of bidding.

### What was tried, with nothing found
All of it was on the built server.
- Data from the builds at c98f0b1, 92e7b6a, 2579372 and de5802e, opened by this one directly and
  through each in turn, with calls open, after a stop or a kill. Members, histories, passes, jobs,
  cards, bids and shares read the same afterward.
- 48 random runs on such data and on fresh halls, with about 3,000 jobs. After each report, ending
  and refusal on this build, the place and short-job hours matched a separate sum from the history.
- Bids, withdrawals and changes of pay within milliseconds of closing, and a job refused and ended at
  once. Just those that were accepted took effect.
- Every list paged by 1, 7 and 200, and other people's cursors on one's own lists. An
  `idempotency-key` shared by two callers, used for another request, and repeated after a kill.
- Sessions after a reset, a new password and a lockout, and dispatchers acting on each other's accounts.
- Each data file of a small hall cut short, removed or altered. The server either refused to start or
  had lost nothing. Also data behind a link, and a second server on the same data, which is refused.
- 150,000 entries in one member's history and 90,000 reports on one job, which slowed nothing.
- 199 calls that closed together on a list of 10,000, each passing over 9,700. They took 32 s in all,
  and no bid on another call waited more than 0.3 s.

Not tried: a full disk, backups, and a clock that's set back.
