# Reviews

## 2027-01-09, at 29d4ce3

### Bug: by cutting the pay one cent, a contractor hires whom it likes and uses none of its share
The hall has `areas` north and `bidding_seconds` 3. Ann, Bob and Cy sign the list in that order, and
have no cards. Acme's `name_share_percent` is 0.

1. Acme posts a call for one person, at north, 44.99 and 10 days. Cy, whom it wants, bids at once.
2. Acme changes the pay to 45. Ann and Bob see 45, and bid.
3. With 0.3 s of bidding left, Acme changes the pay back to 44.99.

**Right answer:** Acme doesn't get to choose Cy over Ann and Bob, who are ahead of him, qualify, bid
and never withdrew. SPEC.md sends members in the list's order, and limits a contractor's choice of
people to its share, which is none here. Without step 3, Ann is sent.

**What it did:** Cy is sent, as `in_turn`. Once he has hours, Acme shows `hires_by_name` 0 and
`hires_from_list` 1, so under a share above 0 the hire would even earn it requests by name. Ann and
Bob are passed over as `no_bid`, with no refusal. They're told "You had no bid on this call when it
was filled. If you were sent to it before, that used up your bid." Nothing that they can read tells
of the cut: the call shows `pay` 44.99 and `posted_pay` 44.99, as if it had never changed.

It also works on a call posted at 45, if it's cut and restored around Cy's bid, and there it gets
past a card whose `min_pay` is 45 too. Only a member whose card covers the lower pay is safe.
NOTES.md asks whether a bid should survive a cut, but doesn't name this result of the answer.

### For the owner to decide
Each of these was seen, and is as NOTES.md says. Each starts a fresh hall with the default rules and
the area north, where Ann is first on the list.
1. **Should a card send its member for less than they bid by hand?** Ann's card has no `min_pay`. She
   bids by hand at 45, and Acme cuts the pay to 0.01 at the last moment. Her card sends her at 0.01,
   and turning the job down costs her a refusal. README.md said "nobody is sent for less than they
   bid at", which this review corrects.
2. **Should a bid name its pay?** Ann reads a call at 45, Acme cuts it to 5, and she bids. She's sent
   at 5, and refusing costs her a refusal. Sending `{"pay":45}` with the bid gets 204, and is ignored.
3. **Should a late raise excuse a missed bid, as a late cut does?** A call stands at 5, and nobody
   bids. Acme raises it to 60 at the last moment, and Cy's card, with `min_pay` 60, wins it. Ann has
   no card and had no time to bid, and is charged a refusal.
4. **Should a second cut undo the excuse from the first?** Ann's card has `min_pay` 40. A call is cut
   from 45 to 35, she removes her card, and Bob is sent. She isn't charged. But if Acme also cuts it
   to 34 after she removes her card, she is.
5. **Should a contractor's record show a password reset?** A dispatcher gets 403 for changing a call's
   pay, but can reset Acme's password, sign in as Acme and change it, and Acme has no history to show
   that. The hall accepted this for reports of hours, before pay could change.

### What else was tried, with nothing found
All of it was on the built server.
- Odd pay, dates, months, names, logins, cursors and bodies, a repeated `idempotency-key`, reads by a
  stranger and by the wrong party, and a dispatcher's powers over their own account.
- 130,000 random requests from six callers at once, with eight kills and restarts. No reply was a
  500, no call was stuck or overfilled, no accepted report was lost, and coverage matched the jobs.
  The same held when the data began on the build at ebde6cf and was opened by this one.
- 1,000 calls that closed during an outage, which were filled in order.
- A list of 10,000, all bidding by hand on a call for 500, and paging through 204 such calls' passes.
- Past jobs, which README.md names as a gap. A dispatch that charges nearly all of the 10,000 took
  0.6 s with none, 2 s with 50 each, and 4 to 10 s with 120 to 200 each. It always finished, but
  other writes wait for it. A ticket asked for "a few seconds".
