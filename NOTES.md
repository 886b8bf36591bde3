# Notes

## Open questions about the spec
- **Does someone who quits a short job get their place back?** Many halls say no, but the spec
  makes no exception, so here they do, however the job ended.
- **What is a refusal?** Here it's turning down a job that you were sent to. It's also not bidding
  on a call that you could have had and that then went to someone behind you, which a hall can
  turn off.
- **Which hires is the share of requests by name a share of?** The spec gives no period, so here
  it's all of a contractor's hires since their share was last changed. So that it's never exceeded,
  even for a moment, a request has to be earned first, by hires from the list who have really
  worked. A new contractor's first call therefore can't have one, unless their share is 100%.
- **The spec gives no numbers.** The defaults are guesses, and the hall can change them all.

## Rules that must always hold
1. Nobody is passed over without a recorded reason from the hall's rules, and the reason is true.
2. A member whose short jobs total less than the hour limit returns to their original place.
3. Requests by name never exceed a contractor's allowed share of hires.
4. I'm only sent to a job that I asked for and can do, and to one at a time. A call never gets more
   people than it asked for.
5. I'm only sent to the bottom of the list for reaching the hour limit or for too many refusals, and
   every change to my place is in my history.
6. My hours toward health coverage are exactly those reported for my jobs.
7. Only I and the dispatchers can see my hours, my history and why I was passed over.
