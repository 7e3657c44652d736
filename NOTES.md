# Notes

## Open questions about the spec
- **What is "much of what remains"?** A trial's verdict isn't known when it's picked, so we look
  for one that settles many unknown settings whether it passes or fails. The search needn't find
  the very best one. With 500 or fewer unknown, we take "much" to mean at least half of what the
  best one is sure to settle. With more there's no such floor, since ruling out a better trial takes
  time in the square of the number of regions. Is a floor there worth seconds or minutes a proposal?
- **Which earlier trial is named, if a verdict conflicts with several?** The earliest.
- **May a caller record a setting that wasn't proposed?** Yes. That is how earlier results are
  brought in, and how a search is resumed.

## Rules that must always hold
1. I'm never asked to run a trial whose verdict follows from my earlier trials.
2. I'm told that the search is over only when every setting is settled.
3. No listed passing setting lies at or below another on every dial, and no listed failing one
   lies at or above another. Each is one that I tried, and together they cover all that I tried.
4. A verdict is rejected exactly when it contradicts an earlier trial. I'm told which trial, and
   nothing changes.
5. What's listed as unknown is exactly what my trials leave open, with no setting listed twice.
6. My trials aren't wasted: each proposal settles much of what remains, whichever way it goes.
   With 500 or fewer settings unknown, no other is sure to settle more than twice as many.

## Other rules
- A verdict that agrees with what's already known is accepted. It's numbered and kept as a trial,
  and settles nothing new.
- Trials are numbered from 1, and a rejected verdict takes no number.
- The same dials and trials, in the same order, always give the same proposal. Asking doesn't
  reserve it, so only one trial is out at a time.
- A report's lists are ordered by the first dial's levels, then the second's, and so on. How the
  unknown settings are split into regions depends on the order of the trials.
