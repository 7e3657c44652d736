# Notes

## Open questions about the spec
- **What is "much of what remains"?** A trial's verdict isn't known when it's picked, so we look
  for one that settles many unknown settings whether it passes or fails. The search needn't find
  the very best one. With 500 or fewer unknown, we take "much" to mean at least half of what the
  best one is sure to settle. With more there's no such floor, and a proposal can be a seventh of
  the best. Is a floor worth the time? On two or three dials it makes a large search 7 to 60 times
  as slow, at up to 0.6 s a proposal, and saves next to no trials. On more dials it would cost more.
- **Should a proposal ever gamble on the likelier verdict?** None does, so a simple edge is slow to
  find: on 6 dials of 10 levels where everything passes, a search takes about 1,000 trials, where
  trying the highest setting would take one. Trying corners first, or reaching further after a run
  of equal verdicts, could save most of those. But such a trial settles almost nothing when it goes
  the other way, so rule 6 would have to give.
- **Which earlier trial is named, if a verdict conflicts with several?** The earliest.
- **May a caller record a setting that wasn't proposed?** Yes. That is how earlier results are
  brought in, and how a search is resumed.

## Rules that must always hold
1. I'm never asked to run a trial whose verdict follows from my earlier trials.
2. I'm told that the search is over only when every setting is settled.
3. No listed passing setting lies at or below another on every dial, and no listed failing one
   lies at or above another. Each is one that I tried, and together they cover all that I tried.
4. A verdict is rejected exactly when it contradicts an earlier trial. I'm told which trial, and
   nothing changes.
5. What's listed as unknown is exactly what my trials leave open, with no setting listed twice.
6. My trials aren't wasted: each proposal settles much of what remains, whichever way it goes.
   With 500 or fewer settings unknown, no other is sure to settle more than twice as many.

## Other rules
- A verdict that agrees with what's already known is accepted. It's numbered and kept as a trial,
  and settles nothing new.
- Trials are numbered from 1, and a rejected verdict takes no number.
- The same dials and trials, in the same order, always give the same proposal. Asking doesn't
  reserve it, so only one trial is out at a time.
- A report's lists are ordered by the first dial's levels, then the second's, and so on. How the
  unknown settings are split into regions depends on the order of the trials.
