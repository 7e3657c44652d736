# Notes

## Open questions about the spec
- **Does a trial of my own count as coming between two gambles?** With more than 500 settings
  unknown it does, so if I record one after each proposal, I can be given gambles one after another
  for as long as they pay off. Telling my trial from an ordinary proposal would make resuming a
  large search several times as slow. With 500 or fewer it doesn't count, so rule 7's bound holds
  anyway.
- **Is "about a fifth more trials" a limit on every curved edge?** We take it as a limit on all but
  a few. A gamble sends the later proposals down another path, so about one measured search in forty
  goes over. As many do with only the one gamble that shows whether everything passes or fails.

## Rules that must always hold
1. I'm never asked to run a trial whose verdict follows from my earlier trials.
2. I'm told that the search is over only when every setting is settled.
3. No listed passing setting lies at or below another on every dial, and no listed failing one
   lies at or above another. Each is one that I tried, and together they cover all that I tried.
4. A verdict is rejected exactly when it contradicts an earlier trial. I'm told the earliest such
   trial, and nothing changes.
5. What's listed as unknown is exactly what my trials leave open, with no setting listed twice.
6. My trials aren't wasted. An ordinary proposal settles much of what remains, whichever way it
   goes: with 500 or fewer settings unknown, no other is sure to settle more than twice as many.
   Any other proposal is a gamble, which settles much if it goes the likelier way.
7. When I run each proposal and record its verdict, two gambles never come in a row. So with 500 or
   fewer unknown, at least one of any two proposals in a row meets rule 6's bound.
8. The same dials and trials, in the same order, always give the same proposal. A verdict that's
   rejected, or that settles nothing new, doesn't change it.

## Other rules
- With more than 500 settings unknown, there's no floor on what a proposal is sure to settle.
- Any setting may be recorded, proposed or not.
- A simple edge is found in few trials, with no hint from me: everything passes, everything fails,
  each dial has a limit of its own, or some dials make no difference.
- A curved edge across all the dials may take about a fifth more trials than it would with no
  gambles, and a search that I stop early has settled nearly as much.
- A gamble is only proposed if winning it would settle more than the ordinary proposal is sure to.
- Where only one dial has several levels, a search takes no more trials than a binary search.
- A verdict that agrees with what's already known is accepted. It's numbered and kept as a trial,
  and settles nothing new.
- Trials are numbered from 1, and a rejected verdict takes no number.
- Asking for a proposal doesn't reserve it, so only one trial is out at a time.
- A report's lists are ordered by the first dial's levels, then the second's, and so on. How the
  unknown settings are split into regions depends on the order of the trials.
