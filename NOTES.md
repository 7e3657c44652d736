# Notes

## Open questions about the spec
None.

## Rules that must always hold
A trial *stands* until it's withdrawn. Rules 1 to 8 speak of standing trials only. A *stand-in* is
the proposal that I get in place of one that I've skipped.

1. I'm never asked to run a trial whose verdict follows from my earlier trials.
2. I'm told that the search is over only when every setting is settled.
3. No listed passing setting lies at or below another on every dial, and no listed failing one
   lies at or above another. Each is one that I tried, and together they cover all that I tried.
4. A verdict is rejected exactly when it contradicts an earlier trial. I'm told the earliest such
   trial, and nothing changes.
5. What's listed as unknown is exactly what my trials leave open, with no setting listed twice.
6. My trials aren't wasted. An ordinary proposal settles much of what remains, whichever way it
   goes: with 500 or fewer settings unknown, no other is sure to settle more than twice as many.
   An ordinary stand-in meets that bound among the settings that aren't skipped. Any other proposal
   or stand-in is a gamble, which settles much if it goes the likelier way.
7. When I run each proposal and record its verdict, two gambles never come in a row, and that
   includes stand-ins. So with 500 or fewer unknown, at least one of any two proposals in a row
   meets rule 6's bound. That isn't owed across a withdrawal.
8. The same dials, trials in order, and skipped settings always give the same proposal, whenever I
   skipped them. A verdict that's rejected, or that settles nothing new, doesn't change it.
9. A withdrawn trial settles nothing and conflicts with nothing. The map and the proposal are those
   that my standing trials alone would give, with the same settings skipped.
10. No check is due exactly when every settled setting's verdict follows from at least as many
    standing trials as I asked for.
11. A trial's number never changes, and is never given to another. A resumed mapper numbers its
    trials from 1.
12. A skipped setting isn't proposed. If the one that I'd be offered with nothing skipped isn't
    skipped, I'm still offered that one.
13. A skip settles nothing. The report, the backing, the checks and the conflicts are those that my
    standing trials alone would give.
14. A program that imports the package can be released, whatever its type of level. No call panics.

## Other rules
- With more than 500 settings unknown, there's no floor on what a proposal is sure to settle.
- Any setting may be recorded, proposed or not.
- With more than 500 settings unknown, a trial of my own counts as coming between two gambles. With
  500 or fewer it doesn't.
- A simple edge is found in few trials, with no hint from me: everything passes, everything fails,
  each dial has a limit of its own, or some dials make no difference. That holds with any one
  setting skipped, and isn't owed with several.
- A curved edge across all the dials may take about a fifth more trials than it would with no
  gambles, and a few take more than that. A search that I stop early has settled nearly as much.
- A gamble is only proposed if winning it would settle more than the ordinary proposal is sure to.
- A stand-in is only a gamble if the proposal that I skipped was one.
- Where only one dial has several levels, a search takes no more trials than a binary search, unless
  I skip a proposal.
- A verdict that agrees with what's already known is accepted. It's numbered and kept as a trial,
  and settles nothing new.
- Trials are numbered from 1, and a rejected verdict takes no number.
- Asking for a proposal doesn't reserve it, so only one trial is out at a time.
- A report's lists are ordered by the first dial's levels, then the second's, and so on. How the
  unknown settings are split into regions depends on the order of the trials.
- After a withdrawal, a trial that the withdrawn one hid can be listed again, and a finished search
  can reopen. Verdicts that were rejected don't come back.
- A withdrawal fails, and changes nothing, if a number was never given or is already withdrawn. I'm
  told the first such number that I gave, and which of the two it is. A number repeated in one call
  counts once, and an empty call does nothing.
- The package never withdraws a trial by itself.
- A setting's backing is how many standing trials its verdict follows from, and 0 if it's unknown.
- The checks that are due are the highest passing and lowest failing settings whose backing is under
  the number of runs that I want. The largest stake comes first, and ties go by the first dial's
  levels, then the second's, and so on, whatever the verdict.
- A check's stake is how many settings would become unknown if every trial of its setting were
  withdrawn.
- README.md's loop for flaky trials finds a wrong verdict within a few runs, and may run every trial
  twice to do so.
- A check isn't a proposal, and asking for checks or backing changes nothing.
- Any setting on the dials may be skipped, proposed or not. Skipping it twice, or unskipping one
  that isn't skipped, does nothing.
- Asking for a proposal fails when some settings are unknown, and I've skipped them all.
- A skip isn't a trial, and takes no number. A setting stays skipped until I unskip it, even if it's
  settled, I record its verdict, or I withdraw trials. It can still be listed as a check.
- Skipping or unskipping a long list takes seconds, in any order. So does skipping most of a long
  dial, one proposal at a time.
- The skipped settings are listed by the first dial's levels, then the second's, and so on.
- A skipped setting that's unknown counts toward what a trial would settle, and toward rule 6's 500.
- A stand-in counts as a trial of my own in deciding when to gamble, since that goes by my trials
  alone.
