# Notes

## Open questions about the spec
None.

## Rules that must always hold
A trial *stands* until it's withdrawn, and "my trials" are the standing ones. A *stand-in* is the
proposal that I get in place of one that I've skipped.

1. No proposal is a setting that I've skipped, or whose verdict follows from my trials.
2. I'm told that the search is over only when every setting is settled.
3. No listed passing setting lies at or below another on every dial, and no listed failing one
   lies at or above another. Each is one that I tried, and together they cover all that I tried.
4. A verdict is rejected exactly when it contradicts one of my trials. I'm told the earliest such
   trial, and nothing changes.
5. What's listed as unknown is exactly what my trials leave open, with no setting listed twice.
6. My trials aren't wasted. An ordinary proposal settles much of what remains, whichever way it
   goes: with 500 or fewer settings unknown, no other is sure to settle more than twice as many.
   An ordinary stand-in meets that bound among the settings that aren't skipped. Any other proposal
   or stand-in is a gamble, which settles much if it goes the likelier way.
7. When I run each proposal and record its verdict, two gambles never come in a row, and that
   includes stand-ins. So with 500 or fewer unknown, at least one of any two proposals in a row
   meets rule 6's bound. That isn't owed across a withdrawal.
8. The report, the backing, the checks and the conflicts depend only on the dials and my trials, in
   order. So neither a withdrawn trial nor a skip settles anything, or conflicts with anything. The
   proposal also depends on which settings are skipped, but not on when I skipped them.
9. A verdict that's rejected, or that settles nothing new, doesn't change the proposal. Nor does a
   skip, unless the setting that I'd be offered with nothing skipped is itself skipped.
10. No check is due exactly when every settled setting's verdict follows from at least as many of
    my trials as I asked for.
11. A trial's number never changes, and its mapper never gives it to another.
12. A program that imports the package can be released, whatever its type of level. No call panics.

## Other rules
- A simple edge is found in few trials, with no hint from me: everything passes, everything fails,
  each dial has a limit of its own, or some dials make no difference. That holds with any one
  setting skipped, and isn't owed with several.
- A gamble is only proposed if winning it would settle more than the ordinary proposal is sure to.
- With more than 500 settings unknown, a trial of my own counts as coming between two gambles. With
  500 or fewer it doesn't. In deciding when to gamble, a stand-in counts as a trial of my own.
- A skipped setting that's unknown counts toward what a trial would settle, and toward rule 6's 500.
- Asking for a proposal, the checks or a backing changes nothing. A proposal isn't reserved, so only
  one trial is out at a time.
- Trials are numbered from 1, and a rejected verdict takes no number. One that agrees with what's
  already known is numbered and kept like any other.
- In a withdrawal, a repeated number counts once, and an empty list does nothing.
- A report's lists are ordered by the first dial's levels, then the second's, and so on. How the
  unknown settings are split into regions depends on the order of the trials.
- A range of unknown levels prints in the dial's own order, so a timeout's can read "10 to 5".
- When two things are wrong, I'm told of one. Dials are checked in order, each one's name before its
  levels. A setting's size is checked first, and then its levels, in the order of the dials.
