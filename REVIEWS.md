# Reviews

## 2027-01-07, of da8a1f8
### Bugs, worst first
**1. A program that uses the package can't be released.**
- Input: in a new project (`stet new DIR tool`, less its sample code and tests), run
  `stet add THIS/FOLDER load/boundary`, make README.md's first example src/main.stet, and run
  `stet release`.
- Right answer: it builds out/main. SPEC.md asks for "a package that other programs import", and the
  same project releases before the package is added.
- What it did: `stet run` prints the README's table and `stet prove` passes, but the release ends
  with "FAILED: 4 errors. Nothing was built." Each error says "`must not panic` covers it. This is
  in package `load/boundary`. Its author needs to fix it."
  ```text
  boundary.stet:216:30  This call may not satisfy a `require` clause
  boundary.stet:391:3   This value may not satisfy its `where` clause
  dials.stet:148:40     This index may be out of range. Also at 148:61.
  ```
  A caller with other types of level, which also calls `withdraw`, gets boundary.stet:256:56 too.
  It doesn't help to run `stet prove --thorough` or `stet prove deps` first, though both pass.
  The package's own `stet release --no-tests` passes. The package as it was before skipping
  (833af07) is refused in the same way.

**2. README.md's skipping loop takes minutes on a long dial.**
- Input: one dial of the levels 1 to 1,000,000, as in README.md's table. Follow the loop under
  "Skipping a setting that you can't run", skipping each proposal over 100,000. A setting passes up
  to 50,000.
- Right answer: a few seconds at most. Skipping all 900,000 of those settings beforehand takes 0.2 s,
  and the search then takes 5 ms. README.md says that each setting may need a skip, but its warning
  about time is for a list that's skipped out of order, and here the package picks the order.
- What it did: the search ended, with 17 trials and 775,000 skips, after 196 s. With the rig's limit
  at 200,000 and the edge at 100,000 it took 109 s, and on a dial a tenth as long, 0.9 s.

### For the owner to decide
- **One skip can cost a thousand trials.** On 6 dials of 10 levels where everything passes, a search
  takes 8 trials. Skip just the highest setting, the one that a rig is least likely to drive, and it
  takes 1,053 before `OnlySkippedLeft`. Six passes, each one level short of the top on one dial,
  would settle the same settings. On case 6's dials, skipping [8, 8, 4, 8, 8] makes 12 trials into
  106. The ticket's "never a gamble" asks for this, but NOTES.md still promises that a simple edge is
  found in few trials, and README.md gives no warning.
- **A skipped check can stall the confirming loop.** README.md says that checks take no notice of
  skips. Finish a search on 2 dials of 4 levels that passes while the product is at most 6, and skip
  the first check, [1, 4]. A caller who joins README.md's two loops, and skips what can't be run, is
  then given [1, 4] forever, and never reaches the other six checks.
- **A simple edge near the top of many dials is slow.** README.md warns of many dials, but doesn't
  list this among the slow simple edges. On 8 dials of 100 levels, a limit of 50 on each takes 0.7 s
  in all, and a limit of 90 takes 59 s. On 9 such dials with limits of 100, 99, 100 and so on, I
  stopped after 7 minutes and 109 trials, with 94% unknown and a proposal taking up to 15 s.

### What else I tried, and found right
- 90,000 random steps on 1,500 grids, against a model of my own that looks at every setting: skips of
  single settings and whole ranges, unskips, wrong verdicts, withdrawals, checks and their order, and
  a resumed mapper at each step. Of 29,576 stand-ins, each met its bound with 500 or fewer unknown,
  and the worst with more was sure to settle a third of what the best would.
- Every edge on one dial of 1 to 600 levels, against a binary search's count.
- Simple edges on 6 to 62 dials, and rigs that can't run a wide range, on 1 to 5 dials.
- Levels that are odd text, Decimals, Durations, Bools, tuples, variants and optionals, and extreme
  numbers for `checks` and `withdraw`.

### What's called proved
README.md said it's proved that you're offered the same setting as with nothing skipped, unless that
one is skipped. In a scratch copy, I made `first_choice` stop gambling once anything is skipped. That
breaks the rule, yet `stet prove` passed, and only the tests failed. README.md now says which part is
proved.

## 2027-01-07, second review, of ba35209
The code hasn't changed since the review above, so its two bugs are still open. This one looked at
wrong verdicts away from the demo's broker, at unskipping, and at dials of very different lengths.

### Bugs, worst first
**1. README.md's confirming loop takes thousands of runs on a simple edge, after one wrong verdict.**
- Input: 3 dials of the levels 1 to 1,000, where a setting passes at or below [700, 300, 900].
  Follow the loop under "Confirming the map", and say that run 7, [354, 644, 166], passed. Give every
  other verdict truly.
- Right answer: about a hundred runs. The loop takes 60 with no wrong verdict. NOTES.md says that
  such an edge is found in few trials, README.md gives this loop for flaky trials, and its only
  figure for one wrong verdict is 79 runs in place of 73. The same loop with the checks taken before
  the proposals needs 112 runs, and 114 whichever one is wrong.
- What it did: it took 2,656 runs, and trial 7 wasn't run again until run 2,651. The map was right.
  For 31 of the 60 runs that could be the wrong one, it takes over 600. Smaller grids do it too:

  | Dials | A setting passes | No wrong verdict | The wrong run | Runs |
  |-|-|-:|-:|-:|
  | 4 of 10 levels | at or below [7, 3, 9, 5] | 29 | 5 | 210 |
  | 3 of 100 levels | at or below [70, 30, 90] | 44 | 4 | 678 |
  | 6 of 10 levels | always | 9 | 1 | 1,963 |

- It's far worse at README.md's rate of one run in fifty. On the dials of 1,000 levels, I flipped a
  verdict whenever `rng.below(50) == 0`, with `random.new(seed)` for the seeds 1 to 21. Eight searches
  took over 6,000 runs, and four of those (9, 16, 17 and 21) hadn't ended at 20,000. Five others
  (1, 3, 6, 12 and 18) ended with a wrong map that was called confirmed, which README.md does warn
  can happen. With the checks first, all 21 gave the right map in 112 to 118 runs.

**2. Unskipping a long list takes minutes, in the order that `skipped()` gives.**
- Input: one dial of the levels 1 to 1,000,000, with 100,001 and up skipped, which takes 0.2 s. Then,
  as when a bigger rig arrives, `for setting in copy mapper.skipped() { mapper.unskip(setting) }`.
- Right answer: under a second. Unskipping the same list in reverse takes 0.13 s. README.md speaks of
  a million skipped settings, and says that this is the quick order to skip them in. It gives no
  warning for `unskip`.
- What it did: it took 370 s. On 3 dials of 100 levels, unskipping the 414,714 settings whose product
  is 100,000 or more took 71 s, and 0.06 s in reverse.

### For the owner to decide
- **Should the checks come before the proposals?** That's how I got bug 1's right answer, but it runs
  every trial twice, even when none is wrong: 112 runs for 60 there.
- **Skipping a lowest failing setting is as costly as skipping the top one,** which the review above
  lists. On 6 dials of 10 levels that pass at or below [7, 3, 9, 5, 6, 8], skipping
  [1, 1, 1, 6, 1, 1] when it's proposed makes 42 trials into 1,225 before `OnlySkippedLeft`.
- **Bringing in a full sweep is slow.** Recording every setting of dials of 100, 100 and 5 levels takes
  2 s, and with 20 levels on the last it takes 41 s. I don't count it as a bug, since few users will
  have 200,000 expensive trials.

### What else I tried, and found right
- 3,000 simple edges on 2 to 6 dials of 1 to 10,000 levels each, 600 of them after 30 or 300 earlier
  results. The worst took about 4 times the trials that a binary search of each dial would.
- 2,000 curved edges on dials of mixed lengths, against a build with no gambles. Of the 1,446 that both
  finished in under 500 trials, 22 took over a fifth more, and the worst took 14 for 10. Stopped
  after 10, 30 or 60 trials, each had settled at least 88% as much.
- The gap with more than 500 unknown: a search through 1.2 million sets of up to 6 trials of my own,
  for a bad proposal. The worst was sure to settle 40, where the best would settle 89.
- The time of the checks, and of withdrawing a trial on the edge, after simple edges on 8 to 40 dials.
  The checks took at most 20 ms, and a withdrawal about as long as the search or less.
- In a project that added the package: saving the trials and skips as JSON and resuming, and levels
  that are lists, records, Chars and the largest u64s. In the package, 1,000 dials of one level.
- With nothing skipped, the bench's trial counts are those of 833af07, from before skipping, and five
  timings of a search on 3 dials of 50 levels showed no slowdown.

As the issue asked, I didn't check what README.md calls proved.
