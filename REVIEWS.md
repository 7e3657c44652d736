# Reviews

## 2027-01-07, of da8a1f8
### Bugs, worst first
**1. A program that uses the package can't be released.**
- Input: in a new project (`stet new DIR tool`, less its sample code and tests), run
  `stet add THIS/FOLDER load/boundary`, make README.md's first example src/main.stet, and run
  `stet release`.
- Right answer: it builds out/main. SPEC.md asks for "a package that other programs import", and the
  same project releases before the package is added.
- What it did: `stet run` prints the README's table and `stet prove` passes, but the release ends
  with "FAILED: 4 errors. Nothing was built." Each error says "`must not panic` covers it. This is
  in package `load/boundary`. Its author needs to fix it."
  ```text
  boundary.stet:216:30  This call may not satisfy a `require` clause
  boundary.stet:391:3   This value may not satisfy its `where` clause
  dials.stet:148:40     This index may be out of range. Also at 148:61.
  ```
  A caller with other types of level, which also calls `withdraw`, gets boundary.stet:256:56 too.
  It doesn't help to run `stet prove --thorough` or `stet prove deps` first, though both pass.
  The package's own `stet release --no-tests` passes. The package as it was before skipping
  (833af07) is refused in the same way.

**2. README.md's skipping loop takes minutes on a long dial.**
- Input: one dial of the levels 1 to 1,000,000, as in README.md's table. Follow the loop under
  "Skipping a setting that you can't run", skipping each proposal over 100,000. A setting passes up
  to 50,000.
- Right answer: a few seconds at most. Skipping all 900,000 of those settings beforehand takes 0.2 s,
  and the search then takes 5 ms. README.md says that each setting may need a skip, but its warning
  about time is for a list that's skipped out of order, and here the package picks the order.
- What it did: the search ended, with 17 trials and 775,000 skips, after 196 s. With the rig's limit
  at 200,000 and the edge at 100,000 it took 109 s, and on a dial a tenth as long, 0.9 s.

### For the owner to decide
- **One skip can cost a thousand trials.** On 6 dials of 10 levels where everything passes, a search
  takes 8 trials. Skip just the highest setting, the one that a rig is least likely to drive, and it
  takes 1,053 before `OnlySkippedLeft`. Six passes, each one level short of the top on one dial,
  would settle the same settings. On case 6's dials, skipping [8, 8, 4, 8, 8] makes 12 trials into
  106. The ticket's "never a gamble" asks for this, but NOTES.md still promises that a simple edge is
  found in few trials, and README.md gives no warning.
- **A skipped check can stall the confirming loop.** README.md says that checks take no notice of
  skips. Finish a search on 2 dials of 4 levels that passes while the product is at most 6, and skip
  the first check, [1, 4]. A caller who joins README.md's two loops, and skips what can't be run, is
  then given [1, 4] forever, and never reaches the other six checks.
- **A simple edge near the top of many dials is slow.** README.md warns of many dials, but doesn't
  list this among the slow simple edges. On 8 dials of 100 levels, a limit of 50 on each takes 0.7 s
  in all, and a limit of 90 takes 59 s. On 9 such dials with limits of 100, 99, 100 and so on, I
  stopped after 7 minutes and 109 trials, with 94% unknown and a proposal taking up to 15 s.

### What else I tried, and found right
- 90,000 random steps on 1,500 grids, against a model of my own that looks at every setting: skips of
  single settings and whole ranges, unskips, wrong verdicts, withdrawals, checks and their order, and
  a resumed mapper at each step. Of 29,576 stand-ins, each met its bound with 500 or fewer unknown,
  and the worst with more was sure to settle a third of what the best would.
- Every edge on one dial of 1 to 600 levels, against a binary search's count.
- Simple edges on 6 to 62 dials, and rigs that can't run a wide range, on 1 to 5 dials.
- Levels that are odd text, Decimals, Durations, Bools, tuples, variants and optionals, and extreme
  numbers for `checks` and `withdraw`.

### What's called proved
README.md said it's proved that you're offered the same setting as with nothing skipped, unless that
one is skipped. In a scratch copy, I made `first_choice` stop gambling once anything is skipped. That
breaks the rule, yet `stet prove` passed, and only the tests failed. README.md now says which part is
proved.
