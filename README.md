# boundary

Finds the edge between passing and failing settings across several ordered dials, when each trial
is expensive. It assumes that turning any dial up can only make passing harder. So a pass settles
every setting at or below it, a failure settles every setting at or above it, and the package picks
each next trial to settle much of what's left. You run the trials.

Add it to your project with `stet add PATH/TO/THIS/FOLDER load/boundary`, and then:

```stet
import load/boundary { Dial, Mapper }

fn main() {
  var mapper = Mapper<Int>.new([
    Dial { name: "users", levels: [10, 100, 1000] },
    Dial { name: "message KB", levels: [1, 4, 16, 64] },
  ])

  while mapper.next_trial() is some(setting) {
    held_up = setting[0] * setting[1] <= 1000  // Run your load test here.
    mapper.record(setting, if held_up { :passed } else { :failed })
  }

  Console.print("{mapper.report()}")
}
```
```text
                 users   message KB
highest passing  10      64
                 100     4
                 1000    1
lowest failing   100     16
                 1000    4
unknown          (none)
```

demo/main.stet is a longer example, with three dials, a budget of trials, and a wrong verdict that's
found and withdrawn.

## The calls
A dial's levels go from the easiest to the hardest, and only that order counts. They can be Ints,
text or any other type that can be a Map's key. A float can't, so use a Decimal for fractions. To
mix kinds, use a variant. A setting is a list with one level for each dial, in the order that you
declared the dials.

| Call | What it does |
|-|-|
| `Mapper.new(dials)` | Starts a search. Fails with a `DialError` if there are no dials, a dial has no levels, a name or a level is repeated, or there are 2^63 settings or more. |
| `next_trial()` | Proposes a setting, or returns none when all are settled. Fails with `OnlySkippedLeft { count }` if some are unknown and you've skipped them all. |
| `record(setting, verdict)` | Records `:passed` or `:failed` for any setting, proposed or not. Fails with `Conflict { earlier }` if that contradicts a standing trial, and with a `SettingError` if the setting isn't on the dials. |
| `verdict_of(setting)` | The verdict that follows from the trials so far, or none. |
| `unknown_count()` | How many settings are still unknown. |
| `report()` | The map so far: `highest_passing`, `lowest_failing` and `unknown`. That last is a list of regions, each from a `lowest` to a `highest` setting. It prints as a table. |
| `trials()` | The standing trials, each with its `number`, `setting` and `verdict`. A trial *stands* until it's withdrawn. |
| `withdraw(numbers)` | Takes back those trials. Fails with a `WithdrawalError`, and changes nothing, at the first number that's `:never_given` or `:already_withdrawn`. |
| `withdrawn()` | The withdrawn trials, in the order of their numbers. |
| `backing_of(setting)` | How many standing trials the setting's verdict follows from, or 0 if it's unknown. Fails with a `SettingError` if the setting isn't on the dials. |
| `checks(runs)` | The settings to run again, so that every verdict has that much backing. Its list is `due`, and each has a `setting`, `verdict`, `backing` and `stake`. It prints as a table. |
| `skip(setting)`, `unskip(setting)` | Keeps any setting from being proposed, or lets it be again. Skipping it twice, or unskipping one that isn't skipped, does nothing. Each fails with a `SettingError` if the setting isn't on the dials. |
| `skipped()` | The skipped settings, by the first dial's levels, then the second's, and so on. |

To resume a search, save the trials and the skipped settings, and record and skip them in a new
mapper. That one numbers the trials from 1, and has no withdrawn ones.

## Skipping a setting that you can't run
Skip it, and you're offered another unknown setting in its place, a *stand-in*. This maps the demo's
broker on a rig that can't drive a million KB at once:

```stet
var mapper = Mapper<Int>.new([
  Dial { name: "users", levels: [10, 50, 100, 500, 1000, 2000, 5000, 10_000] },
  Dial { name: "message KB", levels: [1, 4, 16, 64, 256, 1024] },
  Dial { name: "batch length", levels: [1, 10, 100, 1000] },
])

loop {
  proposal = mapper.next_trial() catch stuck {
    Console.print("the map isn't finished: {stuck}")
    break
  }

  setting = proposal else break
  if setting[0] * setting[1] >= 1_000_000 {
    mapper.skip(setting)
    continue
  }

  // Run your load test here.
  held_up = setting[0] <= 2000 and setting[0] * setting[1] * setting[2] <= 500_000
  mapper.record(setting, if held_up { :passed } else { :failed })
}
```

That skips [5000, 256, 1], which a later trial settles, and ends after 42 trials with the same map
as if nothing had been skipped.

**A skip settles nothing,** so the edge can run through settings that you can't run. Once those are
all that's unknown, `next_trial()` fails with `OnlySkippedLeft`, since none would mean that the
search is over. The report lists them as unknown, and you can go on if you unskip or record one. If
you skip nothing, it never fails.

A skip isn't a trial, and takes no number. A setting stays skipped until you unskip it, even if
it's settled, you record its verdict, or you withdraw trials. The checks take no notice of skips, so
one that you recorded can be due.

You only get a stand-in when the usual proposal is skipped, and it's only a gamble (see below) if
that one was. It's often right next to that one, since a skip says nothing about its neighbors. So
if a wide range is beyond your rig, leave those levels off the dials where you can. Otherwise you
may have to skip each setting in it.

One skip on a simple edge costs up to about eight trials for each dial. **Several can still cost a
thousand,** since a skipped gamble only steps back one level, on one dial. These are searches on 6
dials of 10 levels, until nothing is left to propose:

| A setting passes | Skipped | Trials |
|-|-|-:|
| always | nothing | 8 |
| always | the highest setting | 42 |
| always | that, and 4 of the 6 just below it | 124 |
| always | that, and all 6 | 1,057 |
| at or below [7, 3, 9, 5, 6, 8] | nothing | 42 |
| at or below [7, 3, 9, 5, 6, 8] | any one setting | at most 58 |
| at or below [7, 3, 9, 5, 6, 8] | the highest passing and the 6 lowest failing | 225 |

## Confirming the map
A wrong verdict on a proposal is never rejected, since nothing contradicts it yet. If your trials
are flaky, run any check that's due before you ask for a proposal, and withdraw any trial that
doesn't hold up. With `Conflict` added to the import, this takes the place of the first example's
loop:

```stet
loop {
  setting = mapper.checks(2).due.first()?.setting else mapper.next_trial() else break
  held_up = setting[0] * setting[1] <= 1000  // Run your load test here.
  mapper.record(setting, if held_up { :passed } else { :failed }) catch Conflict { earlier } {
    mapper.withdraw([earlier.number])
  }
}
```

The checks are the highest passing and lowest failing settings whose backing is under the number of
runs that you ask for. A check's *stake* is how many settings would become unknown if every trial of
its setting were withdrawn. The largest comes first, so a few spare runs go where the most rests on
them. Ties go by the first dial's levels, then the second's, and so on.

```text
users  message KB  verdict  backing  stake
1000   4           failed   1        3
10     64          passed   1        1
100    16          passed   1        1
```

After a withdrawal, the map and the proposals are those of a new mapper that was given the standing
trials in order, so a finished search can reopen. The other trials keep their numbers, and verdicts
that were rejected don't come back. The package never withdraws a trial by itself.

**When no run is wrong, the loop runs every trial twice.** That's 86 runs for the 43 trials of the
demo's broker, and 112 on 3 dials of 1,000 levels that pass at or below [700, 300, 900]. One wrong
verdict is found by the next run at the latest, costs two more runs, and doesn't change the map.
With every tenth run wrong, those dials take 138.

Leaving the checks until the map is finished takes fewer runs if none is wrong, which is 60 on those
dials. But after one wrong verdict it maps a false edge first, and that can take thousands.

**A wrong verdict that's repeated as often as you ask for gets confirmed.** Asking for more runs
makes that rarer, but can't catch a test that's wrong every time. With one run in fifty wrong at
random, 125 of 200 maps of the broker were wrong with no checks, 4 with checks for 2 runs, and none
with checks for 3.

## Gambles
An ordinary proposal settles much of what's left whichever way it goes. That's a slow way to find a
simple edge, so some proposals are gambles. A gamble settles much if it goes the likelier way, and
may settle little otherwise. For example, if the trials suggest that a dial makes no difference, a
gamble takes a setting that passed and turns that dial to the top.

You run and record a gamble like any other trial. Only real verdicts settle anything, so a wrong
guess costs a trial and can't spoil the map. When you follow the proposals, two gambles never come
in a row, even as stand-ins, except across a withdrawal. The first can be the eighth trial, and at
most one trial in eight is a gamble until one pays off. There are none if only one dial has several
levels.

These are whole searches, on levels that count from 1. bench/main.stet runs the first figure in each
row.

| Dials | A setting passes | Trials | With no gambles |
|-|-|-:|-:|
| 6 of 10 levels | always | 8 | 1,052 |
| 6 of 10 levels | never | 8 | 1,063 |
| 5 of 8 levels | if the third level is at most 4 | 12 (at most 32, for any dial and limit) | 329 |
| 4 of 10 levels | at or below [7, 3, 9, 5] | 24 (at most 60, for any limits) | 207 |
| 3 of 100 levels | at or below [70, 30, 90] | 40 | 550 |
| 5 of 8 levels | if the second times the fourth is at most 20 | 30 (at most 46, for any pair) | 597 |
| 4 of 10 levels | if the product of three is at most 125 | 270 | 552 |
| 3 of 10 levels | if the product of all is at most 125 | 126 | 126 |
| 4 of 10 levels | if the product of all is at most 625 | 898 | 887 |

On a curved edge across all the dials, gambles make little difference on average. Of 832 searches on
2 to 9 dials, 22 took over a fifth more trials than with no gambles, and the worst took 23 for 16.
Those all had few levels or an edge near a corner. Stopped after 10, 30 or 60 trials, each search
had settled at least 86% as much.

Some simple edges are still slow:
- **Failing takes every dial being high at once.** If a setting of 5 dials of 8 passes when any one
  level is at most 4, the map has 6 settings, and takes 339 trials.
- **Separate groups of dials each share a limit.** Two products of two dials each, on 4 dials of 8,
  take 307 trials for a map of 46.
- **A few dials share a curved edge, and the others make no difference.** That takes about twice
  the trials that those few would alone, and some dozens more to find out which they are.
  Two of 10 dials of 10 levels can take well over 100.

## What's proved
A trial here is a standing one, unless it's said to be withdrawn.

- A setting that's skipped, or whose verdict follows from earlier trials, is never proposed.
  `next_trial()` only returns none when every setting is settled. It fails exactly when some are
  unknown and all of those are skipped, and says how many.
- You only get a stand-in when the usual proposal is skipped. That the usual proposal is the one
  you'd get with nothing skipped is only tested.
- When 500 or fewer settings are unknown, an ordinary proposal is sure to settle at least half as
  many as the best unknown setting is sure to. "Sure to" means whether it passes or fails. A gamble
  would settle that many with at least one of its verdicts. The same goes for a stand-in, compared
  with the best setting that isn't skipped.
- If you record a proposal's verdict and ask again, at most one of the two proposals is a gamble,
  whether or not they're stand-ins.
- A verdict that's rejected, or that settles nothing new, doesn't change the proposal.
- No listed passing setting lies at or below another on every dial, and the same goes for the
  failing ones. Each had a trial with that verdict, and every trial follows from a listed one.
- Each unknown setting is in exactly one listed region, and no settled one is in any. A region's
  corners are settings of the dials.
- `unknown_count()` and each region's `size` are what you'd get by counting settings one by one.
- A verdict on a valid setting is rejected exactly when it contradicts an earlier trial. The trial
  that's named is the earliest that it contradicts, and a rejection changes nothing.
- `trials()` lists every standing trial and `withdrawn()` every withdrawn one, in order, with its
  number, setting and verdict. A trial's number never changes, and is never given to another.
- A withdrawal fails exactly when a number was never given or is already withdrawn. It then names
  the first such number and the reason, and changes nothing. Otherwise it withdraws just those
  trials.
- A withdrawn trial settles nothing and conflicts with nothing. Two mappers with the same dials and
  the same standing trials, in the same order, give the same report. If the same settings are
  skipped, whenever that was done, they also give the same proposal.
- `skip` and `unskip` change nothing but whether that one setting is skipped, and no other call
  changes which are. `skipped()` lists just those, once each and in order.
- A setting's backing, and a check's backing and stake, are what you'd get by counting one by one.
- The checks are the highest passing and lowest failing settings with too little backing. None is
  due exactly when every settled setting's verdict follows from as many trials as you asked for.
- `verdict_of` gives the verdict that follows from the trials, and none if there isn't one.
- `Mapper.new` fails exactly in the cases that the table above lists, and `record`, `verdict_of`,
  `backing_of`, `skip` and `unskip` give a `SettingError` exactly when the setting isn't on the
  dials.
- No call panics or runs forever: no index is out of range, and no count overflows.

The proofs are checked for levels that are Ints, and rely on std's own claims. They don't limit time
or memory, which a search with many dials can run out of (see below). Your own `stet prove` or
`stet release` checks some of the package's code again for your type of level, which can take a
minute the first time. Your program can say `must not panic` too, but then Stet refuses the package's
calls if you also call `sort_by_int` or `unicode.format_table`.

## What's only tested
- How good the ordinary proposals are while more than 500 settings are unknown. There's no floor
  then. In the tests, on 2 to 12 dials, each is sure to settle at least a quarter of what the best
  one would, and early ones average about three quarters. Longer searches on many dials do worse:
  on 12 dials of 3 levels, the average can be under a half, and the worst a seventh.
- How good an ordinary proposal's stand-in is while more than 500 are unknown. In the tests, on 2 to
  12 dials, each is sure to settle at least a quarter of what the best setting that isn't skipped
  would, and they average over three quarters.
- How many trials a whole search takes, and so that gambles help and how often they're made. With
  nothing skipped, one dial takes no more than a binary search, and on small grids, searches average
  at most a tenth more than weighing every unknown setting would.
- That one of any two proposals in a row is still sure to settle half as many as the best, with 500
  or fewer unknown, if you also record trials of your own or skip settings between them.
- That merging keeps the list of unknown regions short.
- The order of the report's lists and of the checks, and their printed forms. That no check is
  listed twice, and which `DialError` or `SettingError` you get.
- That the confirming loop finds a wrong verdict, and how many runs it takes.
- Levels of other types, and that a program which uses the package can be released. test/release.sh
  releases the first example, and slow/releases.sh makes every call with 14 kinds of level.

tests/model.tests compares the mapper with a plain model that looks at every setting,
tests/proposals.tests compares each proposal with the best one, and tests/edges.tests counts the
trials of whole searches. test/long_searches.stet times the checks and a withdrawal,
test/stand_ins_in_a_row.stet 200 stand-ins, and test/skipping_most_of_a_grid.stet nearly a million
skips.

## How far it scales
No search can finish without trying every setting on the edge, so a large map takes many trials.

Give a search a budget, and read the report at any point. Settings are never listed one by one, but
with many dials the unknown regions multiply as trials are added, and so do time and memory. These
are from bench/main.stet:

| Dials | Trials | On the edge | Left unknown | Slowest proposal and record |
|-|-:|-:|-:|-:|
| 1 of 1,000,000 levels | 20 | 2 | none | under 1 ms |
| 3 of 10 levels | 132 | 88 | none | under 1 ms |
| 3 of 50 levels | 2,756 | 1,716 | none | a few ms |
| 3 of 100,000 levels | stopped at 1,000 | 918 | 8% | about 10 ms |
| 6 of 100 levels | stopped at 300 | 293 | 71% | about 600 ms |
| 10 of 10 levels | stopped at 150 | 138 | 93% | about 400 ms |

On each of those, listing the checks takes at most about half a second, and so does a withdrawal. A
withdrawal goes through all the standing trials again, as resuming does, so withdraw several in one
call.

Skipping or unskipping a million settings takes a second or two, in any order. A stand-in takes
about three times as long as the usual proposal, and the skipping loop gets through 775,000 on one
long dial in about 3 seconds. But each stand-in looks through any unknown region that's wholly
skipped, at about half a second for a million settings. So a curved edge that's beyond your rig is
slower: 10 seconds for 58,000 skips on 2 dials of 300 levels.

A stake can take as much work as mapping the trials that its setting hides, and on many dials that's
far more than it took to record them. Below one pass on 10 dials of 10 levels, 300 scattered
passes make the checks take about 2 seconds, and 1,000 about 10. Withdrawing that one pass is slower
still.
