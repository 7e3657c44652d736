# boundary

This package helps a load tester find out what a system can bear, when each trial is expensive.

You declare some *dials*, such as users, message size and batch length, and list each one's levels
from the easiest to the hardest. A *setting* is one level from each dial. The package proposes a
setting, you run your test on it, and you record the verdict: passed or failed. At any point, a
report lists the highest passing settings, the lowest failing ones, and what's still unknown.

It assumes that turning any dial up can only make passing harder. So a pass *settles* every setting
at or below it, and a failure settles every setting at or above it. Each proposal is picked to
settle much of what's left.

## Running a search
Add the package to your project with `stet add PATH/TO/THIS/FOLDER load/boundary`. Then make this
your src/main.stet, and `stet run` prints the table below it.

```stet
import load/boundary { Dial, Mapper }

fn main() {
  var mapper = Mapper<Int>.new([
    Dial { name: "users", levels: [10, 100, 1000] },
    Dial { name: "message KB", levels: [1, 4, 16, 64] },
  ])

  while mapper.next_trial() is some(setting) {
    held_up = setting[0] * setting[1] <= 1000  // Run your load test here.
    mapper.record(setting, if held_up { :passed } else { :failed })
  }

  Console.print("{mapper.report()}")
}
```
```text
                 users   message KB
highest passing  10      64
                 100     4
                 1000    1
lowest failing   100     16
                 1000    4
unknown          (none)
```

demo/main.stet is a longer example, with three dials, a budget of trials, and a wrong verdict that's
found and withdrawn.

You can also record trials of your own, [skip a setting](#skipping-a-setting-that-you-cant-run) that
you can't run, and [confirm the map](#confirming-the-map) if your test is flaky. A large search can
take thousands of trials, so see [how far it scales](#how-far-it-scales) before you start one.

## What's proved
Stet's compiler proves these for every search. "Your trials" are those that you haven't withdrawn.

- **Each proposal settles something new.** You're never offered a setting whose verdict follows from
  your trials, or one that you've skipped.
- **The search doesn't stop early.** `next_trial()` only returns none when every setting is settled.
  If some are unknown and you've skipped them all, it fails and says how many. It never fails
  otherwise.
- **The report says just what your trials show.** Each listed passing setting is one that you tried
  and that passed, none lies at or below another on every dial, and every pass lies at or below one
  of them. The failing ones are the mirror of that. Each unknown setting is in exactly one listed
  region, and no settled one is in any.
- **Every verdict and count that you ask for is exact.** `verdict_of` gives the verdict that follows
  from your trials. `unknown_count()`, each region's size, and each
  [backing and stake](#confirming-the-map) are what you'd get by counting one by one.
- **A contradiction is always caught.** A verdict on a valid setting is rejected exactly when it
  contradicts one of your trials. You're told the earliest such trial, and nothing changes.
- **With 500 or fewer settings unknown, at least one of any two proposals in a row is a good one,**
  if you record the first and then ask for the second. A good one is sure to settle at least half as
  many as the best setting is sure to, whether it passes or fails. Any other is a
  [gamble](#gambles), which would settle that many with one of its verdicts. A proposal that takes
  the place of a skipped one is only compared with the settings that aren't skipped.
- **You can resume a search.** Two mappers with the same dials and the same trials, in the same
  order, give the same report. If the same settings are skipped, whenever that was done, they also
  give the same proposal. A verdict that's rejected, or that settles nothing new, doesn't change the
  proposal.
- **A withdrawn trial leaves no trace on the map or the proposals.** A withdrawal takes back just
  the trials that you name, or else fails at the first bad number and changes nothing. `trials()`
  and `withdrawn()` list every trial as you recorded it, and a trial's number never changes or goes
  to another.
- **A skip settles nothing.** It only changes the proposal if the setting that you'd be offered with
  nothing skipped is itself skipped. `skipped()` lists just what you've skipped and haven't
  unskipped, once each and in order.
- **The map isn't called confirmed too soon.** `checks(runs)` lists the highest passing and lowest
  failing settings that too few trials support. It lists none exactly when every settled setting's
  verdict follows from as many trials as you asked for.
- **No call panics or runs forever.** Dials are refused exactly in the cases that the table below
  lists, and you get a `SettingError` exactly when a setting isn't on the dials.

The proofs are checked for levels that are Ints, and rely on std's own claims. They don't limit time
or memory, which a search with many dials can run out of.

## What's only tested
- **How many trials a whole search takes,** and so that gambles help, and how often they're made.
  With nothing skipped, one dial takes no more trials than a binary search. On small grids, searches
  average at most a tenth more than if every unknown setting were weighed for each proposal.
- **How good the proposals are while more than 500 settings are unknown.** There's no floor then. In
  the tests, on 2 to 12 dials, each one that isn't a gamble is sure to settle at least a quarter of
  what the best setting would, and early ones average about three quarters. Those that take the
  place of a skipped one do as well, among the settings that aren't skipped. Longer searches on many
  dials do worse: on 12 dials of 3 levels, the average can be under a half, and the worst a seventh.
- **That one of any two proposals is still a good one,** with 500 or fewer unknown, if you record
  trials of your own or skip settings between them.
- **That the confirming loop finds a wrong verdict,** and how many runs it takes.
- **How long the calls take,** and that the report's list of unknown regions stays short.
- **How the results are presented.** That's the order of the report's lists and of the checks, that
  no check is listed twice, the printed tables, and which `DialError` or `SettingError` you get.
- **That levels of other types work, and that a program which uses the package can be released.**

The tests also compare the mapper, step by step, with a plain model that looks at every setting.

Your own `stet prove` or `stet release` checks some of the package's code again for your type of
level, which can take a minute the first time. Your program can say `must not panic` too, but then
Stet refuses the package's calls if you also call `sort_by_int` or `unicode.format_table`.

## The calls
Only the order in which you list a dial's levels counts, so numbers may descend, as a timeout's
would. Levels can be Ints, text or any other type that can be a Map's key. A float can't, so use a
Decimal for fractions. To mix kinds, use a variant. A setting is a list with one level for each
dial, in the order that you declared the dials.

| Call | What it does |
|-|-|
| `Mapper.new(dials)` | Starts a search. Fails with a `DialError` if there are no dials, a dial has no levels, a name or a level is repeated, or there are 2^63 settings or more. |
| `next_trial()` | Proposes a setting, or returns none when all are settled. Fails with `OnlySkippedLeft { count }` if some are unknown and you've skipped them all. |
| `record(setting, verdict)` | Records `:passed` or `:failed` for any setting, proposed or not. Fails with `Conflict { earlier }` if that contradicts a standing trial, and with a `SettingError` if the setting isn't on the dials. |
| `verdict_of(setting)` | The verdict that follows from the trials so far, or none. |
| `unknown_count()` | How many settings are still unknown. |
| `report()` | The map so far: `highest_passing`, `lowest_failing` and `unknown`. That last is a list of regions, each from a `lowest` to a `highest` setting. It prints as a table. |
| `trials()` | The standing trials, each with its `number`, `setting` and `verdict`. A trial *stands* until it's withdrawn. |
| `withdraw(numbers)` | Takes back those trials. Fails with a `WithdrawalError`, and changes nothing, at the first number that's `:never_given` or `:already_withdrawn`. |
| `withdrawn()` | The withdrawn trials, in the order of their numbers. |
| `backing_of(setting)` | How many standing trials the setting's verdict follows from, or 0 if it's unknown. Fails with a `SettingError` if the setting isn't on the dials. |
| `checks(runs)` | The settings to run again, so that every verdict has that much backing. Its list is `due`, and each has a `setting`, `verdict`, `backing` and `stake`. It prints as a table. |
| `skip(setting)`, `unskip(setting)` | Keeps any setting from being proposed, or lets it be again. Skipping it twice, or unskipping one that isn't skipped, does nothing. Each fails with a `SettingError` if the setting isn't on the dials. |
| `skipped()` | The skipped settings, by the first dial's levels, then the second's, and so on. |

To resume a search, save the trials and the skipped settings, and record and skip them in a new
mapper. That one numbers the trials from 1, and has no withdrawn ones.

## Skipping a setting that you can't run
Skip it, and you're offered another unknown setting in its place, a *stand-in*. This maps the demo's
broker on a rig that can't drive a million KB at once:

```stet
var mapper = Mapper<Int>.new([
  Dial { name: "users", levels: [10, 50, 100, 500, 1000, 2000, 5000, 10_000] },
  Dial { name: "message KB", levels: [1, 4, 16, 64, 256, 1024] },
  Dial { name: "batch length", levels: [1, 10, 100, 1000] },
])

loop {
  proposal = mapper.next_trial() catch stuck {
    Console.print("the map isn't finished: {stuck}")
    break
  }

  setting = proposal else break
  if setting[0] * setting[1] >= 1_000_000 {
    mapper.skip(setting)
    continue
  }

  // Run your load test here.
  held_up = setting[0] <= 2000 and setting[0] * setting[1] * setting[2] <= 500_000
  mapper.record(setting, if held_up { :passed } else { :failed })
}
```

That skips [5000, 256, 1], which a later trial settles, and ends after 42 trials with the same map
as if nothing had been skipped.

**A skip settles nothing,** so the edge can run through settings that you can't run. Once those are
all that's unknown, `next_trial()` fails with `OnlySkippedLeft`, since none would mean that the
search is over. The report lists them as unknown, and you can go on if you unskip or record one. If
you skip nothing, it never fails.

A skip isn't a trial, and takes no number. A setting stays skipped until you unskip it, even if
it's settled, you record its verdict, or you withdraw trials. The checks take no notice of skips, so
one that you recorded can be due.

**A skipped check stays due.** So if you join this loop with the confirming loop below, pass over
each check that you can't run, or you'll be given it forever. In place of `due.first()`, write
`due.first_where(check => can_run(check.setting))`.

You only get a stand-in when the usual proposal is skipped, and it's only a gamble (see below) if
that one was. It's often right next to that one, since a skip says nothing about its neighbors. So
if a wide range is beyond your rig, leave those levels off the dials where you can. Otherwise you
may have to skip each setting in it.

One skip on a simple edge costs up to about eight trials for each dial. **Several can still cost a
thousand,** since a skipped gamble only steps back one level, on one dial. These are searches on 6
dials of 10 levels, until nothing is left to propose:

| A setting passes | Skipped | Trials |
|-|-|-:|
| always | nothing | 8 |
| always | the highest setting | 42 |
| always | that, and 4 of the 6 just below it | 124 |
| always | that, and all 6 | 1,057 |
| at or below [7, 3, 9, 5, 6, 8] | nothing | 42 |
| at or below [7, 3, 9, 5, 6, 8] | any one setting | at most 58 |
| at or below [7, 3, 9, 5, 6, 8] | the highest passing and the 6 lowest failing | 225 |

## Confirming the map
A wrong verdict on a proposal is never rejected, since nothing contradicts it yet. If your trials
are flaky, run any check that's due before you ask for a proposal, and withdraw any trial that
doesn't hold up. With `Conflict` added to the import, this takes the place of the first example's
loop:

```stet
loop {
  setting = mapper.checks(2).due.first()?.setting else mapper.next_trial() else break
  held_up = setting[0] * setting[1] <= 1000  // Run your load test here.
  mapper.record(setting, if held_up { :passed } else { :failed }) catch Conflict { earlier } {
    mapper.withdraw([earlier.number])
  }
}
```

The checks are the highest passing and lowest failing settings whose backing is under the number of
runs that you ask for. A check's *stake* is how many settings would become unknown if every trial of
its setting were withdrawn. The largest comes first, so a few spare runs go where the most rests on
them. Ties go by the first dial's levels, then the second's, and so on, whatever the verdict.

```text
users  message KB  verdict  backing  stake
1000   4           failed   1        3
10     64          passed   1        1
100    16          passed   1        1
```

After a withdrawal, the map and the proposals are those of a new mapper that was given the standing
trials in order, so a finished search can reopen. The other trials keep their numbers, and verdicts
that were rejected don't come back. The package never withdraws a trial by itself.

**When no run is wrong, the loop runs every trial twice.** That's 86 runs for the 43 trials of the
demo's broker, and 112 on 3 dials of 1,000 levels that pass at or below [700, 300, 900]. One wrong
verdict is found by the next run at the latest, costs two more runs, and doesn't change the map.
With every tenth run wrong, those dials take 138.

Leaving the checks until the map is finished takes fewer runs if none is wrong, which is 60 on those
dials. But after one wrong verdict it maps a false edge first, and that can take thousands.

**A wrong verdict that's repeated as often as you ask for gets confirmed.** Asking for more runs
makes that rarer, but can't catch a test that's wrong every time. With one run in fifty wrong at
random, 125 of 200 maps of the broker were wrong with no checks, 4 with checks for 2 runs, and none
with checks for 3.

## Gambles
An ordinary proposal settles much of what's left whichever way it goes. That's a slow way to find a
simple edge, so some proposals are gambles. A gamble settles much if it goes the likelier way, and
may settle little otherwise. For example, if the trials suggest that a dial makes no difference, a
gamble takes a setting that passed and turns that dial to the top.

You run and record a gamble like any other trial. Only real verdicts settle anything, so a wrong
guess costs a trial and can't spoil the map. When you follow the proposals, two gambles never come
in a row, even as stand-ins, except across a withdrawal. The first can be the eighth trial, and at
most one trial in eight is a gamble until one pays off. There are none if only one dial has several
levels.

These are whole searches, on levels that count from 1. bench/main.stet runs the first figure in each
row.

| Dials | A setting passes | Trials | With no gambles |
|-|-|-:|-:|
| 6 of 10 levels | always | 8 | 1,052 |
| 6 of 10 levels | never | 8 | 1,063 |
| 5 of 8 levels | if the third level is at most 4 | 12 (at most 32, for any dial and limit) | 329 |
| 4 of 10 levels | at or below [7, 3, 9, 5] | 24 (at most 60, for any limits) | 207 |
| 3 of 100 levels | at or below [70, 30, 90] | 40 | 550 |
| 5 of 8 levels | if the second times the fourth is at most 20 | 30 (at most 46, for any pair) | 597 |
| 4 of 10 levels | if the product of three is at most 125 | 270 | 552 |
| 3 of 10 levels | if the product of all is at most 125 | 126 | 126 |
| 4 of 10 levels | if the product of all is at most 625 | 898 | 887 |

On a curved edge across all the dials, gambles make little difference on average. Of 832 searches on
2 to 9 dials, 22 took over a fifth more trials than with no gambles, and the worst took 23 for 16.
Those all had few levels or an edge near a corner. Stopped after 10, 30 or 60 trials, each search
had settled at least 86% as much.

Some simple edges are still slow:
- **Failing takes every dial being high at once.** If a setting of 5 dials of 8 passes when any one
  level is at most 4, the map has 6 settings, and takes 339 trials.
- **Separate groups of dials each share a limit.** Two products of two dials each, on 4 dials of 8,
  take 307 trials for a map of 46.
- **A few dials share a curved edge, and the others make no difference.** That takes about twice
  the trials that those few would alone, and some dozens more to find out which they are.
  Two of 10 dials of 10 levels can take well over 100.
- **The edge is near the top of many dials.** The trials are few, but slow to pick. On 8
  dials of 100 levels, a limit of 90 on each takes about a minute, or two on a busy machine.

## How far it scales
No search can finish without trying every setting on the edge, so a large map takes many trials.

Give a search a budget, and read the report at any point. Settings are never listed one by one, but
with many dials the unknown regions multiply as trials are added, and so do time and memory. These
are from bench/main.stet:

| Dials | Trials | On the edge | Left unknown | Slowest proposal and record |
|-|-:|-:|-:|-:|
| 1 of 1,000,000 levels | 20 | 2 | none | under 1 ms |
| 3 of 10 levels | 132 | 88 | none | under 1 ms |
| 3 of 50 levels | 2,756 | 1,716 | none | a few ms |
| 3 of 100,000 levels | stopped at 1,000 | 918 | 8% | about 10 ms |
| 6 of 100 levels | stopped at 300 | 293 | 71% | about 600 ms |
| 10 of 10 levels | stopped at 150 | 138 | 93% | about 400 ms |

On each of those, listing the checks takes at most about half a second, and so does a withdrawal. A
withdrawal goes through all the standing trials again, as resuming does, so withdraw several in one
call.

**Bringing in a full sweep is slow.** Each verdict is compared with all the earlier ones, so
recording 200,000 trials takes tens of seconds.

Skipping or unskipping a million settings takes a second or two, in any order. A stand-in takes
about three times as long as the usual proposal, and the skipping loop gets through 775,000 on one
long dial in about 3 seconds. But each stand-in looks through any unknown region that's wholly
skipped, at about half a second for a million settings. So a curved edge that's beyond your rig is
slower: 10 seconds for 58,000 skips on 2 dials of 300 levels.

A stake can take as much work as mapping the trials that its setting hides, and on many dials that's
far more than it took to record them. Below one pass on 10 dials of 10 levels, 300 scattered
passes make the checks take about 2 seconds, and 1,000 about 10. Withdrawing that one pass is slower
still.
