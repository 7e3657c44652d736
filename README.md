# boundary

Finds the edge between passing and failing settings across several ordered dials, when each trial
is expensive. It assumes that turning any dial up can only make passing harder. So a pass settles
every setting at or below it, a failure settles every setting at or above it, and the package picks
each next trial to settle much of what's left. You run the trials.

Add it to your project with `stet add PATH/TO/THIS/FOLDER load/boundary`, and then:

```stet
import load/boundary { Dial, Mapper }

fn main() {
  var mapper = Mapper<Int>.new([
    Dial { name: "users", levels: [10, 100, 1000] },
    Dial { name: "message KB", levels: [1, 4, 16, 64] },
  ])

  while mapper.next_trial() is some(setting) {
    held_up = setting[0] * setting[1] <= 1000  // Run your load test here.
    mapper.record(setting, if held_up { :passed } else { :failed })
  }

  Console.print("{mapper.report()}")
}
```
```text
                 users   message KB
highest passing  10      64
                 100     4
                 1000    1
lowest failing   100     16
                 1000    4
unknown          (none)
```

demo/main.stet is a longer example, with three dials, a budget of trials and a rejected verdict.

## The calls
A dial's levels go from the easiest to the hardest, and only that order counts. They can be Ints,
text or any other type that can be a Map's key. A float can't, so use a Decimal for fractions. To
mix kinds, use a variant. A setting is a list with one level for each dial, in the order that you
declared the dials.

| Call | What it does |
|-|-|
| `Mapper.new(dials)` | Starts a search. Fails with a `DialError` if there are no dials, a dial has no levels, a name or a level is repeated, or there are 2^63 settings or more. |
| `next_trial()` | Proposes a setting, or returns none when all are settled. |
| `record(setting, verdict)` | Records `:passed` or `:failed` for any setting, proposed or not. Fails with `Conflict { earlier }` if that contradicts an earlier trial, and with a `SettingError` if the setting isn't on the dials. |
| `verdict_of(setting)` | The verdict that follows from the trials so far, or none. |
| `unknown_count()` | How many settings are still unknown. |
| `report()` | The map so far: `highest_passing`, `lowest_failing` and `unknown`. That last is a list of regions, each from a `lowest` to a `highest` setting. It prints as a table. |
| `trials()` | The accepted trials, each with its `number`, `setting` and `verdict`. |

To resume a search, save the trials and record them in a new mapper. If a conflict shows that the
earlier trial was the faulty one, do the same and leave that one out.

## What's proved
- A setting whose verdict follows from earlier trials is never proposed, and proposals only stop
  when every setting is settled.
- When 500 or fewer settings are unknown, a proposal is sure to settle at least half as many as any
  other unknown setting is sure to. "Sure to" means whether it passes or fails.
- No listed passing setting lies at or below another on every dial, and the same goes for the
  failing ones. Each had a trial with that verdict, and every trial follows from a listed one.
- Each unknown setting is in exactly one listed region, and no settled one is in any. A region's
  corners are settings of the dials.
- `unknown_count()` and each region's `size` are what you'd get by counting settings one by one.
- A verdict on a valid setting is rejected exactly when it contradicts an earlier trial. The trial
  that's named is the earliest that it contradicts, and a rejection changes nothing.
- `trials()` lists every accepted trial, in order, with its number, setting and verdict.
- `verdict_of` gives the verdict that follows from the trials, and none if there isn't one.
- `Mapper.new` fails exactly in the cases that the table above lists, and `record` and `verdict_of`
  give a `SettingError` exactly when the setting isn't on the dials.
- No call panics or runs forever: no index is out of range, and no count overflows.

The proofs are checked for levels that are Ints, and rely on std's own claims. They don't limit time
or memory, which a search with many dials can run out of (see below). Your own `stet prove` checks
the package's internal preconditions again for your type of level, which can take a minute the
first time.

## What's only tested
- How good the proposals are while more than 500 settings are unknown. There's no floor then. In
  the tests, on 2 to 12 dials, every proposal is sure to settle at least a quarter of what the best
  one would, and early ones average about three quarters. Longer searches on many dials do worse:
  on 12 dials of 3 levels, the average can be under a half, and the worst a seventh.
- How many trials a whole search takes. One dial takes no more than a binary search. On small grids,
  searches average at most a tenth more than weighing every unknown setting would.
- That merging keeps the list of unknown regions short.
- The order of the report's lists, its printed form, and which `DialError` or `SettingError` you get.
- That a resumed search goes on in the same way, and levels of other types.

tests/model.tests compares the mapper with a plain model that looks at every setting, and
tests/proposals.tests compares each proposal with the best one.

## How far it scales
No search can finish without trying every setting on the edge, so a large map takes many trials.
A simple edge can take many too, since proposals never gamble on one verdict. If everything passes,
it takes 35 trials to find that out on 3 dials of 10 levels, and about 1,000 on 6 dials. If you
suspect that, try the highest setting yourself and record it.

Give a search a budget, and read the report at any point. Settings are never listed one by one, but
with many dials the unknown regions multiply as trials are added, and so do time and memory. These
are from bench/main.stet:

| Dials | Trials | On the edge | Left unknown | Slowest proposal and record |
|-|-:|-:|-:|-:|
| 1 of 1,000,000 levels | 20 | 2 | none | under 1 ms |
| 3 of 10 levels | 134 | 88 | none | under 1 ms |
| 3 of 50 levels | 2,755 | 1,716 | none | a few ms |
| 3 of 100,000 levels | stopped at 1,000 | 919 | 8% | about 10 ms |
| 6 of 100 levels | stopped at 300 | 300 | 71% | about 600 ms |
| 10 of 10 levels | stopped at 150 | 149 | 93% | about 400 ms |
