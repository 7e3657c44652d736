#!/bin/sh
# Releases more programs that use the package, with other calls and other kinds of level. That takes
# a few minutes.
cd "$(dirname "$0")/.."
. test/release.sh

tables='                 disk    tls
highest passing  ssd     on
lowest failing   hdd     off
unknown          (none)
disk  tls  verdict  backing  stake
hdd   off  failed   1        4
ssd   on   passed   1        1'

release "$tables" <<'END'
import load/boundary { Dial, Mapper }

fn main() {
  var mapper = Mapper<Text>.new([
    Dial { name: "disk", levels: ["ssd", "hdd", "tape"] },
    Dial { name: "tls", levels: ["off", "on"] },
  ])

  mapper.record(["tape", "on"], :passed)
  mapper.withdraw([1])
  mapper.skip(["tape", "on"])
  while mapper.next_trial() is some(setting) {
    mapper.record(setting, if setting.has("ssd") { :passed } else { :failed })
  }

  mapper.unskip(["tape", "on"])
  Console.print("{mapper.report()}")
  Console.print("{mapper.checks(2)}")
}
END

# That program can rule out panics itself, which has all of the package's guards proved again.
release "$tables" <<END
must not panic
$(cat src/main.stet)
END

# Every call, with each kind of level.
release '0 wrong' <<'END'
import load/boundary { Conflict, Dial, Mapper }

type Share = Decimal(2)
type Percent = Int where 0 <= it <= 100
type Cache = off | megabytes(Int) | named(Text)
type Query = scan | join(List<Query>)
data Machine { cores: Int, disk: Text }

fn is_mapped<Level: Key + Copy + Owned>(easy: Level, hard: Level) -> Bool {
  {
    var mapper = Mapper<Level>.new([Dial { name: "dial", levels: [easy, hard] }])
    mapper.skip([easy])
    mapper.record([hard], :passed)
    mapper.record([hard], :failed) catch Conflict { earlier } { mapper.withdraw([earlier.number]) }
    for setting in copy mapper.skipped() { mapper.unskip(setting) }
    while mapper.next_trial() is some(setting) {
      mapper.record(setting, if setting == [easy] { :passed } else { :failed })
    }

    mapper.report().highest_passing == [[easy]]
      and mapper.verdict_of([hard]) == :failed
      and mapper.backing_of([hard]) == 1
      and mapper.unknown_count() == 0
      and mapper.checks(2).due.size == 2
      and mapper.trials().size == 2
      and mapper.withdrawn().size == 1
  } catch _ { false }
}

fn main() {
  var results: List<Bool> = [
    is_mapped<Int>(1, 2),
    is_mapped<u64>(1, 2),
    is_mapped<Percent>(50, 100),
    is_mapped<Bool>(false, true),
    is_mapped<Char>('a', 'b'),
    is_mapped<Text>("ssd", "hdd"),
    is_mapped<Share>(0.25, 0.5),
    is_mapped<Duration>(2s, 1s),
    is_mapped<Int?>(none, 1),
    is_mapped<(Int, Text)>((1, "a"), (1, "b")),
    is_mapped<List<Int>>([], [1]),
    is_mapped<Cache>(:megabytes(64), :off),
    is_mapped<Query>(:scan, :join([:scan, :scan])),
    is_mapped<Machine>(Machine { cores: 8, disk: "ssd" }, Machine { cores: 2, disk: "hdd" }),
  ]

  // The package has to avoid this call, but its users don't.
  results.sort_by_int(is_right => Int(is_right))
  Console.print("{results.count(is_right => not is_right)} wrong")
}
END
