#!/bin/sh
# Releases programs that use the package, in a new project, as its users do. Their release checks
# the package's generic code again for their types, which nothing in this project can show.
set -eu

package=$PWD
scratch=$(mktemp -d)
trap 'rm -rf "$scratch"' EXIT
stet new "$scratch/caller" tool empty > /dev/null
cd "$scratch/caller"
stet add "$package" load/boundary

# Releases the program on standard input, which then has to print $1.
release() {
  cat > src/main.stet
  nice stet release  # The scripts that run beside this one are timed.
  out/main > "$scratch/printed"
  printf '%s\n' "$1" | diff - "$scratch/printed"
}

# README.md's first block in the language $1.
first_block() {
  awk -v start="\`\`\`$1" 'inside && /^```/ { exit } inside; $0 == start { inside = 1 }' \
    "$package/README.md"
}

first_block stet | release "$(first_block text)"

tables='                 disk    tls
highest passing  ssd     on
lowest failing   hdd     off
unknown          (none)
disk  tls  verdict  backing  stake
hdd   off  failed   1        4
ssd   on   passed   1        1'

release "$tables" <<'END'
import load/boundary { Dial, Mapper }

fn main() {
  var mapper = Mapper<Text>.new([
    Dial { name: "disk", levels: ["ssd", "hdd", "tape"] },
    Dial { name: "tls", levels: ["off", "on"] },
  ])

  mapper.record(["tape", "on"], :passed)
  mapper.withdraw([1])
  mapper.skip(["tape", "on"])
  while mapper.next_trial() is some(setting) {
    mapper.record(setting, if setting.has("ssd") { :passed } else { :failed })
  }

  mapper.unskip(["tape", "on"])
  Console.print("{mapper.report()}")
  Console.print("{mapper.checks(2)}")
}
END

# That program can rule out panics itself, which has all of the package's guards proved again.
release "$tables" <<END
must not panic
$(cat src/main.stet)
END

# Every call, with each kind of level that's given. slow/release_every_kind.sh gives many.
kinds=${1:-'is_mapped<Query>(:scan, :join([:scan, :scan]))'}
release '0 wrong' <<END
import load/boundary { Conflict, Dial, Mapper }

pub type Share = Decimal(2)
pub type Percent = Int where 0 <= it <= 100
pub type Cache = off | megabytes(Int) | named(Text)
pub type Query = scan | join(List<Query>)
pub data Machine { cores: Int, disk: Text }

fn is_mapped<Level: Key + Copy + Owned>(easy: Level, hard: Level) -> Bool {
  {
    var mapper = Mapper<Level>.new([Dial { name: "dial", levels: [easy, hard] }])
    mapper.skip([easy])
    mapper.record([hard], :passed)
    mapper.record([hard], :failed) catch Conflict { earlier } { mapper.withdraw([earlier.number]) }
    for setting in copy mapper.skipped() { mapper.unskip(setting) }
    while mapper.next_trial() is some(setting) {
      mapper.record(setting, if setting == [easy] { :passed } else { :failed })
    }

    mapper.report().highest_passing == [[easy]]
      and mapper.verdict_of([hard]) == :failed
      and mapper.backing_of([hard]) == 1
      and mapper.unknown_count() == 0
      and mapper.checks(2).due.size == 2
      and mapper.trials().size == 2
      and mapper.withdrawn().size == 1
  } catch _ { false }
}

fn main() {
  var results: List<Bool> = [$kinds]

  // The package has to avoid this call, but its users don't.
  results.sort_by_int(is_right => Int(is_right))
  Console.print("{results.count(is_right => not is_right)} wrong")
}
END
