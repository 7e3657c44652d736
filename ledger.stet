// Every trial that was accepted, and whether it still stands.
//
// A trial's number is its place in the ledger, counting from 1. No entry is ever removed or moved,
// so a number never changes and is never given again.
import ./search/knowledge { Trial }

pub type WithdrawalError = never_given(number: Int) | already_withdrawn(number: Int)

WithdrawalError is Shown {
  fn text(self) -> Text {
    match self {
      :never_given(number) => "there has been no trial {number}"
      :already_withdrawn(number) => "trial {number} is already withdrawn"
    }
  }
}

pub type Status = standing | withdrawn

pub data Entry { trial: Trial, status: Status }

pub type Ledger { pub readonly entries: List<Entry> }

pub fn Ledger.new() -> Ledger { Ledger { entries: [] } }

pub fn Ledger.add(edit self, take trial: Trial) {
  @entries.push(Entry { trial, status: :standing })
}

pub fn Ledger.withdraw(edit self, numbers: [Int]) fails WithdrawalError {
  // The first number that isn't a standing trial's is named, with the reason.
  claim fails == any number in numbers { not (old self).is_marked(number, :standing) }
  claim if fails WithdrawalError(error) { (old self).is_first_fault(error, numbers) }

  // Just those trials are withdrawn, and every trial keeps its number.
  claim if succeeds { @is_after_withdrawing(numbers, old self) } else { identical(self, old self) }

  for number in numbers {
    if not (1 <= number <= @entries.size) { fail :never_given(number) }
    if @entries[number - 1].status is :withdrawn { fail :already_withdrawn(number) }
  }

  for number in numbers { @entries[number - 1].status = :withdrawn }
}

// Release limit 1 (AGENTS.md): this keeps the index's guards out of the generic
// `Mapper.trial_numbered`.
pub fn Ledger.trial_numbered(self, number: Int) -> read Trial {
  proved require 1 <= number <= @entries.size

  @entries[number - 1].trial
}

// The numbers of the trials that stand, or of those that were withdrawn, from the lowest.
pub fn Ledger.numbers(self, status: Status) -> List<Int> {
  claim every number: Int { result.has(number) == @is_marked(number, status) }
  claim every at in 1..result.size { result[at - 1] < result[at] }

  var numbers = List<Int>()
  for at, entry in @entries {
    if entry.status == status { numbers.push(at + 1) }
  }

  numbers
}

// The trials that stand, in the order they were recorded.
pub fn Ledger.standing(self) -> List<Trial> {
  claim result == standing_in(@entries)

  @entries.filter(entry => entry.status is :standing).map(entry => entry.trial)
}

// The number of the trial that's at this index among the standing ones.
pub fn Ledger.number_of_standing(self, index: Size) -> Int {
  proved require index < standing_in(@entries).size
  claim @is_marked(result, :standing) and standing_in(@entries[..result - 1]).size == index

  var seen = 0
  for at, entry in @entries {
    invariant seen == standing_in(@entries[..at]).size <= index

    if entry.status is :withdrawn { continue }
    if seen == index { return at + 1 }
    seen += 1
  }

  never
}

pub spec fn standing_in(entries: [Entry]) -> [Trial] {
  entries.filter(entry => entry.status is :standing).map(entry => entry.trial)
}

// Whether there's a trial with this number, and it has this status.
pub spec fn Ledger.is_marked(self, number: Int, status: Status) -> Bool {
  1 <= number <= @entries.size and @entries[number - 1].status == status
}

pub spec fn Ledger.is_first_fault(self, error: WithdrawalError, numbers: [Int]) -> Bool {
  first = numbers.first_where(number => not @is_marked(number, :standing))
  match error {
    :never_given(number) => first == number and not (1 <= number <= @entries.size)
    :already_withdrawn(number) => first == number and @is_marked(number, :withdrawn)
  }
}

pub spec fn Ledger.is_after_withdrawing(self, numbers: [Int], before: Ledger) -> Bool {
  @entries.size == before.entries.size and every at, entry in @entries {
    entry.trial == before.entries[at].trial
      and entry.status == if numbers.has(at + 1) { :withdrawn } else { before.entries[at].status }
  }
}

// A standing trial comes just after those that stand before it in the ledger.
pub proof fn standing_splits_at(entries: [Entry], at: Int) {
  require 0 <= at < entries.size, entries[at].status is :standing

  spec before = standing_in(entries[..at])
  claim before.size < standing_in(entries).size
  claim standing_in(entries)[before.size] == entries[at].trial
  claim every entry in entries[..at] {
    entry.status is :withdrawn
      or any index in 0..before.size { standing_in(entries)[index] == entry.trial }
  }

  prove entries[..at] + entries[at..] == entries
  prove standing_in(entries) == before + standing_in(entries[at..])
}
