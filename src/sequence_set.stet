// A set of sequence numbers, kept as runs of consecutive ones. A bus that has carried a billion
// frames without a gap takes one run.

must only panic explicitly

import sorted { SortedMap }

pub type SequenceSet {
  // Each run's key is its last number, and its value is its first.
  runs: SortedMap<u64, u64>,
  // How many numbers between the lowest member and the highest aren't in the set.
  pub readonly count_in_gaps: u64,
}
  claim @runs.is_valid()
  claim every run in @runs.entries() { run.value <= run.key }
  // The runs have gaps between them.
  claim every lower in @runs.entries() {
    every higher in @runs.entries() {
      if lower.key < higher.key { lower.key + 1 < higher.value }
    }
  }
  claim @count_in_gaps == range_list(0, 1 << 64).count(number => @is_in_gap(number))

pub spec fn SequenceSet.has(self, number: Int) -> Bool {
  any run in @runs.entries() { run.value <= number <= run.key }
}

pub fn SequenceSet.new() -> SequenceSet {
  claim every number: u64 { not result.has(number) }

  SequenceSet { runs: SortedMap.new(), count_in_gaps: 0 }
}

// Returns false if the number was in the set already.
pub fn SequenceSet.add(edit self, number: u64) -> Bool {
  claim result == not (old self).has(number)
  claim every other: u64 { @has(other) == (other == number or (old self).has(other)) }
  claim (old self).is_count_with(number, @count_in_gaps)

  if @runs.size >= Size.max_items() { too_many_runs(@runs.size) }
  @add_within_limit(number)
}

// This stands apart because it takes a `require` to prove that the SortedMap doesn't panic.
fn SequenceSet.add_within_limit(edit self, number: u64) -> Bool {
  require @runs.size < Size.max_items()
  claim result == not (old self).has(number)
  claim every other: u64 { @has(other) == (other == number or (old self).has(other)) }
  claim (old self).is_count_with(number, @count_in_gaps)
  claim never panics

  // The number's run takes in the one that starts just above it, and the one that ends just below.
  var last = number, not_below = @runs.iter().at_least(number)
  if not_below.next() is some(run) {
    if run.value <= number { return false }
    if run.value - 1 == number { last = run.key }
  }

  @count_in_gaps = @count_in_gaps_with(number)
  first = if number > 0 { @runs.remove(number - 1) else number } else { number }

  // The new run touches none but the one that it replaces.
  prove every run in @runs.entries() {
    run.key == last or run.key + 1 < first or last + 1 < run.value
  }

  _ = @runs.put(last, first)

  prove every other: u64 { @has(other) == (other == number or (old self).has(other)) }
  proof count_same(
    range_list(0, 1 << 64),
    other => @is_in_gap(other),
    other => (old self).is_in_gap_with(number, other),
  )
  true
}

// Memory runs out long before this. The SortedMap would panic at the same size.
fn too_many_runs(count: Int) -> never {
  panic("no room for more than {count} runs of sequence numbers")
}

// There's a gap between each run and the next.
pub spec fn SequenceSet.gap_count(self) -> Int { max(@runs.size - 1, 0) }

// Whether the number is absent, with a member on each side of it.
pub spec fn SequenceSet.is_in_gap(self, number: Int) -> Bool {
  not @has(number)
    and (any lower: u64 { lower < number and @has(lower) })
    and (any higher: u64 { higher > number and @has(higher) })
}

// Whether `count_in_gaps` becomes `count` when the number is added, by where that falls.
pub spec fn SequenceSet.is_count_with(self, added: u64, count: Int) -> Bool {
  change = count - @count_in_gaps
  if @has(added) or every other: u64 { not @has(other) } { return change == 0 }
  if @is_in_gap(added) { return change == -1 }

  // It makes a gap of the numbers between itself and the nearest member.
  change >= 0 and (@has(added - change - 1) or @has(added + change + 1)) and every other: u64 {
    not (added - change <= other <= added + change and @has(other))
  }
}

// What `count_in_gaps` will be once a new number has been added.
fn SequenceSet.count_in_gaps_with(self, added: u64) -> u64 {
  proved require not @has(added)
  claim result == range_list(0, 1 << 64).count(number => @is_in_gap_with(added, number))
  claim @is_count_with(added, result)

  lowest = @runs.first()?.value else return 0
  highest = @runs.last()?.key else return 0
  prove @has(lowest) and @has(highest)

  // Past either end, it makes a gap of the numbers that it jumps over. Between them, it was in one.
  if added < lowest {
    proof count_grows(
      number => @is_in_gap(number),
      number => @is_in_gap_with(added, number),
      added + 1,
      lowest,
      1 << 64,
    )
    @count_in_gaps + (lowest - added - 1)
  } else if added > highest {
    proof count_grows(
      number => @is_in_gap(number),
      number => @is_in_gap_with(added, number),
      highest + 1,
      added,
      1 << 64,
    )
    @count_in_gaps + (added - highest - 1)
  } else {
    proof count_grows(
      number => @is_in_gap_with(added, number),
      number => @is_in_gap(number),
      added,
      added + 1,
      1 << 64,
    )
    @count_in_gaps - 1
  }
}

spec fn SequenceSet.is_in_gap_with(self, added: u64, number: Int) -> Bool {
  not (number == added or @has(number))
    and (added < number or any lower: u64 { lower < number and @has(lower) })
    and (added > number or any higher: u64 { higher > number and @has(higher) })
}

// If `more` is true of just the numbers in `from..to` besides those that `fewer` is, it counts that
// many more.
proof fn count_grows(fewer: fn(Int) -> Bool, more: fn(Int) -> Bool, from: Int, to: Int, end: Int) {
  require 0 <= from <= to, 0 <= end
  require every number in 0..end {
    Int(more(number)) == Int(fewer(number)) + Int(from <= number < to)
  }

  claim range_list(0, end).count(more)
    == range_list(0, end).count(fewer) + min(to, end) - min(from, end)

  if end > 0 { count_grows(fewer, more, from, to, end - 1) }
}
