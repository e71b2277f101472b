// A set of sequence numbers, kept as ranges of consecutive ones. A bus that has carried a billion
// frames without a gap takes one range.
//
// It stores its members, where FullNumbers stores gaps. It never forgets a number, so the ranges
// alone can say whether it's empty and where its ends are.

must only panic explicitly

import ./ranges { Ranges, first_of, last_of }

pub type SequenceSet {
  ranges: Ranges<u64>,
  // How many numbers between the lowest member and the highest aren't in the set.
  pub readonly count_in_gaps: u64,
}
  claim @ranges.is_valid()
  claim every range in @ranges.entries() { first_of(range) <= last_of(range) }
  // The ranges have gaps between them.
  claim every lower in @ranges.entries() {
    every higher in @ranges.entries() {
      if last_of(lower) < last_of(higher) { last_of(lower) + 1 < first_of(higher) }
    }
  }
  claim @count_in_gaps == range_list(0, 1 << 64).count(number => @is_in_gap(number))

pub spec fn SequenceSet.has(self, number: Int) -> Bool {
  any range in @ranges.entries() { first_of(range) <= number <= last_of(range) }
}

pub fn SequenceSet.new() -> SequenceSet {
  claim every number: u64 { not result.has(number) }

  SequenceSet { ranges: Ranges<u64>.new(), count_in_gaps: 0 }
}

// Returns false if the number was in the set already.
pub fn SequenceSet.add(edit self, number: u64) -> Bool {
  claim result == not (old self).has(number)
  claim every other: u64 { @has(other) == (other == number or (old self).has(other)) }
  claim (old self).is_count_with(number, @count_in_gaps)

  if @ranges.size >= Size.max_items() { too_many_ranges(@ranges.size) }
  @add_within_limit(number)
}

// This stands apart because it takes a `require` to prove that the SortedMap doesn't panic.
fn SequenceSet.add_within_limit(edit self, number: u64) -> Bool {
  require @ranges.size < Size.max_items()
  claim result == not (old self).has(number)
  claim every other: u64 { @has(other) == (other == number or (old self).has(other)) }
  claim (old self).is_count_with(number, @count_in_gaps)
  claim never panics

  // The number's range takes in the one that starts just above, and the one that ends just below.
  var last = number, not_below = @ranges.iter().at_least(number)
  if not_below.next() is some(range) {
    if first_of(range) <= number { return false }
    if first_of(range) - 1 == number { last = last_of(range) }
  }

  @count_in_gaps = @count_in_gaps_with(number)

  // A range that ends just below has that number as its key, and removing it returns its first.
  first = if number > 0 { @ranges.remove(number - 1) else number } else { number }

  // The new range touches none but the one that it replaces.
  prove every range in @ranges.entries() {
    last_of(range) == last or last_of(range) + 1 < first or last + 1 < first_of(range)
  }

  _ = @ranges.put(last, first)

  prove every other: u64 { @has(other) == (other == number or (old self).has(other)) }
  proof count_same(
    range_list(0, 1 << 64),
    other => @is_in_gap(other),
    other => (old self).is_in_gap_with(number, other),
  )
  true
}

// Memory runs out long before this. The SortedMap would panic at the same size.
fn too_many_ranges(count: Int) -> never {
  panic("no room for more than {count} ranges of sequence numbers")
}

// There's a gap between each range and the next.
pub spec fn SequenceSet.gap_count(self) -> Int { max(@ranges.size - 1, 0) }

// Whether the number is absent, with a member on each side of it.
pub spec fn SequenceSet.is_in_gap(self, number: Int) -> Bool {
  not @has(number)
    and (any lower: u64 { lower < number and @has(lower) })
    and (any higher: u64 { higher > number and @has(higher) })
}

// Whether `count_in_gaps` becomes `count` when the number is added, by where that falls.
pub spec fn SequenceSet.is_count_with(self, added: u64, count: Int) -> Bool {
  change = count - @count_in_gaps
  if @has(added) or every other: u64 { not @has(other) } { return change == 0 }
  if @is_in_gap(added) { return change == -1 }

  // It makes a gap of the numbers between itself and the nearest member.
  change >= 0 and (@has(added - change - 1) or @has(added + change + 1)) and every other: u64 {
    not (added - change <= other <= added + change and @has(other))
  }
}

// What `count_in_gaps` will be once a new number has been added.
fn SequenceSet.count_in_gaps_with(self, added: u64) -> u64 {
  proved require not @has(added)
  claim result == range_list(0, 1 << 64).count(number => @is_in_gap_with(added, number))
  claim @is_count_with(added, result)

  lowest = first_of(@ranges.first() else return 0)
  highest = last_of(@ranges.last() else return 0)
  prove @has(lowest) and @has(highest)

  // Past either end, it makes a gap of the numbers that it jumps over. Between them, it was in one.
  if added < lowest {
    proof count_grows(
      number => @is_in_gap(number),
      number => @is_in_gap_with(added, number),
      added + 1,
      lowest,
      1 << 64,
    )
    @count_in_gaps + (lowest - added - 1)
  } else if added > highest {
    proof count_grows(
      number => @is_in_gap(number),
      number => @is_in_gap_with(added, number),
      highest + 1,
      added,
      1 << 64,
    )
    @count_in_gaps + (added - highest - 1)
  } else {
    proof count_grows(
      number => @is_in_gap_with(added, number),
      number => @is_in_gap(number),
      added,
      added + 1,
      1 << 64,
    )
    @count_in_gaps - 1
  }
}

spec fn SequenceSet.is_in_gap_with(self, added: u64, number: Int) -> Bool {
  not (number == added or @has(number))
    and (added < number or any lower: u64 { lower < number and @has(lower) })
    and (added > number or any higher: u64 { higher > number and @has(higher) })
}

// If `more` is true of just the numbers in `from..to` besides those that `fewer` is, it counts that
// many more.
proof fn count_grows(fewer: fn(Int) -> Bool, more: fn(Int) -> Bool, from: Int, to: Int, end: Int) {
  require 0 <= from <= to, 0 <= end
  require every number in 0..end {
    Int(more(number)) == Int(fewer(number)) + Int(from <= number < to)
  }

  claim range_list(0, end).count(more)
    == range_list(0, end).count(fewer) + min(to, end) - min(from, end)

  if end > 0 { count_grows(fewer, more, from, to, end - 1) }
}
