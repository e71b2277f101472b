// A set of sequence numbers, kept as runs of consecutive ones. A bus that has carried a billion
// frames without a gap takes one run.

must only panic explicitly

// Both ends are included.
data Run { first: u64, last: u64 }

pub type SequenceSet {
  runs: List<Run>,
  // How many numbers between the lowest member and the highest aren't in the set.
  pub readonly count_in_gaps: u64,
}
  claim @count_in_gaps == range_list(0, 1 << 64).count(number => @is_in_gap(number))
  claim every run in @runs { run.first <= run.last }
  // The runs are in order, with gaps between them.
  claim every j in 0..@runs.size {
    every i in 0..j { @runs[i].last + 1 < @runs[j].first }
  }

pub spec fn SequenceSet.has(self, number: Int) -> Bool {
  any run in @runs { run.first <= number <= run.last }
}

pub fn SequenceSet.new() -> SequenceSet {
  claim every number: u64 { not result.has(number) }

  SequenceSet { runs: [], count_in_gaps: 0 }
}

// Returns false if the number was in the set already.
pub fn SequenceSet.add(edit self, number: u64) -> Bool {
  claim result == not (old self).has(number)
  claim every other: u64 { @has(other) == (other == number or (old self).has(other)) }

  at = @runs.partition_point(run => run.last < number)
  if at < @runs.size and @runs[at].first <= number { return false }
  @count_in_gaps = @count_in_gaps_with(number)

  joins_previous = at > 0 and @runs[at - 1].last + 1 == number
  joins_next = at < @runs.size and @runs[at].first - 1 == number
  if joins_previous and joins_next {
    @runs[at - 1].last = @runs[at].last
    _ = @runs.remove(at)
  } else if joins_previous {
    @runs[at - 1].last = number
  } else if joins_next {
    @runs[at].first = number
  } else {
    @runs.insert(at, Run { first: number, last: number })
  }

  prove every other: u64 { @has(other) == (other == number or (old self).has(other)) }
  proof count_same(
    range_list(0, 1 << 64),
    other => @is_in_gap(other),
    other => (old self).is_in_gap_with(number, other),
  )
  true
}

// Whether the number is absent, with a member on each side of it.
pub spec fn SequenceSet.is_in_gap(self, number: Int) -> Bool {
  not @has(number)
    and (any lower: u64 { lower < number and @has(lower) })
    and (any higher: u64 { higher > number and @has(higher) })
}

// What `count_in_gaps` will be once a new number has been added.
fn SequenceSet.count_in_gaps_with(self, added: u64) -> u64 {
  proved require not @has(added)
  claim result == range_list(0, 1 << 64).count(number => @is_in_gap_with(added, number))

  if @runs.is_empty() { return 0 }
  lowest = @runs[0].first
  highest = @runs[@runs.size - 1].last
  prove @has(lowest) and @has(highest)
  prove every number: u64 {
    if @has(number) { lowest <= number <= highest }
  }

  prove every number in 0..1 << 64 {
    @is_in_gap(number) == (lowest < number < highest and not @has(number))
  }

  prove every number in 0..1 << 64 {
    @is_in_gap_with(added, number)
      == (min(lowest, added) < number < max(highest, added)
        and number != added
        and not @has(number))
  }

  if added < lowest {
    proof count_grows(
      number => @is_in_gap(number),
      number => @is_in_gap_with(added, number),
      added + 1,
      lowest,
      1 << 64,
    )
    @count_in_gaps + (lowest - added - 1)
  } else if added > highest {
    proof count_grows(
      number => @is_in_gap(number),
      number => @is_in_gap_with(added, number),
      highest + 1,
      added,
      1 << 64,
    )
    @count_in_gaps + (added - highest - 1)
  } else {
    proof count_grows(
      number => @is_in_gap_with(added, number),
      number => @is_in_gap(number),
      added,
      added + 1,
      1 << 64,
    )
    @count_in_gaps - 1
  }
}

spec fn SequenceSet.is_in_gap_with(self, added: u64, number: Int) -> Bool {
  not (number == added or @has(number))
    and (added < number or any lower: u64 { lower < number and @has(lower) })
    and (added > number or any higher: u64 { higher > number and @has(higher) })
}

// If `more` is true of just the numbers in `from..to` besides those that `fewer` is, it counts that
// many more.
proof fn count_grows(fewer: fn(Int) -> Bool, more: fn(Int) -> Bool, from: Int, to: Int, end: Int) {
  require 0 <= from <= to, 0 <= end
  require every number in 0..end {
    Int(more(number)) == Int(fewer(number)) + Int(from <= number < to)
  }

  claim range_list(0, end).count(more)
    == range_list(0, end).count(fewer) + min(to, end) - min(from, end)

  if end > 0 { count_grows(fewer, more, from, to, end - 1) }
}
