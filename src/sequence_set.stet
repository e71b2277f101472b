// A set of sequence numbers, kept as runs of consecutive ones. A bus that has carried a billion
// frames without a gap takes one run.

must only panic explicitly

// Both ends are included.
data Run { first: u64, last: u64 }

pub type SequenceSet { runs: List<Run> }
  claim every run in @runs { run.first <= run.last }
  // The runs are in order, with gaps between them.
  claim every j in 0..@runs.size {
    every i in 0..j { @runs[i].last + 1 < @runs[j].first }
  }

pub spec fn SequenceSet.has(self, number: Int) -> Bool {
  any run in @runs { run.first <= number <= run.last }
}

pub fn SequenceSet.new() -> SequenceSet {
  claim every number: u64 { not result.has(number) }

  SequenceSet { runs: [] }
}

// Returns false if the number was in the set already.
pub fn SequenceSet.add(edit self, number: u64) -> Bool {
  claim result == not (old self).has(number)
  claim every other: u64 { @has(other) == (other == number or (old self).has(other)) }

  at = @runs.partition_point(run => run.last < number)
  if at < @runs.size and @runs[at].first <= number { return false }

  joins_previous = at > 0 and @runs[at - 1].last + 1 == number
  joins_next = at < @runs.size and @runs[at].first - 1 == number
  if joins_previous and joins_next {
    @runs[at - 1].last = @runs[at].last
    _ = @runs.remove(at)
  } else if joins_previous {
    @runs[at - 1].last = number
  } else if joins_next {
    @runs[at].first = number
  } else {
    @runs.insert(at, Run { first: number, last: number })
  }

  true
}

// Whether the number is absent, with a member on each side of it.
pub spec fn SequenceSet.is_in_gap(self, number: Int) -> Bool {
  not @has(number)
    and (any lower: u64 { lower < number and @has(lower) })
    and (any higher: u64 { higher > number and @has(higher) })
}

// How many numbers between the lowest member and the highest aren't in the set.
pub fn SequenceSet.count_in_gaps(self) -> u64 {
  claim result == range_list(0, 1 << 64).count(number => @is_in_gap(number))

  if @runs.is_empty() { return 0 }
  var total: u64 = 0

  // No gap comes before the end of the first run.
  proof count_none(self, 0, @runs[0].last + 1)
  for at in 1..@runs.size {
    invariant total == @gaps_in(0, @runs[at - 1].last + 1)

    proof count_all(self, @runs[at - 1].last + 1, @runs[at].first)

    // Every number between the two runs was in a gap, and none in this run is.
    proof count_none(self, @runs[at].first, @runs[at].last + 1)
    total += @runs[at].first - @runs[at - 1].last - 1
  }

  proof count_none(self, @runs[@runs.size - 1].last + 1, 1 << 64)
  total
}

spec fn SequenceSet.gaps_in(self, from: Int, to: Int) -> Int {
  range_list(from, to).count(number => @is_in_gap(number))
}

// These extend the count over a stretch that has no gaps, or is all one gap.

proof fn count_none(set: SequenceSet, from: Int, to: Int) {
  require 0 <= from <= to, every number in from..to { not set.is_in_gap(number) }
  claim set.gaps_in(0, to) == set.gaps_in(0, from)
}

proof fn count_all(set: SequenceSet, from: Int, to: Int) {
  require 0 <= from <= to, every number in from..to { set.is_in_gap(number) }
  claim set.gaps_in(0, to) == set.gaps_in(0, from) + to - from
}
