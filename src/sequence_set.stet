// A set of sequence numbers, kept as runs of consecutive ones. A bus that has carried a billion
// frames without a gap takes one run.

must only panic explicitly

// Both ends are included.
data Run { first: u64, last: u64 }

pub type SequenceSet { runs: List<Run> }
  claim every run in @runs { run.first <= run.last }
  // The runs are in order, with gaps between them.
  claim every j in 0..@runs.size {
    every i in 0..j { @runs[i].last + 1 < @runs[j].first }
  }

pub spec fn SequenceSet.has(self, number: u64) -> Bool {
  any run in @runs { run.first <= number <= run.last }
}

pub fn SequenceSet.new() -> SequenceSet {
  claim every number: u64 { not result.has(number) }

  SequenceSet { runs: [] }
}

// Returns false if the number was in the set already.
pub fn SequenceSet.add(edit self, number: u64) -> Bool {
  claim result == not (old self).has(number)
  claim every other: u64 { @has(other) == (other == number or (old self).has(other)) }

  at = @runs.partition_point(run => run.last < number)
  if at < @runs.size and @runs[at].first <= number { return false }

  joins_previous = at > 0 and @runs[at - 1].last + 1 == number
  joins_next = at < @runs.size and @runs[at].first - 1 == number
  if joins_previous and joins_next {
    @runs[at - 1].last = @runs[at].last
    _ = @runs.remove(at)
  } else if joins_previous {
    @runs[at - 1].last = number
  } else if joins_next {
    @runs[at].first = number
  } else {
    @runs.insert(at, Run { first: number, last: number })
  }

  true
}

// How many numbers between the lowest member and the highest aren't in the set.
pub fn SequenceSet.count_in_gaps(self) -> u64 {
  var total: u64 = 0
  for at in 1..@runs.size { total += @runs[at].first - @runs[at - 1].last - 1 }
  total
}
