// A set of sequence numbers, kept as runs of consecutive ones. A bus that has carried a billion
// frames without a gap takes one run.

// Both ends are included.
data Run { first: u64, last: u64 }

// The runs are in order, and there's a gap between each and the next.
pub type SequenceSet { runs: List<Run> }

pub fn SequenceSet.new() -> SequenceSet { SequenceSet { runs: [] } }

// Returns false if the number was in the set already.
pub fn SequenceSet.add(edit self, number: u64) -> Bool {
  at = @runs.partition_point(run => run.last < number)
  if at < @runs.size and @runs[at].first <= number { return false }

  joins_previous = at > 0 and @runs[at - 1].last + 1 == number
  joins_next = at < @runs.size and @runs[at].first - 1 == number
  if joins_previous and joins_next {
    @runs[at - 1].last = @runs[at].last
    _ = @runs.remove(at)
  } else if joins_previous {
    @runs[at - 1].last = number
  } else if joins_next {
    @runs[at].first = number
  } else {
    @runs.insert(at, Run { first: number, last: number })
  }

  true
}

// How many numbers between the lowest member and the highest aren't in the set.
pub fn SequenceSet.count_in_gaps(self) -> u64 {
  var total: u64 = 0
  for at in 1..@runs.size { total += @runs[at].first - @runs[at - 1].last - 1 }
  total
}
