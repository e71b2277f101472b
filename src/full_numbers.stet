// The full numbers that an arbiter with a cycle has given out. It only remembers those that a
// counter can still stand for, so its memory is limited by the cycle.

must only panic explicitly

import sorted { SortedMap }
import ../arbiter { Cycle, add_one }

pub type FullNumbers {
  pub readonly cycle: Cycle,
  // The ends of the latest run, or 0 before the first.
  pub readonly lowest: i128 = 0,
  pub readonly highest: i128 = 0,
  // The latest run's gaps that are within half a cycle of `highest`. Each one's key is its last
  // number, and its value is its first.
  gaps: SortedMap<i128, i128> = SortedMap.new(),
  // How many numbers all the runs have given out, and how many they span from end to end.
  given: Int = 0,
  spanned: i128 = 0,
}

pub fn FullNumbers.new(cycle: Cycle) -> FullNumbers { FullNumbers { cycle } }

// Returns the new run's first number. It's a whole cycle clear of the last run, which leaves room
// for the numbers that arrive out of order below it.
pub fn FullNumbers.start_run(edit self, counter: u64) -> i128 {
  number = first_with_counter(counter, @cycle, from: @highest + @cycle)
  add_one(edit @given)
  @spanned += 1
  @lowest = number
  @highest = number
  @gaps.clear()
  number
}

// The number with this counter that's nearest to the highest, or the lower of two that tie.
pub fn FullNumbers.nearest(self, counter: u64) -> i128 {
  first_with_counter(counter, @cycle, from: @highest - @cycle / 2)
}

fn first_with_counter(counter: u64, cycle: Cycle, from: i128) -> i128 {
  from + (i128(counter) - from).floor_mod(cycle)
}

// Adds a number from `nearest` to the latest run. Returns false if it was there already.
pub fn FullNumbers.add(edit self, number: i128) -> Bool {
  if number > @highest {
    add_gap(edit @gaps, @highest + 1, number - 1)
    forget_gaps(edit @gaps, below: number - @cycle / 2)
    @spanned += number - @highest
    @highest = number
  } else if number < @lowest {
    add_gap(edit @gaps, number + 1, @lowest - 1)
    @spanned += @lowest - number
    @lowest = number
  } else if not fill_gap(edit @gaps, number) {
    return false
  }

  add_one(edit @given)
  true
}

// How many numbers are absent between the ends of a run, over all the runs.
pub fn FullNumbers.skipped(self) -> i128 { @spanned - @given }

fn add_gap(edit gaps: SortedMap<i128, i128>, first: i128, last: i128) {
  if first <= last { _ = gaps.put(last, first) }
}

// Returns false if the number wasn't in a gap.
fn fill_gap(edit gaps: SortedMap<i128, i128>, number: i128) -> Bool {
  var not_below = gaps.iter().at_least(number)
  gap = not_below.next() else return false
  (first, last) = (gap.value, gap.key)
  if number < first { return false }

  _ = gaps.remove(last)
  add_gap(edit gaps, first, number - 1)
  add_gap(edit gaps, number + 1, last)
  true
}

fn forget_gaps(edit gaps: SortedMap<i128, i128>, below: i128) {
  while gaps.first() is some(gap) and gap.key < below {
    decreases gaps.size

    _ = gaps.pop_first()
  }
}
