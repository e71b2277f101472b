// The full numbers that an arbiter with a cycle has given out. It only remembers those that a
// counter can still stand for, so its memory is limited by the cycle.
//
// It stores gaps, where SequenceSet stores members. It has to keep the run's ends anyway, since it
// forgets what's near the lower one. So a frame that comes in order adds nothing to the map, and
// forgetting is just dropping the first gaps.

must only panic explicitly

import ../arbiter { Cycle, add_one }
import ./ranges { Ranges, first_of, last_of }

pub type FullNumbers {
  pub readonly cycle: Cycle,
  // The ends of the latest run, or 0 before the first.
  pub readonly lowest: i128 = 0,
  pub readonly highest: i128 = 0,
  // The latest run's gaps that are within half a cycle of `highest`.
  gaps: Ranges<i128> = Ranges<i128>.new(),
  // How many numbers all the runs have given out, and how many they span from end to end.
  given: Int = 0,
  spanned: i128 = 0,
}
  claim are_disjoint(@gaps)
  // Filling the lowest number in reach can leave the rest of its gap just out of reach.
  claim every gap in @gaps.entries() {
    @lowest < first_of(gap) and @lowest_in_reach() - 1 <= last_of(gap) < @highest
  }
  // Each number moves these by less than two cycles, so they can't overflow before `given` does.
  claim 0 <= @lowest <= @highest <= i128(@given) * (1 << 33)
  claim 0 <= @spanned <= i128(@given) * (1 << 33)

// The lowest number that `nearest` can return.
pub spec fn FullNumbers.lowest_in_reach(self) -> Int { @highest - @cycle / 2 }

// Whether the latest run has given out the number. It's only right for a number that's in reach.
pub spec fn FullNumbers.has(self, number: Int) -> Bool {
  @lowest <= number <= @highest and not is_in_gap(@gaps, number)
}

pub fn FullNumbers.new(cycle: Cycle) -> FullNumbers { FullNumbers { cycle } }

// Returns the new run's first number. It's a whole cycle clear of the last run, which leaves room
// for the numbers that arrive out of order below it.
pub fn FullNumbers.start_run(edit self, counter: u64) -> i128 {
  proved require counter < @cycle
  claim result % @cycle == counter and @cycle <= result - old @highest < 2 * @cycle
  claim @lowest == result and @highest == result and @has(result)
  claim @skipped() == (old self).skipped()

  number = first_with_counter(counter, @cycle, from: @highest + @cycle)
  add_one(edit @given)
  @spanned += 1
  @lowest = number
  @highest = number
  @gaps.clear()
  number
}

// The number with this counter that's nearest to the highest, or the lower of two that tie.
pub fn FullNumbers.nearest(self, counter: u64) -> i128 {
  proved require counter < @cycle
  claim result.floor_mod(@cycle) == counter and -@cycle <= 2 * (result - @highest) < @cycle

  first_with_counter(counter, @cycle, from: @highest - @cycle / 2)
}

// The prover needs some bound to see that `first_with_counter` can't overflow an i128. Any will do
// that's out of reach, and the claims on FullNumbers keep the highest number below 2^63 * 2^33.
const number_ceiling: i128 = 1 << 100

// The lowest number with this counter that's at least `from`.
fn first_with_counter(counter: u64, cycle: Cycle, from: i128) -> i128 {
  proved require counter < cycle and -cycle <= from <= number_ceiling
  claim result.floor_mod(cycle) == counter and from <= result < from + cycle

  from + (i128(counter) - from).floor_mod(cycle)
}

// Adds a number from `nearest` to the latest run. Returns false if it was there already.
pub fn FullNumbers.add(edit self, number: i128) -> Bool {
  proved require @highest >= @cycle and -@cycle <= 2 * (number - @highest) < @cycle
  claim result == not (old self).has(number)
  claim @lowest == min(old @lowest, number) and @highest == max(old @highest, number)
  claim every other: i128 {
    if other >= @lowest_in_reach() { @has(other) == (other == number or (old self).has(other)) }
  }

  claim @skipped() == (old self).skipped() + (old self).change_in_skipped(number)

  proof gaps_are_limited(self)
  if number > @highest {
    add_gap(edit @gaps, @highest + 1, number - 1)
    forget_gaps(edit @gaps, below: number - @cycle / 2)
    @spanned += number - @highest
    @highest = number
  } else if number < @lowest {
    add_gap(edit @gaps, number + 1, @lowest - 1)
    @spanned += @lowest - number
    @lowest = number
  } else if not fill_gap(edit @gaps, number) {
    return false
  }

  add_one(edit @given)
  true
}

// Past either end, a new number skips those that it jumps over. Between them, it fills a gap.
pub spec fn FullNumbers.change_in_skipped(self, added: Int) -> Int {
  if @has(added) { 0 } else { max(max(added - @highest, @lowest - added), 0) - 1 }
}

// How many numbers are absent between the ends of a run, over all the runs.
pub fn FullNumbers.skipped(self) -> i128 { @spanned - @given }

fn add_gap(edit gaps: Ranges<i128>, first: i128, last: i128) {
  require gaps.size < Size.max_items()
  proved require are_disjoint(gaps)
  proved require every gap in gaps.entries() {
    first > last or last_of(gap) < first or last < first_of(gap)
  }

  claim are_disjoint(gaps) and gaps.size <= old gaps.size + 1
  claim every number: i128 {
    is_in_gap(gaps, number) == (first <= number <= last or is_in_gap(old gaps, number))
  }

  claim never panics

  if first <= last { _ = gaps.put(last, first) }
}

// Returns false if the number wasn't in a gap.
fn fill_gap(edit gaps: Ranges<i128>, number: i128) -> Bool {
  proved require are_disjoint(gaps) and gaps.size < 1 << 32
  claim are_disjoint(gaps) and result == is_in_gap(old gaps, number)
  claim every other: i128 {
    is_in_gap(gaps, other) == (other != number and is_in_gap(old gaps, other))
  }

  var not_below = gaps.iter().at_least(number)
  gap = not_below.next() else return false
  (first, last) = (first_of(gap), last_of(gap))
  if number < first { return false }

  _ = gaps.remove(last)
  add_gap(edit gaps, first, number - 1)
  add_gap(edit gaps, number + 1, last)
  true
}

fn forget_gaps(edit gaps: Ranges<i128>, below: i128) {
  proved require are_disjoint(gaps)
  claim are_disjoint(gaps) and every gap in gaps.entries() { last_of(gap) >= below }
  claim every gap in gaps.entries() { (old gaps).entries().has(gap) }
  claim every gap in (old gaps).entries() { last_of(gap) < below or gaps.entries().has(gap) }

  while gaps.first() is some(gap) and last_of(gap) < below {
    decreases gaps.size

    // There's always one to pop. Saying so here lets a user's release see that the loop ends.
    if gaps.pop_first() is none { break }
  }
}

spec fn is_in_gap(gaps: Ranges<i128>, number: Int) -> Bool {
  any gap in gaps.entries() { first_of(gap) <= number <= last_of(gap) }
}

spec fn are_disjoint(gaps: Ranges<i128>) -> Bool {
  gaps.is_valid() and every lower in gaps.entries() {
    first_of(lower) <= last_of(lower) and every higher in gaps.entries() {
      if last_of(lower) < last_of(higher) { last_of(lower) < first_of(higher) }
    }
  }
}

// However many gaps and restarts there have been, the cycle limits how many gaps are kept.
proof fn gaps_are_limited(numbers: FullNumbers) {
  claim numbers.gaps.size <= numbers.cycle / 2 + 1

  pigeonhole_in_range(
    numbers.gaps.entries(),
    gap => last_of(gap),
    numbers.lowest_in_reach() - 1,
    numbers.highest,
  )
}
