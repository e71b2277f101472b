// With so few numbers, a generated list often repeats one or fills a gap.
type Small = u64 where it < 12

test "it agrees with a plain Set, and keeps as few ranges as it can" (numbers: List<Small>) {
  var set = SequenceSet.new(), model = Set<u64>()
  for number in numbers {
    expect set.add(number) == not model.has(number)
    _ = model.add(number)
    expect set.ranges.size == model.count(member => not model.has(member + 1))
    members = model.keys().sorted()
    expect set.count_in_gaps == members[members.size - 1] - members[0] + 1 - u64(members.size)
  }
}

test "the two ends of the range aren't neighbors" {
  var set = SequenceSet.new()
  top = u64.max_value()
  for number in [top, 0, top - 1, 1] { expect set.add(number) }
  for number in [top, 0, top - 1, 1] { expect not set.add(number) }
  expect set.ranges.iter().map((last, first) => (first, last)) == [(0, 1), (top - 1, top)]
  expect set.count_in_gaps == top - 3
}
