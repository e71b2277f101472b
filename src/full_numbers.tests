// With so few counters, a generated list often repeats a number, fills a gap or ties.
type SmallCycle = Int where 3 <= it <= 12
type Step = count(u8) | restart(u8)

test "it agrees with a plain Set for each run" (cycle: SmallCycle, steps: List<Step>) {
  var numbers = FullNumbers.new(cycle), runs = List<Set<i128>>()
  runs.push(Set.of([numbers.start_run(0)]))
  for step in steps {
    match step {
      :restart(byte) => runs.push(Set.of([numbers.start_run(u64(Int(byte) % cycle))]))
      :count(byte) => {
        number = numbers.nearest(u64(Int(byte) % cycle))
        expect numbers.add(number) == runs[runs.size - 1].add(number)
      }
    }

    expect numbers.skipped() == runs.sum(run => {
      members = run.keys().sorted()
      members[members.size - 1] - members[0] + 1 - members.size
    })

    expect numbers.gaps.size <= cycle / 4 + 1
  }
}

test "a run starts at least a cycle above the highest number" {
  var numbers = FullNumbers.new(10)
  expect [u64(3), 3, 4, 3].map(counter => numbers.start_run(counter)) == [13, 23, 34, 53]
}

test "the nearest number may be half a cycle behind, but not half a cycle ahead" {
  var even = FullNumbers.new(4), odd = FullNumbers.new(5)
  expect even.start_run(0) == 4 and odd.start_run(0) == 5
  expect [u64(0), 1, 2, 3].map(counter => even.nearest(counter)) == [4, 5, 2, 3]
  expect [u64(0), 1, 2, 3, 4].map(counter => odd.nearest(counter)) == [5, 6, 7, 3, 4]
}

test "a gap can be filled until it's more than half a cycle behind, and then it's forgotten" {
  var numbers = FullNumbers.new(8)
  expect numbers.start_run(0) == 8
  for number in [10, 11, 12, 13] { expect numbers.add(number) }
  expect numbers.gaps.size == 1
  if each(true, false) {
    expect numbers.add(9) and numbers.skipped() == 0
  } else {
    expect numbers.add(14) and numbers.skipped() == 1
  }

  expect numbers.gaps.size == 0
}

// The longest cycle gets here after two billion restarts.
test "numbers carry on past 64 bits" {
  top = i128(u64.max_value())
  var numbers = FullNumbers { cycle: 1 << 32, lowest: top, highest: top, given: 1 << 32 }
  expect numbers.nearest(1) == top + 2 and numbers.add(top + 2)
  expect numbers.add(top + 1) and not numbers.add(top + 1)
  expect numbers.start_run(1) == top + 2 + (1 << 32)
}
