// Cases for the arbiter with a cycle. Times are in milliseconds.
import arbiter { Counts, Frame, Outcome, TimeWentBack, Validity, WrappingArbiter }
import sim
import tasks
import ./helpers/common { Checker, at }
import ./helpers/wrapping { give, got, new_bus }

test "numbers carry on when the counter wraps" {
  var bus = new_bus()
  expect give(edit bus, :a, 254, 0) == got(:deliver, 510)
  expect give(edit bus, :b, 254, 1) == got(:duplicate, 510)
  expect give(edit bus, :a, 255, 10) == got(:deliver, 511)
  expect give(edit bus, :a, 0, 11) == got(:deliver, 512)
  expect give(edit bus, :b, 255, 12, payload: "no") == got(:disagreement, 511)
  expect give(edit bus, :b, 0, 13) == got(:duplicate, 512)
  expect bus.restarts() == 0 and bus.skipped() == 0
}

test "a jump of less than half a cycle is forward, and a jump of half is back" {
  var bus = new_bus()
  (counter, number, skipped) = each((127, 383, 126), (128, 128, 127))
  expect give(edit bus, :a, 0, 0) == got(:deliver, 256)
  expect give(edit bus, :a, counter, 10) == got(:deliver, number)
  expect bus.skipped() == skipped
}

test "a cycle needn't be a power of two, and a counter outside it is unreadable" {
  var bus = new_bus(15)
  expect give(edit bus, :a, 14, 0) == got(:deliver, 29)
  expect give(edit bus, :a, 15, 1, each(Validity.all)) == got(:bad, none)
  expect give(edit bus, :a, 0, 2) == got(:deliver, 30)
  expect give(edit bus, :a, 7, 3) == got(:deliver, 37)
  expect give(edit bus, :a, 0, 10) == got(:late, 30)
  expect bus.counts(:a) == Counts { bad: 1, late: 1 } and bus.counts(:b) == Counts { missing: 3 }
  expect bus.skipped() == 6
}

// The settings are parameters here, as they would be if they came from a file.
fn cycle_of_new_arbiter(skew: Duration, cycle: Int, quiet_time: Duration) -> Int {
  tasks.isolated(() => WrappingArbiter.new(skew, cycle, quiet_time).cycle)
}

test "settings that are out of range are refused, by a panic" {
  for cycle in [3, 1 << 32] { expect cycle_of_new_arbiter(2ms, cycle, 2ms) == cycle }
  expect cycle_of_new_arbiter(0s, 256, 0s) == 256

  sim.allow_panics(1)
  (skew, cycle, quiet_time) = each(
    (2ms, 2, 100ms),
    (2ms, (1 << 32) + 1, 100ms),
    (2ms, 256, 1ms),
    (2ms, 256, 1999us),
    (-1us, 256, 100ms),
  )
  expect cycle_of_new_arbiter(skew, cycle, quiet_time) fails tasks.StopReport { reason: :panic, .. }
}

test "a run starts when no window has opened for more than the quiet time" {
  var bus = new_bus()
  expect give(edit bus, :a, 0, 0) == got(:deliver, 256)
  expect give(edit bus, :a, 1, 10) == got(:deliver, 257)
  expect give(edit bus, :b, 0, 60, :unreadable) == got(:bad, none)
  expect give(edit bus, :b, 0, 110) == got(:late, 256)
  expect give(edit bus, :a, 0, 111) == got(:deliver, 768)
  expect give(edit bus, :b, 1, 112) == got(:deliver, 769)
  bus.advance(at(120ms))
  expect bus.restarts() == 1 and bus.skipped() == 0
  expect bus.counts(:a) == Counts { missing: 1 }
  expect bus.counts(:b) == Counts { missing: 3, bad: 1, late: 1 }
}

test "a copy joins its open window, even from more than half a cycle behind" {
  var bus = new_bus(16)
  for counter in 0..10 {
    expect give(edit bus, :a, counter, 0) == got(:deliver, 16 + counter)
  }

  for counter in 0..10 {
    expect give(edit bus, :b, counter, 2) == got(:duplicate, 16 + counter)
  }

  bus.advance(at(10ms))
  expect bus.counts(:a) == Counts {} and bus.counts(:b) == Counts {}
  expect bus.restarts() == 0 and bus.skipped() == 0
}

test "a stuck channel never passes for new traffic" {
  var bus = new_bus()
  for n in 0..1000 {
    expect give(edit bus, :a, n % 256, n) == got(:deliver, 256 + n)
    expect give(edit bus, :b, 0, n) == got(if n < 3 { :duplicate } else { :late }, 256)
  }

  expect bus.restarts() == 0 and bus.counts(:b).late == 997
}

test "a damaged copy gets a number, and a refused one plays no part" {
  var bus = new_bus()
  expect give(edit bus, :a, 255, 0) == got(:deliver, 511)
  expect give(edit bus, :a, 0, 10, :damaged) == got(:bad, 512)
  expect give(edit bus, :b, 0, 13) == got(:late, 512)
  expect give(edit bus, :a, 100, 5) fails TimeWentBack { amount: 8ms }
  expect give(edit bus, :a, 1, 20) == got(:deliver, 513)
  expect bus.skipped() == 0
}

test "a stuck channel keeps its old number across a restart, and doesn't hide it" {
  var bus = new_bus()
  expect give(edit bus, :b, 0, 0) == got(:deliver, 256)
  for time in [100, 200] { expect give(edit bus, :b, 0, time) == got(:late, 256) }
  expect give(edit bus, :a, 0, 250) == got(:deliver, 512)
  expect give(edit bus, :b, 0, 250, payload: "no") == got(:late, 256)
  expect bus.restarts() == 1 and bus.skipped() == 0
}

test "the longest cycle wraps too, and time may jump from one end to the other" {
  var bus = new_bus(1 << 32)
  top = (1 << 32) - 1
  first = Frame { sequence: u64(top), payload: "go" }
  expect bus.receive(:a, first, MonotonicTime.distant_past(), _ => :valid).number == 2 * top + 1
  expect give(edit bus, :a, top, 0) == got(:deliver, 3 * top + 2)
  expect give(edit bus, :a, 0, 1) == got(:deliver, 3 * top + 3)
  expect give(edit bus, :a, top + 1, 1) == got(:bad, none)
  expect bus.receive(:a, first, MonotonicTime.distant_future(), _ => :valid).number == 5 * top + 4
  expect bus.restarts() == 2
}

test "a copy that fills a gap in the latest run is no longer skipped, and earlier runs' gaps stay" {
  var bus = new_bus()
  expect give(edit bus, :a, 5, 0) == got(:deliver, 261)
  expect give(edit bus, :a, 8, 1) == got(:deliver, 264) and bus.skipped() == 2
  expect give(edit bus, :a, 10, 200) == got(:deliver, 522)
  expect bus.restarts() == 1 and bus.skipped() == 2
  expect give(edit bus, :b, 7, 201) == got(:deliver, 519) and bus.skipped() == 4
  expect give(edit bus, :b, 8, 202) == got(:deliver, 520) and bus.skipped() == 3
}

test "with no skew and no quiet time, the next instant starts a run" {
  var bus = WrappingArbiter.new(0s, 3, 0s)
  expect give(edit bus, :a, 2, 0) == got(:deliver, 5)
  expect give(edit bus, :b, 2, 0) == got(:duplicate, 5)
  expect give(edit bus, :a, 0, 0) == got(:deliver, 6)
  expect give(edit bus, :a, 0, 1) == got(:deliver, 9)
  expect bus.restarts() == 1 and bus.skipped() == 0 and bus.counts(:b) == Counts { missing: 1 }
}

test "the check is called once for each copy, and sees the counter as it came" {
  var bus = new_bus()
  sequence = each(u64(7), 256, u64.max_value())
  for index, time in [0, 1, 50, 0] {
    Checker.verdict.answer_next(:valid)
    frame = Frame { sequence, payload: "go" }
    _ = bus.receive(:a, frame, at(time * 1ms), it => Checker.verdict(it.sequence)) catch _ {
      expect index == 3
    }

    expect Checker.verdict.calls.map(call => call.args.sequence) == List.filled(index + 1, sequence)
  }
}

// The rest show what README.md says will happen past its limits, and without each condition.

test "a copy that lags by more than the skew is late, and can't raise the alarm" {
  (skew, outcome, counts) = each(
    (2ms, Outcome.late, Counts { missing: 1, late: 1 }),
    (10ms, Outcome.disagreement, Counts {}),
  )
  var bus = WrappingArbiter.new(skew, 256, 100ms)
  expect give(edit bus, :a, 0, 0) == got(:deliver, 256)
  expect give(edit bus, :b, 0, 10, payload: "no") == got(outcome, 256) and bus.counts(:b) == counts
  bus.advance(at(30ms))
  expect bus.counts(:a) == Counts {} and bus.counts(:b) == counts
}

test "after a timestamp far ahead, copies given again at that time only last for one cycle" {
  var bus = new_bus()
  far_ahead = 3_600_000
  expect give(edit bus, :b, 0, far_ahead, :unreadable) == got(:bad, none)
  expect give(edit bus, :a, 0, 1) fails TimeWentBack { .. }
  expect bus.now == at(far_ahead * 1ms)
  for counter in 0..256 {
    expect give(edit bus, :a, counter, far_ahead) == got(:deliver, 256 + counter)
  }

  expect give(edit bus, :a, 0, far_ahead, payload: "no") == got(:duplicate, 256)
  expect give(edit bus, :b, 0, far_ahead, payload: "no") == got(:disagreement, 256)
  for n in 257..10_000 {
    expect give(edit bus, :a, n % 256, far_ahead) == got(:duplicate, 256 + n % 256)
  }
}

// Channel a has brought frames 16 to 25, one each millisecond up to 9.
fn busy_bus() -> WrappingArbiter {
  var bus = new_bus(16)
  for n in 0..10 { expect give(edit bus, :a, n, n) == got(:deliver, 16 + n) }
  bus
}

test "a channel that lags by more than half a cycle takes a coming frame's number" {
  var bus = busy_bus()
  expect give(edit bus, :b, 1, 9) == got(:late, 17)
  expect give(edit bus, :b, 0, 9) == got(:deliver, 32)
  expect give(edit bus, :a, 0, 16) == got(:late, 32)
}

test "after half a cycle is lost on both channels, frames pass for old" {
  var bus = busy_bus()
  expect give(edit bus, :a, 1, 17) == got(:late, 17)
}

test "a cycle that goes round within the skew raises a false alarm" {
  var bus = new_bus(3)
  for counter in 0..3 {
    expect give(edit bus, :a, counter, 0) == got(:deliver, 3 + counter)
  }

  expect give(edit bus, :b, 0, 1, payload: "no") == got(:disagreement, 3)
}

test "a channel that comes back a whole cycle later passes for a stuck one" {
  var bus = busy_bus()
  for n in 10..25 {
    expect give(edit bus, :b, n % 16, n) == got(:deliver, 16 + n)
  }

  expect give(edit bus, :a, 9, 25) == got(:late, 25)
  expect give(edit bus, :b, 9, 25) == got(:deliver, 41)
}

test "a channel that lags by more than the quiet time has its frame delivered again" {
  var bus = busy_bus()
  expect give(edit bus, :b, 9, 110) == got(:deliver, 41) and bus.restarts() == 1
}

test "frames that are lost in a silence aren't counted as skipped" {
  var bus = busy_bus()
  expect give(edit bus, :a, 12, 110) == got(:deliver, 44) and bus.skipped() == 0
}

test "a restart with no pause is late until the quiet time has passed, or skips ahead" {
  var behind = busy_bus(), ahead = busy_bus()
  expect give(edit behind, :a, 2, 10) == got(:late, 18)
  expect give(edit behind, :a, 3, 109) == got(:late, 19)
  expect give(edit behind, :a, 4, 110) == got(:deliver, 52)
  expect give(edit ahead, :a, 0, 10) == got(:deliver, 32)
  expect ahead.skipped() == 6 and ahead.restarts() == 0
}
