// Cases for telling the arbiter with a cycle of a restart. Times are in milliseconds.
import arbiter { Channel, Counts, TimeWentBack, WrappingArbiter }
import ./helpers/common { at }
import ./helpers/wrapping { give, got, new_bus }

// Both channels have brought frames 256 to 265, one each millisecond up to 9.
fn healthy_bus() -> WrappingArbiter {
  var bus = new_bus()
  for n in 0..10 {
    expect give(edit bus, :a, n, n) == got(:deliver, 256 + n)
    expect give(edit bus, :b, n, n) == got(:duplicate, 256 + n)
  }

  bus
}

test "once it's told, the next new frame starts a run without the quiet time" {
  var bus = healthy_bus(), untold = healthy_bus()
  bus.note_restart(at(20ms))
  expect give(edit bus, :a, 0, 21) == got(:deliver, 768)
  expect give(edit bus, :b, 0, 22) == got(:duplicate, 768)
  expect give(edit bus, :a, 1, 23) == got(:deliver, 769)
  expect give(edit bus, :b, 1, 24) == got(:duplicate, 769)
  bus.advance(at(30ms))
  expect bus.restarts() == 1 and bus.skipped() == 0
  expect bus.counts(:a) == Counts {} and bus.counts(:b) == Counts {}

  expect give(edit untold, :a, 0, 21) == got(:late, 256)
}

test "the jump to the new run skips nothing" {
  var bus = new_bus()
  (is_told, number, restarts, skipped) = each((true, 562, 1, 0), (false, 306, 0, 39))
  expect give(edit bus, :a, 10, 0) == got(:deliver, 266)
  if is_told { bus.note_restart(at(5ms)) }
  expect give(edit bus, :a, 50, 6) == got(:deliver, number)
  expect bus.restarts() == restarts and bus.skipped() == skipped
}

test "a restart counts once, when its run starts, even if the quiet time has passed too" {
  var bus = new_bus()
  expect give(edit bus, :a, 5, 0) == got(:deliver, 261)
  bus.note_restart(at(10ms))
  bus.note_restart(at(20ms))
  expect bus.restarts() == 0 and bus.counts(:b) == Counts { missing: 1 }

  time = each(30, 300)
  expect give(edit bus, :a, 0, time) == got(:deliver, 768)
  expect give(edit bus, :a, 1, time + 1) == got(:deliver, 769)
  expect bus.restarts() == 1
}

test "the first run is no restart, even if the arbiter was told" {
  var bus = new_bus()
  bus.note_restart(at(0ms))
  expect give(edit bus, :a, 7, 1) == got(:deliver, 263)
  expect give(edit bus, :a, 8, 2) == got(:deliver, 264)
  expect bus.restarts() == 0
}

test "a damaged copy starts the run, but an unreadable one doesn't" {
  var bus = new_bus()
  expect give(edit bus, :a, 5, 0) == got(:deliver, 261)
  bus.note_restart(at(10ms))
  expect give(edit bus, :b, 0, 11, :unreadable) == got(:bad, none)
  expect give(edit bus, :a, 300, 12) == got(:bad, none)
  expect bus.restarts() == 0
  expect give(edit bus, :a, 0, 13, :damaged) == got(:bad, 768) and bus.restarts() == 1
  expect give(edit bus, :b, 0, 14) == got(:deliver, 768)
}

test "the call's time counts as any other's, and can't go back" {
  var bus = new_bus()
  expect give(edit bus, :a, 5, 10) == got(:deliver, 261)
  expect bus.note_restart(at(9ms)) fails TimeWentBack { amount: 1ms }
  expect give(edit bus, :a, 6, 11) == got(:deliver, 262) and bus.restarts() == 0
  bus.note_restart(at(20ms))
  expect give(edit bus, :a, 0, 19) fails TimeWentBack { amount: 1ms }
  expect give(edit bus, :a, 0, 21) == got(:deliver, 768) and bus.restarts() == 1
}

test "restarts with no pause cost no frames if the arbiter is told, and 100 each if it isn't" {
  var bus = new_bus(65_536), untold = new_bus(65_536)
  for n in 0..100_000 {
    (run, counter) = (n / 20_000, n % 20_000)
    if run > 0 and counter == 0 { bus.note_restart(at(n * 1ms)) }
    receipt = give(edit bus, :a, counter, n)
    expect receipt.outcome == :deliver
    if n == 99_999 { expect receipt.number == 609_823 }
    _ = give(edit untold, :a, counter, n)
  }

  expect bus.restarts() == 4 and bus.skipped() == 0
  expect untold.counts(:a).late == 400
}

test "an old frame's second copy joins its window, before or after the new run starts" {
  var bus = new_bus()
  expect give(edit bus, :a, 7, 0) == got(:deliver, 263)
  expect give(edit bus, :a, 8, 0) == got(:deliver, 264)
  expect give(edit bus, :a, 9, 0, :damaged) == got(:bad, 265)
  bus.note_restart(at(0ms))
  expect give(edit bus, :b, 7, 1) == got(:duplicate, 263) and bus.restarts() == 0
  expect give(edit bus, :a, 0, 1) == got(:deliver, 768)
  expect give(edit bus, :b, 8, 2, payload: "no") == got(:disagreement, 264)
  expect give(edit bus, :b, 9, 2) == got(:deliver, 265)
  expect give(edit bus, :b, 0, 3) == got(:duplicate, 768)
  bus.advance(at(10ms))
  expect bus.restarts() == 1 and bus.skipped() == 0
  expect bus.counts(:a) == Counts { bad: 1 } and bus.counts(:b) == Counts {}
}

test "a stuck channel doesn't start the run, and keeps its old number" {
  var bus = healthy_bus()
  bus.note_restart(at(20ms))
  expect give(edit bus, :b, 9, 21) == got(:late, 265) and bus.restarts() == 0
  expect give(edit bus, :a, 0, 22) == got(:deliver, 768)
  expect give(edit bus, :b, 9, 23) == got(:late, 265)
  expect bus.restarts() == 1 and bus.skipped() == 0
}

test "repeats put off the run, until one comes more than the quiet time after the last" {
  var bus = new_bus()
  expect give(edit bus, :a, 0, 0) == got(:deliver, 256)
  bus.note_restart(at(3ms))
  for time in [100, 200] { expect give(edit bus, :a, 0, time) == got(:late, 256) }
  expect bus.restarts() == 0
  expect give(edit bus, :a, 0, 301) == got(:deliver, 512) and bus.restarts() == 1
}

// The rest show what README.md says will happen past each of the call's limits.

test "if it's told too early, an old frame starts the run, and the real restart is missed" {
  var bus = healthy_bus()
  bus.note_restart(at(9ms))
  expect give(edit bus, :a, 10, 10) == got(:deliver, 522)
  expect give(edit bus, :a, 0, 20) == got(:deliver, 512)
  expect bus.restarts() == 1 and bus.skipped() == 9
}

test "if it's told too late, the frames before the call are judged in the old run" {
  var bus = healthy_bus()
  expect give(edit bus, :a, 0, 20) == got(:late, 256)
  bus.note_restart(at(21ms))
  expect give(edit bus, :a, 1, 21) == got(:deliver, 769) and bus.restarts() == 1
}

test "if it's told after the run has started, another starts" {
  var bus = healthy_bus()
  expect give(edit bus, :a, 0, 200) == got(:deliver, 768)
  bus.note_restart(at(200ms))
  expect give(edit bus, :a, 1, 201) == got(:deliver, 1025) and bus.restarts() == 2
}

test "an old frame's copy that misses its window is delivered again, in the new run" {
  var bus = new_bus()
  expect give(edit bus, :a, 9, 0) == got(:deliver, 265)
  bus.note_restart(at(1ms))
  (has_run_started, stale) = each((false, 521), (true, 777))
  if has_run_started { expect give(edit bus, :a, 0, 2) == got(:deliver, 768) }
  expect give(edit bus, :b, 9, 3) == got(:deliver, stale) and bus.restarts() == 1

  // The real frames now look older, and the one with that number is lost.
  expect give(edit bus, :a, 1, 4) == got(:deliver, stale - 8)
  expect give(edit bus, :a, 9, 12) == got(:late, stale)
}

test "a new frame with the counter of an open window is taken for that frame's copy" {
  var bus = healthy_bus()
  bus.note_restart(at(9ms))
  expect give(edit bus, :a, 8, 10, payload: "no") == got(:disagreement, 264)
  expect bus.restarts() == 0
}

test "a first frame with the counter of the last is a repeat, and the next starts the run" {
  var bus = healthy_bus()
  bus.note_restart(at(20ms))
  for channel in [Channel.a, :b] { expect give(edit bus, channel, 9, 21) == got(:late, 265) }
  expect give(edit bus, :a, 10, 22) == got(:deliver, 522) and bus.restarts() == 1
}
