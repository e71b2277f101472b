// Runs ten million frames at a time through the arbiter with a cycle, and checks the totals. Each
// kind of traffic is timed against steady traffic, as in pace.stet.
//
// To measure memory by hand, pass it a number of frames and a name, as in `10000 gaps`.
import arbiter { Counts, Frame, WrappingArbiter }
import ./helpers { check, max_slowdown, payload }

table Traffic | cycle: Int | period: Duration {
  steady      | 256        | 1ms
  gaps        | 256        | 1ms
  restarts    | 256        | 200ms
  told        | 256        | 1ms
  long_gaps   | 1 << 32    | 1ms
  scattered   | 1 << 32    | 1ms
}

fn Traffic.counter(self, n: Int) -> Int {
  match self {
    :steady => n % 256
    :gaps | :restarts | :told => 2 * n % 256
    :long_gaps => 2 * n
    // No two are alike, since the factor is odd, and all are within half a cycle of each other.
    :scattered => n * 663_608_943 % (1 << 30)
  }
}

// Sends each frame on channel a alone. Returns the time that it all took.
fn run(traffic: Traffic, frames: Int, limit: Duration) -> Duration {
  var bus = WrappingArbiter.new(2ms, traffic.cycle, 100ms), highest = 0
  start = Clock.monotonic()
  for n in 0..frames {
    counter = traffic.counter(n)
    highest = max(highest, counter)
    frame = Frame { sequence: u64(counter), payload }
    now = start + n * traffic.period
    if traffic is :told { bus.note_restart(now) }
    receipt = bus.receive(:a, frame, now, check)
    if receipt.outcome is not :deliver { panic("{traffic.name}: frame {n} wasn't delivered") }
    if n % 1000 == 0 and Clock.monotonic() - start > limit {
      panic("{traffic.name}: only {n} of {frames} frames in {limit}")
    }
  }

  taken = Clock.monotonic() - start
  Console.print("{traffic.name}: {frames} frames in {taken}")
  (skipped, restarts) = match traffic {
    :steady => (0, 0)
    :gaps | :long_gaps => (frames - 1, 0)
    :restarts | :told => (0, frames - 1)
    :scattered => (highest + 1 - frames, 0)
  }

  bus.advance(bus.now + 1s)
  if bus.skipped() != skipped { panic("wrong count of skipped numbers") }
  if bus.restarts() != restarts { panic("wrong count of restarts") }
  if bus.counts(:a) != Counts {} { panic("wrong counts on a") }
  if bus.counts(:b) != Counts { missing: frames } { panic("wrong counts on b") }
  taken
}

fn main() {
  if Env.args() is [count, name] {
    traffic = Traffic.from_name(name) else panic("no such traffic")
    _ = run(traffic, count.to_int() else panic("not a number of frames"), 1h)
    return
  }

  limit = run(:steady, 10_000_000, 5m) * max_slowdown
  for traffic in [Traffic.gaps, :restarts, :told] { _ = run(traffic, 10_000_000, limit) }

  // With the longest cycle, none of these gaps is old enough to forget.
  for traffic in [Traffic.long_gaps, :scattered] { _ = run(traffic, 1_000_000, limit / 10) }
}
