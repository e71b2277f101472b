// Checks that the arbiter doesn't slow down as its history grows. Each kind of traffic is timed
// against steady traffic on the same machine.
import arbiter { Arbiter, Channel, Counts, Frame }
import ./helpers { check, max_slowdown, payload }

const frames = 500_000

// Sends each frame on both channels, and then calls `watch`. Returns the time that it all took.
fn run(name: Str, limit: Duration, number_of: fn(u64) -> u64, watch: fn(Arbiter, u64)) -> Duration {
  var bus = Arbiter.new(2ms)
  start = Clock.monotonic()
  for n in 0..frames {
    frame = Frame { sequence: number_of(u64(n)), payload }
    now = start + n * 1ms
    if bus.receive(:a, frame, now, check) is not :deliver { panic("not delivered") }
    if bus.receive(:b, frame, now, check) is not :duplicate { panic("not a duplicate") }
    watch(bus, u64(n))
    if n % 1000 == 0 and Clock.monotonic() - start > limit {
      panic("{name}: only {n} of {frames} frames in {limit}")
    }
  }

  taken = Clock.monotonic() - start
  Console.print("{name}: {frames} frames in {taken}")
  taken
}

fn main() {
  limit = run("steady", 1m, n => n, (_, _) => {}) * max_slowdown

  _ = run(
    "counts read after every frame",
    limit,
    n => 2 * n,
    (bus, n) => {
      if bus.skipped() != n { panic("wrong count of skipped numbers") }
      if Channel.all.any(channel => bus.counts(channel) != Counts {}) { panic("wrong counts") }
    },
  )

  // A kind of message in the top bits, and a timestamp below.
  _ = run("sixteen kinds of message", limit, n => ((n % 16) << 48) + n * 1000, (_, _) => {})

  // Wherever a number falls among the earlier ones, it may open a gap, split one or fill one.
  half = u64(frames / 2)
  _ = run("falling", limit, n => u64.max_value() - 2 * n, (_, _) => {})
  _ = run("closing in", limit, n => if n % 2 == 0 { n } else { ~n }, (_, _) => {})
  _ = run("gaps filled from below", limit, n => 2 * (n % half) + n / half, (_, _) => {})

  // No two numbers are alike, since the factor is odd.
  for _ in 0..3 {
    factor = u64(Random.below(1 << 62)) * 4 + 1
    _ = run("scattered by {factor}", limit, n => n *% factor, (_, _) => {})
  }
}
