// Runs long and crowded traffic through the arbiter, checks the totals, and prints the time taken.
import arbiter { Arbiter, Counts, Frame }
import ./helpers { check, payload }

// Sends frames 1 us apart, numbered `stride` apart. Each copy on b follows 100 frames behind its
// twin, except that every tenth is lost.
fn run(name: Str, frames: Int, skew: Duration, stride: Int) {
  var bus = Arbiter.new(skew), delivered = 0, duplicates = 0
  start = Clock.monotonic()
  for n in 0..frames + 100 {
    now = start + n * 1us
    if n < frames {
      frame = Frame { sequence: u64(n * stride), payload }
      if bus.receive(:a, frame, now, check) is :deliver { delivered += 1 }
    }

    if n >= 100 and n % 10 != 0 {
      frame = Frame { sequence: u64((n - 100) * stride), payload }
      if bus.receive(:b, frame, now, check) is :duplicate { duplicates += 1 }
    }
  }

  bus.advance(start + 24h)
  Console.print("{name}: {frames} frames in {Clock.monotonic() - start}")
  if delivered != frames or duplicates != frames - frames / 10 { panic("wrong outcomes") }
  if bus.counts(:a) != Counts {} { panic("wrong counts on a") }
  if bus.counts(:b) != Counts { missing: frames / 10 } { panic("wrong counts on b") }
  if bus.skipped() != u64((frames - 1) * (stride - 1)) { panic("wrong count of skipped numbers") }
}

fn main() {
  run("steady", frames: 5_000_000, skew: 1ms, stride: 1)
  run("every window open at once", frames: 500_000, skew: 1h, stride: 1)
  run("a gap after every frame", frames: 1_000_000, skew: 1ms, stride: 2)
}
