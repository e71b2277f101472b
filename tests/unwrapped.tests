// Wrapping alone loses nothing. This gives the same traffic to both arbiters, with a short counter
// for one and whole numbers for the other, and goes right up to the limits in README.md.
import arbiter { Arbiter, Channel, Frame, Validity, WrappingArbiter }
import random
import ./model { clock }

data Arrival { channel: Channel, frame: Int, time: Int }

// The valid and damaged copies so far.
data Traffic {
  skew: Int,
  cycle: Int,
  quiet_time: Int,
  copies: List<Arrival> = [],
  first_copies: List<Arrival> = [],
  // The frame that ended the latest silence, if there has been one.
  resumed_with: Int = 0,
}

fn Traffic.newest(self) -> Int? { @first_copies.map(it => it.frame).max() }

fn Traffic.is_silent(self, now: Int) -> Bool {
  @first_copies.last() is some(last) and now - last.time > @quiet_time
}

fn Traffic.is_within_limits(self, next: Arrival) -> Bool {
  newest = @newest() else return true
  if @copies.last_where(it => it.channel == next.channel) is some(previous)
      and next.time - previous.time <= @quiet_time
      and (next.frame - previous.frame) % @cycle == 0 {
    return previous.frame == next.frame
  }

  if @first_copies.first_where(it => {
    next.time - it.time <= @skew and (next.frame - it.frame) % @cycle == 0
  }) is some(open) {
    return open.frame == next.frame
  }

  if @is_silent(next.time) { return next.frame == newest + 1 }
  next.frame >= @resumed_with and -@cycle <= 2 * (next.frame - newest) < @cycle
}

fn Traffic.add(edit self, next: Arrival) {
  if not @copies.any(it => it.frame == next.frame) {
    if @is_silent(next.time) { @resumed_with = next.frame }
    @first_copies.push(next)
  }

  @copies.push(next)
}

type Few = Int where 0 <= it <= 5

test "inside the limits, a short counter changes no outcome or count" (skew: Few, seed: u32) {
  var rng = random.new(seed)
  cycle = each(3, 4, 5, 15, 16, 256, 1 << 32)
  quiet_time = skew + rng.below(8)
  var traffic = Traffic { skew, cycle, quiet_time }, now = 0
  var plain = Arbiter.new(skew * 1us)
  var wrapping = WrappingArbiter.new(skew * 1us, cycle, quiet_time * 1us)
  start = 1000 * cycle + rng.below(cycle)

  for _ in 0..300 {
    now += [0, 0, 0, 0, 0, 1, 1, 1, 2, rng.below(quiet_time + 3)][rng.below(10)]
    newest = traffic.newest() else start
    edge = cycle / 2 + rng.below(3) - 1
    earlier = rng.choice(traffic.copies.last_items(6))?.frame else newest
    frame = [
      newest + 1,
      newest + 1,
      newest + rng.below(7) - 3,
      newest + edge,
      newest - edge,
      earlier,
    ]
    next = Arrival { channel: Channel.all[rng.below(2)], frame: frame[rng.below(6)], time: now }
    validity = [Validity.valid, :valid, :valid, :damaged, :unreadable][rng.below(5)]
    if validity != :unreadable {
      if not traffic.is_within_limits(next) { continue }
      traffic.add(next)
    }

    payload = [u8(rng.below(2))]
    whole = Frame { sequence: u64(next.frame), payload }
    wrapped = Frame { sequence: u64(next.frame % cycle), payload }
    expect wrapping.receive(next.channel, wrapped, clock(now), _ => validity).outcome
      == plain.receive(next.channel, whole, clock(now), _ => validity)
    for channel in Channel.all { expect wrapping.counts(channel) == plain.counts(channel) }
    expect wrapping.skipped() == plain.skipped()
  }

  // The limits let real traffic through.
  expect traffic.first_copies.size >= 10
}
