// Wrapping alone loses nothing. This gives the same traffic to both arbiters, with a short counter
// for one and whole numbers for the other, and goes right up to README.md's six conditions.
// Nor does a restart that the arbiter is told of, where the whole numbers just carry on.
import arbiter { Arbiter, Channel, Frame, Validity, WrappingArbiter }
import random
import ./helpers/common { Arrival, at }

// From `frame` on, the transmitter counts up from `counter`.
data Restart { frame: Int, counter: Int }

// The valid and damaged copies so far.
data Traffic {
  skew: Int,
  cycle: Int,
  quiet_time: Int,
  copies: List<Arrival> = [],
  first_copies: List<Arrival> = [],
  // The first frame after the latest silence or restart, if there has been one.
  resumed_with: Int = 0,
  restarts: List<Restart> = [],
}

fn Traffic.counter(self, frame: Int) -> Int {
  restart = @restarts.last_where(it => it.frame <= frame) else return frame % @cycle
  (restart.counter + frame - restart.frame) % @cycle
}

fn Traffic.newest(self) -> Int? { @first_copies.map(it => it.frame).max() }

// Whether there has been a silence or a restart since the last new frame.
fn Traffic.is_broken_off(self, now: Int) -> Bool {
  (@first_copies.last() is some(last) and now - last.time > @quiet_time)
    or (@restarts.last() is some(restart) and not @copies.any(it => it.frame == restart.frame))
}

// README.md's six conditions, for a valid or damaged copy.
fn Traffic.meets_conditions(self, next: Arrival) -> Bool {
  newest = @newest() else return true
  if @copies.last_where(it => it.channel == next.channel) is some(previous)
      and next.time - previous.time <= @quiet_time
      and @counter(next.frame) == @counter(previous.frame) {
    return previous.frame == next.frame
  }

  if @first_copies.first_where(it => {
    next.time - it.time <= @skew and @counter(next.frame) == @counter(it.frame)
  }) is some(open) {
    return open.frame == next.frame
  }

  if @is_broken_off(next.time) { return next.frame == newest + 1 }
  next.frame >= @resumed_with and -@cycle <= 2 * (next.frame - newest) < @cycle
}

fn Traffic.add(edit self, next: Arrival) {
  if not @copies.any(it => it.frame == next.frame) {
    if @is_broken_off(next.time) { @resumed_with = next.frame }
    @first_copies.push(next)
  }

  @copies.push(next)
}

type Few = Int where 0 <= it <= 5

const cycles = [3, 4, 5, 15, 16, 256, 1 << 32]

// Returns the traffic that met the conditions.
fn compare(skew: Few, cycle: Int, seed: u32, has_restarts: Bool) -> Traffic {
  var rng = random.new(seed)
  quiet_time = skew + rng.below(8)
  var traffic = Traffic { skew, cycle, quiet_time }, now = 0
  var plain = Arbiter.new(skew * 1us)
  var wrapping = WrappingArbiter.new(skew * 1us, cycle, quiet_time * 1us)
  start = 1000 * cycle + rng.below(cycle)

  for _ in 0..300 {
    now += [0, 0, 0, 0, 0, 1, 1, 1, 2, rng.below(quiet_time + 3)][rng.below(10)]
    newest = traffic.newest() else start
    if has_restarts and traffic.newest() is not none and rng.below(15) == 0 {
      traffic.restarts.push(Restart { frame: newest + 1, counter: rng.below(cycle) })
      wrapping.note_restart(at(now * 1us))
      plain.advance(at(now * 1us))
    }

    edge = cycle / 2 + rng.below(3) - 1
    earlier = rng.choice(traffic.copies.last_items(6))?.frame else newest
    frame = [
      newest + 1,
      newest + 1,
      newest + rng.below(7) - 3,
      newest + edge,
      newest - edge,
      earlier,
    ]
    next = Arrival { channel: Channel.all[rng.below(2)], frame: frame[rng.below(6)], time: now }
    validity = [Validity.valid, :valid, :valid, :damaged, :unreadable][rng.below(5)]
    if validity != :unreadable {
      if not traffic.meets_conditions(next) { continue }
      traffic.add(next)
    }

    payload = [u8(rng.below(2))]
    whole = Frame { sequence: u64(next.frame), payload }
    wrapped = Frame { sequence: u64(traffic.counter(next.frame)), payload }
    expect wrapping.receive(next.channel, wrapped, at(now * 1us), _ => validity).outcome
      == plain.receive(next.channel, whole, at(now * 1us), _ => validity)
    for channel in Channel.all { expect wrapping.counts(channel) == plain.counts(channel) }
    expect wrapping.skipped() == plain.skipped()
  }

  traffic
}

test "under the conditions, a short counter changes no outcome or count" (skew: Few, seed: u32) {
  traffic = compare(skew, each(cycles), seed, has_restarts: false)

  // The conditions let real traffic through.
  expect traffic.first_copies.size >= 10
}

test "under the conditions, nor do restarts that the arbiter is told of" (skew: Few, seed: u32) {
  traffic = compare(skew, each(cycles), seed, has_restarts: true)
  expect traffic.first_copies.size >= 10
  expect traffic.restarts.any(restart => traffic.copies.any(it => it.frame == restart.frame))
}
