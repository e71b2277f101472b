// README.md's limits on timing are what a user can know beforehand: when the transmitter sends, and
// how far a copy can lag. This holds them to their promise. Times are in milliseconds.
import arbiter { Channel, Validity, WrappingArbiter }
import random
import ./helpers/common { Arrival, at }
import ./helpers/wrapping { give, got }

// `half_cycle_time` is the least that the transmitter takes to send half a cycle.
data Setup { skew: Int, cycle: Int, half_cycle_time: Int, quiet_time: Int, lag: Int }

fn Setup.new_arbiter(self) -> WrappingArbiter {
  WrappingArbiter.new(@skew * 1ms, @cycle, @quiet_time * 1ms)
}

// These are the limits, as README.md words them. Keep the two alike.

fn Setup.is_allowed(self) -> Bool { @lag < @quiet_time and @quiet_time + @lag < @half_cycle_time }

fn Setup.allows_untold_restart(self, silence: Int) -> Bool { silence > @quiet_time + @lag }

// The call comes `wait` after the last old frame is sent, and no later than the first new one.
fn Setup.allows_call(self, wait: Int) -> Bool { wait >= @lag }

fn Setup.allows_told_restart(self, silence: Int) -> Bool { silence > @lag + @skew }

// Returns how many frames are the newest so far when they first arrive, and yet are ignored by a
// controller that acts on rising numbers.
fn count_ignored(setup: Setup, arrivals: [Arrival], counter_of: fn(Int) -> Int) -> Int {
  var bus = setup.new_arbiter(), newest_frame = -1, newest_number: i128 = 0, ignored = 0
  for it in arrivals.sorted_by(it => it.time) {
    receipt = give(edit bus, it.channel, counter_of(it.frame), it.time, it.validity)
    number = receipt.number else continue
    is_acted_on = receipt.outcome == :deliver and number > newest_number
    if is_acted_on { newest_number = number }
    if it.frame > newest_frame and not is_acted_on { ignored += 1 }
    newest_frame = max(newest_frame, it.frame)
  }

  ignored
}

test "the limits allow just the restarts that cost nothing when b brings the last old frame" {
  setup = Setup { skew: 2, cycle: 65_536, half_cycle_time: 32_768, quiet_time: 100, lag: 2 }
  silence = each(101, 102, 103)
  var arrivals = List<Arrival>()
  for frame in 0..21_000 {
    sent = if frame < 100 { frame } else { frame - 1 + silence }
    if frame != 99 { arrivals.push(Arrival { frame, channel: :a, time: sent }) }
    arrivals.push(Arrival { frame, channel: :b, time: sent + 2 })
  }

  expect count_ignored(setup, arrivals, frame => if frame < 100 {
    20_000 + frame
  } else {
    frame - 100
  }) == if setup.allows_untold_restart(silence) { 0 } else { 20_100 }
}

test "the limits allow just the quiet times that get through any outage after b has lagged" {
  quiet_time = each(87, 88, 100)
  setup = Setup { skew: 2, cycle: 256, half_cycle_time: 128, quiet_time, lag: 40 }
  from_b = List.filled_by(501, frame => Arrival { frame, channel: :b, time: frame + 40 })
  var worst = 0
  for first in 620..=650 {
    var arrivals = copy from_b
    for frame in first..700 { arrivals.push(Arrival { frame, channel: :a, time: frame }) }

    worst = max(worst, count_ignored(setup, arrivals, frame => frame % 256))
  }

  expect (worst == 0) == setup.is_allowed()
}

test "a silence is noticed from when the last old frame arrives, and not from when it was sent" {
  var bus = WrappingArbiter.new(2ms, 256, 100ms)
  for time in 0..12 {
    if time < 9 { _ = give(edit bus, :a, time, time) }
    if time >= 2 { _ = give(edit bus, :b, time - 2, time) }
  }

  if each(true, false) {
    expect give(edit bus, :a, 0, 112) == got(:deliver, 768)
    expect give(edit bus, :b, 0, 114) == got(:duplicate, 768) and bus.restarts() == 1
  } else {
    expect give(edit bus, :a, 0, 111) == got(:late, 256)
  }
}

test "inside the limits, an outage is either short enough to skip or long enough to start a run" {
  (quiet_time, counter, time, receipt, skipped, restarts) = each(
    (87ms, 115, 627, got(:deliver, 883), 126, 0),
    (87ms, 116, 628, got(:deliver, 1140), 0, 1),
    (88ms, 116, 628, got(:late, 628), 0, 0),  // This quiet time is past them.
  )
  var bus = WrappingArbiter.new(2ms, 256, quiet_time)
  for frame in 0..=500 { _ = give(edit bus, :b, frame % 256, frame + 40) }
  expect give(edit bus, :a, counter, time) == receipt
  expect bus.skipped() == skipped and bus.restarts() == restarts
}

test "a restart that's told once the lag has passed works with both channels, or with either" {
  channels: List<Channel> = each([:a, :b], [:a], [:b])
  var bus = WrappingArbiter.new(2ms, 256, 100ms)
  for (counter, sent, number) in [(9, 0, 265), (0, 5, 768)] {
    if sent > 0 { bus.note_restart(at(3ms)) }
    for index, channel in channels {
      time = if channel == :a { sent } else { sent + 2 }
      expect give(edit bus, channel, counter, time)
        == got(if index == 0 { :deliver } else { :duplicate }, number)
    }
  }

  expect bus.restarts() == 1
}

test "a restart has to outlast the lag and the skew, or a new frame can join an old window" {
  setup = Setup { skew: 2, cycle: 256, half_cycle_time: 128, quiet_time: 100, lag: 2 }
  (silence, receipt) = each((5, got(:deliver, 512)), (4, got(:disagreement, 256)))
  var bus = setup.new_arbiter()
  expect give(edit bus, :b, 0, 2) == got(:deliver, 256)
  bus.note_restart(at(3ms))
  expect give(edit bus, :a, 0, silence, payload: "no") == receipt
  expect setup.allows_told_restart(silence) == (receipt.outcome == :deliver)
}

// The rest draws whole buses that go right up to the limits, and loses their copies at random.

// A frame as the transmitter sends it. An Arrival's `frame` is its place among all of these. If the
// arbiter is told of a restart just before it, `told_at` says when.
data Sent { counter: Int, time: Int, told_at: Int? = none }

fn draw_setup(edit rng: random.Rng, cycle: Int) -> Setup {
  loop {
    skew = rng.below(4)
    setup = Setup {
      skew,
      cycle,
      half_cycle_time: rng.below(16),
      quiet_time: skew + rng.below(8),
      lag: rng.below(6),
    }

    if setup.is_allowed() { return setup }
  }
}

// Returns the first frame after a restart, which is as quick as the limits allow.
fn draw_restart(edit rng: random.Rng, setup: Setup, last: Sent, is_told: Bool) -> Sent {
  counter = rng.below(setup.cycle)
  var silence = 0, wait = 0
  if not is_told {
    while not setup.allows_untold_restart(silence) { silence += 1 }
    return Sent { counter, time: last.time + silence }
  }

  while not setup.allows_call(wait) { wait += 1 }
  while silence < wait or not setup.allows_told_restart(silence) { silence += 1 }
  Sent { counter, time: last.time + silence, told_at: last.time + [wait, silence][rng.below(2)] }
}

// How many of the restarts the arbiter is told of.
type Telling = no_restart | some_restarts | every_restart

// The transmitter counts in ones, with bursts and pauses, and restarts from any counter.
fn draw_frames(edit rng: random.Rng, setup: Setup, telling: Telling) -> List<Sent> {
  half_cycle = setup.cycle.ceil_div(2)
  var frames: List<Sent> = [Sent { counter: rng.below(setup.cycle), time: 0 }], run_size = 1
  for frame in 1..300 {
    last = frames[frame - 1]
    pause = [0, 0, 0, 1, 1, rng.below(setup.quiet_time + 3)][rng.below(6)]
    var next = Sent { counter: (last.counter + 1) % setup.cycle, time: last.time + pause }
    if rng.below(20) == 0 {
      is_told = telling == :every_restart or (telling == :some_restarts and rng.below(2) == 0)
      next = draw_restart(edit rng, setup, last, is_told)
      run_size = 0
    }

    // README.md advises this, so that no new frame is taken for a repeat whichever copies are lost.
    if telling == :some_restarts
        and frames.last_where(it => it.counter == next.counter) is some(used) {
      next.time = max(next.time, used.time + setup.quiet_time + setup.lag + 1)
    }

    if run_size >= half_cycle {
      next.time = max(next.time, frames[frame - half_cycle].time + setup.half_cycle_time)
    }

    frames.push(next)
    run_size += 1
  }

  frames
}

// Returns the copies in the order that they arrive. Each channel has outages, and in between it
// loses, spoils, repeats and reorders copies.
fn draw_arrivals(edit rng: random.Rng, setup: Setup, frames: [Sent]) -> List<Arrival> {
  var arrivals = List<Arrival>()
  for channel in Channel.all {
    var is_down = false
    for frame, sent in frames {
      if rng.below(setup.cycle) == 0 { is_down = not is_down }
      if is_down { continue }
      for _ in 0..[0, 1, 1, 1, 1, 2][rng.below(6)] {
        arrivals.push(Arrival {
          frame,
          channel,
          time: sent.time + [0, setup.lag, rng.below(setup.lag + 1)][rng.below(3)],
          validity: [Validity.valid, :valid, :valid, :damaged, :unreadable][rng.below(5)],
        })
      }
    }
  }

  rng.shuffle(edit arrivals)
  arrivals.sorted_by(it => it.time)
}

// From some point on, b's driver only repeats its last copy, as slowly as the limits allow.
fn stick_b(edit rng: random.Rng, setup: Setup, edit arrivals: List<Arrival>) {
  end = arrivals.last()?.time else return
  rest = arrivals.split_off(rng.below(arrivals.size))
  stuck = copy arrivals.last_where(it => it.channel == :b and it.validity != :unreadable)
  arrivals.extend(rest.filter(it => it.channel == :a))
  var repeat = stuck else return
  while repeat.time < end {
    repeat.time += setup.quiet_time
    arrivals.push(repeat)
  }

  arrivals.sort_by(it => it.time)
}

// Leaves out each copy that has the counter of its channel's last, within the quiet time, and is of
// another frame. README.md's limits rule those out.
fn without_false_repeats(setup: Setup, frames: [Sent], arrivals: [Arrival]) -> List<Arrival> {
  var kept = List<Arrival>()
  for next in arrivals {
    is_false_repeat = kept.last_where(
      it => it.channel == next.channel and it.validity != :unreadable
    ) is some(last)
      and frames[last.frame].counter == frames[next.frame].counter
      and next.time - last.time <= setup.quiet_time
      and last.frame != next.frame
    if not is_false_repeat { kept.push(next) }
  }

  kept
}

data Fate { number: i128, first_arrived: Int, is_delivered: Bool = false }

// Each frame with a valid copy inside its window is delivered once, and a later frame has a higher
// full number.
fn expect_promise_kept(setup: Setup, frames: [Sent], arrivals: [Arrival]) {
  var bus = setup.new_arbiter(), fates = Map<Int, Fate>(), calls = Deque<(Int, Int)>()
  for frame, sent in frames {
    if sent.told_at is some(time) { calls.push_back((time, frame)) }
  }

  for it in arrivals {
    // Within one instant, a call comes after the old frames' copies and before the new ones'.
    while calls.first() is some(call) and call <= (it.time, it.frame) {
      bus.note_restart(at(call.0 * 1ms))
      calls.pop_front()
    }

    receipt = give(edit bus, it.channel, frames[it.frame].counter, it.time, it.validity)
    if it.validity == :unreadable { continue }

    number = receipt.number else panic("a readable copy has a number")
    edit fate = fates.get_or_insert(it.frame, Fate { number, first_arrived: it.time })
    is_due =
      it.validity == :valid and it.time - fate.first_arrived <= setup.skew and not fate.is_delivered
    expect number == fate.number and (receipt.outcome == :deliver) == is_due
    if is_due { fate.is_delivered = true }
  }

  numbers = fates.keys().sorted().map(frame => fates[frame].number)
  for i in 1..numbers.size { expect numbers[i - 1] < numbers[i] }
  expect fates.any((_, fate) => fate.is_delivered)
}

test "inside the limits, each frame is delivered once and numbered in order" (seed: u32) {
  var rng = random.new(seed)
  setup = draw_setup(edit rng, cycle: each(3, 4, 5, 8, 15, 16))
  frames = draw_frames(edit rng, setup, each(Telling.no_restart, :some_restarts))
  var arrivals = draw_arrivals(edit rng, setup, frames)
  if rng.below(4) == 0 { stick_b(edit rng, setup, edit arrivals) }
  expect_promise_kept(setup, frames, arrivals)
}

test "so it is when a restart that the arbiter is told of uses counters again at once" (seed: u32) {
  var rng = random.new(seed)
  setup = draw_setup(edit rng, cycle: each(3, 4, 5, 8, 15, 16))
  frames = draw_frames(edit rng, setup, :every_restart)
  arrivals = without_false_repeats(setup, frames, draw_arrivals(edit rng, setup, frames))
  expect_promise_kept(setup, frames, arrivals)
}
