// Draws whole buses that go right up to README.md's limits, loses their copies at random, and holds
// the arbiter to what's promised inside those limits. Times are in milliseconds.
import arbiter { Channel, Validity }
import random
import ./helpers/common { Arrival, at }
import ./helpers/limits { Setup }
import ./helpers/wrapping { give }

// A frame as the transmitter sends it. An Arrival's `frame` is its place among all of these. If the
// arbiter is told of a restart just before it, `told_at` says when.
data Sent { counter: Int, time: Int, told_at: Int? = none }

fn draw_setup(edit rng: random.Rng, cycle: Int) -> Setup {
  loop {
    skew = rng.below(4)
    setup = Setup {
      skew,
      cycle,
      half_cycle_time: rng.below(16),
      quiet_time: skew + rng.below(8),
      lag: rng.below(6),
    }

    if setup.is_allowed() { return setup }
  }
}

// Returns the first frame after a restart, which is as quick as the limits allow.
fn draw_restart(edit rng: random.Rng, setup: Setup, last: Sent, is_told: Bool) -> Sent {
  counter = rng.below(setup.cycle)
  var silence = 0, wait = 0
  if not is_told {
    while not setup.allows_untold_restart(silence) { silence += 1 }
    return Sent { counter, time: last.time + silence }
  }

  while not setup.allows_call(wait) { wait += 1 }
  while silence < wait or not setup.allows_told_restart(silence) { silence += 1 }
  Sent { counter, time: last.time + silence, told_at: last.time + [wait, silence][rng.below(2)] }
}

// How many of the restarts the arbiter is told of.
type Telling = no_restart | some_restarts | every_restart

// The transmitter counts in ones, with bursts and pauses, and restarts from any counter.
fn draw_frames(edit rng: random.Rng, setup: Setup, telling: Telling) -> List<Sent> {
  half_cycle = setup.cycle.ceil_div(2)
  var frames: List<Sent> = [Sent { counter: rng.below(setup.cycle), time: 0 }], run_size = 1
  for frame in 1..300 {
    last = frames[frame - 1]
    pause = [0, 0, 0, 1, 1, rng.below(setup.quiet_time + 3)][rng.below(6)]
    var next = Sent { counter: (last.counter + 1) % setup.cycle, time: last.time + pause }
    if rng.below(20) == 0 {
      is_told = telling == :every_restart or (telling == :some_restarts and rng.below(2) == 0)
      next = draw_restart(edit rng, setup, last, is_told)
      run_size = 0
    }

    // README.md advises this, so that no new frame is taken for a repeat whichever copies are lost.
    if telling == :some_restarts
        and frames.last_where(it => it.counter == next.counter) is some(used) {
      next.time = max(next.time, used.time + setup.quiet_time + setup.lag + 1)
    }

    if run_size >= half_cycle {
      next.time = max(next.time, frames[frame - half_cycle].time + setup.half_cycle_time)
    }

    frames.push(next)
    run_size += 1
  }

  frames
}

// Returns the copies in the order that they arrive. Each channel has outages, and in between it
// loses, spoils, repeats and reorders copies.
fn draw_arrivals(edit rng: random.Rng, setup: Setup, frames: [Sent]) -> List<Arrival> {
  var arrivals = List<Arrival>()
  for channel in Channel.all {
    var is_down = false
    for frame, sent in frames {
      if rng.below(setup.cycle) == 0 { is_down = not is_down }
      if is_down { continue }
      for _ in 0..[0, 1, 1, 1, 1, 2][rng.below(6)] {
        arrivals.push(Arrival {
          frame,
          channel,
          time: sent.time + [0, setup.lag, rng.below(setup.lag + 1)][rng.below(3)],
          validity: [Validity.valid, :valid, :valid, :damaged, :unreadable][rng.below(5)],
        })
      }
    }
  }

  rng.shuffle(edit arrivals)
  arrivals.sorted_by(it => it.time)
}

// From some point on, b's driver only repeats its last copy, as slowly as the limits allow.
fn stick_b(edit rng: random.Rng, setup: Setup, edit arrivals: List<Arrival>) {
  end = arrivals.last()?.time else return
  rest = arrivals.split_off(rng.below(arrivals.size))
  stuck = copy arrivals.last_where(it => it.channel == :b and it.validity != :unreadable)
  arrivals.extend(rest.filter(it => it.channel == :a))
  var repeat = stuck else return
  while repeat.time < end {
    repeat.time += setup.quiet_time
    arrivals.push(repeat)
  }

  arrivals.sort_by(it => it.time)
}

// Leaves out each copy that has the counter of its channel's last, within the quiet time, and is of
// another frame. README.md's limits rule those out.
fn without_false_repeats(setup: Setup, frames: [Sent], arrivals: [Arrival]) -> List<Arrival> {
  var kept = List<Arrival>()
  for next in arrivals {
    is_false_repeat = kept.last_where(
      it => it.channel == next.channel and it.validity != :unreadable
    ) is some(last)
      and frames[last.frame].counter == frames[next.frame].counter
      and next.time - last.time <= setup.quiet_time
      and last.frame != next.frame
    if not is_false_repeat { kept.push(next) }
  }

  kept
}

data Fate { number: i128, first_arrived: Int, is_delivered: Bool = false }

// Each frame with a valid copy inside its window is delivered once, and a later frame has a higher
// full number.
fn expect_promise_kept(setup: Setup, frames: [Sent], arrivals: [Arrival]) {
  var bus = setup.new_arbiter(), fates = Map<Int, Fate>(), calls = Deque<(Int, Int)>()
  for frame, sent in frames {
    if sent.told_at is some(time) { calls.push_back((time, frame)) }
  }

  for it in arrivals {
    // Within one instant, a call comes after the old frames' copies and before the new ones'.
    while calls.first() is some(call) and call <= (it.time, it.frame) {
      bus.note_restart(at(call.0 * 1ms))
      calls.pop_front()
    }

    receipt = give(edit bus, it.channel, frames[it.frame].counter, it.time, it.validity)
    if it.validity == :unreadable { continue }

    number = receipt.number else panic("a readable copy has a number")
    edit fate = fates.get_or_insert(it.frame, Fate { number, first_arrived: it.time })
    is_due =
      it.validity == :valid and it.time - fate.first_arrived <= setup.skew and not fate.is_delivered
    expect number == fate.number and (receipt.outcome == :deliver) == is_due
    if is_due { fate.is_delivered = true }
  }

  numbers = fates.keys().sorted().map(frame => fates[frame].number)
  for i in 1..numbers.size { expect numbers[i - 1] < numbers[i] }
  expect fates.any((_, fate) => fate.is_delivered)
}

test "inside the limits, each frame is delivered once and numbered in order" (seed: u32) {
  var rng = random.new(seed)
  setup = draw_setup(edit rng, cycle: each(3, 4, 5, 8, 15, 16))
  frames = draw_frames(edit rng, setup, each(Telling.no_restart, :some_restarts))
  var arrivals = draw_arrivals(edit rng, setup, frames)
  if rng.below(4) == 0 { stick_b(edit rng, setup, edit arrivals) }
  expect_promise_kept(setup, frames, arrivals)
}

test "so it is when a restart that the arbiter is told of uses counters again at once" (seed: u32) {
  var rng = random.new(seed)
  setup = draw_setup(edit rng, cycle: each(3, 4, 5, 8, 15, 16))
  frames = draw_frames(edit rng, setup, :every_restart)
  arrivals = without_false_repeats(setup, frames, draw_arrivals(edit rng, setup, frames))
  expect_promise_kept(setup, frames, arrivals)
}
