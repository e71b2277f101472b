// README.md's limits on timing are what a user can know beforehand: when the transmitter sends, and
// how far a copy can lag. This holds them to their promise. Times are in milliseconds.
import arbiter { Channel, Validity, WrappingArbiter }
import ./wrapping { give }

// `half_cycle_time` is the least that the transmitter takes to send half a cycle.
data Setup { skew: Int, cycle: Int, half_cycle_time: Int, quiet_time: Int, lag: Int }

// These are the limits, as README.md words them. Keep the two alike.

fn Setup.is_allowed(self) -> Bool { @lag < @quiet_time and @quiet_time < @half_cycle_time }

fn Setup.allows_untold_restart(self, silence: Int) -> Bool { silence > @quiet_time }

// `frame` is its place among all that the transmitter has sent, through every restart.
data Arrival { frame: Int, counter: Int, channel: Channel, time: Int, validity: Validity = :valid }

// Returns how many frames are the newest so far when they first arrive, and yet are ignored by a
// controller that acts on rising numbers.
fn count_ignored(setup: Setup, arrivals: [Arrival]) -> Int {
  var bus = WrappingArbiter.new(setup.skew * 1ms, setup.cycle, setup.quiet_time * 1ms)
  var newest_frame = -1, newest_number: i128 = 0, ignored = 0
  for it in arrivals.sorted_by(it => it.time) {
    receipt = give(edit bus, it.channel, it.counter, it.time, it.validity)
    number = receipt.number else continue
    is_acted_on = receipt.outcome == :deliver and number > newest_number
    if is_acted_on { newest_number = number }
    if it.frame > newest_frame and not is_acted_on { ignored += 1 }
    newest_frame = max(newest_frame, it.frame)
  }

  ignored
}

test "the limits allow just the restarts that cost nothing when b brings the last old frame" {
  setup = Setup { skew: 2, cycle: 65_536, half_cycle_time: 32_768, quiet_time: 100, lag: 2 }
  silence = each(101, 102, 103)
  var arrivals = List<Arrival>()
  for frame in 0..21_000 {
    (counter, sent) = if frame < 100 {
      (20_000 + frame, frame)
    } else {
      (frame - 100, frame - 1 + silence)
    }

    if frame != 99 {
      arrivals.push(Arrival { frame, counter, channel: :a, time: sent })
    }

    arrivals.push(Arrival { frame, counter, channel: :b, time: sent + 2 })
  }

  expect count_ignored(setup, arrivals)
    == if setup.allows_untold_restart(silence) { 0 } else { 20_100 }
}

test "the limits allow just the quiet times that get through any outage after b has lagged" {
  quiet_time = each(87, 88, 100)
  setup = Setup { skew: 2, cycle: 256, half_cycle_time: 128, quiet_time, lag: 40 }
  from_b = List.filled_by(501, frame => Arrival {
    frame,
    counter: frame % 256,
    channel: :b,
    time: frame + 40,
  })

  var worst = 0
  for first in 620..=650 {
    var arrivals = copy from_b
    for frame in first..700 {
      arrivals.push(Arrival { frame, counter: frame % 256, channel: :a, time: frame })
    }

    worst = max(worst, count_ignored(setup, arrivals))
  }

  expect (worst == 0) == setup.is_allowed()
}
