// Worked cases on each side of README.md's limits on timing. Times are in milliseconds.
import arbiter { Channel, WrappingArbiter }
import ./helpers/common { Arrival, at }
import ./helpers/limits { Setup }
import ./helpers/wrapping { give, got }

// Returns how many frames are the newest so far when they first arrive, and yet are ignored by a
// controller that acts on rising numbers.
fn count_ignored(setup: Setup, arrivals: [Arrival], counter_of: fn(Int) -> Int) -> Int {
  var bus = setup.new_arbiter(), newest_frame = -1, newest_number: i128 = 0, ignored = 0
  for it in arrivals.sorted_by(it => it.time) {
    receipt = give(edit bus, it.channel, counter_of(it.frame), it.time, it.validity)
    number = receipt.number else continue
    is_acted_on = receipt.outcome == :deliver and number > newest_number
    if is_acted_on { newest_number = number }
    if it.frame > newest_frame and not is_acted_on { ignored += 1 }
    newest_frame = max(newest_frame, it.frame)
  }

  ignored
}

test "the limits allow just the restarts that cost nothing when b brings the last old frame" {
  setup = Setup { skew: 2, cycle: 65_536, half_cycle_time: 32_768, quiet_time: 100, lag: 2 }
  silence = each(101, 102, 103)
  var arrivals = List<Arrival>()
  for frame in 0..21_000 {
    sent = if frame < 100 { frame } else { frame - 1 + silence }
    if frame != 99 { arrivals.push(Arrival { frame, channel: :a, time: sent }) }
    arrivals.push(Arrival { frame, channel: :b, time: sent + 2 })
  }

  expect count_ignored(setup, arrivals, frame => if frame < 100 {
    20_000 + frame
  } else {
    frame - 100
  }) == if setup.allows_untold_restart(silence) { 0 } else { 20_100 }
}

test "the limits allow just the quiet times that get through any outage after b has lagged" {
  quiet_time = each(87, 88, 100)
  setup = Setup { skew: 2, cycle: 256, half_cycle_time: 128, quiet_time, lag: 40 }
  from_b = List.filled_by(501, frame => Arrival { frame, channel: :b, time: frame + 40 })
  var worst = 0
  for first in 620..=650 {
    var arrivals = copy from_b
    for frame in first..700 { arrivals.push(Arrival { frame, channel: :a, time: frame }) }

    worst = max(worst, count_ignored(setup, arrivals, frame => frame % 256))
  }

  expect (worst == 0) == setup.is_allowed()
}

test "a silence is noticed from when the last old frame arrives, and not from when it was sent" {
  var bus = WrappingArbiter.new(2ms, 256, 100ms)
  for time in 0..12 {
    if time < 9 { _ = give(edit bus, :a, time, time) }
    if time >= 2 { _ = give(edit bus, :b, time - 2, time) }
  }

  if each(true, false) {
    expect give(edit bus, :a, 0, 112) == got(:deliver, 768)
    expect give(edit bus, :b, 0, 114) == got(:duplicate, 768) and bus.restarts() == 1
  } else {
    expect give(edit bus, :a, 0, 111) == got(:late, 256)
  }
}

test "inside the limits, an outage is either short enough to skip or long enough to start a run" {
  (quiet_time, counter, time, receipt, skipped, restarts) = each(
    (87ms, 115, 627, got(:deliver, 883), 126, 0),
    (87ms, 116, 628, got(:deliver, 1140), 0, 1),
    (88ms, 116, 628, got(:late, 628), 0, 0),  // This quiet time is past them.
  )
  var bus = WrappingArbiter.new(2ms, 256, quiet_time)
  for frame in 0..=500 { _ = give(edit bus, :b, frame % 256, frame + 40) }
  expect give(edit bus, :a, counter, time) == receipt
  expect bus.skipped() == skipped and bus.restarts() == restarts
}

test "a restart that's told once the lag has passed works with both channels, or with either" {
  channels: List<Channel> = each([:a, :b], [:a], [:b])
  var bus = WrappingArbiter.new(2ms, 256, 100ms)
  for (counter, sent, number) in [(9, 0, 265), (0, 5, 768)] {
    if sent > 0 { bus.note_restart(at(3ms)) }
    for index, channel in channels {
      time = if channel == :a { sent } else { sent + 2 }
      expect give(edit bus, channel, counter, time)
        == got(if index == 0 { :deliver } else { :duplicate }, number)
    }
  }

  expect bus.restarts() == 1
}

test "a restart has to outlast the lag and the skew, or a new frame can join an old window" {
  setup = Setup { skew: 2, cycle: 256, half_cycle_time: 128, quiet_time: 100, lag: 2 }
  (silence, receipt) = each((5, got(:deliver, 512)), (4, got(:disagreement, 256)))
  var bus = setup.new_arbiter()
  expect give(edit bus, :b, 0, 2) == got(:deliver, 256)
  bus.note_restart(at(3ms))
  expect give(edit bus, :a, 0, silence, payload: "no") == receipt
  expect setup.allows_told_restart(silence) == (receipt.outcome == :deliver)
}
