import sim
import tasks
import ./tests/helpers/common { Checker, at }

fn Arbiter.good(
  edit self,
  channel: Channel,
  sequence: u64,
  payload: Str,
  time: Duration,
) -> Outcome {
  @receive(channel, Frame { sequence, payload }, at(time), _ => :valid)
}

fn Arbiter.damaged(edit self, channel: Channel, sequence: u64, time: Duration) -> Outcome {
  @receive(channel, Frame { sequence, payload: "noise" }, at(time), _ => :damaged)
}

fn Arbiter.unreadable(edit self, channel: Channel, sequence: u64, time: Duration) -> Outcome {
  @receive(channel, Frame { sequence, payload: "noise" }, at(time), _ => :unreadable)
}

test "only the first valid copy is delivered, whichever channel brings it" {
  var bus = Arbiter.new(5ms)
  expect bus.good(each(Channel.all), 1, "go", 0ms) == :deliver
  expect bus.good(each(Channel.all), 1, "go", 1ms) == :duplicate
}

test "the check is given the copy, and decides whether it's delivered" {
  var bus = Arbiter.new(5ms)
  for payload, outcome in Map.of_pairs([("g", Outcome.bad), ("go", Outcome.deliver)]) {
    expect bus.receive(:a, Frame { sequence: 7, payload }, at(0ms), frame => {
      if frame.sequence == 7 and frame.payload.size == 2 { :valid } else { :damaged }
    }) == outcome
  }
}

test "a good copy stands in for a damaged one, up to the window's last instant" {
  var bus = Arbiter.new(5ms)
  expect bus.damaged(:a, 1, 0ms) == :bad
  expect bus.good(:b, 1, "go", 5ms) == :deliver
}

test "a good copy that follows a damaged one too late isn't delivered" {
  var bus = Arbiter.new(5ms)
  expect bus.damaged(:a, 1, 0ms) == :bad
  expect bus.good(:b, 1, "go", 5001us) == :late
  expect bus.good(:a, 1, "go", 1h) == :late
}

test "a garbled sequence number doesn't cost the frame that it names" {
  var bus = Arbiter.new(5ms)
  expect bus.unreadable(:a, 2, 0ms) == :bad
  expect bus.good(:b, 1, "go", 1ms) == :deliver
  expect bus.good(:b, 2, "stop", 100ms) == :deliver
}

test "frames are delivered in the order they arrive, however they're numbered" {
  var bus = Arbiter.new(5ms)
  numbers = [u64.max_value(), 9, 0, 8]
  for index, sequence in numbers { expect bus.good(:a, sequence, "go", index * 1s) == :deliver }
  for sequence in numbers { expect bus.good(:b, sequence, "go", 1m) == :late }
}

test "with no skew, only copies that arrive together are in time" {
  var bus = Arbiter.new(0s)
  expect bus.good(:a, 1, "go", 0us) == :deliver
  expect bus.good(:b, 1, "go", 0us) == :duplicate
  expect bus.good(:b, 1, "go", 1us) == :late
}

test "a window closes at the far end of time" {
  var bus = Arbiter.new(5ms)
  frame = Frame { sequence: 1, payload: [] }
  expect bus.receive(:a, frame, MonotonicTime.distant_past(), _ => :valid) == :deliver
  expect bus.receive(:b, frame, MonotonicTime.distant_future(), _ => :valid) == :late
}

test "a time that goes back is refused, and the copy can be given again" {
  var bus = Arbiter.new(5ms)
  bus.advance(at(3ms))
  expect bus.good(:a, 1, "go", 1ms) fails TimeWentBack { amount: 2ms }
  expect bus.advance(at(2ms)) fails TimeWentBack { amount: 1ms }
  expect bus.now == at(3ms)
  expect bus.good(:a, 1, "go", 3ms) == :deliver
}

test "a window's memory is given up when it closes" {
  var bus = Arbiter.new(5ms)
  for n in 0..1000 { expect bus.good(:a, u64(n), "go", n * 1ms) == :deliver }
  expect bus.windows.open.size == 6 and bus.windows.closing_order.size == 6
}

test "valid copies that differ raise the alarm, up to the window's last instant" {
  var bus = Arbiter.new(5ms)
  (first, second) = each((Channel.a, Channel.b), (Channel.b, Channel.a))
  expect bus.good(first, 1, "go", 0ms) == :deliver
  expect bus.good(second, 1, each("no", "g", "go!", ""), each(0ms, 5ms)) == :disagreement
}

test "an empty payload is delivered once, and compared like any other" {
  var bus = Arbiter.new(5ms)
  expect bus.good(:a, 1, "", 0ms) == :deliver
  expect bus.good(:b, 1, "", 0ms) == :duplicate
  expect bus.good(:b, 1, "go", 0ms) == :disagreement
}

test "a copy that's bad, late or of another frame raises no alarm" {
  var bus = Arbiter.new(5ms)
  expect bus.good(:a, 1, "go", 0ms) == :deliver
  expect bus.damaged(:b, 1, 1ms) == :bad
  expect bus.unreadable(:b, 1, 1ms) == :bad
  expect bus.good(:b, 2, "stop", 1ms) == :deliver
  expect bus.good(:b, 1, "stop", 5001us) == :late
}

test "a channel that contradicts itself raises one alarm, once the other has a copy" {
  var bus = Arbiter.new(5ms)
  expect bus.good(:a, 1, "go", 0ms) == :deliver
  expect bus.good(:a, 1, "stop", 1ms) == :duplicate
  expect bus.good(:b, 1, "go", 2ms) == :disagreement
  expect bus.good(:b, 1, "reverse", 3ms) == :duplicate
}

test "a broken cable loses nothing, and its copies are counted as missing" {
  var bus = Arbiter.new(5ms)
  (working, broken) = each((Channel.a, Channel.b), (Channel.b, Channel.a))
  for n in 0..10 { expect bus.good(working, u64(n), "go", n * 1ms) == :deliver }
  expect bus.counts(broken) == Counts { missing: 4 }
  bus.advance(at(14ms))
  expect bus.counts(broken) == Counts { missing: 9 }
  bus.advance(at(14001us))
  expect bus.counts(broken) == Counts { missing: 10 } and bus.counts(working) == Counts {}
}

test "a damaged copy is bad, and an unreadable one leaves its frame's copy missing too" {
  var bus = Arbiter.new(5ms)
  expect bus.damaged(:a, 1, 0ms) == :bad
  expect bus.unreadable(:b, 1, 0ms) == :bad
  bus.advance(at(1s))
  expect bus.counts(:a) == Counts { bad: 1 } and bus.counts(:b) == Counts { bad: 1, missing: 1 }
}

test "an empty copy counts as its channel's copy" {
  var bus = Arbiter.new(5ms)
  validity = each(Validity.valid, Validity.damaged)
  _ = bus.receive(:a, Frame { sequence: 1, payload: [] }, at(0ms), _ => validity)
  bus.advance(at(1s))
  expect bus.counts(:a).missing == 0 and bus.counts(:b).missing == 1
}

test "a late copy stays counted as missing, and may be bad as well" {
  var bus = Arbiter.new(5ms)
  expect bus.good(:a, 1, "go", 0ms) == :deliver
  expect bus.good(:b, 1, "go", 6ms) == :late
  expect bus.counts(:b) == Counts { missing: 1, late: 1 }
  expect bus.damaged(:b, 1, 7ms) == :late
  expect bus.counts(:b) == Counts { missing: 1, bad: 1, late: 2 } and bus.counts(:a) == Counts {}
}

test "a frame that's damaged on both channels is missing on neither, and a good copy can be late" {
  var bus = Arbiter.new(2ms)
  expect bus.damaged(:a, 4, 0ms) == :bad
  expect bus.damaged(:b, 4, 1ms) == :bad
  expect bus.good(:a, 4, "go", 3ms) == :late
  expect bus.counts(:a) == Counts { bad: 1, late: 1 } and bus.counts(:b) == Counts { bad: 1 }

  var message = ""
  bus.advance(at(1ms)) catch e { message = "{e}" }
  expect message == "the time given to the arbiter went back by 2ms"
}

test "a number that neither channel brought is skipped, until it turns up" {
  var bus = Arbiter.new(5ms)
  expect bus.skipped() == 0
  for sequence in [u64(10), 13] { expect bus.good(:a, sequence, "go", 0ms) == :deliver }
  expect bus.skipped() == 2
  expect bus.good(:b, 11, "go", 1s) == :deliver
  expect bus.skipped() == 1
}

// These lie around the sizes where a buffer or a narrow counter would end.
const payload_sizes = [1, 8, 9, 64, 65, 255, 256, 257, 1500, 65_535, 65_536, 65_537]

test "the check sees the whole copy, so a fault in its last byte is caught" {
  var bus = Arbiter.new(5ms)
  sent = List.filled(each(payload_sizes), u8(7))
  var garbled = copy sent
  garbled[sent.size - 1] = 0
  for (payload, outcome) in [(garbled, Outcome.bad), (sent, Outcome.deliver)] {
    expect bus.receive(:a, Frame { sequence: u64.max_value(), payload }, at(0ms), frame => {
      expect frame.sequence == u64.max_value() and frame.payload == payload
      if frame.payload.has(0) { :damaged } else { :valid }
    }) == outcome
  }
}

test "long payloads that differ only in their last byte raise the alarm" {
  var bus = Arbiter.new(5ms), payload = List.filled(each(payload_sizes), u8(7))
  expect bus.receive(:a, Frame { sequence: 1, payload }, at(0ms), _ => :valid) == :deliver
  expect bus.receive(:b, Frame { sequence: 1, payload }, at(0ms), _ => :valid) == :duplicate
  payload[payload.size - 1] = 0
  expect bus.receive(:b, Frame { sequence: 1, payload }, at(0ms), _ => :valid) == :disagreement
}

test "a damaged copy's number isn't skipped, and an unreadable one's changes nothing" {
  var bus = Arbiter.new(5ms)
  for sequence in [u64(10), 13] { expect bus.good(:a, sequence, "go", 0ms) == :deliver }
  for sequence in [u64(0), 11, 99] { expect bus.unreadable(:b, sequence, 0ms) == :bad }
  expect bus.skipped() == 2
  expect bus.damaged(:b, 11, 0ms) == :bad
  expect bus.skipped() == 1
  expect bus.damaged(:b, u64.max_value(), 0ms) == :bad
  expect bus.skipped() == u64.max_value() - 13
}

// The skew is a parameter here, as it would be if it came from a setting.
fn skew_of_new_arbiter(skew: Duration) -> Duration { tasks.isolated(() => Arbiter.new(skew).skew) }

test "a negative skew is refused, by a panic" {
  expect skew_of_new_arbiter(0s) == 0s
  sim.allow_panics(1)
  expect skew_of_new_arbiter(each(-1us, -5ms, -24h)) fails tasks.StopReport { reason: :panic, .. }
}

test "the check is called once for each copy, even one that's late or refused for its time" {
  var bus = Arbiter.new(5ms)
  validity = each(Validity.all)
  frame = Frame { sequence: 1, payload: "go" }
  for index, time in [0ms, 1ms, 1s, 0ms] {
    Checker.verdict.answer_next(validity)
    _ = bus.receive(:a, frame, at(time), it => Checker.verdict(it.sequence)) catch _ {
      expect index == 3
    }

    expect Checker.verdict.calls.size == index + 1
  }
}
