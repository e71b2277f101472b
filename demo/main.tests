import system { FakeLog, FakeStdout }
import ./helpers { with_burst }

test "every frame gets through once, and the wrong command raises the alarm" {
  var stdout = FakeStdout.new()
  code = with Console = edit stdout, Log = FakeLog.new() { main() }
  expect code == 0
  expect stdout.out.utf8_lossy() == """
    0s on a: frame 1 delivered: brake 10%
    1ms on b: frame 1 again
    10ms on a: bad copy
    11ms on b: frame 2 delivered: brake 20%
    20ms on b: frame 3 delivered: brake 30%
    22ms on a: ALARM: the channels disagree on frame 3
    30ms on a: frame 4 delivered: release
    31ms on b: bad copy
    38ms on b: frame 4 is late
    a: 1 missing, 1 bad, 0 late
    b: 1 missing, 1 bad, 1 late

    """
}

test "a cable that's stuck high brings a bad copy, and the working one isn't blamed" {
  var brake = Controller {}
  now = Clock.monotonic()
  expect brake.on_copy(:a, List.filled(8, u8(0xFF)), now) == "bad copy"
  brake.bus.advance(now + 1s)
  expect brake.bus.counts(:a).bad == 1 and brake.bus.counts(:b).missing == 0
}

fn is_refused(wire: [u8]) -> Bool {
  var brake = Controller {}
  brake.on_copy(:a, wire, Clock.monotonic()) == "bad copy"
}

test "nothing that a broken cable makes by itself is taken for a frame" {
  // It may repeat one byte, or stick at one level, jump to the other and come back.
  for size in 0..=64 {
    for byte in 0..=255 { expect is_refused(List.filled(size, u8(byte))) }
  }

  level = each(u8(0), u8(0xFF))
  for before in 0..=16 {
    for during in 1..=16 {
      for after in 0..=16 {
        wire = List.filled(before, level) + List.filled(during, ~level) + List.filled(after, level)
        expect is_refused(wire)
      }
    }
  }
}

test "a frame with an empty command is delivered, and anything shorter is a bad copy" {
  var brake = Controller {}
  wire = encode(7, "")
  expect brake.on_copy(:a, wire, Clock.monotonic()) == "frame 7 delivered: "
  expect is_refused(wire[..19])
}

test "commands still get through after four billion frames" {
  var brake = Controller {}
  start = Clock.monotonic()
  expect brake.on_copy(:a, encode(1, "release"), start) == "frame 1 delivered: release"
  expect brake.on_copy(:a, encode(4_294_967_297, "brake"), start + 12_000h)
    == "frame 4294967297 delivered: brake"
}

test "any frame arrives as it was sent, however long the bus has run" (count: u64, command: Text) {
  for sequence in [count, ~count] {
    var brake = Controller {}
    expect brake.on_copy(:a, encode(sequence, command), Clock.monotonic())
      == "frame {sequence} delivered: {command}"
  }
}

test "a frame that's followed by a stuck cable's bytes is bad, and the clean copy is delivered" {
  var brake = Controller {}
  start = Clock.monotonic()
  wire = encode(4837, "brake 37%")
  expect brake.on_copy(:a, wire + List.filled(4, u8(0xFF)), start) == "bad copy"
  expect brake.on_copy(:b, wire, start + 1ms) == "frame 4837 delivered: brake 37%"
}

test "a burst of noise that reaches from the command into the checksum is a bad copy" {
  wire = encode(2, "brake 20%")
  expect is_refused(with_burst(wire, each(15, wire.size - 6), 0x61D8_F4EE))
}

test "a burst anywhere in any frame is a bad copy" (sequence: u64, command: Text, noise: u32) {
  wire = encode(sequence, command)
  for at in 0..=wire.size - 4 {
    expect is_refused(with_burst(wire, at, noise)) == (noise != 0)
  }
}

test "any frame that a stuck cable adds to is a bad copy" (sequence: u64, command: Text) {
  wire = encode(sequence, command)
  for level in [u8(0), 0xFF] {
    for size in 1..=64 { expect is_refused(wire + List.filled(size, level)) }
  }
}

test "a command that arrives after a newer one is out of date, and isn't acted on" {
  var brake = Controller {}
  start = Clock.monotonic()
  expect brake.on_copy(:a, encode(11, "brake 90%"), start) == "frame 11 delivered: brake 90%"
  expect brake.on_copy(:b, encode(10, "release"), start + 1ms) == "frame 10 is out of date"
  expect brake.on_copy(:a, encode(12, "release"), start + 2ms) == "frame 12 delivered: release"
}

test "a command that's out of date is still compared, and can raise the alarm" {
  var brake = Controller {}
  start = Clock.monotonic()
  expect brake.on_copy(:a, encode(11, "brake 90%"), start) == "frame 11 delivered: brake 90%"
  expect brake.on_copy(:b, encode(10, "release"), start + 1ms) == "frame 10 is out of date"
  expect brake.on_copy(:a, encode(10, "brake 5%"), start + 2ms)
    == "ALARM: the channels disagree on frame 10"
  expect brake.on_copy(:a, encode(12, "release"), start + 2ms) == "frame 12 delivered: release"
}

test "a first frame numbered 0 is acted on" {
  var brake = Controller {}
  expect brake.on_copy(:a, encode(0, "release"), Clock.monotonic()) == "frame 0 delivered: release"
}

// The next copy of a frame to arrive, and the wait before it.
data Step { channel: Channel, sequence: u64, is_garbled: Bool, wait: u8 }

test "in any order, just the good commands that are the newest so far are acted on" (
  steps: [Step],
) {
  var brake = Controller {}, now = Clock.monotonic(), good = List<u64>()
  for it in steps {
    now += Int(it.wait) * 20us
    wire = with_burst(encode(it.sequence, "go"), 0, if it.is_garbled { 1 } else { 0 })
    is_newest = not it.is_garbled and good.all(earlier => earlier < it.sequence)
    expect brake.on_copy(it.channel, wire, now).contains("delivered") == is_newest
    if not it.is_garbled { good.push(it.sequence) }
  }
}
