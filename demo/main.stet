// A brake controller that listens on two channels, while the bus has a bad few milliseconds.
import arbiter { Arbiter, Channel }
import ./wire_format { check, encode, frame_of }

type Controller {
  bus: Arbiter = Arbiter.new(2ms),
  // The number of the last command that was acted on.
  newest: u64? = none,
}

// This is what each channel's driver calls. It returns what the controller did.
fn Controller.on_copy(edit self, channel: Channel, wire: [u8], now: MonotonicTime) -> Text {
  frame = frame_of(wire)
  match @bus.receive(channel, frame, now, _ => check(wire)) {
    // Each command replaces the last, and an older frame can arrive after a newer.
    :deliver if @newest is some(newest) and frame.sequence < newest =>
      "frame {frame.sequence} is out of date"
    :deliver => {
      @newest = frame.sequence
      "frame {frame.sequence} delivered: {frame.payload.utf8_lossy()}"
    }
    :duplicate => "frame {frame.sequence} again"
    :disagreement => "ALARM: the channels disagree on frame {frame.sequence}"
    :bad => "bad copy"
    :late => "frame {frame.sequence} is late"
  }
}

fn main() {
  // Noise turns frame 2's number into 3.
  var garbled = encode(2, "brake 20%")
  garbled[7] ^= 1

  traffic = [
    (0ms, Channel.a, encode(1, "brake 10%")),
    (1ms, Channel.b, encode(1, "brake 10%")),
    (10ms, Channel.a, garbled),
    (11ms, Channel.b, encode(2, "brake 20%")),
    (20ms, Channel.b, encode(3, "brake 30%")),
    (22ms, Channel.a, encode(3, "brake 90%")),
    (30ms, Channel.a, encode(4, "release")),
    (31ms, Channel.b, concat(["?"])),
    (38ms, Channel.b, encode(4, "release")),
  ]

  var brake = Controller {}
  start = Clock.monotonic()
  for (time, channel, wire) in traffic {
    Console.print("{time} on {channel.name}: {brake.on_copy(channel, wire, start + time)}")
  }

  for channel in Channel.all {
    counts = brake.bus.counts(channel)
    Console.print("{channel.name}: {counts.missing} missing, {counts.bad} bad, {counts.late} late")
  }
}
