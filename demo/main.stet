// A brake controller that listens on two channels, while the bus has a bad few milliseconds.
import arbiter { Arbiter, Channel, Frame, Validity }
import crc

// A plain CRC-32 won't do, since a cable that sticks high, drops and sticks again can pass it. So
// this one starts from an arbitrary value that both ends know.
fn checksum(bytes: [u8]) -> u32 { crc.crc32(0x6B2D_94C7, bytes) }

const header_size = 16
const checksum_size = 4

// On the wire, a frame is an eight-byte sequence number, the command's size in eight more, the
// command, and a checksum of all that. A shorter number would wrap, and the arbiter would then take
// every frame for a late copy.
fn encode(sequence: u64, command: Str) -> List<u8> {
  var wire = concat([sequence.be_bytes(), u64(command.size).be_bytes(), command])

  // This CRC takes the low bits first, so it's sent that way too. Otherwise it could miss a burst
  // of noise that reaches from the command into the checksum.
  wire.put_le32(checksum(wire))
  wire
}

// The bits in which a copy's checksum differs from the one that it should have.
fn checksum_error(wire: [u8]) -> u32 {
  require wire.size >= checksum_size

  end = wire.size - checksum_size
  wire.load_le32(end) ^ checksum(wire[..end])
}

// The checksum covers the sequence number, so if it's wrong the number can't be trusted either.
fn check(wire: [u8]) -> Validity {
  // A checksum alone can't say where a frame ends, since what follows one can pass for another.
  size = wire.size - header_size - checksum_size
  is_whole = size >= 0 and wire.load_be64(8) == u64(size)
  if is_whole and checksum_error(wire) == 0 { :valid } else { :unreadable }
}

// A good copy fails the check if anything follows it, or if it's cut short.
pub proof fn only_one_size_is_valid(wire: [u8], size: Size) {
  require size < wire.size

  claim check(wire[..size]) is :unreadable or check(wire) is :unreadable
}

type Controller {
  bus: Arbiter = Arbiter.new(2ms),
  // The number of the last command that was acted on.
  newest: u64? = none,
}

// This is what each channel's driver calls. It returns what the controller did.
fn Controller.on_copy(edit self, channel: Channel, wire: [u8], now: MonotonicTime) -> Text {
  // A copy that's too short to take apart still goes to the arbiter, to be counted as bad.
  frame = if wire.size < header_size + checksum_size {
    Frame { sequence: 0, payload: wire }
  } else {
    Frame { sequence: wire.load_be64(0), payload: wire[header_size..wire.size - checksum_size] }
  }

  match @bus.receive(channel, frame, now, _ => check(wire)) {
    // Each command replaces the last, and an older frame can arrive after a newer.
    :deliver if @newest is some(newest) and frame.sequence < newest =>
      "frame {frame.sequence} is out of date"
    :deliver => {
      @newest = frame.sequence
      "frame {frame.sequence} delivered: {frame.payload.utf8_lossy()}"
    }
    :duplicate => "frame {frame.sequence} again"
    :disagreement => "ALARM: the channels disagree on frame {frame.sequence}"
    :bad => "bad copy"
    :late => "frame {frame.sequence} is late"
  }
}

fn main() {
  // Noise turns frame 2's number into 3.
  var garbled = encode(2, "brake 20%")
  garbled[7] ^= 1

  traffic = [
    (0ms, Channel.a, encode(1, "brake 10%")),
    (1ms, Channel.b, encode(1, "brake 10%")),
    (10ms, Channel.a, garbled),
    (11ms, Channel.b, encode(2, "brake 20%")),
    (20ms, Channel.b, encode(3, "brake 30%")),
    (22ms, Channel.a, encode(3, "brake 90%")),
    (30ms, Channel.a, encode(4, "release")),
    (31ms, Channel.b, concat(["?"])),
    (38ms, Channel.b, encode(4, "release")),
  ]

  var brake = Controller {}
  start = Clock.monotonic()
  for (time, channel, wire) in traffic {
    Console.print("{time} on {channel.name}: {brake.on_copy(channel, wire, start + time)}")
  }

  for channel in Channel.all {
    counts = brake.bus.counts(channel)
    Console.print("{channel.name}: {counts.missing} missing, {counts.bad} bad, {counts.late} late")
  }
}
