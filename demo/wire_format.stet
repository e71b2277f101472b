// On the wire, a frame is an eight-byte sequence number, the command's size in eight more, the
// command, and a checksum of all that. A shorter number would wrap, and the arbiter would then take
// every frame for a late copy.
//
// Only `encode` and `take_apart` know that layout, so change the two together.
import arbiter { Frame, Validity }
import crc

// A plain CRC-32 won't do, since a cable that sticks high, drops and sticks again can pass it. So
// this one starts from an arbitrary value that both ends know.
fn checksum(bytes: [u8]) -> u32 { crc.crc32(0x6B2D_94C7, bytes) }

pub fn encode(sequence: u64, command: Str) -> List<u8> {
  var wire = concat([sequence.be_bytes(), u64(command.size).be_bytes(), command])

  // This CRC takes the low bits first, so it's sent that way too. Otherwise it could miss a burst
  // of noise that reaches from the command into the checksum.
  wire.put_le32(checksum(wire))
  wire
}

const sequence_at = 0
const size_at = sequence_at + 8
const command_at = size_at + 8
const checksum_size = 4

// A copy's fields as they came, before any is checked. `covered` is all that the checksum covers.
data Parts { sequence: u64, size: u64, command: [u8], checksum: u32, covered: [u8] }

// Returns none if the copy is too short to have every field.
fn take_apart(wire: [u8]) -> Parts? {
  checksum_at = wire.size - checksum_size
  if checksum_at < command_at { return none }

  Parts {
    sequence: wire.load_be64(sequence_at),
    size: wire.load_be64(size_at),
    command: wire[command_at..checksum_at],
    checksum: wire.load_le32(checksum_at),
    covered: wire[..checksum_at],
  }
}

// The bits in which a copy's checksum differs from the one that it should have.
fn Parts.checksum_error(self) -> u32 { @checksum ^ checksum(@covered) }

// The checksum covers the sequence number, so if it's wrong the number can't be trusted either.
pub fn check(wire: [u8]) -> Validity {
  parts = take_apart(wire) else return :unreadable

  // A checksum alone can't say where a frame ends, since what follows one can pass for another.
  is_whole = parts.size == u64(parts.command.size)
  if is_whole and parts.checksum_error() == 0 { :valid } else { :unreadable }
}

// A good copy fails the check if anything follows it, or if it's cut short.
pub proof fn only_one_size_is_valid(wire: [u8], size: Size) {
  require size < wire.size

  claim check(wire[..size]) is :unreadable or check(wire) is :unreadable
}

// What to give the arbiter. A copy that's too short to take apart goes too, to be counted as bad.
pub fn frame_of(wire: [u8]) -> Frame {
  parts = take_apart(wire) else return Frame { sequence: 0, payload: wire }
  Frame { sequence: parts.sequence, payload: parts.command }
}
