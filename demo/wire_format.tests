import codec
import ./helpers { with_burst }

test "on the wire, a frame is its number, its size, its command and its checksum" {
  expect codec.hex(encode(2, "go")) == "0000000000000002" + "0000000000000002" + "676f" + "ad10e062"
}

fn checksum_error(wire: [u8]) -> u32 {
  (take_apart(wire) else panic("noise doesn't shorten a copy")).checksum_error()
}

// A CRC is linear, so a burst's error is the XOR of its bits' errors. If no mix of those cancels
// out, then all 2^32 - 1 bursts at that place are caught.
test "no change within four neighbouring bytes leaves the checksum right" {
  wire = encode(2, "x".repeat(each(0..=64)))
  for at in 0..=wire.size - 4 {
    var independent = List<u32>()
    for bit in 0..32 {
      var error = checksum_error(with_burst(wire, at, u32(1) << bit))
      for earlier in independent { error = min(error, error ^ earlier) }
      expect error != 0
      independent.push(error)
    }
  }
}

// The test above relies on this.
test "a burst's error is the XOR of its bits' errors" (sequence: u64, command: Text, noise: u32) {
  wire = encode(sequence, command)
  for at in 0..=wire.size - 4 {
    var error: u32 = 0
    for bit in 0..32 {
      error ^= checksum_error(with_burst(wire, at, noise & (u32(1) << bit)))
    }

    expect checksum_error(with_burst(wire, at, noise)) == error
  }
}
