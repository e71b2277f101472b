// Returns the wire with noise in the four bytes from `at`.
pub fn with_burst(wire: [u8], at: Int, noise: u32) -> List<u8> {
  var garbled = copy wire
  for index, byte in noise.be_bytes() { garbled[at + index] ^= byte }
  garbled
}
