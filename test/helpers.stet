// What the timed programs in this folder share.
import arbiter { Frame, Validity }

pub const payload = [u8(7); 64]

// How many times as long as steady traffic any other kind may take, on the same machine. It should
// take up to 20 times as long, and work that grows with the history takes hundreds of times as
// long.
pub const max_slowdown = 100

pub fn check(frame: Frame) -> Validity {
  if frame.payload.size == payload.size { :valid } else { :unreadable }
}
