// What the tests of both arbiters share.
import arbiter { Channel, Validity }

// The tests' clock. It starts an hour in, so that a time can go back from the start.
pub fn at(time: Duration) -> MonotonicTime { MonotonicTime.distant_past() + 1h + time }

// There are few, so that copies often share one.
pub table Payload | text: Str {
  go              | "go"
  no              | "no"
  empty           | ""
}

// A copy as a test knows it. `frame` is a number that no other frame has, so it never wraps, and
// `time` is in whatever unit the test uses.
pub data Arrival {
  channel: Channel,
  frame: Int,
  time: Int,
  validity: Validity = :valid,
  payload: Payload = :go,
}

// A check can't edit a counter, so one that calls this port lets a test list its calls.
pub port Checker {
  verdict(sequence: u64) readonly -> Validity
}
