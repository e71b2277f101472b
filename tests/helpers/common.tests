// What the tests of both arbiters share.
import arbiter { Validity }

// The tests' clock. It starts an hour in, so that a time can go back from the start.
pub fn at(time: Duration) -> MonotonicTime { MonotonicTime.distant_past() + 1h + time }

// A check can't edit a counter, so one that calls this port lets a test list its calls.
pub port Checker {
  verdict(sequence: u64) readonly -> Validity
}
