// README.md's limits on timing, which are about what a user can know beforehand: when the
// transmitter sends, and how far a copy can lag. Times are in milliseconds.
import arbiter { WrappingArbiter }

// `half_cycle_time` is the least that the transmitter takes to send half a cycle.
pub data Setup { skew: Int, cycle: Int, half_cycle_time: Int, quiet_time: Int, lag: Int }

pub fn Setup.new_arbiter(self) -> WrappingArbiter {
  WrappingArbiter.new(@skew * 1ms, @cycle, @quiet_time * 1ms)
}

// These are the limits, as README.md words them. Keep the two alike.

pub fn Setup.is_allowed(self) -> Bool {
  @lag < @quiet_time and @quiet_time + @lag < @half_cycle_time
}

pub fn Setup.allows_untold_restart(self, silence: Int) -> Bool { silence > @quiet_time + @lag }

// The call comes `wait` after the last old frame is sent, and no later than the first new one.
pub fn Setup.allows_call(self, wait: Int) -> Bool { wait >= @lag }

pub fn Setup.allows_told_restart(self, silence: Int) -> Bool { silence > @lag + @skew }
