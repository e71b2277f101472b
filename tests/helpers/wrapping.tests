// Short ways to write a case for the arbiter with a cycle.
import arbiter { Channel, Frame, Outcome, Receipt, Validity, WrappingArbiter }
import ./common { at }

pub fn new_bus(cycle: Int = 256) -> WrappingArbiter { WrappingArbiter.new(2ms, cycle, 100ms) }

// Gives the arbiter a copy that arrives at `time`, in milliseconds.
pub fn give(
  edit bus: WrappingArbiter,
  channel: Channel,
  counter: Int,
  time: Int,
  validity: Validity = :valid,
  payload: Str = "go",
) -> Receipt {
  bus.receive(channel, Frame { sequence: u64(counter), payload }, at(time * 1ms), _ => validity)
}

pub fn got(outcome: Outcome, number: i128?) -> Receipt { Receipt { outcome, number } }
