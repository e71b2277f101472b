// The log of an arbiter's calls, and the terms in which both arbiters' rules are stated.

part of proved

// A function that takes a closure is only proved for the closures that it's passed. So this stands
// for any application's check, as a table of its answers. The proofs hold for every such table,
// including one that accepts a frame's first bytes and refuses the whole.
pub data Check { answers: List<Answer>, otherwise: Validity }

pub data Answer { sequence: u64, payload: List<u8>, validity: Validity }

fn Check.of(self, frame: Frame) -> Validity {
  @answers.first_where(
    it => it.sequence == frame.sequence and it.payload == frame.payload
  )?.validity else @otherwise
}

// `validity` is what the check says of the whole copy, whatever the arbiter may have asked it.
data Entry {
  channel: Channel,
  // Its sequence number, or its full number if the arbiter has a cycle. In that case an unreadable
  // copy has none, and this is 0.
  number: i128,
  payload: List<u8>,
  validity: Validity,
  time: MonotonicTime,
  outcome: Outcome,
  // The count of restarts just after this copy, if the arbiter has a cycle.
  restarts: Int = 0,
}

// Whether the copy belongs to a frame, as a valid or damaged one does. If not, its number means
// nothing.
spec fn Entry.is_numbered(self) -> Bool { @validity is not :unreadable }

spec fn Entry.is_copy_of(self, number: Int) -> Bool { @number == number and @is_numbered() }

spec fn Entry.is_valid_copy_of(self, number: Int) -> Bool {
  @number == number and @validity is :valid
}

spec fn has_closed(log: [Entry], number: Int, now: MonotonicTime, skew: Skew) -> Bool {
  any entry in log { entry.is_copy_of(number) and now - entry.time > skew }
}

spec fn has_copy(log: [Entry], number: Int) -> Bool {
  any entry in log { entry.is_copy_of(number) }
}

// Whether the frame's window has closed, and none of this channel's copies came before it did.
spec fn is_missing(
  log: [Entry],
  number: Int,
  channel: Channel,
  now: MonotonicTime,
  skew: Skew,
) -> Bool {
  has_closed(log, number, now, skew) and every entry in log {
    if entry.is_copy_of(number) and entry.channel == channel {
      has_closed(log, number, entry.time, skew)
    }
  }
}

spec fn count_missing_frames(
  log: [Entry],
  channel: Channel,
  now: MonotonicTime,
  skew: Skew,
) -> Int {
  range_list(0, 1 << 64).count(number => is_missing(log, number, channel, now, skew))
}

spec fn is_skipped(log: [Entry], number: Int) -> Bool {
  not has_copy(log, number)
    and (any lower: u64 { lower < number and has_copy(log, lower) })
    and (any higher: u64 { higher > number and has_copy(log, higher) })
}

spec fn has_valid_copy(log: [Entry], number: Int) -> Bool {
  any entry in log { entry.is_valid_copy_of(number) }
}

spec fn contradict(x: Entry, y: Entry, number: Int) -> Bool {
  x.is_valid_copy_of(number)
    and y.is_valid_copy_of(number)
    and x.channel != y.channel
    and x.payload != y.payload
}

spec fn disagrees(log: [Entry], number: Int) -> Bool {
  any x in log {
    any y in log { contradict(x, y, number) }
  }
}

// Whether an open window holds what the log says of its frame.
spec fn describes(window: Window, log: [Entry], number: Int) -> Bool {
  (any entry in log { entry.is_copy_of(number) and entry.time == window.opened_at })
    and (every entry in log {
      if entry.is_copy_of(number) { entry.time >= window.opened_at }
    })
    and window.has_copy.a == (any entry in log { entry.is_copy_of(number) and entry.channel is :a })
    and window.has_copy.b == (any entry in log { entry.is_copy_of(number) and entry.channel is :b })
    and window.has_valid_copy.a
      == (any entry in log { entry.is_valid_copy_of(number) and entry.channel is :a })
    and window.has_valid_copy.b
      == (any entry in log { entry.is_valid_copy_of(number) and entry.channel is :b })
    and if window.delivered is some(payload) {
      (any entry in log {
        entry.is_valid_copy_of(number) and entry.outcome is :deliver and entry.payload == payload
      })
        and window.is_mixed
          == (any entry in log { entry.is_valid_copy_of(number) and entry.payload != payload })
    } else {
      not window.is_mixed and not has_valid_copy(log, number)
    }
}
