// The rules are about calls that return, so a call that panicked would keep them all. This rules
// that out for each arbiter's `receive`, unless a count overflows. Their other calls claim it
// themselves, but `receive` can't, since an application's own check may panic.

part of proved

pub fn receive_never_panics(
  edit arbiter: Arbiter,
  channel: Channel,
  frame: Frame,
  now: MonotonicTime,
  check: Check,
) fails TimeWentBack {
  // At 16 bytes each, this many gaps would take four petabytes.
  proved require arbiter.gap_count() < (1 << 48) - 1
  claim never panics except [add_one]

  _ = arbiter.receive(channel, frame, now, shown => check.of(shown))
}

// An arbiter with a cycle forgets its old gaps, so this holds however long it has run.
pub fn wrapping_receive_never_panics(
  edit arbiter: WrappingArbiter,
  channel: Channel,
  frame: Frame,
  now: MonotonicTime,
  check: Check,
) fails TimeWentBack {
  claim never panics except [add_one]

  _ = arbiter.receive(channel, frame, now, shown => check.of(shown))
}

// Those claims let off whatever add_one does, so this shows that it only panics at the very top.
pub fn add_one_never_panics(count: Int) -> Int {
  require count < Int.max_value()
  claim result == count + 1
  claim never panics

  var next = count
  add_one(edit next)
  next
}
