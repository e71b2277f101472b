// Wrapping alone loses nothing. Twins give the same traffic to both arbiters, with whole numbers
// for one and a short counter for the other. Under README.md's six conditions, they give the same
// answers. The transmitter never restarts here, so the arbiter is never told that it has.

part of proved

data Sighting { frame: u64, time: MonotonicTime }

// What the conditions need to know of the valid and damaged copies so far, by their whole numbers.
data Traffic {
  // The highest frame so far, and when a frame's first copy last arrived.
  newest: u64 = 0,
  last_new_at: MonotonicTime? = none,
  // The frame that ended the latest silence, if there has been one.
  resumed_with: u64 = 0,
  previous: PerChannel<Sighting?> = PerChannel { a: none, b: none },
}

// README.md's six conditions, for a valid or damaged copy.
spec fn Twins.meets_conditions(self, channel: Channel, frame: u64, now: MonotonicTime) -> Bool {
  cycle = @wrapping.cycle
  last_new_at = @traffic.last_new_at else return true
  if @traffic.previous.on(channel) is some(previous)
      and now - previous.time <= @wrapping.quiet_time
      and previous.frame % cycle == frame % cycle {
    return previous.frame == frame
  }

  if @is_open(frame, now) { return true }
  if any other: u64 { @is_open(other, now) and other % cycle == frame % cycle } { return false }
  if now - last_new_at > @wrapping.quiet_time { return frame == @traffic.newest + 1 }
  frame >= @traffic.resumed_with and -cycle <= 2 * (frame - @traffic.newest) < cycle
}

spec fn Twins.is_open(self, frame: u64, now: MonotonicTime) -> Bool {
  @plain.window(frame) is some(window) and now - window.opened_at <= @plain.skew
}

pub type Twins { plain: Arbiter, wrapping: WrappingArbiter, traffic: ProofOnly<Traffic> }
  claim @wrapping.counts(:a) == @plain.counts(:a) and @wrapping.counts(:b) == @plain.counts(:b)
  claim @wrapping.skipped() == @plain.skipped()

  // The rest tie the two arbiters' states together.
  claim @wrapping.skew == @plain.skew and @wrapping.now == @plain.now
  claim @wrapping.last_opening() == @traffic.last_new_at and not @wrapping.awaits_restart
  claim if @traffic.last_new_at is none {
    @traffic.resumed_with == 0 and every frame: u64 { not @plain.has_seen(frame) }
  } else {
    @plain.has_seen(@traffic.newest)
      and @traffic.resumed_with <= @traffic.newest
      and @numbers().highest % @wrapping.cycle == @traffic.newest % @wrapping.cycle
      and @traffic.resumed_with <= @numbers().lowest - @offset() <= @traffic.newest
      and @plain.has_seen(u64(@numbers().lowest - @offset()))
      and (@traffic.resumed_with == 0 or @traffic.resumed_with + @offset() == @numbers().lowest)
  }
  claim every frame: u64 {
    if @plain.has_seen(frame) {
      frame <= @traffic.newest
        and (frame < @traffic.resumed_with or frame + @offset() >= @numbers().lowest)
    }
  }
  claim every frame: u64 {
    if @traffic.last_new_at is not none
        and frame >= @traffic.resumed_with
        and frame + @offset() >= @numbers().lowest_in_reach() {
      @plain.has_seen(frame) == @numbers().has(frame + @offset())
    }
  }
  claim every frame: u64 {
    if @plain.window(frame) is some(window) {
      frame >= @traffic.resumed_with
        and @wrapping.window(u64(frame % @wrapping.cycle)) is some(twin)
        and twin.number == frame + @offset()
        and window == Window { ..twin, number: window.number }
    }
  }
  claim every counter: u64 {
    if @wrapping.window(counter) is some(window) {
      0 <= window.number - @offset() < 1 << 64
        and (window.number - @offset()) % @wrapping.cycle == counter
        and @plain.window(u64(window.number - @offset())) is not none
    }
  }
  claim every channel: Channel {
    if @traffic.previous.on(channel) is some(previous) {
      @plain.has_seen(previous.frame)
        and @wrapping.last_copy_on(channel) is some(last)
        and last.counter == previous.frame % @wrapping.cycle
        and last.time == previous.time
        and if previous.frame >= @traffic.resumed_with {
          last.number == previous.frame + @offset()
        } else {
          last.number < @numbers().lowest
        }
    } else {
      @wrapping.last_copy_on(channel) is none
    }
  }

spec fn Twins.numbers(self) -> FullNumbers { @wrapping.full_numbers() }

// How far the latest run's full numbers are above the whole numbers.
spec fn Twins.offset(self) -> Int { @numbers().highest - @traffic.newest }

pub fn Twins.new(skew: Skew, cycle: Cycle, quiet_time: Duration) -> Twins {
  require quiet_time >= skew

  Twins {
    plain: Arbiter.new(skew),
    wrapping: WrappingArbiter.new(skew, cycle, quiet_time),
    traffic: proof_only(Traffic {}),
  }
}

pub fn Twins.advance(edit self, now: MonotonicTime) fails TimeWentBack {
  proof same_windows_are_due(self, :a, now)
  proof same_windows_are_due(self, :b, now)
  @plain.advance(now)
  @wrapping.advance(now)
}

// Returns each arbiter's outcome.
pub fn Twins.receive(
  edit self,
  channel: Channel,
  frame: Frame,
  now: MonotonicTime,
  validity: Validity,
) -> (Outcome, Outcome) fails TimeWentBack {
  proved require validity is :unreadable or @meets_conditions(channel, frame.sequence, now)
  claim fails == (now < old @plain.now)
  claim if succeeds { result.0 == result.1 }

  // The time that has passed adds the same to both arbiters' missing counts.
  proof same_windows_are_due(self, :a, now)
  proof same_windows_are_due(self, :b, now)

  // Under the conditions, the nearest number is the frame's own.
  proof nearest_is_right(@numbers(), @traffic.newest, frame.sequence)
  spec before = self
  if validity is not :unreadable and now >= @plain.now {
    @traffic = proof_only(
      @traffic.after(
        channel,
        frame.sequence,
        now,
        not @plain.has_seen(frame.sequence),
        @wrapping.quiet_time,
      )
    )
  }

  wrapped = Frame { sequence: frame.sequence % u64(@wrapping.cycle), payload: frame.payload }
  outcome = @plain.receive(channel, frame, now, _ => validity)
  proof skipped_changes_alike(before, frame.sequence, @plain.skipped())
  receipt = @wrapping.receive(channel, wrapped, now, _ => validity)

  // The outcomes agree because both arbiters take the copy for the same frame. In the latest run,
  // its two numbers differ by the offset, and no call has told the arbiter to start another.
  prove if receipt.number is some(number) and frame.sequence >= @traffic.resumed_with {
    number == frame.sequence + @offset()
  }

  prove not @wrapping.awaits_restart
  prove (outcome is :late) == (receipt.outcome is :late)

  // The rest show that `skipped()` changes alike, in each of three cases.
  spec is_new = validity is not :unreadable and not before.plain.has_seen(frame.sequence)
  spec continues = before.traffic.last_new_at is some(time) and now - time <= @wrapping.quiet_time
  prove if validity is not :unreadable {
    before.plain.is_skipped_with(frame.sequence, @plain.skipped())
  }

  // A copy that brings no new frame changes neither count.
  prove if not is_new { @plain.skipped() == before.plain.skipped() }
  prove if not is_new { @wrapping.skipped() == before.wrapping.skipped() }

  // Nor does the first frame of a run, since it's the first of all or the next after the newest.
  prove if is_new and not continues { @plain.skipped() == before.plain.skipped() }
  prove if is_new and not continues { @wrapping.skipped() == before.wrapping.skipped() }

  // Any other new frame gets the nearest number, so it opens or fills the same gap in both.
  spec change = before.numbers().change_in_skipped(frame.sequence + before.offset())
  prove if is_new and continues { receipt.number == frame.sequence + before.offset() }
  prove if is_new and continues {
    before.wrapping.is_numbered_by_nearest(channel, wrapped.sequence, now)
  }

  prove if is_new and continues { @plain.skipped() == before.plain.skipped() + change }
  prove if is_new and continues { @wrapping.skipped() == before.wrapping.skipped() + change }
  (outcome, receipt.outcome)
}

spec fn Traffic.after(
  self,
  channel: Channel,
  frame: u64,
  now: MonotonicTime,
  is_new: Bool,
  quiet_time: Duration,
) -> Traffic {
  var next = self
  next.previous.on(channel) = Sighting { frame, time: now }
  if is_new {
    if @last_new_at is some(time) and now - time > quiet_time { next.resumed_with = frame }
    if @last_new_at is none or frame > @newest { next.newest = frame }
    next.last_new_at = now
  }

  next
}

// Within half a cycle of the newest frame, only one number has each counter.
proof fn nearest_is_right(numbers: FullNumbers, newest: u64, frame: u64) {
  spec cycle = numbers.cycle
  claim if numbers.highest % cycle == newest % cycle and -cycle <= 2 * (frame - newest) < cycle {
    numbers.nearest(u64(frame % cycle)) - numbers.highest == frame - newest
  }
}

proof fn skipped_changes_alike(twins: Twins, frame: u64, count: u64) {
  spec numbers = twins.numbers()
  spec number = frame + twins.offset()
  claim if twins.plain.is_skipped_with(frame, count) {
    if twins.traffic.last_new_at is none or twins.plain.has_seen(frame) {
      count == twins.plain.skipped()
    } else if frame >= twins.traffic.resumed_with and number >= numbers.lowest_in_reach() {
      count == twins.plain.skipped() + numbers.change_in_skipped(number)
    }
  }
}

proof fn same_windows_are_due(twins: Twins, channel: Channel, now: MonotonicTime) {
  claim twins.wrapping.count_due(channel, now) == twins.plain.count_due(channel, now)

  skew = twins.plain.skew
  offset = twins.offset()
  whole = twins.plain.open_windows()
  wrapped = twins.wrapping.open_windows()
  count_by_key(whole, entry => entry.key, window => is_due(window, channel, now, skew))
  count_by_key(
    wrapped,
    entry => entry.value.number - offset,
    window => is_due(window, channel, now, skew),
  )
  count_same(
    range_list(0, 1 << 64),
    frame => passes(whole, entry => entry.key, frame, window => is_due(window, channel, now, skew)),
    frame => passes(
      wrapped,
      entry => entry.value.number - offset,
      frame,
      window => is_due(window, channel, now, skew),
    ),
  )
}
