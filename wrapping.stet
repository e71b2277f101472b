// An arbiter for frames whose counter wraps, from a transmitter that may restart. It gives each
// copy a full number, which never comes round again, and judges the copy by that.

part of arbiter

// What became of a copy, and which frame it was taken for.
pub data Receipt {
  outcome: Outcome,
  // The copy's full number, which is higher for a newer frame. An unreadable copy has none.
  number: i128?,
}

// A channel's latest valid or damaged copy.
internal data LastCopy { counter: u64, number: i128, time: MonotonicTime }

// It can't be copied, since each copy would deliver the same frame.
pub unique type WrappingArbiter {
  pub readonly skew: Skew,
  pub readonly cycle: Cycle,
  pub readonly quiet_time: Duration,
  // The latest time that it has been given.
  pub readonly now: MonotonicTime = MonotonicTime.distant_past(),
  numbers: FullNumbers,
  // No two open windows share a counter, since a copy with that counter would join the first.
  windows: Windows = Windows {},
  last_opened_at: MonotonicTime? = none,
  last_copy: PerChannel<LastCopy?> = PerChannel { a: none, b: none },
  restart_count: Int = 0,
  // Whether it has been told of a restart whose run hasn't started yet.
  internal readonly awaits_restart: Bool = false,
}
  claim @numbers.cycle == @cycle and @quiet_time >= @skew
  claim if @last_opened_at is some(time) {
    time <= @now and @numbers.highest >= @cycle
  } else {
    @numbers.highest == 0
  }
  claim every _, window in @windows.open {
    @last_opened_at is some(time) and window.opened_at <= time and @now - window.opened_at <= @skew
  }
  claim every method {
    @skew == old @skew and @cycle == old @cycle and @quiet_time == old @quiet_time
  }

// Frames carry a counter from 0 to one less than `cycle`. Once no window has opened for longer than
// `quiet_time`, the transmitter is taken to have restarted. Choose that as README.md says, or up to
// half a cycle of frames can pass for old ones.
pub fn WrappingArbiter.new(skew: Skew, cycle: Cycle, quiet_time: Duration) -> WrappingArbiter {
  require quiet_time >= skew
  claim result.skew == skew and result.cycle == cycle and result.quiet_time == quiet_time
  claim never panics

  WrappingArbiter { skew, cycle, quiet_time, numbers: FullNumbers.new(cycle) }
}

// As `Arbiter.receive`, but the frame's `sequence` is its counter.
pub fn WrappingArbiter.receive(
  edit self,
  channel: Channel,
  frame: Frame,
  now: MonotonicTime,
  check: readonly fn(Frame) -> Validity,
) -> Receipt fails TimeWentBack {
  claim fails == (now < old @now)
  claim if fails { identical(self, old self) } else { @now == now }
  claim if succeeds and result.outcome is :deliver { check(frame) is :valid }

  // Only a new number in the latest run changes what's skipped, so the jump to a new run doesn't.
  claim if succeeds {
    @skipped()
      == (old self).skipped()
        + if result.number is some(number)
            and (old self).is_numbered_by_nearest(channel, frame.sequence, now) {
              (old @numbers).change_in_skipped(number)
            } else {
              0
            }
  }

  counter = frame.sequence
  answer = check(frame)
  validity = if counter < u64(@cycle) { answer } else { Validity.unreadable }
  @advance(now)
  if validity is :unreadable {
    return Receipt { outcome: @windows.judge_unreadable(channel), number: none }
  }

  number = @assign_number(channel, counter)
  @last_copy.on(channel) = LastCopy { counter, number, time: now }
  Receipt { outcome: @windows.judge(channel, frame, validity, number), number }
}

// README.md's four rules for a copy's full number. The first two find one that it already has.
type Rule = repeat(i128) | open_window(i128) | new_run | nearest

// The first rule that fits a valid or damaged copy.
fn WrappingArbiter.rule_for(self, channel: Channel, counter: u64) -> Rule {
  if @repeated_number(channel, counter) is some(number) { return :repeat(number) }
  if @windows.open.get(counter) is some(window) { return :open_window(window.number) }
  if @awaits_restart or @has_been_quiet() { return :new_run }
  :nearest
}

// The number of the channel's last copy, if a copy with this counter is a repeat of it.
fn WrappingArbiter.repeated_number(self, channel: Channel, counter: u64) -> i128? {
  last = try @last_copy.on(channel)
  if last.counter == counter and @now - last.time <= @quiet_time { last.number } else { none }
}

// Whether no window has opened within the quiet time. That's so before the first frame too.
fn WrappingArbiter.has_been_quiet(self) -> Bool {
  time = @last_opened_at else return true
  @now - time > @quiet_time
}

// Gives a valid or damaged copy its full number, and opens a window if that number is new. It's
// `inline` for speed, as `Windows.judge` is.
inline fn WrappingArbiter.assign_number(edit self, channel: Channel, counter: u64) -> i128 {
  proved require counter < @cycle

  new_number = match @rule_for(channel, counter) {
    :repeat(number) | :open_window(number) => return number
    :new_run => {
      is_restart = @last_opened_at is not none
      if is_restart { add_one(edit @restart_count) }
      @awaits_restart = false
      @numbers.start_run(counter)
    }
    :nearest => {
      number = @numbers.nearest(counter)
      is_new = @numbers.add(number)
      if not is_new { return number }
      number
    }
  }

  @windows.open_new(counter, new_number, @now)
  @last_opened_at = @now
  new_number
}

// As `Arbiter.advance`.
pub fn WrappingArbiter.advance(edit self, now: MonotonicTime) fails TimeWentBack {
  claim fails == (now < old @now)
  claim if fails { identical(self, old self) } else { @now == now }
  claim if succeeds { closed_expired(old @windows, @windows, now, @skew) }
  claim never panics except [add_one]

  if now < @now { fail TimeWentBack { amount: @now - now } }
  @now = now
  @windows.close_expired(now, @skew)
}

// Tells it that the transmitter has restarted, so the next new frame starts a run without waiting
// for the quiet time. Call it only once every copy of the last old frame has had time to arrive,
// and before the first new frame. README.md has the limits. It advances to `now` too. If this
// fails, nothing has changed.
pub fn WrappingArbiter.note_restart(edit self, now: MonotonicTime) fails TimeWentBack {
  claim fails == (now < old @now)
  claim if fails { identical(self, old self) } else { @now == now }
  claim if succeeds { closed_expired(old @windows, @windows, now, @skew) }
  claim never panics except [add_one]

  // The open windows and each channel's last copy are kept. Otherwise an old frame's second copy,
  // or a stuck driver's repeat, would start the run and be delivered again.
  @advance(now)
  @awaits_restart = true
}

// A channel's counts over all the runs, as of the latest time that the arbiter was given.
pub fn WrappingArbiter.counts(self, channel: Channel) -> Counts {
  claim never panics

  @windows.faults.on(channel)
}

// How many full numbers neither channel has brought, between the lowest and the highest of each
// run.
pub fn WrappingArbiter.skipped(self) -> i128 {
  claim never panics

  @numbers.skipped()
}

// How many runs have started after the first.
pub fn WrappingArbiter.restarts(self) -> Int {
  claim never panics

  @restart_count
}

// Whether a valid or damaged copy would fall through to the last of README.md's four rules.
internal spec fn WrappingArbiter.is_numbered_by_nearest(
  self,
  channel: Channel,
  counter: u64,
  now: MonotonicTime,
) -> Bool {
  not (@last_copy.on(channel) is some(last)
      and last.counter == counter
      and now - last.time <= @quiet_time)
    and not (@windows.open.get(counter) is some(window) and now - window.opened_at <= @skew)
    and not @awaits_restart
    and @last_opened_at is some(time)
    and now - time <= @quiet_time
}

// These let the files in proofs/ describe the arbiter's state, without being able to change it.

internal spec fn WrappingArbiter.full_numbers(self) -> FullNumbers { @numbers }

internal spec fn WrappingArbiter.window(self, counter: u64) -> Window? {
  @windows.open.get(counter)
}

internal spec fn WrappingArbiter.last_copy_on(self, channel: Channel) -> LastCopy? {
  @last_copy.on(channel)
}

internal spec fn WrappingArbiter.last_opening(self) -> MonotonicTime? { @last_opened_at }

internal spec fn WrappingArbiter.open_windows(self) -> [MapEntry<u64, Window>] {
  @windows.open.entry_list()
}

internal spec fn WrappingArbiter.count_due(self, channel: Channel, now: MonotonicTime) -> Int {
  count_due_windows(@windows.open, channel, now, @skew)
}
