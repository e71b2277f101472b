// Chooses between the copies of each frame that arrive on two redundant bus channels.
//
// The arbiter does no I/O and reads no clock. Give it each copy as it arrives, and do what the
// outcome says.

pub module

must be proved
must only panic explicitly
must terminate

import ./src/full_numbers { FullNumbers }
import ./src/sequence_set { SequenceSet }

part wrapping

pub type Channel = a | b

// One copy of a frame. The payload is what's compared between the channels, so leave out of it
// whatever is meant to differ, such as a channel's id.
pub data Frame { sequence: u64, payload: [u8] }

// What the application's check says of a copy.
pub type Validity =
  | valid
  // It's bad, but its sequence number can be trusted, as when the header has a checksum of its own.
  | damaged
  // It's bad, and its sequence number may be wrong too, as when one checksum covers both.
  | unreadable

// What became of a copy.
pub type Outcome =
  // It's the frame's first valid copy. Hand it to the application.
  | deliver
  // It's valid, but the frame has been delivered already.
  | duplicate
  // As for `duplicate`, and it shows that the channels carried different payloads. Raise the alarm.
  // This happens at most once for a frame.
  | disagreement
  // It failed the check.
  | bad
  // The frame's window has closed.
  | late

// What has gone wrong on one channel.
pub data Counts {
  // Windows that closed with neither a valid nor a damaged copy from this channel.
  missing: Int = 0,
  // Copies that failed the check, whether or not they were late too.
  bad: Int = 0,
  // Copies that arrived after their window had closed.
  late: Int = 0,
}

// The counts only grow here, so that proofs/no_panic.stet can allow this overflow and no other.
internal fn add_one(edit count: Int) { count += 1 }

// How far apart the copies of a frame may arrive. Copies exactly that far apart are in time.
pub type Skew = Duration where it >= 0s

// How many values a frame's counter takes before it wraps.
pub type Cycle = Int where 3 <= it <= 1 << 32

// A call's time was earlier than one that the arbiter had already been given.
pub data TimeWentBack { amount: Duration }

TimeWentBack is Shown {
  fn text(self) -> Text { "the time given to the arbiter went back by {@amount}" }
}

internal data PerChannel<T> { a: T, b: T }

internal fn PerChannel.on(self, channel: Channel) -> edit T {
  match channel {
    :a => @a
    :b => @b
  }
}

// A frame whose first copy arrived no more than the skew ago.
internal data Window {
  // The frame's sequence number, or its full number if the arbiter has a cycle.
  number: i128,
  opened_at: MonotonicTime,
  delivered: List<u8>? = none,
  has_copy: PerChannel<Bool> = PerChannel { a: false, b: false },
  has_valid_copy: PerChannel<Bool> = PerChannel { a: false, b: false },
  // Whether some valid copy has differed from the one that was delivered.
  is_mixed: Bool = false,
}

// A channel may repeat a frame, so there can be more than two valid copies. If each channel has one
// and they aren't all alike, then some copy on one channel differs from some copy on the other.
fn Window.has_disagreement(self) -> Bool { @is_mixed and @has_valid_copy.a and @has_valid_copy.b }

fn Window.add_copy(edit self, channel: Channel, validity: Validity, payload: [u8]) -> Outcome {
  @has_copy.on(channel) = true
  if validity is not :valid { return :bad }

  was_reported = @has_disagreement()
  @has_valid_copy.on(channel) = true
  delivered = @delivered else {
    @delivered = payload
    return :deliver
  }

  if payload != delivered { @is_mixed = true }
  if @has_disagreement() and not was_reported { :disagreement } else { :duplicate }
}

// The open windows, each under the sequence number that its copies carry, and the faults so far.
internal type Windows {
  open: Map<u64, Window> = Map(),
  // The keys of `open`, in the order that they'll close.
  closing_order: Deque<u64> = Deque(),
  faults: PerChannel<Counts> = PerChannel { a: Counts {}, b: Counts {} },
}
  claim is_closing_order(@closing_order.items(), @open)

// Whether the list has each open window once, oldest first.
spec fn is_closing_order(order: [u64], open: Map<u64, Window>) -> Bool {
  (every sequence in order { open.has(sequence) })
    and (every sequence, _ in open { order.has(sequence) })
    and every j in 0..order.size {
      every i in 0..j {
        order[i] != order[j] and open[order[i]].opened_at <= open[order[j]].opened_at
      }
    }
}

fn Windows.open_new(edit self, sequence: u64, number: i128, now: MonotonicTime) {
  proved require not @open.has(sequence)
  proved require every _, earlier in @open { earlier.opened_at <= now }

  @open[sequence] = Window { number, opened_at: now }
  @closing_order.push_back(sequence)
}

// An unreadable copy belongs to no frame, so it's only counted.
fn Windows.judge_unreadable(edit self, channel: Channel) -> Outcome {
  add_one(edit @faults.on(channel).bad)
  :bad
}

// Says what becomes of a valid or damaged copy of the frame with this number, and counts it if it's
// bad or late. If the frame is new, open its window first. Without `inline`, each copy would take a
// tenth more work.
inline fn Windows.judge(
  edit self,
  channel: Channel,
  frame: Frame,
  validity: Validity,
  number: i128,
) -> Outcome {
  if validity is not :valid { add_one(edit @faults.on(channel).bad) }

  // A stuck channel's counter comes round again, and the window that has it then is a newer
  // frame's.
  if edit @open.get(frame.sequence) is some(window) and window.number == number {
    return window.add_copy(channel, validity, frame.payload)
  }

  add_one(edit @faults.on(channel).late)
  :late
}

fn Windows.close_expired(edit self, now: MonotonicTime, skew: Skew) {
  claim never panics except [add_one]
  claim closed_expired(old self, self, now, skew)

  while @closing_order.first() is some(sequence) and now - @open[sequence].opened_at > skew {
    decreases @closing_order.size
    invariant is_closing_order(@closing_order.items(), @open)
    invariant every other, window in @open { (old @open).get(other) == window }
    invariant every other, window in old @open { @open.has(other) or now - window.opened_at > skew }

    invariant @faults.a.missing + count_due_windows(@open, :a, now, skew)
      == old @faults.a.missing + count_due_windows(old @open, :a, now, skew)
    invariant @faults.b.missing + count_due_windows(@open, :b, now, skew)
      == old @faults.b.missing + count_due_windows(old @open, :b, now, skew)

    has_copy = @open[sequence].has_copy
    if not has_copy.a { add_one(edit @faults.a.missing) }
    if not has_copy.b { add_one(edit @faults.b.missing) }
    @open.swap_remove(sequence)
    @closing_order.pop_front()
  }
}

// Whether just the windows that have run out were closed, and each added to the count of a silent
// channel.
spec fn closed_expired(before: Windows, after: Windows, now: MonotonicTime, skew: Skew) -> Bool {
  (every sequence: u64 {
    after.open.get(sequence)
      == if before.open.get(sequence) is some(window) and now - window.opened_at <= skew {
        some(window)
      } else {
        none
      }
  })
    and every channel: Channel {
      after.faults.on(channel).missing
        == before.faults.on(channel).missing + count_due_windows(before.open, channel, now, skew)
    }
}

// How many open windows have run out by `now` with no copy from the channel.
spec fn count_due_windows(
  open: Map<u64, Window>,
  channel: Channel,
  now: MonotonicTime,
  skew: Skew,
) -> Int {
  open.values().count(window => now - window.opened_at > skew and not window.has_copy.on(channel))
}

// It can't be copied, since each copy would deliver the same frame.
pub unique type Arbiter {
  pub readonly skew: Skew,
  // The latest time that it has been given.
  pub readonly now: MonotonicTime,
  // Every frame whose window has opened, whether or not it has closed since.
  seen: SequenceSet,
  windows: Windows,
}
  claim every sequence, window in @windows.open {
    @seen.has(sequence)
      and window.number == sequence
      and window.opened_at <= @now
      and @now - window.opened_at <= @skew
  }
  claim every method { @skew == old @skew }

pub fn Arbiter.new(skew: Skew) -> Arbiter {
  claim result.skew == skew and result.now == MonotonicTime.distant_past()
  claim every channel: Channel { result.counts(channel) == Counts {} }
  claim never panics

  Arbiter { skew, now: MonotonicTime.distant_past(), seen: SequenceSet.new(), windows: Windows {} }
}

// Takes a copy that arrived at `now`, and says what to do with it. Copies have to be given in the
// order that they arrived, whichever their channel. If this fails, nothing has changed.
pub fn Arbiter.receive(
  edit self,
  channel: Channel,
  frame: Frame,
  now: MonotonicTime,
  check: readonly fn(Frame) -> Validity,
) -> Outcome fails TimeWentBack {
  claim fails == (now < old @now)
  claim if fails { identical(self, old self) } else { @now == now }
  claim if succeeds and result is :deliver { check(frame) is :valid }

  validity = check(frame)
  @advance(now)

  // A garbled number mustn't open a window, or the real frame with that number would be late.
  if validity is :unreadable { return @windows.judge_unreadable(channel) }

  if @seen.add(frame.sequence) {
    @windows.open_new(frame.sequence, number: frame.sequence, now)
  }

  @windows.judge(channel, frame, validity, number: frame.sequence)
}

// Closes the windows that have run out by `now`. `receive` does this too, so it's only needed to
// keep the counts up to date while the bus is quiet. If this fails, nothing has changed.
pub fn Arbiter.advance(edit self, now: MonotonicTime) fails TimeWentBack {
  claim fails == (now < old @now)
  claim if fails { identical(self, old self) } else { @now == now }
  claim if succeeds { closed_expired(old @windows, @windows, now, @skew) }
  claim never panics except [add_one]

  if now < @now { fail TimeWentBack { amount: @now - now } }
  @now = now
  @windows.close_expired(now, @skew)
}

// A channel's counts, as of the latest time that the arbiter was given.
pub fn Arbiter.counts(self, channel: Channel) -> Counts {
  claim never panics

  @windows.faults.on(channel)
}

// How many sequence numbers, between the lowest and the highest so far, neither channel has
// brought. If the transmitter counts in ones, these frames are lost on both, or still on their way.
pub fn Arbiter.skipped(self) -> u64 {
  claim result == range_list(0, 1 << 64).count(number => @is_in_gap(number))
  claim never panics

  @seen.count_in_gaps
}

// These let the files in proofs/ describe the arbiter's state, without being able to change it.

internal spec fn Arbiter.has_seen(self, sequence: u64) -> Bool { @seen.has(sequence) }

internal spec fn Arbiter.is_in_gap(self, number: Int) -> Bool { @seen.is_in_gap(number) }

internal spec fn Arbiter.is_skipped_with(self, added: u64, count: Int) -> Bool {
  @seen.is_count_with(added, count)
}

internal spec fn Arbiter.gap_count(self) -> Int { @seen.gap_count() }

internal spec fn Arbiter.open_windows(self) -> [MapEntry<u64, Window>] {
  @windows.open.entry_list()
}

internal spec fn Arbiter.window(self, sequence: u64) -> Window? { @windows.open.get(sequence) }

// What advancing to `now` would add to the channel's missing count.
internal spec fn Arbiter.count_due(self, channel: Channel, now: MonotonicTime) -> Int {
  count_due_windows(@windows.open, channel, now, @skew)
}
