# arbiter
A Stet package for the receiving side of a bus that sends every frame twice, on two channels. It hands each frame on once, as soon as a good copy arrives, counts each channel's faults, and raises an alarm when the two copies disagree. It does no I/O and reads no clock, so it needs no grants.

Add it to your project with `stet add PATH/TO/THIS/FOLDER bus/arbiter`.

```stet
import bus/arbiter { Arbiter, Channel, Frame, Validity }

// Your own test of a copy. A real one needs a checksum that covers the sequence number too, as in
// the demo. It can't edit outside state.
fn check(frame: Frame) -> Validity { if frame.payload.size == 4 { :valid } else { :unreadable } }

// Call this for each copy from either driver, in the order that they arrive.
fn on_copy(edit bus: Arbiter, channel: Channel, frame: Frame, now: MonotonicTime) {
  match bus.receive(channel, frame, now, check) {
    :deliver => Console.print("frame {frame.sequence}: {frame.payload.utf8_lossy()}")
    :disagreement => Console.print("ALARM on frame {frame.sequence}")
    :duplicate | :bad | :late => {}
  }
}

fn main() {
  var bus = Arbiter.new(2ms)
  start = Clock.monotonic()
  on_copy(edit bus, :a, Frame { sequence: 1, payload: "open" }, start)        // frame 1: open
  on_copy(edit bus, :b, Frame { sequence: 1, payload: "shut" }, start + 1ms)  // ALARM on frame 1
  on_copy(edit bus, :b, Frame { sequence: 2, payload: "stop" }, start + 5ms)  // frame 2: stop
  bus.advance(start + 10ms)
  Console.print("{bus.counts(:a).missing} missing on a")                      // 1 missing on a
}
```

demo/main.stet is a fuller program, with a wire format and a CRC. To run it: `stet run demo/main.stet`.

## The calls
| Call | What it does |
|-|-|
| `Arbiter.new(skew)` | Makes an arbiter for one transmitter's frames. The skew can't be negative. |
| `receive(channel, frame, now, check)` | Takes one copy, and returns its outcome. |
| `advance(now)` | Closes the windows that have run out. Call it to keep the counts current on a quiet bus. |
| `counts(channel)` | Returns that channel's `missing`, `bad` and `late` counts. |
| `skipped()` | Counts the numbers that neither channel brought, between the lowest and the highest so far. |

A frame's *window* opens when its first valid or damaged copy arrives, and lasts for the skew, including the last instant. Your check gives one of three answers:

| Answer | When to give it |
|-|-|
| `:valid` | The copy is good. |
| `:damaged` | It's bad, but you can trust its sequence number, as when the header has its own checksum. |
| `:unreadable` | It's bad, and its number may be wrong too. It's counted as bad, and belongs to no frame. If in doubt, say this. |

| Outcome | What it means |
|-|-|
| `:deliver` | It's the frame's first valid copy. Use it. |
| `:disagreement` | The frame was delivered already, and this copy shows that the channels' payloads differ. |
| `:duplicate` | It's any other valid copy inside the window. |
| `:bad` | It failed the check, and isn't late. |
| `:late` | Its window has closed. |

**Time can't go back.** A call whose `now` is earlier than the last fails with `TimeWentBack`, and changes nothing. If your drivers queue copies with their own timestamps, merge the queues by time first, and empty them before you call `advance`. A refused copy is lost unless you give it again, which you can do at `bus.now`, the latest time that the arbiter was given.

**Frames are delivered as they arrive,** so an older one can follow a newer. If that matters, as when each command replaces the last, compare their numbers before you act.

**Sequence numbers can't come round again.** They're 64 bits wide, so widen a counter that wraps, and make a new arbiter if the transmitter restarts.

**Cost.** A copy of a 64-byte frame takes about 0.1 µs. If the numbers are scattered at random, that rises to about 2 µs after ten million frames. The arbiter keeps one payload for each open window, and 16 to 32 bytes for each gap in the numbers that it has seen. So consecutive numbers take constant memory, but gaps add up for as long as it lives.

## What's proved
These hold for any series of copies and waits, with payloads of any size, and any check. proved.stet runs the real arbiter beside a log of its calls, and states the rules in terms of that log.
- No sequence number is delivered twice, and every delivered copy passed the check, as a whole.
- A frame's first valid copy is delivered at once, unless it's late. Unreadable copies never cost a frame, whatever numbers they carry.
- A valid or damaged copy is late exactly when it comes after its window has closed, and then it isn't delivered.
- The alarm is raised exactly when a copy first shows that the two channels brought valid copies with different payloads inside the window.
- A channel's `bad` count is the number of its copies that failed the check.
- Its `late` count is the number of its copies that were late.
- Its `missing` count is the number of frames whose windows have closed with no valid or damaged copy from it. So it stays at 0 for a channel that brings every frame in time, and rises for a dead one.
- `skipped()` is the count of numbers that no valid or damaged copy has carried, between the lowest and the highest that one has.
- A call fails only if its time goes back, and then nothing changes. The rules above leave out a copy that was refused in that way.
- The package's own loops end. The calls in the table can't panic, short of a negative skew, a count passing 2^63, memory running out or your check panicking. For `receive`, that's proved of any arbiter with fewer than 2^48 − 1 gaps, which would take four petabytes.

**Where the proofs stop.** They take your check's answers and your timestamps as true. A garbled number that the check calls `:valid` or `:damaged` opens that number's window, and can cost the real frame. One timestamp far in the future, even on an unreadable copy, gets both channels' copies refused until that time. Stet proves a function only for the closures that it's passed, so the proofs pass a check that looks its answer up in a table, by sequence number and payload, and they hold for every table. That stands for any check whose answer depends on the frame alone. A check that reads something else too, as the demo's does, is covered as long as it's called once for each copy, which is only tested.

**Checked at run time.** `Arbiter.new` panics if the skew is negative.

**Only tested.**
- That panic, the amount in a `TimeWentBack`, and that the check is called exactly once for each copy.
- That the compiler refuses to copy an arbiter, to change its fields from outside, or to pass it a check that edits a variable (test/misuse.sh).
- That `receive`, `counts` and `skipped` keep their pace as the gaps add up, with numbers in several orders (test/pace.stet).
- The demo's outcomes, with its wire format, and that its CRC refuses what a stuck cable sends.

The outcomes, the counts and `skipped()` are also compared with a model that remembers every copy (tests/model.tests), and totals are checked over millions of frames (test/load.stet). The costs above were measured by hand.
