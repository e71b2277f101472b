# arbiter
This is a Stet package for the receiving side of a bus that sends every frame twice, on two channels, so that one broken cable loses nothing. It hands each frame on once, as soon as a good copy arrives. It also counts each channel's faults, and raises an alarm when the two copies disagree. It does no I/O and reads no clock, so it needs no grants.

Add it to your project with `stet add PATH/TO/THIS/FOLDER bus/arbiter`.

## Which arbiter to choose
An arbiter serves one transmitter, and knows its frames by their numbers.
- **Choose an `Arbiter`** if a frame's sequence number, of up to 64 bits, is never used again. If one does come round again, that frame is late.
- **Choose a `WrappingArbiter`** if frames carry a short counter that wraps, or if the transmitter can restart its count. Your bus then has to keep to some [limits on timing](#limits).

## Using an `Arbiter`
Give the arbiter each copy as it arrives, with your own check of that copy, and do what the outcome says.

```stet
import bus/arbiter { Arbiter, Channel, Frame, Validity }

// Your own test of a copy. A real one needs a checksum that covers the sequence number too, as in
// the demo. It can't edit outside state.
fn check(frame: Frame) -> Validity { if frame.payload.size == 4 { :valid } else { :unreadable } }

// Call this for each copy from either driver, in the order that they arrive.
fn on_copy(edit bus: Arbiter, channel: Channel, frame: Frame, now: MonotonicTime) {
  match bus.receive(channel, frame, now, check) {
    :deliver => Console.print("frame {frame.sequence}: {frame.payload.utf8_lossy()}")
    :disagreement => Console.print("ALARM on frame {frame.sequence}")
    :duplicate | :bad | :late => {}
  }
}

fn main() {
  // The lag is 2 ms, so a skew of 2 ms covers it.
  var bus = Arbiter.new(2ms)
  start = Clock.monotonic()
  on_copy(edit bus, :a, Frame { sequence: 1, payload: "open" }, start)        // frame 1: open
  on_copy(edit bus, :b, Frame { sequence: 1, payload: "shut" }, start + 1ms)  // ALARM on frame 1
  on_copy(edit bus, :b, Frame { sequence: 2, payload: "stop" }, start + 5ms)  // frame 2: stop
  bus.advance(start + 10ms)
  Console.print("{bus.counts(:a).missing} missing on a")                      // 1 missing on a
}
```

A frame's *window* opens when its first valid or damaged copy arrives. It lasts for the *skew*, which you give to `new`, including the last instant. The *lag* is the longest that a copy takes to arrive, beyond the quickest, on either channel. It includes any time that a driver holds the copy.

**Choose a skew that's at least the lag.** A copy that misses its window is late, so it can't raise the alarm. It can't stand in for a damaged copy either, and then the frame is lost.

| Your check says | When |
|-|-|
| `:valid` | The copy is good. |
| `:damaged` | It's bad, but you can trust its sequence number, as when the header has its own checksum. |
| `:unreadable` | It's bad, and its number may be wrong too, so it belongs to no frame. If in doubt, say this. |

| The outcome | What it means |
|-|-|
| `:deliver` | It's the frame's first valid copy. Use it. |
| `:disagreement` | The frame was delivered already, and this copy shows that the channels' payloads differ. |
| `:duplicate` | It's any other valid copy inside the window. |
| `:bad` | It failed the check, and isn't late. |
| `:late` | Its window has closed. |

**Frames are delivered as they arrive,** so an older one can follow a newer. If each command replaces the last, compare their numbers before you act, as the next example does.

The demo is a fuller program, whose wire format has a size and a CRC. Run it with `stet run demo/main.stet`.

## Using a `WrappingArbiter`
Here a frame's `sequence` is a counter from 0 to one less than the *cycle*. The arbiter gives each copy a *full number*, which doesn't wrap, and judges the copy by that. When no window has opened for longer than the *quiet time*, it takes the transmitter to have restarted, and begins a new *run* of higher numbers. If you know of a restart, you can [tell it](#telling-it-of-a-restart), and it won't wait.

```stet
import bus/arbiter { Channel, Frame, Validity, WrappingArbiter }

type Controller { bus: WrappingArbiter, newest: i128 = 0 }

// A real check needs a checksum that covers the counter too.
fn check(frame: Frame) -> Validity { if frame.payload.size == 4 { :valid } else { :unreadable } }

fn Controller.on_copy(edit self, channel: Channel, frame: Frame, now: MonotonicTime) {
  receipt = @bus.receive(channel, frame, now, check)
  number = receipt.number else return
  match receipt.outcome {
    :deliver if number > @newest => {
      @newest = number
      Console.print("frame {number}: {frame.payload.utf8_lossy()}")
    }
    :deliver => Console.print("frame {number} is out of date")
    :disagreement => Console.print("ALARM on frame {number}")
    :duplicate | :bad | :late => {}
  }
}

fn main() {
  // The skew covers the lag of 10 ms, and the quiet time is longer. The quiet time and the lag
  // together are shorter than half a cycle, which takes 128 ms at a frame each millisecond, and
  // shorter than a restart, which is silent for at least 300 ms.
  var door = Controller { bus: WrappingArbiter.new(10ms, cycle: 256, quiet_time: 100ms) }
  start = Clock.monotonic()
  door.on_copy(:a, Frame { sequence: 254, payload: "open" }, start)        // frame 510: open
  door.on_copy(:a, Frame { sequence: 0, payload: "shut" }, start + 2ms)    // frame 512: shut
  door.on_copy(:b, Frame { sequence: 255, payload: "stop" }, start + 3ms)  // frame 511 is out of date
  door.on_copy(:a, Frame { sequence: 0, payload: "open" }, start + 400ms)  // frame 768: open
  Console.print("{door.bus.restarts()} restart")                           // 1 restart
}
```

## What's proved and what's only tested
These are proved of **both arbiters**, for any series of copies and waits, with payloads of any size. For a `WrappingArbiter` they hold by full number, even past its limits.
- No number is delivered twice, and every delivered copy passed your check.
- A frame's first valid copy is delivered at once, unless it's late. Unreadable copies never cost a frame, whatever numbers they carry.
- A valid or damaged copy is late exactly when it comes after its window has closed, and then it isn't delivered.
- The alarm is raised exactly when a copy first shows that the two channels brought valid copies with different payloads inside the window.
- Each channel's `bad` and `late` counts are exact.
- A call fails only if its time goes back, and then nothing changes.
- The package's loops end, and its calls don't panic, with [a few exceptions](#where-the-proofs-stop).

For an **`Arbiter`**, the `missing` counts and `skipped()` are proved exact too. So `missing` stays at 0 for a channel that brings every frame in time, and rises for a dead one.

For a **`WrappingArbiter`**, these are proved too.
- Each valid or damaged copy gets its full number by [the four rules](#how-a-copy-gets-its-full-number), and `restarts()` is exact by those rules. A counter that's out of range is never delivered.
- Once a run has started, each copy gets a higher full number than any in earlier runs, except that a repeat or a copy with an open window keeps its old one. If the arbiter is never told of a restart, only a repeat does that, and it's late.
- Once it's told of a restart, the next valid or damaged copy that isn't a repeat and has no open window starts a run, even if it's really an old frame's. It's delivered if it's valid. Neither that call nor the jump to a new run adds to `skipped()`.
- It keeps no window that has closed, and remembers no more gaps than half the cycle, plus one.
- Wrapping alone loses nothing. If the transmitter counts in ones and **never restarts**, the arbiter is never told that it has, and the traffic meets [six conditions](#when-the-counts-are-exact), then every outcome and count is what an `Arbiter` gives for the same frames numbered without wrapping.

**That a `WrappingArbiter`'s numbers match the real frames through outages and restarts is only tested.** No proof speaks of the lag or of the transmitter's times, so the [limits](#limits), their promise and what happens past them all rest on tests. Outside the proof that wrapping loses nothing, so do its `missing` counts and `skipped()`.

In **the demo**, a copy that passes the check is proved to fail it once it's cut short or has bytes added to its end. The rest is only tested: a frame passes as it was sent, the check refuses what a stuck cable sends and any change within four neighbouring bytes, and the controller obeys the check and acts on no command that's older than one it has acted on.

The rest of this page is the fine print.

## The calls
| Call | What it does |
|-|-|
| `Arbiter.new(skew)` | It panics if the skew is negative. |
| `WrappingArbiter.new(skew, cycle, quiet_time)` | It also panics unless the cycle is from 3 to 2^32, and the quiet time is at least the skew. |
| `receive(channel, frame, now, check)` | It takes one copy, and returns its outcome. A `WrappingArbiter` returns a `Receipt`, with the `outcome` and the full `number`. That's an `i128`, or none for an unreadable copy. |
| `advance(now)` | It closes the windows that have run out. Call it to keep the counts current on a quiet bus. |
| `counts(channel)` | It returns the channel's counts, over all the runs. `bad` counts its copies that failed the check, `late` its late copies, and `missing` the windows that closed with no valid or damaged copy from it. |
| `skipped()` | It counts the numbers that no valid or damaged copy has carried, between the lowest and the highest that one has. A `WrappingArbiter` counts within each run, and adds them up. |
| `note_restart(now)` | It tells a `WrappingArbiter` that the transmitter has restarted. It advances to `now` too. |
| `restarts()` | It counts a `WrappingArbiter`'s runs after the first. |

## What either arbiter trusts
**Time can't go back.** A call whose `now` is earlier than the last fails with `TimeWentBack`. If your drivers queue copies with their own timestamps, merge the queues by time, put any `note_restart` among them by its time, and empty them before you call `advance`. A refused copy is lost unless you give it again, which you can do at `bus.now`, the latest time that the arbiter was given.

**One timestamp far ahead gets both channels' copies refused until that time,** even if it was on an unreadable copy. Giving them again at `bus.now` is no cure for that, since the arbiter's time then stands still and no window closes. Once a `WrappingArbiter`'s counter comes round, each new frame is taken for a copy of an old one, and is dropped or raises a false alarm. With a cycle of 256, it delivered only 256 of 10,000 frames. So test a timestamp before you pass it on.

**Your check's answers are taken as true.** A garbled number that it calls `:valid` or `:damaged` opens that number's window, and can cost the real frame. On a `WrappingArbiter`, it can also make up to half a cycle of real frames look out of date.

## Counters that wrap
### How a copy gets its full number
Your check sees the frame as it came. A copy whose counter is out of range is unreadable, whatever the check says. Unreadable and refused copies play no part in the numbering, and any other gets its full number by the first rule that fits.
1. **A repeat.** Its channel's previous copy had the same counter, no more than the quiet time ago. It gets that copy's number, so a stuck driver can't pass for new traffic.
2. **An open window.** A frame with that counter has an open window. It gets that frame's number.
3. **A new run.** No window has ever opened, or since one last did, more than the quiet time has passed or you've called `note_restart`. It gets the lowest number with its counter as the remainder that's at least a cycle above the highest so far (0 at first).
4. **The nearest.** It gets the number with that remainder that's nearest to the highest so far, or the lower of two that tie.

### Limits
If the transmitter counts in ones and the bus keeps to these limits, each frame with a valid copy inside its window is delivered once, and a later frame has a higher full number. That holds through outages and restarts, whichever copies are lost.

**Past these limits, up to half a cycle of commands can be ignored, with no alarm,** because they're late or look out of date. One frame can also be delivered under two numbers.

A *silence* is measured at the transmitter, from one frame that it sends to the next.

| It applies to | The limit | Past it |
|-|-|-|
| Every bus | The quiet time is longer than the lag. | A slow copy can start a run, or join one. Its stale frame is delivered again, and real frames can then look out of date. |
| Every bus | The quiet time and the lag together are shorter than half a cycle takes, at the fastest rate. | After an outage of both channels, good frames can pass for old. |
| A restart that you don't tell it of | The restart's silence is longer than the quiet time and the lag together. | The restart can go unnoticed. If the counter lands behind the newest frame, the new frames pass for old until it catches up or no window has opened for the quiet time. If it lands ahead, the jump is counted as skipped. |
| A restart that you tell it of | The call comes only once the lag has passed since the last old frame. | An old frame's copy can start the new run or join it, unless its window is open or it's a repeat. That frame is delivered as a new one, perhaps for the second time. Real frames can then look out of date, and the one with that number is late or raises a false alarm. |
| A restart that you tell it of | The call comes before the first new frame. | The frames before it are judged as for a restart that isn't noticed. If the quiet time has started their run already, or nothing restarted, the call starts another, and `restarts()` counts it. |
| A restart that you tell it of | The restart's silence is longer than the lag and the skew together. | A new frame can have the counter of an old one whose window is still open. It's taken for that frame's copy, so it's dropped or raises a false alarm. |
| A restart that you tell it of | A channel's first copy after the restart doesn't have the counter of its last, within the quiet time. | It's taken for a repeat, and is late. Unless the other channel delivers it, that one frame is lost. |

Which copies are a channel's last and first depends on which are lost. So to keep to the last limit whatever is lost, **have the transmitter use no counter again until more than the quiet time and the lag together have passed.** One that always restarts from 0, wherever its counter had got to, can only be sure of that by waiting so long. Otherwise it risks one frame for each channel.

A stuck driver's repeats of its last copy don't count toward the lag, if each comes within the quiet time of the one before. So make the quiet time longer than a stuck driver takes to repeat itself, or its stale frame can be delivered again. If it recovers with the very counter that it was stuck on, only the other channel can deliver that frame.

### Choosing the quiet time
The first three limits bound it. Say that the cycle is 256, with a frame each millisecond, so half a cycle takes 128 ms. With a lag and a skew of 40 ms, the quiet time has to be longer than 40 ms and shorter than 88 ms. If you choose 87 ms, a restart that you don't tell it of has to be silent for longer than 127 ms.

If you can, also make it longer than the ordinary silence between frames, plus the lag. A longer silence loses no frame, but `restarts()` can count it.

If no time fits the limits, you need a shorter lag, a longer counter, a transmitter that waits before it starts, or a way to know of each restart.

### Telling it of a restart
Call `note_restart` when you know that the transmitter has restarted, as from a reset line or because you ordered it. If you order one, **stop the transmitter, wait for the lag, make the call, and then let it start.** Count the lag from when the last old frame's quickest copy would arrive. Don't go by what has arrived, since any copy may be lost.

```stet
import bus/arbiter { Channel, Frame, WrappingArbiter }

fn on_copy(edit bus: WrappingArbiter, channel: Channel, counter: u64, now: MonotonicTime) {
  // A real check needs a checksum that covers the counter too.
  receipt = bus.receive(channel, Frame { sequence: counter, payload: "open" }, now, _ => :valid)
  if receipt.number is some(number) { Console.print("{receipt.outcome.name} {number}") }
}

fn main() {
  // The lag is 2 ms, as is the skew.
  var bus = WrappingArbiter.new(2ms, cycle: 256, quiet_time: 100ms)
  start = Clock.monotonic()
  on_copy(edit bus, :a, 9, start)            // deliver 265
  on_copy(edit bus, :b, 9, start + 2ms)      // duplicate 265

  // The transmitter stopped after that frame, and the lag has passed, so no copy is on its way.
  bus.note_restart(start + 3ms)

  // It starts again after 5 ms of silence, which is longer than the lag and the skew together.
  on_copy(edit bus, :a, 0, start + 5ms)      // deliver 768
  on_copy(edit bus, :b, 0, start + 7ms)      // duplicate 768
  Console.print("{bus.restarts()} restart")  // 1 restart
}
```

The call closes no window. The run starts with the next *new frame*, which is a valid or damaged copy that isn't a repeat and has no open window. The arbiter waits for that however long it takes, and the call can't be taken back. `restarts()` counts the restart when its run starts, and only once, however often you called before then.

### When the counts are exact
The proof that wrapping loses nothing needs each valid or damaged copy to meet these six conditions. Plan by the limits, and not by these, which a long outage can break even on a bus that keeps to the limits. A stuck driver's repeats meet them all, if each comes within the quiet time of the last.
1. **A copy is at most half a cycle behind the newest frame so far, unless its window is still open.** Otherwise its stale frame is delivered as the newest, and the real frame with that number is late or raises a false alarm.
2. **A copy is less than half a cycle ahead of the newest frame.** Otherwise it passes for old, as when both channels lose about half a cycle of frames within the quiet time.
3. **No copy has the counter of another frame whose window is open,** so the cycle doesn't go round within the skew. Otherwise it's dropped or raises a false alarm.
4. **A channel's next copy, within the quiet time, isn't a whole number of cycles from its last.** Otherwise it's taken for a repeat, and only the other channel can deliver that frame.
5. **Once no new frame has come for longer than the quiet time, no copy of a frame from before that lull follows.** Otherwise that frame is delivered again.
6. **The first copy after such a lull is of the next frame.** Otherwise the frames that were lost in the lull aren't counted as skipped.

## Time and memory
A copy of a 64-byte frame takes about 0.1 µs. If the numbers are scattered at random, that rises to about 2 µs after ten million frames. Either arbiter keeps one payload for each open window. These costs were measured by hand.

An `Arbiter` also keeps 16 to 32 bytes for each gap in the numbers that it has seen. So consecutive numbers take constant memory, but gaps add up for as long as it lives.

A `WrappingArbiter` keeps 32 to 64 bytes for each gap within half a cycle of the highest number, and forgets older gaps and earlier runs. With a 16-bit counter, the gaps take at most about 1 MB. With a 32-bit one, half a cycle is two billion frames, and ten million gaps in that stretch take 300 to 500 MB.

## Where the proofs stop
The proofs run the real arbiters beside a log of their calls, and state the rules in terms of that log. proved.stet is a guide to them.

A call can still panic if `new` refuses a setting, a count passes 2^63, memory runs out or your check panics. That an `Arbiter`'s `receive` doesn't panic is proved while it has fewer than 2^48 − 1 gaps, which would take four petabytes.

The proofs cover any check whose answer depends only on the frame's number and payload. A check that reads something else too, as the demo's does, is covered as long as the arbiter calls it exactly once for each copy, which is only tested.

These smaller things are only tested too.
- `new` refuses the settings that are out of range, and a `TimeWentBack` has the right amount.
- Restarts that the arbiter is told of leave each outcome and count as an `Arbiter` gives them for frames whose numbers carry on, if each run meets the six conditions and its first frame is the first to arrive (tests/unwrapped.tests).
- The compiler refuses to copy an arbiter, to change its fields from outside, or to pass it a check that edits a variable (test/misuse.sh).
- `receive`, `counts` and `skipped` keep their pace as the gaps add up, and the totals are right over millions of frames (test/pace.stet, test/load.stet, test/wrapping_load.stet).
- The examples on this page print what their comments say, and the last one works whichever copy is lost (test/readme.sh). Each can be released with `must terminate`, in a project that has added the package (test/release.sh).

The limits are tested by worked cases and on simulated buses (tests/timing.tests, tests/simulated_bus.tests). Both arbiters are also compared with models that remember every copy (tests/model.tests, tests/wrapping_model.tests).
