# arbiter
A Stet package for the receiving side of a bus that sends every frame twice, on two channels. It hands each frame on once, as soon as a good copy arrives, counts each channel's faults, and raises an alarm when the two copies disagree. It does no I/O and reads no clock, so it needs no grants.

Add it to your project with `stet add PATH/TO/THIS/FOLDER bus/arbiter`.

```stet
import bus/arbiter { Arbiter, Channel, Frame, Validity }

// Your own test of a copy. A real one needs a checksum that covers the sequence number too, as in
// the demo. It can't edit outside state.
fn check(frame: Frame) -> Validity { if frame.payload.size == 4 { :valid } else { :unreadable } }

// Call this for each copy from either driver, in the order that they arrive.
fn on_copy(edit bus: Arbiter, channel: Channel, frame: Frame, now: MonotonicTime) {
  match bus.receive(channel, frame, now, check) {
    :deliver => Console.print("frame {frame.sequence}: {frame.payload.utf8_lossy()}")
    :disagreement => Console.print("ALARM on frame {frame.sequence}")
    :duplicate | :bad | :late => {}
  }
}

fn main() {
  var bus = Arbiter.new(2ms)
  start = Clock.monotonic()
  on_copy(edit bus, :a, Frame { sequence: 1, payload: "open" }, start)        // frame 1: open
  on_copy(edit bus, :b, Frame { sequence: 1, payload: "shut" }, start + 1ms)  // ALARM on frame 1
  on_copy(edit bus, :b, Frame { sequence: 2, payload: "stop" }, start + 5ms)  // frame 2: stop
  bus.advance(start + 10ms)
  Console.print("{bus.counts(:a).missing} missing on a")                      // 1 missing on a
}
```

If your frames carry a short counter, or the transmitter can restart, see [Counters that wrap](#counters-that-wrap). demo/main.stet is a fuller program, with a wire format that has a size and a CRC. To run it: `stet run demo/main.stet`.

## The calls
| Call | What it does |
|-|-|
| `Arbiter.new(skew)` | Makes an arbiter for one transmitter's frames. The skew can't be negative. |
| `receive(channel, frame, now, check)` | Takes one copy, and returns its outcome. |
| `advance(now)` | Closes the windows that have run out. Call it to keep the counts current on a quiet bus. |
| `counts(channel)` | Returns that channel's `missing`, `bad` and `late` counts. |
| `skipped()` | Counts the numbers that neither channel brought, between the lowest and the highest so far. |

A frame's *window* opens when its first valid or damaged copy arrives, and lasts for the skew, including the last instant. Your check gives one of three answers:

| Answer | When to give it |
|-|-|
| `:valid` | The copy is good. |
| `:damaged` | It's bad, but you can trust its sequence number, as when the header has its own checksum. |
| `:unreadable` | It's bad, and its number may be wrong too. It's counted as bad, and belongs to no frame. If in doubt, say this. |

| Outcome | What it means |
|-|-|
| `:deliver` | It's the frame's first valid copy. Use it. |
| `:disagreement` | The frame was delivered already, and this copy shows that the channels' payloads differ. |
| `:duplicate` | It's any other valid copy inside the window. |
| `:bad` | It failed the check, and isn't late. |
| `:late` | Its window has closed. |

**Time can't go back.** A call whose `now` is earlier than the last fails with `TimeWentBack`, and changes nothing. If your drivers queue copies with their own timestamps, merge the queues by time first, and empty them before you call `advance`. A refused copy is lost unless you give it again, which you can do at `bus.now`, the latest time that the arbiter was given.

**Frames are delivered as they arrive,** so an older one can follow a newer. If that matters, as when each command replaces the last, compare their numbers before you act, as the demo does.

**An `Arbiter`'s sequence numbers can't come round again.** They're 64 bits wide, and one that's reused is late. For a counter that wraps or restarts, use a `WrappingArbiter`.

**Cost.** A copy of a 64-byte frame takes about 0.1 µs. If the numbers are scattered at random, that rises to about 2 µs after ten million frames. The arbiter keeps one payload for each open window, and 16 to 32 bytes for each gap in the numbers that it has seen. So consecutive numbers take constant memory, but gaps add up for as long as it lives.

## Counters that wrap
A `WrappingArbiter` is for frames whose `sequence` is a counter from 0 to one less than a *cycle*. It gives each copy a *full number*, which doesn't wrap, and the rules above for windows, outcomes and counts apply to that. When no window has opened for longer than a *quiet time*, it takes the transmitter to have restarted, and begins a new *run* of higher numbers. If you know of a restart, you can [tell it](#telling-it-of-a-restart), and it won't wait.

```stet
import bus/arbiter { Channel, Frame, Validity, WrappingArbiter }

type Controller { bus: WrappingArbiter, newest: i128 = 0 }

// A real check needs a checksum that covers the counter too.
fn check(frame: Frame) -> Validity { if frame.payload.size == 4 { :valid } else { :unreadable } }

fn Controller.on_copy(edit self, channel: Channel, frame: Frame, now: MonotonicTime) {
  receipt = @bus.receive(channel, frame, now, check)
  number = receipt.number else return
  match receipt.outcome {
    :deliver if number > @newest => {
      @newest = number
      Console.print("frame {number}: {frame.payload.utf8_lossy()}")
    }
    :deliver => Console.print("frame {number} is out of date")
    :disagreement => Console.print("ALARM on frame {number}")
    :duplicate | :bad | :late => {}
  }
}

fn main() {
  // An 8-bit counter at a frame each millisecond takes 128 ms for half a cycle, and a restart is
  // silent for at least 300 ms. A quiet time of 100 ms is longer than the lag of 10 ms, and the two
  // together are shorter than either of those.
  var door = Controller { bus: WrappingArbiter.new(2ms, cycle: 256, quiet_time: 100ms) }
  start = Clock.monotonic()
  door.on_copy(:a, Frame { sequence: 254, payload: "open" }, start)        // frame 510: open
  door.on_copy(:a, Frame { sequence: 0, payload: "shut" }, start + 2ms)    // frame 512: shut
  door.on_copy(:b, Frame { sequence: 255, payload: "stop" }, start + 3ms)  // frame 511 is out of date
  door.on_copy(:a, Frame { sequence: 0, payload: "open" }, start + 400ms)  // frame 768: open
  Console.print("{door.bus.restarts()} restart")                           // 1 restart
}
```

| Call | What it does |
|-|-|
| `WrappingArbiter.new(skew, cycle, quiet_time)` | The cycle is any whole number from 3 to 2^32, and the quiet time is at least the skew. |
| `receive(channel, frame, now, check)` | Returns a `Receipt`, with the copy's `outcome` and its full `number`. That's an `i128`, or none for an unreadable copy. |
| `note_restart(now)` | Tells it that the transmitter has restarted, so the next new frame starts a run. It advances to `now` too, and fails as `advance` does. |
| `advance(now)`, `counts(channel)` | As above. The counts carry on across runs. |
| `skipped()` | Counts within each run, and adds them up. The jump between runs adds none. |
| `restarts()` | Counts the runs after the first. |

Your check sees the frame as it came. A copy whose counter is out of range is unreadable, whatever the check says. Unreadable and refused copies play no part in the numbering, and any other gets its full number by the first rule that fits:
1. **A repeat.** Its channel's previous copy had the same counter, no more than the quiet time ago. It gets that copy's number, even one from an earlier run, so a stuck driver can't pass for new traffic.
2. **An open window.** A frame with that counter has an open window. It gets that frame's number.
3. **A new run.** No window has ever opened, or since one last did, more than the quiet time has passed or you've called `note_restart`. It gets the lowest number with its counter as the remainder that's at least a cycle above the highest so far (0 at first).
4. **The nearest.** It gets the number with that remainder that's nearest to the highest so far, or the lower of two that tie.

### Limits
A short counter can't settle everything. **Past these limits, up to half a cycle of commands can be ignored, with no alarm,** because they're late or look out of date. No full number is delivered twice even then, but one frame can be delivered under two numbers.

The *lag* is the longest that a copy takes to arrive, beyond the quickest, on either channel. It includes any time that a driver holds the copy. A *silence* is measured at the transmitter, from one frame that it sends to the next.

| The limit | Past it |
|-|-|
| The quiet time is longer than the lag. | A slow copy can start a run, or join one. Its stale frame is delivered again, and real frames can then look out of date. |
| The quiet time and the lag together are shorter than half a cycle takes, at the fastest rate. | After an outage of both channels, good frames can pass for old, and are late or look out of date. |
| The quiet time and the lag together are shorter than the silence of any restart that the arbiter isn't told of. | The restart can go unnoticed. If the counter lands behind the newest frame, the new frames are late or look out of date, until it catches up or no window has opened for the quiet time. If it lands ahead, the jump is counted as skipped. |

Inside them, if the transmitter counts in ones, each frame with a valid copy inside its window is delivered once, and a later frame has a higher full number. That holds through outages and restarts, whichever copies are lost. But if the lag is longer than the skew, a `:damaged` copy can open a window that the valid one misses.

A stuck driver's repeats of its last copy don't count toward the lag, if each comes within the quiet time of the one before. If it recovers with the very counter that it was stuck on, only the other channel can deliver that frame.

### Choosing the quiet time
- Make it longer than the lag, and than a stuck driver takes to repeat itself.
- Keep it shorter than half a cycle takes, less the lag. Then an outage of both channels that's too long for the counter starts a new run, and the frames after it are delivered.
- Keep it shorter than the silence of the transmitter's quickest restart, less the lag. Leave out the restarts that you tell the arbiter of.
- If you can, make it longer than the ordinary silence between frames, plus the lag. A longer silence loses no frame, but `restarts()` can count it.

Say that the cycle is 256, with a frame each millisecond, so half a cycle takes 128 ms. With a lag of 40 ms, the quiet time has to be longer than 40 ms and shorter than 88 ms. If you choose 87 ms, a restart has to be silent for longer than 127 ms.

If no time fits the first three, you need a shorter lag, a longer counter, a transmitter that waits before it starts, or a way to know of each restart.

### When the counts are exact too
If the transmitter counts in ones and doesn't restart, and each valid or damaged copy meets these six conditions, every outcome and count is what an `Arbiter` gives for the same frames numbered without wrapping. A stuck driver's repeats meet them all, if each comes within the quiet time of the last. Plan by the limits above, and not by these. A long outage can break these even so, and the frames that it loses then aren't counted as skipped.

| The condition | Without it |
|-|-|
| A copy is at most half a cycle behind the newest frame so far, unless its window is still open. | A channel that lags further passes for new traffic. Its stale frame is delivered as the newest, and the real frame with that number is late or raises a false alarm. |
| A copy is less than half a cycle ahead of the newest frame. | If both channels lose about half a cycle of frames within the quiet time, the next ones pass for old, and are late or look out of date. |
| The cycle doesn't go round within the skew: no copy has the counter of another frame whose window is open. | It's taken for that frame's copy, so it's dropped or raises a false alarm. |
| A channel's next copy, within the quiet time, isn't a whole number of cycles from its last. | It's taken for a repeat, and only the other channel can deliver that frame. |
| Once no new frame has come for longer than the quiet time, no copy of a frame from before that lull follows. | A channel that lags by more than the quiet time can start a run, or join one, and its frames are delivered again. A stuck driver that sends less often than that is such a channel. |
| The first copy after such a lull is of the next frame. | The frames that were lost in the lull aren't counted as skipped. |

**Cost.** A copy takes about 0.1 µs. The arbiter keeps one payload for each open window, and 32 to 64 bytes for each gap within half a cycle of the highest number. It forgets older gaps and earlier runs. So with a 16-bit counter the gaps take at most about 1 MB. With a 32-bit one, half a cycle is two billion frames, and ten million gaps in that stretch take 300 to 500 MB. Numbers scattered over such a cycle take about 2 µs each.

### Telling it of a restart
Call `note_restart` when you know that the transmitter has restarted, as from a reset line or because you ordered it. **Make the call only once the lag has passed since the last old frame, and before the first new one.** Count from when that frame's quickest copy would arrive, and don't go by what has arrived, since any copy may be lost. So if you order a restart, stop the transmitter, wait for the lag, make the call, and then let it start. **The restart should take longer than the lag and the skew together.** If your drivers queue copies, merge the call in among them by its time.

```stet
import bus/arbiter { Channel, Frame, WrappingArbiter }

fn on_copy(edit bus: WrappingArbiter, channel: Channel, counter: u64, now: MonotonicTime) {
  // A real check needs a checksum that covers the counter too.
  receipt = bus.receive(channel, Frame { sequence: counter, payload: "open" }, now, _ => :valid)
  if receipt.number is some(number) { Console.print("{receipt.outcome.name} {number}") }
}

fn main() {
  // The lag is 2 ms, as is the skew.
  var bus = WrappingArbiter.new(2ms, cycle: 256, quiet_time: 100ms)
  start = Clock.monotonic()
  on_copy(edit bus, :a, 9, start)            // deliver 265
  on_copy(edit bus, :b, 9, start + 2ms)      // duplicate 265

  // The transmitter stopped after that frame, and the lag has passed, so no copy is on its way.
  bus.note_restart(start + 3ms)

  // It starts again after 5 ms of silence, which is longer than the lag and the skew together.
  on_copy(edit bus, :a, 0, start + 5ms)      // deliver 768
  on_copy(edit bus, :b, 0, start + 7ms)      // duplicate 768
  Console.print("{bus.restarts()} restart")  // 1 restart
}
```

The run starts with the next *new frame*, which is a valid or damaged copy that isn't a repeat and has no open window. The arbiter waits for that however long it takes, and the call can't be taken back. `restarts()` counts the restart when its run starts, and only once, however often you called before then. The first run is never a restart.

The call closes no window, and the open ones' frames keep their old numbers.

For a restart that you tell it of, these limits take the place of the one on its silence. Inside them and the others [above](#limits), each frame with a valid copy inside its window is still delivered once, and a later frame has a higher full number. **Past them, up to half a cycle of commands can be ignored, with no alarm.**

| The limit | Past it |
|-|-|
| The call comes only once the lag has passed since the last old frame. | An old frame's copy can start the new run or join it, unless its window is open or it's a repeat. That frame is delivered as a new one, perhaps for the second time. Real frames can then look out of date, and the one with that number is late or raises a false alarm. |
| The call comes before the restarted transmitter's first frame. | The frames before it are judged as for a restart that isn't noticed. If the quiet time has started their run already, or nothing restarted, the call starts another, and `restarts()` counts it. |
| The restart's silence is longer than the lag and the skew together. | A new frame can have the counter of an old one whose window is still open. It's taken for that frame's copy, so it's dropped or raises a false alarm. |
| A channel's first copy after the restart doesn't have the counter of its last, within the quiet time. | It's taken for a repeat, and is late. Unless the other channel delivers it, that one frame is lost. |

Which copies are a channel's last and first depends on which are lost. So to keep to the last limit whatever is lost, **have the transmitter use no counter again until more than the quiet time and the lag together have passed.** One that always restarts from 0, wherever its counter had got to, can only be sure of that by waiting so long. Otherwise it risks one frame for each channel.

## What's proved
For an `Arbiter`, these hold for any series of copies and waits, with payloads of any size, and any check. proofs/plain.stet runs the real arbiter beside a log of its calls, and states the rules in terms of that log.
- No sequence number is delivered twice, and every delivered copy passed the check.
- A frame's first valid copy is delivered at once, unless it's late. Unreadable copies never cost a frame, whatever numbers they carry.
- A valid or damaged copy is late exactly when it comes after its window has closed, and then it isn't delivered.
- The alarm is raised exactly when a copy first shows that the two channels brought valid copies with different payloads inside the window.
- A channel's `bad` count is the number of its copies that failed the check.
- Its `late` count is the number of its copies that were late.
- Its `missing` count is the number of frames whose windows have closed with no valid or damaged copy from it. So it stays at 0 for a channel that brings every frame in time, and rises for a dead one.
- `skipped()` is the count of numbers that no valid or damaged copy has carried, between the lowest and the highest that one has.
- A call fails only if its time goes back, and then nothing changes. A copy that's refused in that way is neither delivered nor counted.
- The package's own loops end. The calls in the table can't panic, short of a negative skew, a count passing 2^63, memory running out or your check panicking. For `receive`, that's proved of any arbiter with fewer than 2^48 − 1 gaps, which would take four petabytes.

For a `WrappingArbiter`, these hold for any traffic, inside the limits or not, and whether or not it's told of restarts (proofs/wrapping.stet and proofs/numbering.stet). They're about the numbers that it gives, which can differ from what the transmitter did. Outside the limits, one frame can be delivered under two numbers or be lost, a newer frame can get a lower number, and a restart can go unnoticed.
- Each valid or damaged copy gets its full number by the four rules, and `restarts()` counts the runs after the first.
- No full number is delivered twice, and every delivered copy passed the check and had its counter in range.
- Once it's told of a restart, the next valid or damaged copy that isn't a repeat and has no open window starts a run, even if it's really an old frame's. It gets a higher full number than any before it, and is delivered if it's valid.
- Neither `note_restart` nor the jump to a new run adds to `skipped()`.
- Once a new run has started, each copy gets a higher full number than any in the earlier runs. The exceptions are a repeat and a copy whose window is still open, which keep their old numbers. If the arbiter is never told of a restart, only a repeat does that, and it's late.
- The rules above for delivery, lateness, the alarm and the `bad` and `late` counts hold by full number.
- It keeps no window that has closed, and the number of gaps that it remembers is at most half the cycle, plus one.
- A call fails only if its time goes back, and then nothing changes. Its loops end, and its calls can't panic, short of a refused setting, a count passing 2^63, memory running out or your check panicking.

Wrapping alone is proved to lose nothing: each outcome, each channel's counts and `skipped()` are what an `Arbiter` gives for the same frames numbered without wrapping (proofs/unwrapped.stet). That's for traffic that meets the six conditions, from a transmitter that counts in ones and **never restarts**, with no call of `note_restart`. The promise under [Limits](#limits), that each frame is delivered once and a later one has a higher number through outages and restarts, is only tested, whether the arbiter is told of a restart or notices the silence (tests/simulated_bus.tests). So are the limits themselves, since no proof speaks of the lag or the transmitter's times. Outside that proof, a `WrappingArbiter`'s `missing` counts and `skipped()` are only tested too.

In the demo, a copy that passes the check is proved to fail it once any bytes are added to its end, or it's cut short. That a frame passes as it was sent, and that the controller obeys the check, are only tested.

**Where the proofs stop.** They take your check's answers and your timestamps as true. A garbled number that the check calls `:valid` or `:damaged` opens that number's window, and can cost the real frame. On a `WrappingArbiter`, it can also make up to half a cycle of real frames look out of date. One timestamp far in the future, even on an unreadable copy, gets both channels' copies refused until that time.

The proofs cover any check whose answer depends only on the frame's number and payload. A check that reads something else too, as the demo's does, is covered as long as the arbiter calls it once for each copy, which is only tested.

**Checked at run time.** Either `new` panics if the skew is negative, and `WrappingArbiter.new` if the cycle is out of range or the quiet time is less than the skew.

**Only tested.**
- Those panics, the amount in a `TimeWentBack`, and that the check is called exactly once for each copy.
- That restarts that the arbiter is told of leave each outcome and count as an `Arbiter` gives them for frames whose numbers carry on, if each run meets the six conditions and its first frame is the first to arrive (tests/unwrapped.tests).
- That the compiler refuses to copy an arbiter, to change its fields from outside, or to pass it a check that edits a variable (test/misuse.sh).
- That `receive`, `counts` and `skipped` keep their pace as the gaps add up, with numbers in several orders (test/pace.stet, test/wrapping_load.stet).
- That the examples on this page print what their comments say, and that the last one works whichever copy is lost (test/readme.sh).
- That each of them can be released with `must terminate`, in a project that has added the package (test/release.sh).
- What happens past each limit (tests/wrapping.tests, tests/note_restart.tests, tests/timing.tests).
- The demo's outcomes, with its wire format. Its check refuses what a stuck cable sends by itself, and any change within four neighbouring bytes of a frame. It acts on no command that's older than one it has acted on (demo/main.tests, demo/wire_format.tests).

The outcomes, the counts and `skipped()` are also compared with a model that remembers every copy (tests/model.tests, tests/wrapping_model.tests), and totals are checked over millions of frames (test/load.stet, test/wrapping_load.stet). The costs above were measured by hand.
