# Reviews

## 2027-01-07, of commit 46b7d98
I found one small bug: a promise in README.md that the program doesn't keep. I found no breach of SPEC.md's rules for an `Arbiter`, or of the four numbering rules. The gaps further down can cost a user more than the bug does.

**What I tried,** from a separate project that added the package:
- README.md's three examples, and a release of one. I ran the demo too.
- Two sets of about 20,000 simulated buses, with known frames, lag, noise, wrong payloads, outages, and restarts both told and silent, at cycles from 15 to 2^32. I compared both arbiters' outcomes and counts, and the order of the full numbers, with the known answers. With room to spare in the quiet time, all were right. With the shortest or longest quiet time that README.md advises, 12 buses had a copy wrongly called late, which led to the bug below.
- Two million frames all at one instant, with a 100 s skew, in strides, falling, in half-cycle jumps, and as a burst before restarts. None took over 0.8 s. Twenty million frames with gaps and a 16-bit counter took under 1 MB.

Below, the skew is 2 ms, the quiet time is 100 ms and there's a frame each millisecond, unless it says otherwise. "a 7 at 10" is counter 7 on channel a at 10 ms.

### Bug: an outage loses good frames, though the quiet time was chosen as advised
**Input.** The cycle is 256. Channel a is down, and b lags by 40 ms. So 100 ms meets the advice under "Choosing the quiet time": it's longer than the lag, and shorter than half a cycle (128 ms). b brings frames 0 to 500, frame n at n + 40, and then fails too. a comes back with frames 630 to 699, frame n at n. Each counter is n mod 256.

**Right answer.** All of a's frames are delivered. README.md says of such a quiet time: "Then an outage of both channels that's too long for the counter starts a new run, and the frames after it are delivered."

**What it did.** a 118 at 630 was `late 630`, and so were the next ten, though neither channel had brought them before. The first to be delivered was a 129 at 641.

It also happens with a lag inside the skew. Take a cycle of 16 and a quiet time of 7 ms. b brings frames 0 to 16, frame n at n + 2. Then a 8 at 24 and a 9 at 25, which are frames 24 and 25, are both late.

### Gaps for the owner to decide
README.md or NOTES.md names each of these, so they aren't bugs. "Ignored" means that a frame is late, or is delivered with a number that the `Controller` in README.md calls out of date. The cycle is 65,536 unless it says otherwise.

1. **One lost or slow copy at a told restart can cost 20 seconds of commands.** Both channels bring 0 to 19,998. a loses 19,999. The arbiter is told at 20,000, and b 19,999 comes at 20,001, inside the skew. That starts the run, as 151,071. The restarted transmitter's 0 at 20,003 is then 131,072, and its first 20,000 frames are ignored, with no alarm. Without the call, 99 are. If a does bring 19,999 and b's copy is 3 ms behind it, the same 20,000 are ignored, and the old command is acted on twice. README.md's third example makes the call while a copy is on its way, so it only works while a's cable does: with a broken, it gives b 9 the number 521, and the new frame 0 the number 512. Should the example wait before it calls, or should the arbiter allow for this?
2. **A stuck or replaying driver can override the healthy channel.** If b is already stuck on 30,000 when the arbiter is made, its stale command is delivered, and a's frames 0 to 30,000 are ignored. With a cycle of 256, if b replays two old frames in turn, they're delivered again as the newest on each turn of the counter, and nearly half of a's first 1,000 frames are ignored. One garbled counter that passes the check does the same: after a 0, one b 30,000 gets a's next 30,000 frames ignored. No alarm was raised in any of these.
3. **A restart that isn't noticed can last far longer than the quiet time.** a brings 0 to 19,999, less one frame in every 50, and restarts at 0 with no pause. The new frames fill the old gaps, so windows keep opening and the quiet time never passes. 19,600 are late, and the other 400 are out of date. If the arbiter had only seen 20,000 to 20,099, the first 20,100 frames after the restart are ignored.
4. **A told restart can lose its first frame, or raise a false alarm.** With a cycle of 16 and b down: a 0 at 0, told at 10, and a new a 0 at 50 is late, as a repeat. The owner has kept that rule. With a's old frame lost: b 0 at 1.5, told at 2, and a new a 0 at 3 is a disagreement. That's NOTES.md's open question. README.md says that a restart longer than the skew rules it out, but here the transmitter took 3 ms. It only holds if that time is measured between the copies' arrivals.
5. **One bad timestamp stops both channels.** After an unreadable copy on b that's stamped an hour ahead, a's good copy is refused for its time. The owner has kept that rule too.

## 2027-01-07, second review, of commit db077a6
I found two bugs, and again no breach of SPEC.md's rules or of the four numbering rules. The code hasn't changed since the review above, so its bug and gaps still stand.

**What I tried,** where that review didn't look:
- Releases of programs that import the package and have `must` lines of their own. Ten more ways to copy an arbiter, reach its insides or change state from a check were all refused by the compiler.
- The tests as JavaScript and as Wasm, which pass. 200,000 calls gave the same answers in JavaScript as natively.
- 30,000 buses with known frames, cycles from 3 to 16, stuck channels, and about 200,000 told and silent restarts, some back to back. With the limits measured by the copies' arrivals, every outcome, count and order of full numbers was right. So were the answers at the largest skew, quiet time, cycle and time.
- Memory, with up to 100 million frames: ten million gaps, gaps that a lagging channel fills, payloads up to 1 MB, and a channel that repeats one number with changing payloads. README.md's figures hold. The slowest single call took 0.8 s, for a half-cycle jump past ten million gaps with a 32-bit counter.
- The demo's wire format, with bursts of noise, and frames that are cut short, padded or partly stuck.

The notation and settings are as above.

### Bug 1: a program with `must terminate` can't be released if it uses a `WrappingArbiter`
**Input.** In a new project, add the package as README.md says. Put its second or third example in src/main.stet, with `must terminate` as the first line, and run `stet release`.

**Right answer.** It's released. README.md lists "Its loops end" as proved of a `WrappingArbiter`, and a controller is just the kind of program that would ask for that. The first example, with an `Arbiter`, is released with that line, and the second is without it.

**What it did.** The release failed: "deps/bus.arbiter/src/full_numbers.stet:148:3: error: may-not-terminate: Can't prove that this loop ends. This is in package `bus/arbiter`. Its author needs to fix it." `stet add` also tells each user of "1 loop that may not terminate". The package's own `stet prove` passes, so the gate doesn't see this. I saw no loop that really fails to end.

### Bug 2: a restart that keeps to the table of limits loses frames
**Input.** The cycle is 256. The transmitter sends 0 to 9, frame n at n, is silent for 101 ms, and restarts with 0 at 110. a brings each frame at once, but loses the old 9. b brings every frame 2 ms later, inside the skew.

**Right answer.** a 0 at 110 starts a run, and is delivered. README.md's limit is that "A transmitter that restarts is first silent for longer than the quiet time", and it says that a restart inside the limits loses no frame.

**What it did.** a 0 at 110 was `late 256`, and a 1 at 111 was `late 257`. b's copies of them were delivered after frame 2, so the `Controller` would ignore them. With a lag of 40 ms and a silence of 120 ms, 21 frames are ignored.

It can cost much more. With a cycle of 65,536, let the old frames be 20,000 to 20,099, at 0 to 99. a loses the last, b is 2 ms behind, and the restart is at 200. The next 20,100 frames are ignored, with no alarm. If a doesn't lose that one copy, none are.

"Choosing the quiet time" measures the silence from the last copy to the next, and these inputs don't meet that. So the fault may lie just in the table's wording. It's like the first review's bug, but breaks a different promise.

### More gaps for the owner to decide
6. **A noisy cable can lose every frame, where a cut one loses none.** The cycle is 256, and b lags by 10 ms, as the comment in README.md's second example allows with its 2 ms skew. If a is dead or `:unreadable`, b delivers all of 1,000 frames. If a's copies are `:damaged`, none is delivered, since each opens a window that b misses. That follows SPEC.md's rule for late copies, but README.md doesn't warn that `:damaged` is only safe while the lag is inside the skew. With that lag, 1,000 differing payloads also raise no alarm.
7. **Giving refused copies again at `bus.now` doesn't get round a bad timestamp on a `WrappingArbiter`.** The cycle is 256, and one copy is stamped an hour ahead, as in gap 5. Each refused copy is then given again, as README.md advises. No window closes, so of the next 10,000 frames only 256 are delivered, and 256 false alarms are raised. If the payloads are all alike, there's no alarm, and no count shows the loss. An `Arbiter` delivers all 10,000.
8. **Gap 1 needs no call of `note_restart`.** With a cycle of 65,536, both channels bring 0 to 19,999, but b's driver holds its last copy through a 300 ms restart, and gives it up just before the new 0. That old command is acted on twice, and the next 20,000 are ignored.
9. **The demo, which users may copy, can act on a wrong command.**
   - A cable that sticks high just after a frame can pass its CRC. `encode(4837, "brake 37%")` followed by four 0xFF bytes is delivered, with four bytes of junk after the command. That happened for 137 of ten million frames, where a 32-bit check should let about one in four billion through. README.md says that the CRC "refuses what a stuck cable sends", and the test only tries a cable that sends nothing else.
   - So can a 30-bit burst of noise, which a CRC-32 is meant always to catch. XOR bytes 15 to 18 of `encode(2, "brake 20%")` with 61 D8 F4 EE, and "brake 2Q" and a junk byte are delivered. In both cases the other channel's good copy raises the alarm, but only afterward.
   - It doesn't compare numbers, as README.md advises for commands. After a 11 "brake 90%", b 10 "release" is delivered as any other command is.
