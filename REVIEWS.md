# Reviews

## 2027-01-07, of commit 46b7d98
I found one small bug: a promise in README.md that the program doesn't keep. I found no breach of SPEC.md's rules for an `Arbiter`, or of the four numbering rules. The gaps further down can cost a user more than the bug does.

**What I tried,** from a separate project that added the package:
- README.md's three examples, and a release of one. I ran the demo too.
- Two sets of about 20,000 simulated buses, with known frames, lag, noise, wrong payloads, outages, and restarts both told and silent, at cycles from 15 to 2^32. I compared both arbiters' outcomes and counts, and the order of the full numbers, with the known answers. With room to spare in the quiet time, all were right. With the shortest or longest quiet time that README.md advises, 12 buses had a copy wrongly called late, which led to the bug below.
- Two million frames all at one instant, with a 100 s skew, in strides, falling, in half-cycle jumps, and as a burst before restarts. None took over 0.8 s. Twenty million frames with gaps and a 16-bit counter took under 1 MB.

Below, the skew is 2 ms, the quiet time is 100 ms and there's a frame each millisecond, unless it says otherwise. "a 7 at 10" is counter 7 on channel a at 10 ms.

### Bug: an outage loses good frames, though the quiet time was chosen as advised
**Input.** The cycle is 256. Channel a is down, and b lags by 40 ms. So 100 ms meets the advice under "Choosing the quiet time": it's longer than the lag, and shorter than half a cycle (128 ms). b brings frames 0 to 500, frame n at n + 40, and then fails too. a comes back with frames 630 to 699, frame n at n. Each counter is n mod 256.

**Right answer.** All of a's frames are delivered. README.md says of such a quiet time: "Then an outage of both channels that's too long for the counter starts a new run, and the frames after it are delivered."

**What it did.** a 118 at 630 was `late 630`, and so were the next ten, though neither channel had brought them before. The first to be delivered was a 129 at 641.

It also happens with a lag inside the skew. Take a cycle of 16 and a quiet time of 7 ms. b brings frames 0 to 16, frame n at n + 2. Then a 8 at 24 and a 9 at 25, which are frames 24 and 25, are both late.

### Gaps for the owner to decide
README.md or NOTES.md names each of these, so they aren't bugs. "Ignored" means that a frame is late, or is delivered with a number that the `Controller` in README.md calls out of date. The cycle is 65,536 unless it says otherwise.

1. **One lost or slow copy at a told restart can cost 20 seconds of commands.** Both channels bring 0 to 19,998. a loses 19,999. The arbiter is told at 20,000, and b 19,999 comes at 20,001, inside the skew. That starts the run, as 151,071. The restarted transmitter's 0 at 20,003 is then 131,072, and its first 20,000 frames are ignored, with no alarm. Without the call, 99 are. If a does bring 19,999 and b's copy is 3 ms behind it, the same 20,000 are ignored, and the old command is acted on twice. README.md's third example makes the call while a copy is on its way, so it only works while a's cable does: with a broken, it gives b 9 the number 521, and the new frame 0 the number 512. Should the example wait before it calls, or should the arbiter allow for this?
2. **A stuck or replaying driver can override the healthy channel.** If b is already stuck on 30,000 when the arbiter is made, its stale command is delivered, and a's frames 0 to 30,000 are ignored. With a cycle of 256, if b replays two old frames in turn, they're delivered again as the newest on each turn of the counter, and nearly half of a's first 1,000 frames are ignored. One garbled counter that passes the check does the same: after a 0, one b 30,000 gets a's next 30,000 frames ignored. No alarm was raised in any of these.
3. **A restart that isn't noticed can last far longer than the quiet time.** a brings 0 to 19,999, less one frame in every 50, and restarts at 0 with no pause. The new frames fill the old gaps, so windows keep opening and the quiet time never passes. 19,600 are late, and the other 400 are out of date. If the arbiter had only seen 20,000 to 20,099, the first 20,100 frames after the restart are ignored.
4. **A told restart can lose its first frame, or raise a false alarm.** With a cycle of 16 and b down: a 0 at 0, told at 10, and a new a 0 at 50 is late, as a repeat. The owner has kept that rule. With a's old frame lost: b 0 at 1.5, told at 2, and a new a 0 at 3 is a disagreement. That's NOTES.md's open question. README.md says that a restart longer than the skew rules it out, but here the transmitter took 3 ms. It only holds if that time is measured between the copies' arrivals.
5. **One bad timestamp stops both channels.** After an unreadable copy on b that's stamped an hour ahead, a's good copy is refused for its time. The owner has kept that rule too.
