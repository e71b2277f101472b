# Notes

## Open questions about the spec
Both are about an arbiter with a cycle, which follows its ticket to the letter.
1. **Should a channel that comes back from a dropout pass for a stuck one?** If it loses one frame short of a whole cycle, all within the quiet time, its next copy has the same counter as its last. That's a repeat, so it's late, and the frame depends on the other channel alone. Comparing payloads could tell most of these apart, but then a stuck driver whose payload varies would pass for new traffic.
2. **Should a stale copy be able to start a run?** A driver that's stuck, but sends less often than the quiet time, isn't repeating. On a silent bus each of its copies starts a run and is delivered. On a busy one it can take the number of a frame that's still to come, which is then late. Letting a repeat come after any time would stop both, but would drop a restarted transmitter's first frame whenever its counter was that of the last.

## Rules that must always hold
A frame is known by its number. That's its sequence number on an arbiter made from a skew alone, and its full number on one with a cycle.
1. The application never gets the same number twice.
2. The application never gets a copy that failed its check.
3. One broken cable loses nothing: a frame's first good copy is delivered at once, unless it's late.
4. The alarm is raised exactly when valid copies of a frame came on both channels, inside its window, with different payloads.
5. A copy that arrives after its window has closed is counted as late, and is never delivered.
6. Each missing or bad copy is counted, and only against the channel that it belongs to.
7. Every full number in a run is higher than all those of earlier runs.
8. Wrapping alone loses nothing. If the transmitter counts in ones, and the traffic is inside README.md's limits, each outcome and count is what an arbiter made from a skew alone gives for the same frames numbered without wrapping.
9. The memory of an arbiter with a cycle may depend on the cycle and the open windows, but doesn't keep growing with gaps or restarts.

## Other rules
- A copy is missing if its frame's window closes with no valid or damaged copy from that channel. So a copy that's unreadable or late is counted as missing too, unless the channel brought another in time.
- A damaged copy that arrives late is counted as both bad and late. An unreadable copy is never late, since its frame isn't known.
- A channel may repeat a frame. A good repeat can stand in for a bad copy, and every valid copy inside the window is compared. A channel that only contradicts itself raises no alarm until the other has a valid copy.
- The check is called once for each copy, even one that turns out to be late, has a counter that's out of range or is refused for its time.
- A number that neither channel brought isn't counted as missing.
- A full number belongs to the run in which it was first given. So a stuck channel's repeats keep their old number after a restart. They're late, and add nothing to the new run's skipped numbers.
