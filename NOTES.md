# Notes

## Open questions about the spec
1. **Is one more limit acceptable for a restart that the arbiter is told of?** The limits on the lag aren't enough by themselves, because of the rule for repeats. If both channels bring counter 0, the arbiter is told, and the transmitter starts again with 0 within the quiet time, that frame is late on both. It costs at most one frame for each channel. So README.md also advises using no counter again within the quiet time and the lag together, and rule 12 depends on that. Forgetting each channel's last copy at the call would lift the limit, but a stuck driver's repeat would then start the run.

## Rules that must always hold
A frame is known by its number. That's its sequence number on an arbiter made from a skew alone, and its full number on one with a cycle.
1. The application never gets the same number twice.
2. The application never gets a copy that failed its check.
3. One broken cable loses nothing: a frame's first good copy is delivered at once, unless it's late.
4. The alarm is raised exactly when valid copies of a frame came on both channels, inside its window, with different payloads.
5. A copy that arrives after its window has closed is counted as late, and is never delivered.
6. Each missing or bad copy is counted, and only against the channel that it belongs to.
7. Every full number in a run is higher than all those of earlier runs.
8. Wrapping alone loses nothing. If the transmitter counts in ones, and the traffic meets README.md's six conditions, each outcome and count is what an arbiter made from a skew alone gives for the same frames numbered without wrapping.
9. The memory of an arbiter with a cycle may depend on the cycle and the open windows, but doesn't keep growing with gaps or restarts.
10. Once the arbiter is told of a restart, the next new frame starts a run, and has a higher full number than every frame before it.
11. An arbiter that's never told of a restart starts a run only at its first frame, or after the quiet time.
12. Inside README.md's limits and advice, each frame with a valid copy inside its window is delivered once, and a later frame has a higher full number, through outages and restarts, whichever copies are lost.
13. The demo never acts on a frame that's damaged only within four neighbouring bytes, or is followed by what a stuck cable sends.

## Other rules
- A copy is missing if its frame's window closes with no valid or damaged copy from that channel. So a copy that's unreadable or late is counted as missing too, unless the channel brought another in time.
- A damaged copy that arrives late is counted as both bad and late. An unreadable copy is never late, since its frame isn't known.
- A channel may repeat a frame. A good repeat can stand in for a bad copy, and every valid copy inside the window is compared. A channel that only contradicts itself raises no alarm until the other has a valid copy.
- The check is called once for each copy, even one that turns out to be late, has a counter that's out of range or is refused for its time.
- A number that neither channel brought isn't counted as missing.
- A full number belongs to the run in which it was first given. So a repeat keeps its old number after a restart, and so does a copy whose window is still open. Neither adds to the new run's skipped numbers.
- The demo reports a frame as out of date if it has acted on a newer one. That frame's other copy is still compared, and can raise the alarm.
