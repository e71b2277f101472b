# Notes

## Rules that must always hold
A frame is known by its number. That's its sequence number on an `Arbiter`, and its full number on a `WrappingArbiter`.
1. The application never gets the same number twice.
2. The application never gets a copy that failed its check.
3. One broken cable loses nothing: a frame's first good copy is delivered at once, unless its window has closed. A copy that arrives after that is counted as late, and is never delivered.
4. The alarm is raised exactly when valid copies of a frame came on both channels, inside its window, with different payloads.
5. Each missing or bad copy is counted, and only against the channel that it belongs to.
6. A run starts with the first frame, and with the next new frame once the quiet time has passed or the arbiter is told of a restart, and at no other time. Every full number that it's the first to give is higher than all those of earlier runs.
7. Wrapping alone loses nothing. If the transmitter counts in ones, and the traffic meets README.md's six conditions, each outcome and count is what an `Arbiter` gives for the same frames numbered without wrapping.
8. Inside README.md's limits and advice, each frame with a valid copy inside its window is delivered once, and a later frame has a higher full number, through outages and restarts, whichever copies are lost.
9. The memory of a `WrappingArbiter` may depend on the cycle and the open windows, but doesn't keep growing with gaps or restarts.
10. The demo never acts on a frame that's damaged only within four neighbouring bytes, or is followed by what a stuck cable sends.

## Other rules
- A copy that's unreadable or late leaves its frame counted as missing on that channel too, unless the channel brought another in time.
- A damaged copy that arrives late is counted as both bad and late. An unreadable copy is never late, since its frame isn't known.
- A channel may repeat a frame. A good repeat can stand in for a bad copy, and every valid copy inside the window is compared. A channel that only contradicts itself raises no alarm until the other has a valid copy.
- The check is called even for a copy that turns out to be late, has a counter that's out of range or is refused for its time.
- A copy that keeps its number from an earlier run doesn't add to the new run's skipped numbers.
- The demo reports a frame as out of date if it has acted on a newer one. That frame's other copy is still compared, and can raise the alarm.
