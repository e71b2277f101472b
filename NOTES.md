# Notes

## Open questions about the spec
1. **Does a bad copy open its frame's window?** If it never does, a good copy can be delivered long after its bad twin. If it always does, a cable that garbles a sequence number closes the window of a frame that hasn't been sent yet, and so one broken cable loses a frame. Only the application knows whether a bad copy's number can be trusted, so its check says which: a `:damaged` copy opens the window, and an `:unreadable` one doesn't.
2. **Do sequence numbers wrap or restart?** "At most once" is taken literally, so a number that comes round again is late. The application has to widen a short counter, and start a new arbiter when the transmitter restarts.
3. **Are sequence numbers consecutive, and in order?** The spec doesn't say, so neither is assumed. A frame's first good copy is delivered even if higher numbers came long before, and a number that neither channel brought isn't counted as missing. The price is a little memory for each gap, for as long as the arbiter lives, and that a stale command can be delivered after a newer one. The alternative is to call a number late once a higher one's window has closed, which would bound both, but would drop frames that aren't numbered in order.
4. **What if a copy's timestamp is earlier than the last?** It's refused, so that no window is judged by a wrong time. But then one driver's timestamp far in the future gets both channels refused, and an `advance` that overtakes the drivers' queues gets both copies of a frame refused. The alternative is to take such a copy as arriving at the latest time given. That refuses nothing, but can silently call a copy late, or in time, when it wasn't.

## Rules that must always hold
1. The application never gets the same sequence number twice.
2. The application never gets a copy that failed its check.
3. One broken cable loses nothing: a frame's first good copy is delivered at once, unless it's late.
4. The alarm is raised exactly when valid copies of a frame came on both channels, inside its window, with different payloads.
5. A copy that arrives after its window has closed is counted as late, and is never delivered.
6. Each missing or bad copy is counted, and only against the channel that it belongs to.

## Other rules
- A copy is missing if its frame's window closes with no valid or damaged copy from that channel. So a copy that's unreadable or late is counted as missing too, unless the channel brought another in time.
- A damaged copy that arrives late is counted as both bad and late. An unreadable copy is never late, since its frame isn't known.
- A channel may repeat a frame. A good repeat can stand in for a bad copy, and every valid copy inside the window is compared. A channel that only contradicts itself raises no alarm until the other has a valid copy.
- The check is called once for each copy, even one that turns out to be late or is refused for its time.
