# Notes

## Rules that must always hold
1. A vehicle is served by at most one access point at a time. A point serves a vehicle when the vehicle takes its packets.
2. A vehicle gets its packets in the order that they were sent, and none twice, across all restarts and changes of capacity.
3. No packet vanishes at an access point. Each is still waiting there, or is in exactly one of its counts.
4. An access point never keeps more of a vehicle's packets than its buffer allows, and its places take no more memory than was set aside for them, whatever has restarted.
5. A handover never holds packets back for longer than the set pause, even if the old point is dead. A brief pause wins over no loss, and what a late marker, or a lost request or release, costs must show in the counts or in `missed`. Only the last packets before a restart can escape both, by staying in a buffer.
6. A working link is left only for one that has stayed better by the set margin, and isn't avoided.
7. Avoiding points never leaves a vehicle on a lost link when there's a point that it may choose.
8. A point that has had a wired message since its visit's first poll never keeps quiet for want of one.
9. A vehicle never gets a packet that was meant for another of its starts.
10. After any restarts, a vehicle on a working link with sound wires gets new packets again, with nothing reset by hand.
11. A vehicle whose visits keep failing never passes over, round after round, a point that's in range and works, so long as the failing points stay avoided. Once a point is no longer avoided, the strongest is preferred again.
12. If the gateway never learns that a vehicle was away, the packets that waited at its point stay there for it.

## Other rules

### Scanning and roaming
- A vehicle scans when it's idle: the last reply said that nothing more was waiting, or the last poll went unanswered. There's a poll between any two scans, and a new point is polled before anything is scanned.
- A vehicle with no point yet scans without a break, and joins the strongest that it has heard, without waiting to hear the rest. One with a lost link goes on polling its point until it hears another.
- Scans alternate between a sweep of all listed points and a shortlist: the strongest neighbor that isn't avoided, and the three that most often follow the current point.
- When a visit is about to fail, and the last one failed too, one point goes ahead of both: of those that were in range when last scanned, the one that has gone longest without failing. It's scanned once the silence is within one poll of `lost_polls`, unless it has been heard in that silence, within half of `forget_after`. Every other visit leaves its silence's first scan to the sweep or the shortlist. A point that has only just come into range has to be found by a scan first.
- Each vehicle learns for itself, from handovers whose new point answered, and recent ones count for more. Learning only steers scans, and never lowers the margin.
- An avoided point's signal and lead are still tracked, so the vehicle may move there the moment that `avoid_for` runs out. It's still swept, and still scanned as a follower. Going unheard doesn't end the avoiding.

### Handovers
- The gateway answers a retry with an end marker, and ignores a copy of the visit's first request. So a point that restarts in the middle of a visit pauses for all of `max_pause`, and counts a timeout.
- A check-in is such a copy. It's no pause and no timeout, and never makes the point go quiet.
- A poll that a quiet point doesn't answer still confirms packets, and can still end a pause.
- A point that's released to a later visit of its own still sends itself the end marker over the wire.
- A point that's left several times before its own marker comes keeps a few bytes for each further release, outside its buffer, until one does. After a lost marker, no pause ends until the vehicle stays at one point for `max_pause`.
- There's no lease. An old point that wrongly says `is_serving()` does so until it's released, which may be never.

### Buffers and counts
- A packet is waiting even while it's held back, not yet forwarded, or taken and not yet confirmed.
- A change of capacity applies to fresh and forwarded packets alike, and brings back none that has overflowed. A refused one isn't remembered for later.
- Each point counts for itself, and counts a packet as delivered once at most. If the wire repeats a packet and the copies end at two points, both may count it.

### Restarts
- Every visit of a vehicle's later start is later than every visit of an earlier one. No start counts another's packets in `missed`.
- A point learns of a later start even from a release that it otherwise ignores, and then serves no earlier one. An earlier start's releases and end markers still count, since the new start's marker may be waiting for those.
- A new gateway goes by the first request or check-in that reaches it, and can't release a point that it never knew of. If that request is a late one from an earlier visit, it sends there until a newer one comes, and a pause that's waiting on that may time out.
