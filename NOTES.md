# Notes

## Rules that must always hold
1. A vehicle is served by at most one access point at a time. A point serves a vehicle when the vehicle takes its packets.
2. A vehicle gets its packets in the order that they were sent, and none twice, across all restarts and changes of capacity.
3. No packet vanishes at an access point. Each is still waiting there, or is in exactly one of its counts.
4. An access point never keeps more of a vehicle's packets than its buffer allows.
5. A handover never holds packets back for longer than the set pause, even if the old point is dead. A brief pause wins over no loss, and what a late marker, or a lost request or release, costs must show in the counts or in `missed`. Only the last packets before a restart can escape both, by staying in a buffer.
6. A working link is left only for one that has stayed better by the set margin, and isn't avoided.
7. Avoiding points never leaves a vehicle on a lost link when there's a point that it may choose.
8. A point that has had a wired message since its visit's first poll never keeps quiet for want of one.
9. A vehicle never gets a packet that was meant for another of its starts.
10. After any restarts, a vehicle on a working link with sound wires gets new packets again, with nothing reset by hand.
11. A vehicle whose visits keep failing never passes over, round after round, a point that's in range and works, so long as the failing points stay avoided. Once a point is no longer avoided, the strongest is preferred again.
12. If the gateway never learns that a vehicle was away, the packets that waited at its point stay there for it.
13. A buffer's places take no more memory than was set aside for them, whatever has restarted.

## Other rules
- A working link is one that answers polls, however weakly. It's lost only when its silence both spans `lost_after` and has `lost_polls` unanswered polls, and may then be left with no margin and no wait.
- Any reply of the current visit ends a silence and is a reading, even an empty or a weak one. A reply from an earlier visit is ignored.
- A moment is idle if the last reply said that nothing more was waiting, or the last poll went unanswered. So a vehicle whose link is always busy and never drops a poll doesn't scan.
- There's a poll between any two scans, except before the vehicle has its first point. A new point is polled before anything is scanned.
- Scans alternate between a sweep of all points and a shortlist: the strongest neighbor that isn't avoided, and the three that most often follow the current point.
- When a visit is about to fail, and the last one failed too, one point goes ahead of both: of those that were in range when last scanned, the one that has gone longest without failing. It's scanned once the silence is within one poll of `lost_polls`, unless it has been heard in that silence, within half of `forget_after`. Every other visit leaves its silence's first scan to the sweep or the shortlist.
- Each vehicle learns for itself, from handovers whose new point answered, and recent ones count for more. Learning only steers scans, and never lowers the margin.
- A vehicle with no point yet joins the strongest that it has heard, without waiting to hear the rest.
- After a lost link, the vehicle joins the strongest point heard since the silence began that isn't avoided. If they're all avoided, it joins the one whose latest failure came first. If none was heard, it goes on polling the old one.
- An avoided point's signal and lead are still tracked, so the vehicle may move there the moment that `avoid_for` runs out. It's still swept, and still scanned as a follower. Going unheard doesn't end the avoiding.
- A lead starts again after a dip below the margin, a scan that hears nothing, a gap of over `forget_after`, or a handover. A tie is never a lead.
- A full buffer drops the packet that arrives, whether it's fresh or forwarded.
- A change of capacity applies to fresh and forwarded packets alike, and brings back none that has overflowed.
- A refused capacity isn't remembered for later. The waiting packets that it has to fit include those that are held back, not yet forwarded, or taken and not yet confirmed.
- Each point counts for itself, and counts a packet as delivered once at most. If the wire repeats a packet and the copies end at two points, both may count it.
- A new point that gets no end marker asks the gateway again every `max_pause`, for as long as it's polled.
- The gateway answers such a retry with an end marker, and ignores a copy of the first request. So a point that restarts in the middle of a visit pauses for all of `max_pause`, and counts a timeout.
- A poll that a quiet point doesn't answer still confirms packets, and can still end a pause. Packets that are being held back count as left to offer, so a point that has any doesn't go quiet.
- Forwarded packets that come too late to be in order are dropped, and counted as `stale`. After a lost release, the old point's packets stay in its buffer, and `missed` counts them once a later packet reaches the vehicle.
- There's no lease. After a timeout or a restart, `is_serving()` may stay true at an old point until it's released, which may be never.
- The defaults, and the cost of a very large buffer, are as README.md gives them. They stand although a cut wire after a lost link overflows the buffer, as do two in a row, and although hops of 17 ms or more outlast the pause, since those losses are counted.
- A point that's released to a later visit of its own keeps its packets, and doesn't count them as forwarded. It still sends itself the end marker over the wire.
- Each release gets its own end marker. A point that's left several times before its own marker comes keeps a few bytes for each, outside its buffer, until one does. After a lost marker, no pause ends until the vehicle stays at one point for `max_pause`.
- Every visit of a vehicle's later start is later than every visit of an earlier one, so it joins any point by an ordinary handover. The gateway then numbers packets from 1 again, and counts one restart however far the number rose. Its first joining is no restart.
- A packet is meant for the vehicle's start that the gateway knew of when sending it. No other start counts it in `missed`.
- A point learns of a vehicle's later start from a poll for that point, or from any wired message that names it, even a release that it otherwise ignores. It then serves no earlier start and ignores their polls. Their packets, waiting or arriving later, are `abandoned`, even one that the vehicle took and hadn't confirmed. Their releases and end markers still count, since the new start's marker may be waiting for those.
- Once a visit's end marker has come, the point checks in at each poll that's `check_in_interval` or more after it last asked. A check-in is no pause and no timeout, and never makes the point go quiet. It's a copy of the visit's first request, so a gateway that knows of the visit doesn't answer.
- A new gateway can't send until a request or a check-in comes, and numbers packets from 1. It can't release a point that it never knew of. If the first request to reach it is a late one from an earlier visit, it sends there until a newer one comes, and a pause that's waiting on that may time out.
- All of an earlier gateway's packets come before a later one's. They're still delivered and forwarded until the vehicle has had a later packet, and then they're `stale`. `missed` carries on, and counts the numbers skipped within each start of the gateway, from 1.
