# Notes

## Open questions
- **Should a vehicle or the gateway be able to restart alone?** Here neither can, and nothing reports it. A restarted vehicle's visits look old, so it gets no packets. A restarted gateway's packets look old, so they're dropped as `stale` until its numbers catch up, and `missed` stays 0. Mending that takes a number for each start, in every message.
- **Which wins, a brief pause or no loss?** If the end marker is late, they conflict. Here the pause ends at `max_pause`, and forwarded packets that come too late to be in order are dropped and counted. So one lost request or release can cost all that was waiting at the old point. After a lost release, those packets stay in its buffer, and only `missed` counts them. Sending both messages again during the pause would save them, for more wired traffic.
- **When does a point serve a vehicle?** Here it's when the vehicle takes that point's packets. A point that hasn't been told of a handover can't know that, so after a timeout or a restart, `is_serving()` may be true at an old point too, until it's released, which may be never. Ruling that out would take a lease that runs out.
- **How brief, how small and how much better?** SPEC.md gives no numbers, so they're all settings.

## Rules that must always hold
1. A vehicle is served by at most one access point at a time.
2. A vehicle gets its packets in the order that they were sent, and none twice.
3. No packet vanishes at an access point. Each is delivered, forwarded, still waiting, or counted as dropped.
4. An access point never keeps more of a vehicle's packets than its buffer allows.
5. A handover never holds packets back for longer than the set pause, even if the old point is dead.
6. A working link is left only for one that has stayed better by the set margin, and isn't avoided.
7. Avoiding points never leaves a vehicle on a lost link when there's a point that it may choose.
8. A point that has had a wired message since its visit's first poll never keeps quiet for want of one.

## Other rules
- A working link is one that answers polls, however weakly. It's lost only when its silence both spans `lost_after` and has `lost_polls` unanswered polls, and may then be left with no margin and no wait.
- Any reply of the current visit ends a silence and is a reading, even an empty or a weak one. A reply from an earlier visit is ignored.
- A moment is idle if the last reply said that nothing more was waiting, or the last poll went unanswered. So a vehicle whose link is always busy and never drops a poll doesn't scan.
- There's a poll between any two scans, except before the vehicle has its first point. A new point is polled before anything is scanned.
- Scans alternate between a sweep of all points and a shortlist: the strongest neighbor that isn't avoided, and the three that most often follow the current point.
- Each vehicle learns for itself, from handovers whose new point answered, and recent ones count for more. Learning only steers scans, and never lowers the margin.
- A vehicle with no point yet joins the strongest that it has heard, without waiting to hear the rest.
- After a lost link, the vehicle joins the strongest point heard since the silence began that isn't avoided. If they're all avoided, it joins the one whose latest failure came first. If none was heard, it goes on polling the old one.
- An avoided point's signal and lead are still tracked, so the vehicle may move there the moment that `avoid_for` runs out. It's still swept, and still scanned as a follower. Going unheard doesn't end the avoiding.
- A lead starts again after a dip below the margin, a scan that hears nothing, a gap of over `forget_after`, or a handover. A tie is never a lead.
- A full buffer drops the packet that arrives, whether it's fresh or forwarded.
- Each point counts for itself, and counts a packet as delivered once at most. If the wire repeats a packet and the copies end at two points, both may count it.
- A new point that gets no end marker asks the gateway again every `max_pause`, for as long as it's polled.
- A poll that a quiet point doesn't answer still confirms packets, and can still end a pause. Packets that are being held back count as left to offer, so a point that has any doesn't go quiet.
- The gateway answers such a retry with an end marker, and ignores a copy of the first request. So a point that restarts in the middle of a visit pauses for all of `max_pause`, and counts a timeout.
- Each release gets its own end marker. A point that's left several times before its own marker comes keeps a few bytes for each, outside its buffer, until one does. After a lost marker, no pause ends until the vehicle stays at one point for `max_pause`.
