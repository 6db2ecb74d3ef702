# Reviews

## 2027-01-07, of cdd475c

One small bug, in memory use. No packet came twice, out of order or to the wrong start.

### What was tried
All of it went through the public calls, from callers that aren't committed.
- 6,000 timed runs with real scanning and roaming, 2 to 12 points, lossy radios and changes of capacity. Half had sound wires, and there every loss was a counted overflow. The rest had lost and slow messages, cut wires, gateway outages, and restarts of all three parts. Afterward service always came back, and the vehicle ended up at the best point.
- The README's example as an added package, its advice on shrinking, the demo and the depot's table. All are as it says.
- A tie with no margin, 65,536 points, and a million `Text` packets forwarded into a pause (46 ms).
- What a buffer allocates as it fills, before and after a restart of the vehicle.
- The gaps that README.md and NOTES.md name, which are listed below.

### Bug: after a vehicle restarts, a buffer can take twice the memory that was set aside
- **Input.** Make a `Session<Int>`, and call `set_capacity(130)`. Then `receive` packets 1 to 130, addressed to `Visit { number: 1, point: 0, start: 2 }`.
- **Right answer.** Filling the buffer allocates nothing, just as with `start: 1`. The ticket has the memory set aside at the change, which lasts "through restarts of the vehicle", and README.md says that it's set aside too. A mast that's short of memory counts on that, and forklifts restart at every battery change.
- **What it did.** The change set aside 4,160 bytes, and filling the buffer allocated 4,032 more, by `sim.bytes_allocated` in a test. In a built program, 1,100,000 places peaked at 26 MiB when filled for start 1, and at 52 MiB when filled again for start 2. Capacities of 6, 40 and 100 also allocated more, and 32 (the default) and 64 didn't. A capacity that's given to `Session.new` does the same.

### For the owner to decide
These keep to the rules as they're written, but could hurt a user. The worst is first. Settings are the defaults, with 100 packets a second unless a number is given.
1. **A wire that's cut in the middle of a visit loses everything, with no warning.** In the next 60 s the vehicle got none of 6,000 packets, and stayed there although another point was only 2 dB weaker. The link counted as working, `is_serving()` was true, and `missed`, `timeouts` and the counts of drops were all 0.
2. **A gateway's restart can lose orders uncounted.** Three were waiting at point 0 when the gateway restarted and the vehicle moved to point 1. They never came. After 194 later packets, `missed` and `timeouts` were 0, and only point 0's `waiting()` showed them.
3. **A lost release strands orders.** Three stayed at the old point for the whole 60 s. The new point counted a timeout, but `missed` was 0 until another packet was sent. The old point also refused `set_capacity(1)`, which is the open question in NOTES.md.
4. **A restart can go unnoticed.** When the vehicle and the gateway restarted together, `route.restarts` stayed 0, so there was no cue to send the job again. When a gateway restarted without raising its number, its first 100 packets were dropped as `stale`, and `missed` stayed 0.
5. **One lost request can drop packets that are already at the right point.** The vehicle tried a point with no wire, and came back to the one that held its 25 packets. That point's first request was lost. After the retry it forwarded the packets to itself, a fresh one overtook them, and 24 were dropped as `stale` and counted in `missed`. That happened in one of five timings.
6. **Two cut wires in a row overflow the buffer again and again.** That cost 86 packets in 2 minutes, all counted. The owner has already accepted this one.
7. **A gateway outage makes the vehicle avoid good points.** It came on during a 1 s outage, and then stayed at -88 dBm for over 20 s, beside a sound point at -50 dBm.
8. **A link that's always busy is never left.** At 500 packets a second, the vehicle stayed at -90 dBm for the whole 60 s, beside a point at -40 dBm.
9. **Nothing limits a capacity.** `set_capacity(1 << 56)` ended the whole program as out of memory, and `catch` didn't stop that. README.md doesn't warn of it. Forwarding 100,000 packets ahead of 100,000 held ones took 15 s, which is the square cost that it does mention.
