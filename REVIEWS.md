# Reviews

## 2027-01-07, of cdd475c

One small bug, in memory use. No packet came twice, out of order or to the wrong start.

### What was tried
All of it went through the public calls, from callers that aren't committed.
- 6,000 timed runs with real scanning and roaming, 2 to 12 points, lossy radios and changes of capacity. Half had sound wires, and there every loss was a counted overflow. The rest had lost and slow messages, cut wires, gateway outages, and restarts of all three parts. Afterward service always came back, and the vehicle ended up at the best point.
- The README's example as an added package, its advice on shrinking, the demo and the depot's table. All are as it says.
- A tie with no margin, 65,536 points, and a million `Text` packets forwarded into a pause (46 ms).
- What a buffer allocates as it fills, before and after a restart of the vehicle.
- The gaps that README.md and NOTES.md name, which are listed below.

### Bug: after a vehicle restarts, a buffer can take twice the memory that was set aside
- **Input.** Make a `Session<Int>`, and call `set_capacity(130)`. Then `receive` packets 1 to 130, addressed to `Visit { number: 1, point: 0, start: 2 }`.
- **Right answer.** Filling the buffer allocates nothing, just as with `start: 1`. The ticket has the memory set aside at the change, which lasts "through restarts of the vehicle", and README.md says that it's set aside too. A mast that's short of memory counts on that, and forklifts restart at every battery change.
- **What it did.** The change set aside 4,160 bytes, and filling the buffer allocated 4,032 more, by `sim.bytes_allocated` in a test. In a built program, 1,100,000 places peaked at 26 MiB when filled for start 1, and at 52 MiB when filled again for start 2. Capacities of 6, 40 and 100 also allocated more, and 32 (the default) and 64 didn't. A capacity that's given to `Session.new` does the same.

### For the owner to decide
These keep to the rules as they're written, but could hurt a user. The worst is first. Settings are the defaults, with 100 packets a second unless a number is given.
1. **A wire that's cut in the middle of a visit loses everything, with no warning.** In the next 60 s the vehicle got none of 6,000 packets, and stayed there although another point was only 2 dB weaker. The link counted as working, `is_serving()` was true, and `missed`, `timeouts` and the counts of drops were all 0.
2. **A gateway's restart can lose orders uncounted.** Three were waiting at point 0 when the gateway restarted and the vehicle moved to point 1. They never came. After 194 later packets, `missed` and `timeouts` were 0, and only point 0's `waiting()` showed them.
3. **A lost release strands orders.** Three stayed at the old point for the whole 60 s. The new point counted a timeout, but `missed` was 0 until another packet was sent. The old point also refused `set_capacity(1)`, which is the open question in NOTES.md.
4. **A restart can go unnoticed.** When the vehicle and the gateway restarted together, `route.restarts` stayed 0, so there was no cue to send the job again. When a gateway restarted without raising its number, its first 100 packets were dropped as `stale`, and `missed` stayed 0.
5. **One lost request can drop packets that are already at the right point.** The vehicle tried a point with no wire, and came back to the one that held its 25 packets. That point's first request was lost. After the retry it forwarded the packets to itself, a fresh one overtook them, and 24 were dropped as `stale` and counted in `missed`. That happened in one of five timings.
6. **Two cut wires in a row overflow the buffer again and again.** That cost 86 packets in 2 minutes, all counted. The owner has already accepted this one.
7. **A gateway outage makes the vehicle avoid good points.** It came on during a 1 s outage, and then stayed at -88 dBm for over 20 s, beside a sound point at -50 dBm.
8. **A link that's always busy is never left.** At 500 packets a second, the vehicle stayed at -90 dBm for the whole 60 s, beside a point at -40 dBm.
9. **Nothing limits a capacity.** `set_capacity(1 << 56)` ended the whole program as out of memory, and `catch` didn't stop that. README.md doesn't warn of it. Forwarding 100,000 packets ahead of 100,000 held ones took 15 s, which is the square cost that it does mention.

## 2027-01-07, second review, of 3af5647

Three bugs: a vehicle can pass over a working point for half a minute, and two of README.md's promises about loss don't hold. All the losses were counted, and no packet came twice or out of order. The memory bug above is still open.

### What was tried
This review looked where the first didn't, through the public calls, from callers that aren't committed. Unless it says otherwise, settings are the defaults, a radio turn and a wired hop take 2 ms each, and 100 packets are sent a second.
- 20,000 runs with random `Settings` and `Limits`, 1 to 30 points, lossy radios and changes of capacity, on sound wires with no pause timing out. That was 678,555 handovers. The points' `delivered` always added up to what the vehicle got, nothing was `stale` or stranded, and the vehicle ended at the best point. In an earlier 4,000, eight didn't settle, and they did once `wire_timeout` was above the wired hops, as README.md asks.
- Faulty points among 3 to 129 listed ones, radio turns of 1 to 20 ms, slow and one-way wires, and lost scans and polls.
- What a buffer allocates when it wraps around, takes packets out of order, is copied, or refills after forwarding. It allocated nothing.
- From another project, polls, replies, requests and packets carried as JSON, with a record as the payload and the highest point and start numbers.
- The depot with odd arguments, 150 forklifts and an 8-hour shift, the benchmark, and `stet release`. All were sound.

### Bug 1: a vehicle swaps between two dead points for 28 s, beside one that works
- **Input.** The vehicle lists points 0 to 7, and a radio turn takes 5 ms. It's served by point 3 at -60 dBm, which goes out of range at 1 s. From then on it hears points 0, 1 and 2 at -70, -50 and -52 dBm, and no others. Those three have no wire, and point 0 gets its wire back at 3 s. The radio loses nothing.
- **Right answer.** The vehicle tries point 0 again within a second or so. All three are avoided, and then it should take "the one that failed first", which is point 0. README.md also says that it settles at a point that works, beside others that have no wire. When it lists 7 points or 9, packets come again at 3.2 s and 3.5 s.
- **What it did.** Packets came again at 31.6 s, once `avoid_for` had run out. In that time it made 108 handovers, all but the last between points 1 and 2, although its scans heard point 0 111 times. It lost 3,025 packets, against 212 and 239. No proved rule is broken, since NOTES.md only lets it choose a point "heard since the silence began".
- **How often.** It depends on the number of points and the radio's timing. It also happened with 22 points, with 6 or 16 points at 8 ms a turn, and with 24 or 47 at 2 ms when point 0 ignored polls for the first 2 s. A lossy radio shortens it. In a like run that lost 1% of polls, the median wait was 3.9 s and the worst of 21 was 13 s.

### Bug 2: one cut wire overflows the default buffer, if the link before it was lost
- **Input.** Point 0 is at -60 dBm, and goes out of range at 1 s. Point 1 is at -65 dBm and has no wire. Point 2 is at -70 dBm and works.
- **Right answer.** Nothing is lost. README.md says of a point with no wire, "At 100 packets a second the default buffer covers one such visit", and the owner has only accepted a loss for two in a row. This is the usual kind of handover: 198 of the depot's 324 follow a lost link.
- **What it did.** The vehicle joined point 1 at 1.064 s and point 2 at 1.326 s. One packet overflowed at point 0 and one at point 2, and `missed` was 2. Two other timings lost 1 each, and it was the same among 12 and 50 points. Without point 1, nothing was lost.

### Bug 3: sound wires lose the forwarded packets once a hop takes 17 ms, and README.md says that they can't
- **Input.** Point 0 is at -60 dBm, and goes out of range at 1 s. Point 1 is at -70 dBm. Every wired hop takes 17 ms, and the wires keep order and lose nothing.
- **Right answer.** README.md says, "On wires that keep order and lose nothing, every pause ends by its marker, and only a counted overflow loses a packet." It tells the user to set `wire_timeout` above the wired hops, but not `max_pause`. NOTES.md's rule 5 allows this loss, so it may be README.md that's wrong.
- **What it did.** The pause timed out, 10 packets were dropped as `stale`, and `missed` was 10, with no overflow. At 16 ms a hop nothing was lost, and at 30 ms 13 were.

### For the owner to decide
These keep to the rules as they're written, and aren't in the list above. The worst is first.
1. **A vehicle that restarts without raising its number can get nothing at all.** The number is 1 if it's left out. After 20 visits the vehicle restarted that way, and got none of the next 6,000 packets. It stayed on its link with `missed` at 0, and only the point's `overflowed` showed it. README.md says just that packets "may be lost".
2. **Enlarging only the mast that overflows can save nothing.** That's the ticket's cure. A 500 ms gap in coverage overflowed 19 packets at point 0. With 64 places there, the same 19 overflowed at point 1 as they were forwarded. With 64 at both, none did. README.md says only that "a larger `capacity` prevents it".
3. **A few lost scans keep a vehicle on a far worse link.** It was at -85 dBm, beside one other point at -50 dBm. With no scans lost it moved in 0.6 s. With 20% lost the median of 21 runs was 20 s, and with 30% it was over 7 minutes.
4. **A loud point that misses most polls is joined again and again.** One packet is enough to keep it from being avoided. With a -50 dBm point missing 70% of polls, beside a sound one at -70 dBm, a minute had 23 handovers and 372 overflows.
5. **A wire that can send but not receive loses packets at every try.** The gateway switches to that point, so they don't wait at the last one. That cost 106 packets in 2 minutes, which `missed` counted and no point's counts did.
