# roaming

A handover layer that moves a depot vehicle between radio access points. It passes the vehicle's undelivered packets along, and resists pointless switches between steel stacks.

It does no input or output and reads no clock. You carry its messages over your own radio and wires, and pass in the time. A packet's payload is any type that can be copied.

    stet add PATH/TO/THIS/FOLDER depot/roaming

```stet
import depot/roaming { Vehicle }

fn main() {
  var vehicle = Vehicle.new([0, 1])
  start = Clock.monotonic()

  // Point 1 is 10 dB better from 100 ms on, and the vehicle waits 500 ms to be sure of it.
  vehicle.note_scan(0, -70, start)
  for ms in 0..1000 by 100 {
    now = start + 1ms * ms
    if ms > 0 { vehicle.note_scan(1, -60, now) }
    if vehicle.roam(now) is some(handover) { Console.print("{ms} ms: point {handover.to}") }
  }
}
```

That prints `0 ms: point 0` and `600 ms: point 1`. **To move packets too, start from [demo/main.stet](demo/main.stet),** which wires up all three parts.

## The parts

Each vehicle has a `Vehicle` on board, a `Route` at the gateway, and a `Session` at each access point.

| Call | When |
|-|-|
| `vehicle.roam(now)` | Before each turn of the radio. It returns a `Handover` if the vehicle has moved. |
| `vehicle.next_scan(now)` | Next. If it returns a point, listen for that, and report with `note_scan`. |
| `vehicle.poll()` | Otherwise. Send it, and report with `receive`, which returns any new packet, or with `note_no_reply`. |
| `session.answer(poll, now)` | An access point has heard a poll. Send the reply, if there is one. |
| `session.receive(envelope)` | A wired message has come. |
| `session.next_outgoing()` | After either of those, even if there was no reply, until it returns none. |
| `route.send(payload)` | There's a packet for the vehicle. Send the envelope to `envelope.to.point`. It fails until a request has said where the vehicle is. |
| `route.switch(request)` | A `:to_gateway` message has come. Send the envelope, if there is one. |

A handover takes three wired hops. The new point hears a poll, holds fresh packets back and asks the gateway to switch. The gateway releases the old point. That forwards its undelivered packets and then an end marker, which ends the hold.

`session.counts()` says how many packets were delivered, forwarded, `overflowed`, `stale` or `abandoned`. `session.timeouts` counts pauses that ended with no marker, and `vehicle.missed` counts the gaps in what the vehicle got.

| Setting | Default | Meaning |
|-|-|-|
| `Settings.margin_db`, `dwell` | 6 dB, 500 ms | How much better another point has to be, and for how long |
| `Settings.smoothing` | 200 ms | Roughly how far back the smoothed signal looks |
| `Settings.lost_after`, `lost_polls` | 60 ms, 5 | How long polls go unanswered before a link counts as lost, and how many in a row. It takes both. |
| `Settings.trial` | 1 s | A visit has failed if it brought no new packet, and is left as a lost link whose silence began less than this long after joining |
| `Settings.avoid_for` | 30 s | How long a point is avoided after a failed visit, unless the vehicle joins it again. With 0 s, nothing is avoided. |
| `Settings.scan_interval` | 20 ms | The least time between scans, while polls are answered |
| `Settings.forget_after` | 500 ms | How long an unheard neighbor is remembered. Keep it above the time that 8 scans really take, which is more than 8 scan intervals on a slow or busy radio. |
| `Limits.capacity` | 32 packets | A session's buffer, which is set aside when it's made. [A cut wire may need more](#how-many-places). `set_capacity` changes it later. |
| `Limits.max_pause` | 50 ms | How long fresh packets may be held back. The default suits wired hops of up to 16 ms, and [slower ones need more](#how-long-a-pause). |
| `Limits.wire_timeout` | 200 ms | How long a visit may go with no wired message before the point stops answering its polls. Set it above a handover's wired hops, and below `trial`. |
| `Limits.check_in_interval` | 1 s | How often a polled point reminds the gateway where the vehicle is, once the visit's end marker has come. It has to be above 0. |

A point whose wire is cut goes quiet, so the vehicle leaves it and then avoids it. That only works if no wired message has come since the visit's first poll. **A wire that's cut later in a visit looks like a gateway with nothing to send,** and the vehicle stays. So stop answering polls when you know that the wire is down. If the old point is dead and there's nothing to send, a good wire is first heard from two hops after `max_pause`, so leave room for that in `wire_timeout` too.

While its visits keep failing, a vehicle tries each point that's in range in turn, so it soon finds one that works again. A point that has only just come into range has to be found by a scan first. Keep `avoid_for` above the time that a round of the failing points takes, or the strongest of them are preferred again.

To change a running session's capacity, up or down to as little as 1, call `session.set_capacity(64)`. `session.capacity()` says what it is now. The change applies at once, even during a pause, and sets aside or frees the memory. The session keeps its visit, packets, counts and timers, and there's nothing to send. It's for that session alone, and lasts until its next change, through later visits and restarts of the vehicle or the gateway. The old and the new memory are both held during the call.

**A capacity below `session.waiting()` is refused:** the call fails with `TooManyWaiting`, and changes nothing. To get down to 8 places, take back what's free with `session.set_capacity(max(8, session.waiting()))`, and call it again once more packets have gone.

Only packets to the vehicle are handled, and messages are trusted, so authenticate them below this layer.

## How long a pause

On wires that keep order and lose nothing, a handover loses no packet if the buffers have room and its end marker comes within `max_pause`. Go by your slowest wired hop.

- **One handover needs more than 3 hops.** So do any number that are at least a hop apart. 70 ms is enough for hops of 20 ms, and 100 ms for hops of 30 ms.
- **Quicker handovers need more,** since each marker waits for the one before. Any n in a row need more than n + 2 hops, less the time from the first to the last. A handover's time is when the new point first hears a poll, and a vehicle's restart counts as one. With hops of 20 ms, three that are 5 ms apart need more than 90 ms.
- **With the default `Settings`, more than 4 hops is always enough,** for hops of up to 60 ms and a vehicle that doesn't restart. Its visits last at least 60 ms, but lost polls can bring two handovers together.

Keep `wire_timeout` at least as long as the pause that you need.

**A shorter pause still ends on time, and can cost the forwarded packets.** The new point counts a timeout and hands over the fresh ones. Those that are forwarded after that are dropped, and counted as `stale` and in `missed`. With hops of 20 ms, the default pause and 100 packets a second, a handover after a lost link drops about 11.

## How many places

While the vehicle tries a point with no wire, its packets wait at the last point that had one. They're then forwarded, all at once, to the next point that works. **Both of those points need the places,** so enlarging only the one that overflows just moves the loss. The point with no wire needs none. If you can't tell which wire will be cut, enlarge them all.

One such visit needs a place for each packet that's sent in this time, rounded up:

    wire_timeout + leaving + 3 wired hops + 12 radio turns

`leaving` is how long it can take to give up a link and find another: `lost_after`, 2 turns for each of `lost_polls`, or 4 turns for each point that the vehicle lists, whichever is longest. **Count it twice if the visit follows a lost link,** as most handovers do. That takes it that the pause is long enough, that a point that works is in range, and that the radio loses nothing and was keeping up. Add places for any backlog or gap in coverage.

With the defaults, 100 packets a second, and turns and hops of 2 ms:
- **The default 32 places are enough if the vehicle left a working link,** and that point stays in range.
- **After a lost link, they can fall short.** The rule gives 35 for a list of up to 7 points, and 103 for 50. With 3 points, 34 were just enough, and the default lost 2 packets.
- Two such visits in a row overflow the default too.

Whatever doesn't fit is counted as `overflowed`, and in `missed`.

## Restarts

Any part may restart alone, and service comes back by itself. An access point just makes new sessions. The vehicle and the gateway each need a start number, from 1 (the default) to 4,294,967,295, as in `Vehicle.new(points, start: 2)` and `Route<Text>.new(start: 2)`. Raise it by any amount at each restart, and save nothing else. Carry every field of a message, since a `start` or `gateway_start` that's left out is taken to be 1.

- **When the vehicle restarts,** it joins a point by an ordinary handover. Its waiting orders are out of date, so the points drop them as `abandoned`, and packets are numbered from 1 again. `route.restarts` goes up by one, which is your cue to send the current job again.
- **When the gateway restarts,** it can't send until a handover or a check-in tells it where the vehicle is. The old gateway's packets are still delivered, until the vehicle has had a later one. A vehicle's first joining isn't counted in `restarts`, so a new gateway can't tell whether the vehicle restarted too.

There are two limits:
- **A start number that isn't raised can't be detected.** The part is taken for its earlier self, and packets may be lost uncounted, or go to the wrong start.
- **`missed` can't count an earlier gateway's last packets,** such as those left at a point that the new gateway never knew of. It counts the numbers skipped within each start of the gateway, and no later number shows that those were sent.

## A simulated depot

Ten forklifts drive for ten minutes among 15 stacks and 12 masts, and each is sent 100 packets a second. `--forklifts` and `--shift` change that. A bounce is a return within 2 seconds, and a forced handover follows a lost link.

    stet build demo/depot/main.stet -o tmp/depot && tmp/depot

               handovers  bounces  forced  delivered  forwarded  overflowed  missed  reordered  worst delay
    defaults         324        0     198    599,988      1,426           0       0          0        124ms
    no margin     16,953   10,325      15    599,988     13,844           0       0          0         72ms
    4 places         339        0     198    599,306        912         682     682          0        146ms

On one core, bench/main.stet measured about 55 ns to take a packet from the gateway to the vehicle, and 1.4 µs for a handover that fills the buffer. A handover's cost can grow with the square of `capacity`, which is meant to be small.

## What's proved

These rules take it that start numbers are raised, and that the times, readings and unanswered polls that you report are true. None of them says that a packet does reach the vehicle. That's only tested.

**One point at a time**
- Whatever state the points are in, and however late a poll or a reply comes, a vehicle takes packets only from the point that it chose last. A point answers only polls that name it.
- At most one point says `is_serving()`, until a pause times out, or a point or the gateway restarts. That holds for any number of points, through a vehicle's restarts, and on wires that lose, delay, reorder and repeat messages.
- After such a timeout or restart, an old point may still say that it serves, though it can't get a packet to the vehicle. Among the points that get their end markers for later visits, at most one says so. A new gateway first has to hear of the last visit that the old one knew of, or a later one.
- When a point sends an end marker it has stopped serving and emptied its buffer, unless the vehicle has come back.

**Packets**
- The gateway numbers packets one after another, and a vehicle takes them only in rising order, by the gateway's start and then by number. `missed` is exactly the numbers that it skipped within each of those starts.
- A buffer never holds more packets than its capacity. Every packet that reaches it is waiting there or is in exactly one of the counts, and `overflowed` counts exactly the new packets that found it full.
- A waiting packet leaves its session in only three ways: it's forwarded, the vehicle confirms it or a later one, or the point hears that the vehicle has restarted. A point's own restart loses its waiting packets and its counts.
- `set_capacity` fails exactly when more packets are waiting than would fit. Otherwise it sets the capacity, which no other call changes. It alters nothing else: it keeps the waiting packets in order, sends nothing, and moves no timer. It keeps no room for packets that are still on their way, so shrinking in a pause can make the forwarded ones overflow.
- A new point asks the gateway to switch. Until its end marker comes, it asks again at each poll that's `max_pause` or more after it last asked. `timeouts` counts exactly the pauses that such a poll ended.
- When the gateway switches, it releases the last point that it knew of. If the release arrives, that point forwards all that it has, unless the vehicle has come back or restarted. It then sends an end marker, as soon as it has had its own. A release that's a repeat, or that a later one has overtaken, gets no marker.
- A point forwards packets only if its latest release names a visit at another point, and it has had no message about a visit of its own that's later than that one. So trips that the gateway never learns of don't move a vehicle's packets from its point.
- A pause ends at its end marker, or else at the first poll that comes `max_pause` or more after it began. From then on, a poll is offered the oldest packet in the buffer.
- A point answers every poll that names it, unless it knows that the visit is over, or it has gone quiet.
- It goes quiet exactly when a poll of the current visit finds that `wire_timeout` has passed since the visit's first poll, no wired message has come in that time, and the buffer is empty. A quiet point doesn't say that it serves, and still asks the gateway. Any wired message or a new visit ends the quiet.
- A reply says `has_more` exactly when the point is pausing or has another packet waiting. After such a reply the vehicle doesn't scan until it has had another, or a poll has gone unanswered.

**Restarts**
- A packet is meant for the vehicle's start that the gateway knew of when sending it, and no other start gets it. Across all restarts of all three parts, and any changes of capacity, packets come in the order that they were sent, and none twice, however messages are lost, delayed or repeated.
- The gateway numbers packets from 1 again, and adds one to `restarts`, exactly when it goes over from one start of the vehicle to a later one.
- A point learns of a later start from a poll for that point, or from any wired message that names it, and then ignores the polls of earlier starts. `abandoned` counts exactly the packets for those starts, whether those were waiting or come later, and they take no room.
- Once a visit's end marker has come, the point checks in at each poll that's `check_in_interval` or more after it last asked. That's no pause and no timeout, and the point doesn't go quiet in that visit. A new gateway goes by the first request or check-in that it gets.

**Roaming**
- Every reply of the current visit and every scan that hears a point is a reading, however weak. It moves that point's smoothed signal toward it, by the time since the last reading as a share of `smoothing`, and at most all the way. A point that's new or has been forgotten starts at its reading. A handover keeps every signal as it was.
- A link works from its handover on, except while the polls since its last reply have gone unanswered for `lost_after` and number at least `lost_polls`. An empty reply counts, and one from an earlier visit doesn't.
- A working link is left only for a point whose smoothed signal has stayed better by the margin for all of `dwell`. That goes by the readings alone, however few. With the defaults, two that are 500 ms apart are enough, and the last may be 500 ms old.
- A lost link is left only for a point that has been heard since the silence began.
- A point is avoided exactly when its latest visit failed, and was left less than `avoid_for` ago. A working link is never left for an avoided point.
- `roam` does move when these rules let it go to a point that was heard within `forget_after`, and takes the strongest such point that isn't avoided. If the link is lost and they're all avoided, it still moves, to the one that failed first. A lead has to start again after a handover, a scan that hears nothing, or a gap of over `forget_after`.

The proofs are checked with `Int` payloads, and cover calls that return. The laws about many calls are in [proved.stet](proved.stet) and [proofs/](proofs).

## What's only tested

- The parts together, through overlapping handovers. On wires that keep order and lose nothing, and with a `max_pause` that's [long enough for them](#how-long-a-pause), every pause ends by its marker, and only a counted overflow loses a packet. That advice is checked with hops of up to 100 ms, and up to 8 handovers in a row. With room in the buffers, wires that repeat messages lose none. With timeouts, restarted points, lost, repeated and reordered messages, and late polls and replies, service comes back and the payloads arrive in the order that they were sent.
- That a vehicle which comes back from trips that the gateway never heard of gets all that waited for it, whatever the wires lose.
- That a vehicle gets new packets again after any restarts of itself and the gateway, in the middle of handovers and beside all those faults, and that `missed` then counts only its own start's packets.
- That a vehicle settles at a point that works, and gets its packets, beside others that ignore polls or have no wire. If they all fail and then one is mended or comes into range, it's soon tried, with lists of up to 50 points and radio turns of up to `forget_after`.
- That a change of capacity sets aside just the memory that a new session would. That the old memory is freed was measured by hand.
- That filling a buffer takes no more memory than was set aside, whatever has restarted, and that learning of a restart takes none. What a payload owns is extra, and so are a few bytes for each further release while a point still owes an end marker.
- The advice on how many places a visit to a point with no wire needs, with lists of up to 50 points, turns of up to 10 ms and hops of up to 30 ms.
- Which of `delivered` and `stale` a packet is counted in.
- That a vehicle does scan, how often and for which points, and learning which point follows which.
- The default settings.

It's checked at run time that an envelope is given to the session of the point that it names, and that `missed` stays within 2^56.
