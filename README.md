# roaming

This package moves a depot vehicle between radio access points without dropping the packets that were waiting for it. It also keeps the vehicle from switching pointlessly as it passes between steel stacks.

It does no input or output, and reads no clock. You carry its messages over your own radio and wires, and pass in the time. A packet's payload can be of any type that can be copied.

## Getting packets across a handover

Each vehicle has a `Vehicle` on board, a `Route` at the gateway, and a `Session` at each access point. When the vehicle moves, the new point holds fresh packets back and asks the gateway to switch. The gateway releases the old point, which forwards its undelivered packets and then an end marker. The marker ends the pause.

This is [demo/main.stet](demo/main.stet), which you can copy as a starting point:

```stet
// The smallest whole setup: one vehicle, two access points and the gateway, with calls in place of
// radios and wires. The vehicle drives behind a stack while its orders are queued at point 0.
import roaming { Outgoing, Point, Route, Session, Vehicle }

// The wired network. A real one would send each message to the machine that it's for.
fn carry(
  edit wire: Deque<Outgoing<Text>>,
  edit route: Route<Text>,
  edit sessions: [Session<Text>],
) {
  while wire.pop_front() is some(outgoing) {
    match take outgoing {
      :to_gateway(request) => if route.switch(request) is some(envelope) {
        wire.push_back(:to_point(envelope))
      }
      :to_point(envelope) => {
        edit session = sessions[envelope.to.point]
        session.receive(envelope)
        while session.next_outgoing() is some(next) { wire.push_back(next) }
      }
    }
  }
}

// The radio. Point 0 is hidden after 100 ms, and point 1 comes into view.
fn signal(point: Point, ms: Int) -> roaming.Dbm? {
  if (point == 0) == (ms < 100) { -60 } else { none }
}

fn main() {
  points: List<Point> = [0, 1]
  var vehicle = Vehicle.new(points), route = Route<Text>.new()
  var sessions = points.map(point => Session<Text>.new(point))
  var wire = Deque<Outgoing<Text>>()
  start = Clock.monotonic()

  for ms in 0..210 by 2 {
    now = start + 1ms * ms
    if ms % 40 == 20 {
      wire.push_back(:to_point(route.send("order {route.sent + 1}")))
    }

    carry(edit wire, edit route, edit sessions)

    if vehicle.roam(now) is some(handover) {
      Console.print("{ms} ms: joined point {handover.to} ({handover.reason})")
    }

    // The radio does one thing in each turn: it scans if it can be spared, and otherwise polls.
    if vehicle.next_scan(now) is some(point) {
      vehicle.note_scan(point, signal(point, ms), now)
    } else if vehicle.poll() is some(poll) {
      point = poll.visit.point
      reading = signal(point, ms)
      answer = if reading is none { none } else { sessions[point].answer(poll, now) }

      // A point that gives no reply may still have something to ask the gateway.
      while sessions[point].next_outgoing() is some(next) { wire.push_back(next) }
      if answer is some(reply) and reading is some(dbm) {
        if vehicle.receive(reply, dbm, now) is some(packet) {
          Console.print("{ms} ms: {packet.payload}, from point {point}")
        }
      } else {
        vehicle.note_no_reply(now)
      }
    }
  }
}
```

Run it from this folder:

    stet run demo/main.stet

It prints:

```text
2 ms: joined point 0 (first_link)
22 ms: order 1, from point 0
62 ms: order 2, from point 0
164 ms: joined point 1 (link_lost)
166 ms: order 3, from point 1
168 ms: order 4, from point 1
182 ms: order 5, from point 1
```

Orders 3 and 4 were sent to point 0 while it was hidden, and came through point 1. In a project of your own, run `stet add PATH/TO/THIS/FOLDER depot/roaming`, and write `import depot/roaming` in place of `import roaming`.

## What's proved and what's only tested

These rules are proved, as are [the finer ones](#the-finer-rules) below. They assume that you raise [start numbers](#restarts), and report times, readings and unanswered polls truly.

- A vehicle takes packets only from the point that it chose last, however late a poll or a reply comes.
- It gets them in the order that they were sent, and none twice, whatever restarts and however messages are lost, delayed or repeated.
- A buffer never holds more than its capacity. Every packet that reaches it is still waiting or is in exactly one count, so every overflow is counted.
- A pause ends at its end marker, or else at the first poll that comes `max_pause` or more after it began.
- A working link is left only for a point whose smoothed signal has stayed better by the margin for all of `dwell`.

**That a packet does reach the vehicle is only tested.** The tests show these things too:

- On wires that keep order and lose nothing, with a long enough pause, only a counted overflow loses a packet. With room in the buffers, repeated messages lose none.
- Service comes back after any mix of lost messages, timeouts and restarts. If the gateway never learns that a vehicle was away, it gets all that waited for it.
- A vehicle scans, learns which point follows which, and settles at a point that works beside others that don't.
- Filling a buffer takes no more memory than was set aside, apart from what the payloads own.
- The defaults are as listed below, and the advice on pauses and places is enough. Pauses are tried with hops of up to 100 ms and 8 handovers in a row. Places are tried with up to 50 points, hops of 30 ms and radio turns of 10 ms.

Read [the limits](#limits) before you rely on the package.

## Calls, settings and counts

Call `vehicle.roam` before each turn of the radio, and then scan or poll, as the example does. After each `session.answer` or `session.receive`, call `session.next_outgoing` until it returns none, even if there was no reply.

A vehicle takes `Settings`, and a session takes `Limits`.

| Setting | Default | Meaning |
|-|-|-|
| `Settings.margin_db`, `dwell` | 6 dB, 500 ms | Another point has to be this much better, for this long. |
| `Settings.smoothing` | 200 ms | The smoothed signal looks back roughly this far. |
| `Settings.lost_after`, `lost_polls` | 60 ms, 5 | A link is lost once polls have gone unanswered for this long, and this many in a row. |
| `Settings.trial` | 1 s | A visit has failed if it brought no new packet, and is left as a lost link whose silence began less than this long after joining. |
| `Settings.avoid_for` | 30 s | A point is avoided for this long after a failed visit, unless it's joined again. Keep it above the time that a round of the failing points takes. |
| `Settings.scan_interval` | 20 ms | While polls are answered, scans are at least this far apart. |
| `Settings.forget_after` | 500 ms | An unheard neighbor is remembered for this long. Keep it above the time that 8 scans really take on your radio. |
| `Limits.capacity` | 32 packets | A session sets aside this many places when it's made. |
| `Limits.max_pause` | 50 ms | Fresh packets may be held back for this long. |
| `Limits.wire_timeout` | 200 ms | A point stops answering polls if a visit goes this long without a first wired message. Keep it above `max_pause` plus 2 wired hops, and below `trial`. |
| `Limits.check_in_interval` | 1 s | A polled point reminds the gateway this often where the vehicle is. It has to be above 0. |

`session.counts()` says how many packets were delivered, forwarded, `overflowed`, `stale` or `abandoned`. `session.timeouts` counts the pauses that ended with no marker, and `vehicle.missed` counts the packet numbers that the vehicle skipped.

## Advice

### How long a pause

A handover's end marker has to come within `max_pause`, so go by your slowest wired hop. The default suits hops of up to 16 ms.

- **One handover needs more than 3 hops,** and so do any number that are at least a hop apart. 70 ms is enough for hops of 20 ms, and 100 ms for hops of 30 ms.
- **Any n handovers in a row need more than n + 2 hops,** less the time from the first to the last, since each marker waits for the one before. Time each from when the new point first hears a poll, and count a vehicle's restart as one.
- **With the default `Settings`, more than 4 hops is always enough,** for hops of up to 60 ms and a vehicle that doesn't restart.

A shorter pause counts a timeout, and the forwarded packets that come too late are counted as `stale` and in `missed`.

### How many places

While the vehicle tries a point with no wire, its packets wait at the last point that had one, and then go all at once to the next that works. **Both of those points need the places,** and the one with no wire needs none. One such visit needs a place for each packet that's sent in this time, rounded up:

    wire_timeout + leaving + 3 wired hops + 12 radio turns

`leaving` is the longest of `lost_after`, 2 turns for each of `lost_polls`, and 4 turns for each point that the vehicle lists. **Count it twice if the visit follows a lost link,** as most handovers do. This assumes a long enough pause, a working point in range, and a radio that loses nothing and was keeping up. Add places for any backlog or gap in coverage.

With the defaults, 100 packets a second, and turns and hops of 2 ms, 32 places are enough if the vehicle left a working link that stays in range. After a lost link, the rule gives 35 for a list of up to 7 points, and 103 for 50.

`session.set_capacity(64)` changes one session's places at once, to as few as 1, and sets aside or frees the memory. It holds both the old and the new memory during the call. It fails with `TooManyWaiting` if the waiting packets wouldn't fit, so to get down to 8, ask for `max(8, session.waiting())`, and ask again later.

### Restarts

Any part may restart alone, and service comes back by itself. An access point just makes new sessions. The vehicle and the gateway each need a start number, from 1 (the default) to 4,294,967,295, as in `Vehicle.new(points, start: 2)` and `Route<Text>.new(start: 2)`. Raise it by any amount at each restart, and save nothing else. Carry every field of a message, since a start that's left out is taken to be 1.

- **A vehicle that restarts** joins a point by an ordinary handover, and its waiting packets are dropped as `abandoned`. `route.restarts` goes up by one, which is your cue to send the current job again.
- **A gateway that restarts** can't send until a handover or a check-in says where the vehicle is. As before a vehicle's first joining, `route.send` fails with `NotAttached`. The old gateway's packets are still delivered and forwarded until the vehicle has had a later one, and then they're `stale`.

## Limits

Only packets to the vehicle are handled. Messages are trusted, so authenticate them below this layer.

**Wires**
- A wire that's cut in the middle of a visit looks like a gateway with nothing to send. The vehicle stays and gets nothing, and no count shows it, so stop answering polls when you know that the wire is down.
- A wire that sends and can't receive loses packets at each try, since the gateway switches to that point. Only `missed` counts them.
- A lost release leaves packets at the old point, and `missed` counts them only once a later one comes.
- The default buffer can overflow on one cut wire after a lost link, or on two in a row. The default pause is too short for hops of 17 ms or more. Those losses are counted.

**Roaming**
- Lost scans put off a move, since each one starts the better point's lead again.
- A link that's always busy leaves no time to scan, so it may never be left for a better one.
- A loud point that misses most polls is joined again and again, since one packet keeps it from being avoided.
- An outage of the gateway can make good points avoided, since visits fail while it lasts. The vehicle may then stay on a much weaker link for all of `avoid_for`.
- A vehicle whose visits keep failing tries each point in range in turn only while the failing ones stay avoided. After that it prefers the strongest again. The default `avoid_for` covers about 100 of them, at 2 ms a radio turn.

**Restarts**
- A start number that isn't raised can't be detected. Such a vehicle can get nothing at all, or packets that were meant for its earlier self. Such a gateway's first packets can be dropped as `stale`, without showing in `missed`.
- `missed` can't count an earlier gateway's last packets, since no later number shows that they were sent.
- A new gateway can't tell whether the vehicle restarted too, since a first joining isn't counted in `route.restarts`.
- A point that restarts loses its waiting packets and its counts.

**Capacity**
- Too large a capacity ends the program, which runs out of memory. No `catch` stops that, so check a number that comes from outside.
- A handover's cost can grow with the square of the capacity, which is meant to be small.
- Shrinking a buffer in a pause can make the forwarded packets overflow.

## The finer rules

These are proved too, in the claims beside the code, in [proved.stet](proved.stet) and in [proofs/](proofs). The proofs use `Int` payloads, and cover calls that return. [NOTES.md](NOTES.md) has the remaining rules.

**Handovers**
- At most one point says `is_serving()`, until a pause times out, or a point or the gateway restarts. After that an old point may still say so, though it can't get a packet to the vehicle. At most one does among the points that get their markers for later visits, once a new gateway has caught up with the old one.
- A new point asks the gateway to switch. Until its marker comes, it asks again at each poll that's `max_pause` or more after it last asked. From then on it checks in, in the same way, every `check_in_interval`.
- The gateway releases the last point that it knew of. If the release arrives, that point forwards all that it has, unless the vehicle has restarted. It keeps its packets if the release names a visit of its own, or it has had a message about a later one.
- Each release that isn't a repeat or overtaken gets a marker, once the point has had its own. By then the point has stopped serving and emptied its buffer, unless the vehicle is back.
- A point answers only polls that name it. It answers them all unless it knows that the visit is over, or has gone quiet. Outside a pause, it offers its oldest packet.
- It goes quiet when a poll finds its buffer empty, `wire_timeout` or more after the visit's first poll, with no wired message in that time. It then doesn't say that it serves, and still asks the gateway. Any wired message or a new visit ends the quiet.

**Packets**
- Each start of the gateway numbers packets from 1, and does so again for each later start of the vehicle. `missed` is exactly the numbers that the vehicle skipped within each start of the gateway.
- A packet is meant for the vehicle's start that the gateway knew of when sending it, and no other start gets it. A point learns of a later start from a poll for that point or any wired message that names it. It then ignores the earlier starts' polls, and abandons their packets, whether those were waiting or come later.
- A waiting packet leaves its session only if it's forwarded or abandoned, or the vehicle confirms it or a later one. A full buffer drops the packet that arrives.
- `set_capacity` fails exactly when the waiting packets wouldn't fit, and then changes nothing. Otherwise it changes only the capacity, which no other call does.

**Roaming**
- Every reply of the current visit is a reading and ends a silence, however weak or empty it is. A reply from an earlier visit is ignored.
- A reply says `has_more` exactly when the point is pausing or has another packet waiting. The vehicle then doesn't scan until it has had another reply, or a poll has gone unanswered.
- A reading moves a point's smoothed signal toward it, by the time since the last one as a share of `smoothing`, and at most all the way. A new or forgotten point starts at its reading, and a handover changes no signal.
- A lead goes by the readings alone, so two that are `dwell` apart are enough, and a tie is no lead. It starts again after a dip below the margin, a handover, a scan that hears nothing, or a gap of over `forget_after`.
- A working link is never left for an avoided point. A lost link needs no margin, but is left only for a point that has been heard since the silence began.
- `roam` moves whenever these rules allow a point that was heard within `forget_after`, and takes the strongest that isn't avoided. If the link is lost and they're all avoided, it takes the one whose latest failure came first.

Which of `delivered` and `stale` a packet is counted in is only tested, and that a change of capacity frees the old memory was measured by hand. It's checked at run time that an envelope is given to the session of the point that it names, and that `missed` stays within 2^56.

## A simulated depot

Ten forklifts drive for ten minutes among 15 stacks and 12 masts, and each is sent 100 packets a second. `--forklifts` and `--shift` change that. A bounce is a return within 2 seconds, and a forced handover follows a lost link.

    stet build demo/depot/main.stet -o tmp/depot && tmp/depot

               handovers  bounces  forced  delivered  forwarded  overflowed  missed  reordered  worst delay
    defaults         324        0     198    599,988      1,426           0       0          0        124ms
    no margin     16,953   10,325      15    599,988     13,844           0       0          0         72ms
    4 places         339        0     198    599,306        912         682     682          0        146ms

On one core, [bench/main.stet](bench/main.stet) measured about 40 ns to take a packet from the gateway to the vehicle, and 1.1 µs for a handover that fills the buffer.
