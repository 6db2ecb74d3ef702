// The smallest whole setup: one vehicle, two access points and the gateway, with calls in place of
// radios and wires. The vehicle drives behind a stack while its orders are queued at point 0.
import roaming { Outgoing, Point, Route, Session, Vehicle }

// The wired network. A real one would send each message to the machine that it's for.
fn carry(
  edit wire: Deque<Outgoing<Text>>,
  edit route: Route<Text>,
  edit sessions: [Session<Text>],
) {
  while wire.pop_front() is some(outgoing) {
    match take outgoing {
      :to_gateway(request) => if route.switch(request) is some(envelope) {
        wire.push_back(:to_point(envelope))
      }
      :to_point(envelope) => {
        edit session = sessions[envelope.to.point]
        session.receive(envelope)
        while session.next_outgoing() is some(next) { wire.push_back(next) }
      }
    }
  }
}

// The radio. Point 0 is hidden after 100 ms, and point 1 comes into view.
fn signal(point: Point, ms: Int) -> roaming.Dbm? {
  if (point == 0) == (ms < 100) { -60 } else { none }
}

fn main() {
  points: List<Point> = [0, 1]
  var vehicle = Vehicle.new(points), route = Route<Text>.new()
  var sessions = points.map(point => Session<Text>.new(point))
  var wire = Deque<Outgoing<Text>>()
  start = Clock.monotonic()

  for ms in 0..210 by 2 {
    now = start + 1ms * ms
    if ms % 40 == 20 {
      wire.push_back(:to_point(route.send("order {route.sent + 1}")))
    }

    carry(edit wire, edit route, edit sessions)

    if vehicle.roam(now) is some(handover) {
      Console.print("{ms} ms: joined point {handover.to} ({handover.reason})")
    }

    // The radio does one thing in each turn: it scans if it can be spared, and otherwise polls.
    if vehicle.next_scan(now) is some(point) {
      vehicle.note_scan(point, signal(point, ms), now)
    } else if vehicle.poll() is some(poll) {
      point = poll.visit.point
      reading = signal(point, ms)
      answer = if reading is none { none } else { sessions[point].answer(poll, now) }

      // A point that gives no reply may still have something to ask the gateway.
      while sessions[point].next_outgoing() is some(next) { wire.push_back(next) }
      if answer is some(reply) and reading is some(dbm) {
        if vehicle.receive(reply, dbm, now) is some(packet) {
          Console.print("{ms} ms: {packet.payload}, from point {point}")
        }
      } else {
        vehicle.note_no_reply(now)
      }
    }
  }
}
