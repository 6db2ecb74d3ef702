// A vehicle or the gateway restarts alone. Buffers have 4 places, and wires take no time.
import roaming { Counts, Envelope, Limits, Packet, Point, Route, Session, Vehicle }

data Site {
  vehicle: Vehicle = Vehicle.new([0, 1]),
  route: Route<Text> = Route<Text>.new(),
  sessions: List<Session<Text>>,
  requests: Int = 0,  // How many have reached the gateway.
}

fn at(ms: Int) -> MonotonicTime { MonotonicTime.distant_past() + 1ms * ms }

// The gateway has sent A to D. The vehicle has taken A and B at point 0, and has yet to confirm B.
fn Site.new() -> Site {
  limits = Limits { capacity: 4 }
  var site = Site { sessions: [Session<Text>.new(0, limits), Session<Text>.new(1, limits)] }
  site.join(0, 0)
  site.send(["A", "B", "C", "D"])
  expect site.poll(2)?.payload == "A" and site.poll(4)?.payload == "B"
  site
}

// The vehicle finds its first point, and polls it.
fn Site.join(edit self, point: Point, ms: Int) {
  @vehicle.note_scan(point, -60, at(ms))
  expect @vehicle.roam(at(ms))?.to == point and @poll(ms) is none
}

fn Site.send(edit self, payloads: [Text]) {
  for payload in payloads { @deliver(@route.send(payload)) }
}

// Returns the packet that the vehicle takes.
fn Site.poll(edit self, ms: Int) -> Packet<Text>? {
  poll = @vehicle.poll() else panic("the vehicle has joined")
  reply = @sessions[poll.visit.point].answer(poll, at(ms)) else panic("the poll wasn't answered")
  @flush(poll.visit.point)
  @vehicle.receive(reply, -60, at(ms))
}

fn Site.deliver(edit self, envelope: Envelope<Text>) {
  @sessions[envelope.to.point].receive(envelope)
  @flush(envelope.to.point)
}

fn Site.flush(edit self, point: Point) {
  while @sessions[point].next_outgoing() is some(outgoing) {
    match outgoing {
      :to_gateway(request) => {
        @requests += 1
        if @route.switch(request) is some(envelope) { @deliver(envelope) }
      }
      :to_point(envelope) => @deliver(envelope)
    }
  }
}

test "a new gateway learns from a check-in where the vehicle is" {
  var site = Site.new()
  site.route = Route<Text>.new(start: 2)
  expect site.poll(999)?.payload == "C" and site.requests == 1
  expect site.route.send("too soon") fails roaming.NotAttached {}
  expect site.poll(1000)?.payload == "D" and site.requests == 2

  site.send(["E", "F"])
  expect site.poll(1002) == Packet { sequence: 1, payload: "E", gateway_start: 2 }
  expect site.poll(1004) == Packet { sequence: 2, payload: "F", gateway_start: 2 }
  expect site.poll(1999) is none and site.requests == 2
  expect site.poll(2000) is none and site.requests == 3
  expect site.vehicle.missed == 0 and site.route.restarts == 0 and site.sessions[0].timeouts == 0
  expect site.sessions[0].counts() == Counts { arrived: 6, delivered: 6 }
}

test "an old gateway's late packet is stale, and the new one's lost packet is missed" {
  var site = Site.new()
  delayed = site.route.send("X")
  site.route = Route<Text>.new(start: 2)
  expect site.poll(6)?.payload == "C" and site.poll(8)?.payload == "D" and site.poll(1000) is none

  _ = site.route.send("E")
  site.send(["F"])
  expect site.poll(1002)?.payload == "F" and site.poll(1004) is none
  site.deliver(delayed)
  expect site.poll(1006) is none and site.vehicle.missed == 1
  expect site.sessions[0].counts() == Counts { arrived: 6, delivered: 5, stale: 1 }
}
