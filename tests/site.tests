// A vehicle, a gateway and three access points. Buffers have 4 places, and wires take no time
// unless a test says so.
import roaming { Envelope, Limits, Packet, Point, Route, Session, Vehicle }

pub data Site {
  vehicle: Vehicle = Vehicle.new([0, 1, 2]),
  route: Route<Text> = Route<Text>.new(),
  sessions: List<Session<Text>>,
  requests: Int = 0,  // How many have reached the gateway.
  delays_releases: Bool = false,
  delayed: List<Envelope<Text>> = [],  // These arrive only when a test delivers them.
  loses_requests: Bool = false,
  relay_ms: Int = 0,  // How long a message takes from one point to another, or to itself.
  relayed: Deque<(Int, Envelope<Text>)> = Deque(),  // Each is kept with when it arrives.
  ms: Int = 0,
}

pub fn at(ms: Int) -> MonotonicTime { MonotonicTime.distant_past() + 1ms * ms }

// The vehicle first polls point 0 at 0 ms.
pub fn Site.new() -> Site {
  limits = Limits { capacity: 4 }
  var site = Site { sessions: List.filled_by(3, i => Session<Text>.new(u16(i), limits)) }
  site.join(0, 0)
  site
}

// The vehicle, which has no working link, finds a point and polls it.
pub fn Site.join(edit self, point: Point, ms: Int) {
  @vehicle.note_scan(point, -60, at(ms))
  expect @vehicle.roam(at(ms))?.to == point and @poll(ms) is none
}

pub fn Site.send(edit self, payloads: [Text]) {
  for payload in payloads { @deliver(@route.send(payload)) }
}

// Returns the packet that the vehicle takes.
pub fn Site.poll(edit self, ms: Int) -> Packet<Text>? {
  @wait_until(ms)
  poll = @vehicle.poll() else panic("the vehicle has joined")
  reply = @sessions[poll.visit.point].answer(poll, at(ms)) else panic("the poll wasn't answered")
  @flush(poll.visit.point)
  @vehicle.receive(reply, -60, at(ms))
}

fn Site.wait_until(edit self, ms: Int) {
  while @relayed.first() is some((due, _)) and due <= ms {
    @ms = due
    @deliver(@relayed.remove(0).1)
  }

  @ms = ms
}

pub fn Site.deliver(edit self, envelope: Envelope<Text>) {
  @sessions[envelope.to.point].receive(envelope)
  @flush(envelope.to.point)
}

fn Site.flush(edit self, point: Point) {
  while @sessions[point].next_outgoing() is some(outgoing) {
    match outgoing {
      :to_gateway(request) => {
        if @loses_requests { continue }
        @requests += 1
        envelope = @route.switch(request) else continue
        if @delays_releases and envelope.message is :release(_) {
          @delayed.push(envelope)
        } else {
          @deliver(envelope)
        }
      }
      :to_point(envelope) => if @relay_ms == 0 {
        @deliver(envelope)
      } else {
        @relayed.push_back((@ms + @relay_ms, envelope))
      }
    }
  }
}
