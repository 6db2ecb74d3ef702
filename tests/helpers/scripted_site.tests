// A vehicle, a gateway and three access points, for a test that makes each poll itself, at a time
// of its choosing. Buffers have 4 places, and wires take no time unless the test says so.
import roaming { Envelope, Limits, Packet, Point, Route, Session, Vehicle }
import /src/helpers { at }

pub data ScriptedSite {
  vehicle: Vehicle = Vehicle.new([0, 1, 2]),
  route: Route<Text> = Route<Text>.new(),
  sessions: List<Session<Text>>,
  requests: Int = 0,  // How many have reached the gateway.
  delays_releases: Bool = false,
  delayed: List<Envelope<Text>> = [],  // These arrive only when a test delivers them.
  loses_requests: Bool = false,
  relay: Duration = 0s,  // How long a message takes from one point to another, or to itself.
  relayed: Deque<(Duration, Envelope<Text>)> = Deque(),  // Each is kept with when it arrives.
  elapsed: Duration = 0s,
}

// The vehicle first polls point 0 at 0 ms.
pub fn ScriptedSite.new() -> ScriptedSite {
  limits = Limits { capacity: 4 }
  var site = ScriptedSite { sessions: List.filled_by(3, i => Session<Text>.new(u16(i), limits)) }
  site.join(0, 0ms)
  site
}

// The vehicle, which has no working link, finds a point and polls it.
pub fn ScriptedSite.join(edit self, point: Point, time: Duration) {
  @vehicle.note_scan(point, -60, at(time))
  expect @vehicle.roam(at(time))?.to == point and @poll(time) is none
}

// The vehicle's link is lost in the 60 ms before this, and it first polls the new point now.
pub fn ScriptedSite.move_to(edit self, point: Point, time: Duration, loses_request: Bool = false) {
  for before in reverse 0..5 { @vehicle.note_no_reply(at(time - 15ms * before)) }
  @loses_requests = loses_request
  @join(point, time)
  @loses_requests = false
}

pub fn ScriptedSite.send(edit self, payloads: [Text]) {
  for payload in payloads { @deliver(@route.send(payload)) }
}

// Returns the packet that the vehicle takes.
pub fn ScriptedSite.poll(edit self, time: Duration) -> Packet<Text>? {
  @wait_until(time)
  poll = @vehicle.poll() else panic("the vehicle has joined")
  reply = @sessions[poll.visit.point].answer(poll, at(time)) else panic("the poll wasn't answered")
  @flush(poll.visit.point)
  @vehicle.receive(reply, -60, at(time))
}

fn ScriptedSite.wait_until(edit self, time: Duration) {
  while @relayed.first() is some((due, _)) and due <= time {
    @elapsed = due
    @deliver(@relayed.remove(0).1)
  }

  @elapsed = time
}

pub fn ScriptedSite.deliver(edit self, envelope: Envelope<Text>) {
  @sessions[envelope.to.point].receive(envelope)
  @flush(envelope.to.point)
}

fn ScriptedSite.flush(edit self, point: Point) {
  while @sessions[point].next_outgoing() is some(outgoing) {
    match outgoing {
      :to_gateway(request) => {
        if @loses_requests { continue }
        @requests += 1
        envelope = @route.switch(request) else continue
        if @delays_releases and envelope.message is :release(_) {
          @delayed.push(envelope)
        } else {
          @deliver(envelope)
        }
      }
      :to_point(envelope) => if @relay == 0s {
        @deliver(envelope)
      } else {
        @relayed.push_back((@elapsed + @relay, envelope))
      }
    }
  }
}
