// The vehicle or the gateway is off for a while. A radio turn and a wired hop take 2 ms each, and
// the gateway is given a packet every 10 ms. The vehicle hears point 1 from 2 s to 22 s, and point
// 0 otherwise.
import roaming { Dbm, Outgoing, Point, Route, Session, Vehicle }

const points: [Point; 2] = [0, 1]

// A part is off from `from`, and comes back as start 2 at `until`.
data Outage { from: Duration, until: Duration }

// A packet that the vehicle took. Its payload is the time that it was sent.
data Delivery { sent_at: Duration, taken_at: Duration, point: Point }

data Site {
  vehicle: Vehicle? = Vehicle.new(points),
  route: Route<Duration>? = Route<Duration>.new(),
  sessions: List<Session<Duration>> = points.map(point => Session<Duration>.new(point)),
  wire: Deque<Outgoing<Duration>> = Deque(),
  elapsed: Duration = 0s,
  sent: List<Duration> = [],
  deliveries: List<Delivery> = [],
}

// Runs for 30 s. No packet may ever be missed.
fn run(vehicle_off: Outage? = none, gateway_off: Outage? = none) -> Site {
  var site = Site {}
  while site.elapsed < 30s {
    if site.elapsed == vehicle_off?.from { site.vehicle = none }
    if site.elapsed == vehicle_off?.until { site.vehicle = Vehicle.new(points, start: 2) }
    if site.elapsed == gateway_off?.from { site.route = none }
    if site.elapsed == gateway_off?.until { site.route = Route<Duration>.new(start: 2) }

    site.carry()
    if site.elapsed.ms() % 10 == 0 { site.send() }
    site.use_radio()
    if site.vehicle is some(vehicle) { expect vehicle.missed == 0 }
    site.elapsed += 2ms
  }

  site
}

fn Site.send(edit self) {
  edit route = @route else return
  envelope = route.send(@elapsed) catch roaming.NotAttached {} { return }
  @wire.push_back(:to_point(envelope))
  @sent.push(@elapsed)
}

// Moves each message one hop. What reaches a gateway that's down is lost.
fn Site.carry(edit self) {
  for _ in 0..@wire.size {
    match @wire.remove(0) {
      :to_gateway(request) => if edit @route is some(route)
          and route.switch(request) is some(envelope) {
        @wire.push_back(:to_point(envelope))
      }
      :to_point(envelope) => {
        edit session = @sessions[envelope.to.point]
        session.receive(envelope)
        while session.next_outgoing() is some(next) { @wire.push_back(next) }
      }
    }
  }
}

fn Site.use_radio(edit self) {
  now = MonotonicTime.distant_past() + @elapsed
  audible: Point = if 2s <= @elapsed < 22s { 1 } else { 0 }
  edit vehicle = @vehicle else return
  vehicle.roam(now)
  if vehicle.next_scan(now) is some(point) {
    vehicle.note_scan(point, if point == audible { Dbm(-60) } else { none }, now)
    return
  }

  poll = vehicle.poll() else return
  edit session = @sessions[audible]
  answer = session.answer(poll, now)
  while session.next_outgoing() is some(next) { @wire.push_back(next) }
  if answer is some(reply) {
    packet = vehicle.receive(reply, -60, now) else return
    @deliveries.push(Delivery { sent_at: packet.payload, taken_at: @elapsed, point: audible })
  } else {
    vehicle.note_no_reply(now)
  }
}

fn Site.taken_since(self, time: Duration) -> List<Delivery> {
  @deliveries.filter(delivery => delivery.taken_at >= time)
}

test "a vehicle that's off for 5 s gets new packets again, and none of the old" {
  site = run(vehicle_off: Outage { from: 20s, until: 25s })
  later = site.taken_since(25s)
  expect later[0].taken_at <= 25100ms and site.route?.restarts == 1
  expect later.map(delivery => delivery.sent_at) == site.sent.filter(time => time > 25s)

  // The packet at 25 s was sent before the gateway had heard of the restart.
  while_off = site.sent.count(time => 20s <= time <= 25s)
  expect site.sessions[1].counts().abandoned == 32 and site.sessions[1].waiting() == 0
  expect site.sessions[1].counts().overflowed == while_off - 32
}

test "a vehicle that moves while the gateway is down gets all that either start sent" {
  site = run(gateway_off: Outage { from: 20s, until: 25s })
  first = site.taken_since(25s)[0]
  expect first.taken_at <= 25100ms and first.point == 0
  expect site.deliveries.map(delivery => delivery.sent_at) == site.sent
}

test "service returns after both have been off, and the new gateway sees no restart" {
  site = run(Outage { from: 20500ms, until: 21500ms }, Outage { from: 20s, until: 21s })
  expect site.taken_since(21500ms)[0].taken_at <= 21600ms and site.route?.restarts == 0
  expect site.deliveries.map(delivery => delivery.sent_at) == site.sent
}
