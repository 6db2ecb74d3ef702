// A vehicle that stands still among access points, some of which can't serve it. A radio turn and
// a wired hop take 2 ms each, and the gateway sends a packet every 10 ms.
import roaming { Dbm, Outgoing, Point, Reason, Route, Session, Vehicle }

const tick = 2ms

type Health = works | ignores_polls | has_no_wire

// An access point, which is heard at this level from `since` on.
data Mast { level: Dbm, health: Health = :works, since: Duration = 0s }

data Move { to: Point, at: Duration, reason: Reason }

data Site {
  masts: List<Mast>,
  vehicle: Vehicle,
  route: Route<Int> = Route<Int>.new(),
  sessions: List<Session<Int>>,
  wire: Deque<Outgoing<Int>> = Deque(),
  elapsed: Duration = 0s,
  moves: List<Move> = [],
  delivered: Int = 0,
}

// The vehicle hears point 0 first. It also scans for `unheard` more points, which are out of range.
fn Site.new(masts: [Mast], unheard: Size = 0) -> Site {
  points = List.filled_by(masts.size + unheard, i => u16(i))
  sessions = points.map(point => Session<Int>.new(point))
  Site { masts: copy masts, vehicle: Vehicle.new(points), sessions }
}

fn Site.run_until(edit self, end: Duration) {
  while @elapsed < end {
    @carry()
    if @elapsed.ms() % 10 == 0 { @send() }
    @use_radio()
    @elapsed += tick
  }
}

fn Site.send(edit self) {
  envelope = @route.send(0) catch roaming.NotAttached {} { return }
  @wire.push_back(:to_point(envelope))
}

// Moves each message one hop.
fn Site.carry(edit self) {
  for _ in 0..@wire.size {
    match @wire.remove(0) {
      :to_gateway(request) => if @route.switch(request) is some(envelope) {
        @wire.push_back(:to_point(envelope))
      }
      :to_point(envelope) => if @is_wired(envelope.to.point) {
        @sessions[envelope.to.point].receive(envelope)
        @flush(envelope.to.point)
      }
    }
  }
}

fn Site.is_wired(self, point: Point) -> Bool { @masts[point].health is not :has_no_wire }

fn Site.flush(edit self, point: Point) {
  while @sessions[point].next_outgoing() is some(outgoing) {
    if @is_wired(point) { @wire.push_back(outgoing) }
  }
}

fn Site.reading(self, point: Point) -> Dbm? {
  mast = try @masts.get(point)
  if @elapsed >= mast.since { mast.level } else { none }
}

fn Site.use_radio(edit self) {
  now = MonotonicTime.distant_past() + @elapsed
  if @vehicle.roam(now) is some(handover) {
    @moves.push(Move { to: handover.to, at: @elapsed, reason: handover.reason })
  }

  if @vehicle.next_scan(now) is some(point) {
    @vehicle.note_scan(point, @reading(point), now)
    return
  }

  poll = @vehicle.poll() else return
  point = poll.visit.point
  is_heard = @masts[point].health is not :ignores_polls
  answer = if is_heard { @sessions[point].answer(poll, now) } else { none }
  @flush(point)
  if answer is some(reply) {
    if @vehicle.receive(reply, @masts[point].level, now) is not none { @delivered += 1 }
  } else {
    @vehicle.note_no_reply(now)
  }
}

fn Site.visits(self) -> List<Point> { @moves.map(move => move.to) }

test "two loud points that ignore polls are each tried once in 30 s" {
  var site = Site.new([
    Mast { level: -70 },
    Mast { level: -50, health: :ignores_polls },
    Mast { level: -52, health: :ignores_polls },
  ])

  site.run_until(1m)
  expect site.delivered == 5999 and site.vehicle.missed == 0
  expect site.visits() == [0, 1, 2, 0, 1, 2, 0]
  expect site.moves[4].at == site.moves[2].at + 30s
}

test "a loud point that ignores polls doesn't hide a better one among 50" {
  masts = [
    Mast { level: -80 },
    Mast { level: -50, health: :ignores_polls },
    Mast { level: -60, since: 5s },
  ]

  var site = Site.new(masts, unheard: 47)
  site.run_until(9s)
  expect site.visits() == [0, 1, 0, 2] and site.moves[3].reason is :better_signal
}

test "a loud point whose wire is cut is tried once in 30 s" {
  var site = Site.new([Mast { level: -70 }, Mast { level: -50, health: :has_no_wire }])
  site.run_until(1m)
  expect site.delivered == 5999 and site.vehicle.missed == 0
  expect site.visits() == [0, 1, 0, 1, 0] and site.moves[3].at == site.moves[2].at + 30s
}

test "two cut wires in a row overflow the buffer, and each packet that's missed was counted" {
  unwired = Mast { level: -50, health: :has_no_wire }
  var site = Site.new([Mast { level: -70 }, unwired, unwired])
  site.run_until(5s)
  expect site.visits() == [0, 1, 2, 0] and site.delivered + site.vehicle.missed == 499
  expect site.vehicle.missed == 22 and site.sessions[0].counts().overflowed == 22
}

type Strength = Dbm where -90 <= it <= -40
type Others = List<(Strength, Health)> where it.size <= 4

test "beside a point that works, no others keep a vehicle from its packets" (
  level: Strength,
  others: Others,
) {
  masts = [Mast { level }] + others.map(((strength, health)) => Mast { level: strength, health })
  var site = Site.new(masts)
  for seconds in [2, 4, 6] {
    before = site.delivered
    site.run_until(1s * seconds)
    expect site.delivered > before
  }

  // By now each of them has been found out, and the vehicle gets every packet that's sent.
  (visits, delivered) = (site.visits(), site.delivered)
  site.run_until(8s)
  expect site.visits() == visits and site.delivered == delivered + 200
  expect visits.all(
    point => visits.count(other => other == point) == 1 or masts[point].health is :works
  )
}
