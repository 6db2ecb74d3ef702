// A vehicle that scans and roams by itself, a gateway that sends a steady stream, and access points
// on wires that keep order. The radio loses nothing that's in range.
import roaming { Counts, Dbm, Limits, Outgoing, Point, Reason, Route, Session, Settings, Vehicle }
import /src/helpers { at }

pub type Health = works | ignores_polls | has_no_wire

// An access point, which is heard at this level from `since` until `until`.
pub data Mast {
  level: Dbm,
  health: Health = :works,
  mended_at: Duration = 24h,  // From then on it works.
  since: Duration = 0s,
  until: Duration = 24h,
  hop: Duration? = none,  // How long its own wired messages take, if they differ from the rest.
}

pub data Move { to: Point, at: Duration, reason: Reason }

// A packet that the vehicle took. Its payload is the time that it was sent.
pub data Delivery { sent_at: Duration, taken_at: Duration, point: Point }

pub data Setup {
  turn: Duration = 2ms,       // How long a poll or a scan takes.
  hop: Duration = 2ms,        // How long a wired message takes.
  interval: Duration = 10ms,  // How often the gateway sends a packet.
  settings: Settings = Settings {},
  limits: Limits = Limits {},
}

pub data TimedSite {
  setup: Setup,
  masts: List<Mast>,
  vehicle: Vehicle,
  route: Route<Duration> = Route<Duration>.new(),
  sessions: List<Session<Duration>>,
  // A part that's off does nothing, and whatever reaches it is lost.
  is_vehicle_on: Bool = true,
  is_gateway_on: Bool = true,
  // Each message is kept with when it arrives.
  wire: Deque<(Duration, Outgoing<Duration>)> = Deque(),
  elapsed: Duration = 0s,
  moves: List<Move> = [],
  sent: List<Duration> = [],
  deliveries: List<Delivery> = [],
}

// The vehicle scans from point 0 on. It also lists `unheard` more points, which are out of range.
pub fn TimedSite.new(masts: [Mast], unheard: Size = 0, setup: Setup = Setup {}) -> TimedSite {
  points = List.filled_by(masts.size + unheard, i => u16(i))
  sessions = points.map(point => Session<Duration>.new(point, setup.limits))
  TimedSite { setup, masts: copy masts, vehicle: Vehicle.new(points, setup.settings), sessions }
}

pub fn TimedSite.run_until(edit self, end: Duration) {
  while @elapsed < end {
    @carry()
    if @is_gateway_on and @elapsed.ms() % @setup.interval.ms() == 0 { @send() }
    if @is_vehicle_on and @elapsed.ms() % @setup.turn.ms() == 0 { @use_radio() }
    @elapsed += 1ms
  }
}

fn TimedSite.send(edit self) {
  envelope = @route.send(@elapsed) catch roaming.NotAttached {} { return }
  @sent.push(@elapsed)
  @post(:to_point(envelope))
}

fn TimedSite.post(edit self, take outgoing: Outgoing<Duration>, hop: Duration? = none) {
  due = @elapsed + (hop else @setup.hop)
  @wire.insert(@wire.count(((other, _)) => other <= due), (due, outgoing))
}

// Delivers the messages that are due.
fn TimedSite.carry(edit self) {
  while @wire.first() is some((due, _)) and due <= @elapsed {
    match @wire.remove(0).1 {
      :to_gateway(request) => if @is_gateway_on and @route.switch(request) is some(envelope) {
        @post(:to_point(envelope))
      }
      :to_point(envelope) => if @health(envelope.to.point) is not :has_no_wire {
        @sessions[envelope.to.point].receive(envelope)
        @flush(envelope.to.point)
      }
    }
  }
}

fn TimedSite.health(self, point: Point) -> Health {
  if @elapsed >= @masts[point].mended_at { :works } else { @masts[point].health }
}

fn TimedSite.flush(edit self, point: Point) {
  while @sessions[point].next_outgoing() is some(outgoing) {
    if @health(point) is not :has_no_wire { @post(outgoing, @masts[point].hop) }
  }
}

fn TimedSite.reading(self, point: Point) -> Dbm? {
  mast = try @masts.get(point)
  if mast.since <= @elapsed < mast.until { mast.level } else { none }
}

pub fn TimedSite.now(self) -> MonotonicTime { at(@elapsed) }

fn TimedSite.use_radio(edit self) {
  now = @now()
  if @vehicle.roam(now) is some(handover) {
    @moves.push(Move { to: handover.to, at: @elapsed, reason: handover.reason })
  }

  if @vehicle.next_scan(now) is some(point) {
    @vehicle.note_scan(point, @reading(point), now)
    return
  }

  poll = @vehicle.poll() else return
  point = poll.visit.point
  is_heard = @reading(point) is not none and @health(point) is not :ignores_polls
  answer = if is_heard { @sessions[point].answer(poll, now) } else { none }
  @flush(point)
  if answer is some(reply) {
    packet = @vehicle.receive(reply, @masts[point].level, now) else return
    @deliveries.push(Delivery { sent_at: packet.payload, taken_at: @elapsed, point })
  } else {
    @vehicle.note_no_reply(now)
  }
}

pub fn TimedSite.delivered(self) -> Int { @deliveries.size }

pub fn TimedSite.taken_since(self, time: Duration) -> List<Delivery> {
  @deliveries.filter(delivery => delivery.taken_at >= time)
}

pub fn TimedSite.visits(self) -> List<Point> { @moves.map(move => move.to) }

// One of the counts, over all the points.
pub fn TimedSite.total(self, count: fn(Counts) -> Int) -> Int {
  @sessions.sum(session => count(session.counts()))
}

pub fn TimedSite.timeouts(self) -> Int { @sessions.sum(session => session.timeouts) }
