// A vehicle, a gateway and three access points, joined by wires whose messages are delivered in
// whatever order a test chooses. The radio can repeat any earlier poll or reply.
import roaming {
  Limits, Outgoing, Packet, Point, Poll, Reply, Route, Session, Settings, Start, Vehicle, Visit,
}
import ./steps { Step }

const points: [Point; 3] = [0, 1, 2]
pub const max_pause = 50ms
const eager = Settings { margin_db: 0, dwell: 0s, smoothing: 0s }

// The sender is none for the gateway.
pub data InFlight { from: Point?, outgoing: Outgoing<Int> }

// Which start of the gateway sent a packet, and the latest start of the vehicle that it had been
// told of.
pub data Origin { gateway: Start, meant_for: Start }

pub data Network {
  vehicle: Vehicle = Vehicle.new(points, eager),
  route: Route<Int> = Route<Int>.new(),
  limits: Limits,
  sessions: List<Session<Int>>,
  resized: Map<Point, Int> = Map(),  // The capacities that have been changed from `limits`.
  wires: List<InFlight> = [],
  muted: List<Point> = [],       // Nothing that these points send ever arrives.
  has_lost_state: Bool = false,  // Whether a point or the gateway has restarted.
  polls: List<Poll> = [],
  replies: List<(Point, Reply<Int>)> = [],  // Each is kept with the point that really sent it.
  chosen: Point = 0,                        // Where the test last moved the vehicle.
  now: MonotonicTime = MonotonicTime.distant_past(),
  delivered: List<Int> = [],  // A packet's payload is its place in the order of sending.
  sent: Int = 0,
  origins: List<Origin> = [],  // These are in the order of sending.
  told_of: List<Start> = [],   // The vehicle's starts that this gateway has gone by, in turn.
  // The last visit that the chosen point was polled for, and when that began, if no wired message
  // has reached the point since.
  polled: Visit? = none,
  unheard_since: MonotonicTime? = none,
}

// The vehicle starts at point 0, which is serving it.
pub fn Network.new(capacity: Int) -> Network {
  limits = Limits { capacity, max_pause }
  var network = Network { limits, sessions: points.map(point => Session<Int>.new(point, limits)) }
  network.move_to(0)
  network.poll()
  network.empty_wires()
  network
}

// Takes each step, and then checks the rules that hold whatever happens.
pub fn Network.run(edit self, steps: [Step]) {
  for step in steps {
    @take_step(step)
    @check_rules()
  }
}

// Lets everything in progress finish, and then expects a last packet to get through.
pub fn Network.settle(edit self) {
  for _ in 0..2 {
    @poll()
    @empty_wires()
    @now += max_pause
  }

  for _ in 0..=@sent { @poll() }
  @send()
  @empty_wires()
  for _ in 0..2 { @poll() }
  expect @delivered.last() == @sent and @sessions[@chosen].is_serving()
  @check_rules()
}

pub fn Network.overflowed(self) -> Int { @sessions.sum(session => session.counts().overflowed) }

pub fn Network.timeouts(self) -> Int { @sessions.sum(session => session.timeouts) }

// For a network that has settled, after a run with no faults and no restarts.
pub fn Network.expect_only_overflows_lost(self) {
  expect @timeouts() == 0 and @sessions.all(session => session.waiting() == 0)
  expect @delivered.size + @overflowed() == @sent and @vehicle.missed == @overflowed()
  expect @sessions.sum(session => session.counts().delivered) == @delivered.size
}

// The order of the packets is checked as they come, in `hear`.
fn Network.check_rules(self) {
  serving: List<Point> = if @is_cut_off() { [] } else { [@chosen] }
  expect @servers() == serving
  if @timeouts() == 0 and not @has_lost_state {
    expect @sessions.count(session => session.is_serving()) <= 1
  }

  for session in @sessions {
    capacity = @resized.get(session.point) else @limits.capacity
    expect session.capacity() == capacity and session.waiting() <= capacity
  }

  expect @vehicle.missed == @gaps()
  expect @route.restarts == @told_of.count(start => start > @told_of[0])
}

// The points that could get a packet to the vehicle right now, by answering any poll that it has
// ever sent. Each is tried on copies, with a new packet put in its reply.
pub fn Network.servers(self) -> List<Point> {
  polls = @polls + [@vehicle.poll() else panic("the vehicle joined at the start")]
  points.filter(point => polls.any(poll => {
    var session = copy @sessions[point]
    reply = session.answer(poll, @now) else return false
    var vehicle = copy @vehicle
    packet = Packet { sequence: @sent + 1, payload: 0, gateway_start: @route.start }
    vehicle.receive(Reply { ..reply, packet }, -50, @now) is not none
  }))
}

// Whether the chosen point has waited too long for its wire, and has no packet left to offer.
fn Network.is_cut_off(self) -> Bool {
  @polled == @vehicle.visit()
    and @unheard_since is some(since)
    and @now - since >= @limits.wire_timeout
    and @sessions[@chosen].waiting() == 0
}

// How many packets for this start of the vehicle never came, though a later one from the same start
// of the gateway did.
fn Network.gaps(self) -> Int {
  var count = 0, overtaking = Set<Origin>()
  for i, origin in reverse @origins {
    if origin.meant_for != @vehicle.start { continue }
    if @delivered.has(i + 1) {
      overtaking.add(origin)
    } else if overtaking.has(origin) {
      count += 1
    }
  }

  count
}

fn Network.take_step(edit self, step: Step) {
  match step {
    :send => @send()
    :poll => @poll()
    :lose_reply => @poll(is_reply_lost: true)
    :move_to(point) => @move_to(point)
    :join(point) => {
      @move_to(point)
      @poll()
    }
    :deliver(pick) => if @picked(pick) is some(at) { @deliver(@front_of_wire(at)) }
    :deliver_all => @empty_wires()
    :deliver_twice(pick) => if @picked(pick) is some(at) {
      front = @front_of_wire(at)
      @wires.push(@wires[front])
      @deliver(front)
    }
    :lose(pick) => if @picked(pick) is some(at) { _ = @wires.remove(at) }
    :repeat(pick) => if @picked(pick) is some(at) { @wires.push(@wires[at]) }
    :overtake(pick) => if @picked(pick) is some(at) { @deliver(at) }
    :late_poll(pick) => @broadcast(recent(@polls, pick))
    :late_reply(pick) => {
      (from, reply) = recent(@replies, pick)
      @hear(from, reply)
    }
    :restart_point(point) => {
      @sessions[point] = Session<Int>.new(point, @limits)
      _ = @resized.swap_remove(point)
      if point == @chosen { @polled = none }
      @has_lost_state = true
    }
    :wait(ms) => @now += 1ms * Int(ms)
    :check_in => {
      @now += @limits.check_in_interval
      @poll()
    }
    :restart_vehicle(point, skipped) => {
      @vehicle = Vehicle.new(points, eager, @vehicle.start + 1 + u32(skipped))
      @move_to(point)
    }
    :restart_gateway(skipped) => {
      @route = Route<Int>.new(@route.start + 1 + u32(skipped))
      @told_of.clear()
      @has_lost_state = true
    }
    :resize(point, capacity) => @resize(point, capacity)
  }
}

// The place of a message that's in flight, if any is.
fn Network.picked(self, pick: u8) -> Int? {
  if @wires.is_empty() { none } else { Int(pick) % @wires.size }
}

// Counts back from the end, since generated numbers tend to be small.
fn recent<T: Owned + Copy>(items: [T], pick: u8) -> T {
  items[items.size - 1 - Int(pick) % items.size]
}

// A change is made unless the point's packets wouldn't fit.
fn Network.resize(edit self, point: Point, capacity: Int) {
  waiting = @sessions[point].waiting()
  if capacity < waiting {
    expect @sessions[point].set_capacity(capacity) fails roaming.TooManyWaiting { waiting }
  } else {
    @sessions[point].set_capacity(capacity)
    @resized[point] = capacity
  }

  expect @sessions[point].next_outgoing() is none
}

fn Network.move_to(edit self, point: Point) {
  for other in points { @vehicle.note_scan(other, none, @now) }
  if @vehicle.visit() is some(visit) { @vehicle.note_scan(visit.point, -90, @now) }
  @vehicle.note_scan(point, -50, @now)
  @vehicle.roam(@now)
  expect @vehicle.visit()?.point == point
  @chosen = point
}

fn Network.send(edit self) {
  meant_for = @told_of.last() else {
    expect @route.send(0) fails roaming.NotAttached {}
    return
  }

  @sent += 1
  @origins.push(Origin { gateway: @route.start, meant_for })
  envelope = @route.send(@sent) catch _ { panic("the gateway has had a request") }
  @wires.push(InFlight { from: none, outgoing: :to_point(envelope) })
}

fn Network.poll(edit self, is_reply_lost: Bool = false) {
  poll = @vehicle.poll() else panic("the vehicle joined at the start")
  @polls.push(poll)
  @broadcast(poll, is_reply_lost)
}

// Every access point overhears the poll.
fn Network.broadcast(edit self, poll: Poll, is_reply_lost: Bool = false) {
  if poll.visit == @vehicle.visit() and poll.visit != @polled {
    @polled = poll.visit
    @unheard_since = @now
  }

  for point in points {
    if @sessions[point].answer(poll, @now) is some(reply) {
      expect point == poll.visit.point
      @replies.push((point, reply))
      if not is_reply_lost { @hear(point, reply) }
    }

    @flush(point)
  }
}

// The vehicle hears a reply, and may take a packet only if it's from its own point, for its start.
fn Network.hear(edit self, from: Point, reply: Reply<Int>) {
  if @vehicle.receive(reply, -50, @now) is some(packet) {
    expect from == @chosen and @origins[packet.payload - 1].meant_for == @vehicle.start
    expect packet.payload > (@delivered.last() else 0)  // It's in order, and no repeat.
    @delivered.push(packet.payload)
  }
}

fn Network.flush(edit self, point: Point) {
  while @sessions[point].next_outgoing() is some(outgoing) {
    if not @muted.has(point) { @wires.push(InFlight { from: point, outgoing }) }
  }
}

pub fn InFlight.to(self) -> Point? {
  if @outgoing is :to_point(envelope) { envelope.to.point } else { none }
}

fn Network.deliver(edit self, at: Int) {
  match take @wires.remove(at).outgoing {
    :to_gateway(request) => {
      if @told_of.all(start => start < request.visit.start) { @told_of.push(request.visit.start) }
      if @route.switch(request) is some(envelope) {
        @wires.push(InFlight { from: none, outgoing: :to_point(envelope) })
      }
    }
    :to_point(envelope) => {
      point = envelope.to.point
      if point == @chosen { @unheard_since = none }
      @sessions[point].receive(envelope)
      @flush(point)
    }
  }
}

// The oldest message on the same wire as the chosen one.
fn Network.front_of_wire(self, chosen: Int) -> Int {
  wire = (@wires[chosen].from, @wires[chosen].to())
  @wires.find_where(other => (other.from, other.to()) == wire) else chosen
}

fn Network.empty_wires(edit self) {
  while not @wires.is_empty() { @deliver(0) }
}
