// A vehicle, a gateway and three access points, joined by wires whose messages are delivered in
// whatever order a test chooses. The radio can repeat any earlier poll or reply.
import random
import roaming {
  Limits, Outgoing, Packet, Point, Poll, Reply, Route, Session, Settings, Start, Vehicle, Visit,
}

type Nearby = Point where it <= 2
const points: [Point; 3] = [0, 1, 2]
const max_pause = 50ms
const eager = Settings { margin_db: 0, dwell: 0s, smoothing: 0s }

// The sender is none for the gateway.
data InFlight { from: Point?, outgoing: Outgoing<Int> }

// Which start of the gateway sent a packet, and the latest start of the vehicle that it had been
// told of.
data Origin { gateway: Start, meant_for: Start }

data Network {
  vehicle: Vehicle = Vehicle.new(points, eager),
  route: Route<Int> = Route<Int>.new(),
  limits: Limits,
  sessions: List<Session<Int>>,
  resized: Map<Point, Int> = Map(),  // The capacities that have been changed from `limits`.
  wires: List<InFlight> = [],
  polls: List<Poll> = [],
  replies: List<(Point, Reply<Int>)> = [],  // Each is kept with the point that really sent it.
  chosen: Point = 0,                        // Where the test last moved the vehicle.
  now: MonotonicTime = MonotonicTime.distant_past(),
  delivered: List<Int> = [],  // A packet's payload is its place in the order of sending.
  sent: Int = 0,
  origins: List<Origin> = [],  // These are in the order of sending.
  told_of: List<Start> = [],   // The vehicle's starts that this gateway has gone by, in turn.
  // The last visit that the chosen point was polled for, and when that began, if no wired message
  // has reached the point since.
  polled: Visit? = none,
  unheard_since: MonotonicTime? = none,
}

// The vehicle starts at point 0, which is serving it.
fn Network.new(capacity: Int) -> Network {
  limits = Limits { capacity, max_pause }
  var network = Network { limits, sessions: points.map(point => Session<Int>.new(point, limits)) }
  network.move_to(0)
  network.poll()
  network.empty_wires()
  network
}

fn Network.move_to(edit self, point: Point) {
  for other in points { @vehicle.note_scan(other, none, @now) }
  if @vehicle.visit() is some(visit) { @vehicle.note_scan(visit.point, -90, @now) }
  @vehicle.note_scan(point, -50, @now)
  @vehicle.roam(@now)
  expect @vehicle.visit()?.point == point
  @chosen = point
}

fn Network.send(edit self) {
  meant_for = @told_of.last() else {
    expect @route.send(0) fails roaming.NotAttached {}
    return
  }

  @sent += 1
  @origins.push(Origin { gateway: @route.start, meant_for })
  envelope = @route.send(@sent) catch _ { panic("the gateway has had a request") }
  @wires.push(InFlight { from: none, outgoing: :to_point(envelope) })
}

fn Network.poll(edit self, is_reply_lost: Bool = false) {
  poll = @vehicle.poll() else panic("the vehicle joined at the start")
  @polls.push(poll)
  @broadcast(poll, is_reply_lost)
}

// Every access point overhears the poll.
fn Network.broadcast(edit self, poll: Poll, is_reply_lost: Bool = false) {
  if poll.visit == @vehicle.visit() and poll.visit != @polled {
    @polled = poll.visit
    @unheard_since = @now
  }

  for point in points {
    if @sessions[point].answer(poll, @now) is some(reply) {
      expect point == poll.visit.point
      @replies.push((point, reply))
      if not is_reply_lost { @hear(point, reply) }
    }

    @flush(point)
  }
}

fn Network.hear(edit self, from: Point, reply: Reply<Int>) {
  if @vehicle.receive(reply, -50, @now) is some(packet) {
    expect from == @chosen and @origins[packet.payload - 1].meant_for == @vehicle.start
    @delivered.push(packet.payload)
  }
}

// The points that could get a packet to the vehicle right now, by answering any poll that it has
// ever sent. Each is tried on copies, with a new packet put in its reply.
fn Network.servers(self) -> List<Point> {
  polls = @polls + [@vehicle.poll() else panic("the vehicle joined at the start")]
  points.filter(point => polls.any(poll => {
    var session = copy @sessions[point]
    reply = session.answer(poll, @now) else return false
    var vehicle = copy @vehicle
    packet = Packet { sequence: @sent + 1, payload: 0, gateway_start: @route.start }
    vehicle.receive(Reply { ..reply, packet }, -50, @now) is not none
  }))
}

// Whether the chosen point has waited too long for its wire, and has no packet left to offer.
fn Network.is_cut_off(self) -> Bool {
  @polled == @vehicle.visit()
    and @unheard_since is some(since)
    and @now - since >= @limits.wire_timeout
    and @sessions[@chosen].waiting() == 0
}

fn Network.flush(edit self, point: Point) {
  while @sessions[point].next_outgoing() is some(outgoing) {
    @wires.push(InFlight { from: point, outgoing })
  }
}

fn InFlight.to(self) -> Point? {
  if @outgoing is :to_point(envelope) { envelope.to.point } else { none }
}

fn Network.deliver(edit self, at: Int) {
  match take @wires.remove(at).outgoing {
    :to_gateway(request) => {
      if @told_of.all(start => start < request.visit.start) { @told_of.push(request.visit.start) }
      if @route.switch(request) is some(envelope) {
        @wires.push(InFlight { from: none, outgoing: :to_point(envelope) })
      }
    }
    :to_point(envelope) => {
      point = envelope.to.point
      if point == @chosen { @unheard_since = none }
      @sessions[point].receive(envelope)
      @flush(point)
    }
  }
}

// The oldest message on the same wire as the chosen one.
fn Network.front_of_wire(self, chosen: Int) -> Int {
  wire = (@wires[chosen].from, @wires[chosen].to())
  @wires.find_where(other => (other.from, other.to()) == wire) else chosen
}

fn Network.empty_wires(edit self) {
  while not @wires.is_empty() { @deliver(0) }
}

// Lets everything in progress finish, and then expects a last packet to get through.
fn Network.settle(edit self) {
  for _ in 0..2 {
    @poll()
    @empty_wires()
    @now += max_pause
  }

  for _ in 0..=@sent { @poll() }
  @send()
  @empty_wires()
  for _ in 0..2 { @poll() }
  expect @delivered.last() == @sent and @sessions[@chosen].is_serving()
}

type Step = send | poll | lose_reply | move_to(Nearby) | join(Nearby) | deliver(u8) | deliver_all

fn Network.run(edit self, step: Step) {
  match step {
    :send => @send()
    :poll => @poll()
    :lose_reply => @poll(is_reply_lost: true)
    :move_to(point) => @move_to(point)
    :join(point) => {
      @move_to(point)
      @poll()
    }
    :deliver(pick) => if not @wires.is_empty() { @deliver(@front_of_wire(Int(pick) % @wires.size)) }
    :deliver_all => @empty_wires()
  }
}

test "packets that were waiting, on the wire and fresh all arrive in order" {
  var network = Network.new(8)
  for step in [Step.send, :send, :deliver_all, :lose_reply, :send, :join(1), :deliver(1), :send] {
    network.run(step)
  }

  network.run(:deliver(2))
  expect network.sessions[1].waiting() == 1
  network.poll()
  expect network.delivered == []

  network.empty_wires()
  for _ in 0..4 { network.poll() }
  expect network.delivered == [1, 2, 3, 4] and network.sessions[0].counts().forwarded == 3
}

test "a vehicle doesn't scan in the middle of a pause" {
  var network = Network.new(8)
  network.run(:join(1))
  expect network.vehicle.next_scan(network.now) is none

  network.empty_wires()
  network.poll()
  expect network.vehicle.next_scan(network.now) is not none
}

// The request for the third visit is overtaken by the fourth's, so point 0 is released only once.
test "packets aren't stranded at a point whose second visit the gateway never saw" {
  var network = Network.new(8)
  for step in [Step.send, :deliver_all, :join(1), :deliver(0), :join(0), :join(2), :deliver(2)] {
    network.run(step)
  }

  network.settle()
  expect network.delivered == [1, 2]
}

// Point 1 is released from visits 2 and 4 before the marker for visit 2 has reached it.
test "a marker isn't forgotten when a point is left twice before it can be sent" {
  var network = Network.new(8)
  for step in [Step.send, :join(1), :join(0), :join(1), :join(0), :deliver_all, :poll] {
    network.run(step)
  }

  expect network.delivered == [1] and network.sessions[0].timeouts == 0
}

test "after a timeout the old point still thinks that it serves, but only the new one does" {
  var network = Network.new(8)
  for step in [Step.send, :deliver_all, :lose_reply, :join(1), :deliver(0), :send, :deliver(1)] {
    network.run(step)
  }

  network.wires.clear()  // The release is lost.
  network.now += max_pause
  network.poll()
  expect network.sessions.map(session => session.is_serving()) == [true, true, false]
  expect network.servers() == [1] and network.delivered == [2]
}

test "a request that the wire repeats doesn't end the pause, or cost a packet" {
  var network = Network.new(8)
  for step in [Step.send, :deliver_all, :join(1)] { network.run(step) }
  network.wires.push(network.wires[0])
  for step in [Step.deliver(0), :deliver(0), :send] { network.run(step) }
  while network.wires.size > 1 { network.deliver(1) }  // Everything overtakes the release.
  network.poll()
  expect network.delivered == [] and not network.sessions[1].is_serving()

  network.empty_wires()
  for _ in 0..2 { network.poll() }
  expect network.delivered == [1, 2]
}

// Its request looks like a repeat of the one from before the restart, and only a retry is answered.
test "a point that restarts in the middle of a visit serves again after one pause" {
  var network = Network.new(8)
  network.sessions[0] = Session<Int>.new(0, network.limits)
  for step in [Step.poll, :send, :deliver_all, :poll] { network.run(step) }
  expect network.delivered == []

  network.now += max_pause
  network.run(:poll)
  expect network.delivered == [1] and network.sessions[0].timeouts == 1

  for step in [Step.deliver_all, :join(1), :deliver_all] { network.run(step) }
  expect network.sessions[1].is_serving()
}

test "a reply that comes after its visit is over is ignored, and its packet is forwarded" {
  var network = Network.new(8)
  for step in [Step.send, :deliver_all, :lose_reply, :join(1)] { network.run(step) }
  for (from, reply) in copy network.replies { network.hear(from, reply) }
  expect network.delivered == []

  network.empty_wires()
  network.poll()
  expect network.delivered == [1]
}

type Tight = Int where 1 <= it <= 4

fn check_sound_wires(capacity: Int, steps: [Step]) {
  var network = Network.new(capacity)
  for step in steps {
    network.run(step)
    expect network.sessions.count(session => session.is_serving()) <= 1
  }

  network.settle()
  expect network.sessions.all(session => session.timeouts == 0)
  overflowed = network.sessions.sum(session => session.counts().overflowed)
  if capacity >= network.sent { expect overflowed == 0 }
  expect network.delivered.is_sorted() and Set.of(network.delivered).size == network.delivered.size
  expect network.delivered.size + overflowed == network.sent
  expect network.vehicle.missed == overflowed
  expect network.sessions.sum(session => session.counts().delivered) == network.delivered.size
  expect network.sessions.all(session => session.waiting() == 0)
}

test "on sound wires one point serves, and only a counted overflow loses a packet" (
  capacity: Tight?,
  steps: List<Step>,
) {
  check_sound_wires(capacity else steps.size + 1, steps)
}

// The message at the front of a wire is delivered, and a copy of it comes later.
fn Network.deliver_twice(edit self, pick: u8) {
  if @wires.is_empty() { return }
  at = @front_of_wire(Int(pick) % @wires.size)
  @wires.push(@wires[at])
  @deliver(at)
}

// A step with a number first has a message repeated.
fn check_repeating_wires(steps: [(u8?, Step)]) {
  var network = Network.new(steps.size + 1)
  for (repeated, step) in steps {
    if repeated is some(pick) { network.deliver_twice(pick) }
    network.run(step)
    expect network.sessions.count(session => session.is_serving()) <= 1
  }

  network.settle()
  expect network.sessions.all(session => session.timeouts == 0)
  expect network.delivered == List.filled_by(network.sent, i => i + 1)
}

test "on wires that repeat messages one point serves, and nothing is lost" (
  steps: List<(u8?, Step)>,
) {
  check_repeating_wires(steps)
}

type Fault =
  | normal(Step)
  | lose(u8)
  | repeat(u8)
  | overtake(u8)
  | restart(Nearby)
  | wait(u8)
  | late_poll(u8)
  | late_reply(u8)

// Counts back from the end, since generated numbers tend to be small.
fn recent<T: Owned + Copy>(items: [T], pick: u8) -> T {
  items[items.size - 1 - Int(pick) % items.size]
}

fn Network.suffer(edit self, fault: Fault) {
  in_flight = @wires.size
  match fault {
    :normal(step) => @run(step)
    :lose(pick) => if in_flight > 0 { _ = @wires.remove(Int(pick) % in_flight) }
    :repeat(pick) => if in_flight > 0 { @wires.push(@wires[Int(pick) % in_flight]) }
    :overtake(pick) => if in_flight > 0 { @deliver(Int(pick) % in_flight) }
    :restart(point) => {
      @sessions[point] = Session<Int>.new(point, @limits)
      _ = @resized.swap_remove(point)
      if point == @chosen { @polled = none }
    }
    :wait(ms) => @now += 1ms * Int(ms)
    :late_poll(pick) => @broadcast(recent(@polls, pick))
    :late_reply(pick) => {
      (from, reply) = recent(@replies, pick)
      @hear(from, reply)
    }
  }
}

fn check_faulty_wires(capacity: Int, faults: [Fault]) {
  var network = Network.new(capacity)
  for fault in faults {
    network.suffer(fault)
    serving: List<Point> = if network.is_cut_off() { [] } else { [network.chosen] }
    expect network.servers() == serving
    expect network.sessions.all(session => session.waiting() <= capacity)
  }

  network.settle()
  expect network.delivered.is_sorted() and Set.of(network.delivered).size == network.delivered.size
  expect network.delivered.size + network.vehicle.missed == network.sent
}

test "whatever fails, one point serves, order is kept, losses are counted and service returns" (
  capacity: Tight,
  faults: List<Fault>,
) {
  check_faulty_wires(capacity, faults)
}

fn random_step(edit rng: random.Rng) -> Step {
  match rng.below(12) {
    0..=2 => :send
    3 | 4 => :poll
    5 => if rng.chance(0.7) { :lose_reply } else { :move_to(u16(rng.below(3))) }
    6 => :join(u16(rng.below(3)))
    else => if rng.chance(0.03) { :deliver_all } else { :deliver(u8(rng.below(256))) }
  }
}

// A step, and any mishaps that follow it.
fn with_mishaps(step: Step, edit rng: random.Rng) -> List<Fault> {
  var faults: List<Fault> = [:normal(step)]
  pick = u8(rng.below(256))
  mishaps = [Fault.lose(pick), :repeat(pick), :overtake(pick), :restart(pick % 3), :wait(pick)]
  if rng.chance(0.2) { faults.push(mishaps[rng.below(mishaps.size)]) }
  if rng.chance(0.1) {
    faults.push(if rng.chance(0.5) { :late_poll(pick % 8) } else { :late_reply(pick % 8) })
  }

  faults
}

// Generated lists are mostly short, and it takes many steps to pile one handover on another.
test "the same holds over long runs" (seed: u32, capacity: Tight?) {
  var rng = random.new(seed), steps = List<Step>(), faults = List<Fault>()
  for _ in 0..150 {
    step = random_step(edit rng)
    steps.push(step)
    faults.append(with_mishaps(step, edit rng))
  }

  check_sound_wires(capacity else 151, steps)
  check_repeating_wires(
    steps.map(step => (if rng.chance(0.25) { u8(rng.below(256)) } else { none }, step))
  )
  check_faulty_wires(capacity else 151, faults)
}

// Packets wait at point 0, and nothing that the other points send ever arrives.
fn check_unseen_trips(waiting: Int, faults: [Fault]) {
  var network = Network.new(8)
  for _ in 0..waiting { network.send() }
  network.empty_wires()
  for fault in faults {
    if fault is :restart(0) { continue }  // That loses its buffer.
    network.suffer(fault)
    network.wires.retain(message => message.from is none or message.from == 0)
    expect network.sessions[0].counts().forwarded == 0
  }

  network.move_to(0)
  network.settle()
  expect network.delivered.first_items(waiting) == List.filled_by(waiting, i => i + 1)
}

test "if the gateway never learns that a vehicle was away, it gets all that waited for it" (
  waiting: Tight,
  seed: u32,
) {
  var rng = random.new(seed), faults = List<Fault>()
  for _ in 0..60 { faults.append(with_mishaps(random_step(edit rng), edit rng)) }
  check_unseen_trips(waiting, faults)
}

// The vehicle comes on again near a point, which it has yet to poll.
fn Network.restart_vehicle(edit self, point: Point, skipped: u8 = 0) {
  @vehicle = Vehicle.new(points, eager, @vehicle.start + 1 + u32(skipped))
  @move_to(point)
}

fn Network.restart_gateway(edit self, skipped: u8 = 0) {
  @route = Route<Int>.new(@route.start + 1 + u32(skipped))
  @told_of.clear()
}

// How many packets for this start of the vehicle never came, though a later one from the same start
// of the gateway did.
fn Network.gaps(self) -> Int {
  var count = 0, overtaking = Set<Origin>()
  for i, origin in reverse @origins {
    if origin.meant_for != @vehicle.start { continue }
    if @delivered.has(i + 1) {
      overtaking.add(origin)
    } else if overtaking.has(origin) {
      count += 1
    }
  }

  count
}

test "a gateway that restarts in a handover can't release the old point, or count its packets" {
  var network = Network.new(8)
  for step in [Step.send, :deliver_all, :join(1)] { network.run(step) }
  network.restart_gateway()
  network.settle()
  expect network.delivered == [2] and network.vehicle.missed == 0
  expect network.sessions[0].waiting() == 1 and network.sessions[1].timeouts == 0

  for step in [Step.join(0), :deliver_all, :poll] { network.run(step) }
  expect network.delivered == [2] and network.sessions[0].counts().stale == 1
}

test "an old gateway's packets are still forwarded when the new one makes a handover" {
  var network = Network.new(8)
  for step in [Step.send, :send, :deliver_all] { network.run(step) }
  network.restart_gateway()
  network.now += network.limits.check_in_interval
  for step in [Step.lose_reply, :deliver_all, :send, :join(1), :deliver_all] { network.run(step) }
  network.settle()
  expect network.delivered == [1, 2, 3, 4] and network.sessions[0].counts().forwarded == 3
}

// A step with a point first has the vehicle restart there.
fn check_vehicle_restarts(capacity: Int, steps: [(Nearby?, Step)]) {
  var network = Network.new(capacity)
  for (restart, step) in steps {
    if restart is some(point) { network.restart_vehicle(point) }
    network.run(step)
    expect network.sessions.count(session => session.is_serving()) <= 1
  }

  network.settle()
  expect network.sessions.all(session => session.timeouts == 0)
  expect network.vehicle.missed == network.gaps()
  expect network.vehicle.missed <= network.sessions.sum(session => session.counts().overflowed)
}

test "on sound wires a vehicle's restart is an ordinary handover" (
  capacity: Tight?,
  steps: List<(Nearby?, Step)>,
) {
  check_vehicle_restarts(capacity else steps.size + 1, steps)
}

// A change is made unless the point's packets wouldn't fit.
fn Network.resize(edit self, point: Point, capacity: Int) {
  waiting = @sessions[point].waiting()
  if capacity < waiting {
    expect @sessions[point].set_capacity(capacity) fails roaming.TooManyWaiting { waiting }
  } else {
    @sessions[point].set_capacity(capacity)
    @resized[point] = capacity
  }

  expect @sessions[point].next_outgoing() is none
}

fn Network.check_capacities(self) {
  for session in @sessions {
    capacity = @resized.get(session.point) else @limits.capacity
    expect session.capacity() == capacity and session.waiting() <= capacity
  }
}

type Event =
  | fault(Fault)
  | restart_vehicle(Nearby, u8)
  | restart_gateway(u8)
  | check_in
  | resize(Nearby, Tight)

fn check_all_restarts(capacity: Int, events: [Event]) {
  var network = Network.new(capacity)
  for event in events {
    match event {
      :fault(fault) => network.suffer(fault)
      :restart_vehicle(point, skipped) => network.restart_vehicle(point, skipped)
      :restart_gateway(skipped) => network.restart_gateway(skipped)
      :check_in => {
        network.now += network.limits.check_in_interval
        network.poll()
      }
      :resize(point, places) => network.resize(point, places)
    }

    network.check_capacities()
    serving: List<Point> = if network.is_cut_off() { [] } else { [network.chosen] }
    expect network.servers() == serving and network.vehicle.missed == network.gaps()
    expect network.route.restarts == network.told_of.count(start => start > network.told_of[0])
  }

  network.now += network.limits.check_in_interval
  network.settle()
  expect network.delivered.is_sorted() and Set.of(network.delivered).size == network.delivered.size
  expect network.vehicle.missed == network.gaps()
}

test "whatever restarts, each start gets only its own packets, in order, and service returns" (
  capacity: Tight,
  events: List<Event>,
) {
  check_all_restarts(capacity, events)
}

test "the same holds of restarts over long runs" (seed: u32, capacity: Tight?) {
  var rng = random.new(seed), steps = List<(Nearby?, Step)>(), events = List<Event>()
  for _ in 0..150 {
    step = random_step(edit rng)
    point = u16(rng.below(3))
    steps.push((if rng.chance(0.05) { point } else { none }, step))
    for fault in with_mishaps(step, edit rng) { events.push(:fault(fault)) }
    upsets = [Event.restart_vehicle(point, 0), :restart_gateway(0), :check_in]
    if rng.chance(0.1) { events.push(upsets[rng.below(upsets.size)]) }
  }

  check_vehicle_restarts(capacity else 151, steps)
  check_all_restarts(capacity else 151, events)
}

// A step with a point and a capacity first makes that change.
fn check_resizing(steps: [((Nearby, Tight)?, Step)]) {
  var network = Network.new(4)
  for (change, step) in steps {
    if change is some((point, capacity)) { network.resize(point, capacity) }
    network.run(step)
    network.check_capacities()
  }

  network.settle()
  expect network.sessions.all(session => session.timeouts == 0)
  overflowed = network.sessions.sum(session => session.counts().overflowed)
  expect network.delivered.is_sorted() and Set.of(network.delivered).size == network.delivered.size
  expect network.delivered.size + overflowed == network.sent
}

test "as capacities change on sound wires, only a counted overflow loses a packet" (
  steps: List<((Nearby, Tight)?, Step)>,
) {
  check_resizing(steps)
}

test "changes of capacity keep order over long runs, among faults and restarts" (seed: u32) {
  var rng = random.new(seed), steps = List<((Nearby, Tight)?, Step)>(), events = List<Event>()
  for _ in 0..150 {
    step = random_step(edit rng)
    point = u16(rng.below(3))
    capacity = 1 + rng.below(4)
    is_changed = rng.chance(0.3)
    steps.push((if is_changed { (point, capacity) } else { none }, step))
    if is_changed { events.push(:resize(point, capacity)) }
    for fault in with_mishaps(step, edit rng) { events.push(:fault(fault)) }
    upsets = [Event.restart_vehicle(point, 0), :restart_gateway(0), :check_in]
    if rng.chance(0.05) { events.push(upsets[rng.below(upsets.size)]) }
  }

  check_resizing(steps)
  check_all_restarts(4, events)
}
