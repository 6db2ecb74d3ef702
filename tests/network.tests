// A vehicle, a gateway and three access points, joined by wires whose messages are delivered in
// whatever order a test chooses. The radio can repeat any earlier poll or reply.
import random
import roaming {
  Limits, Outgoing, Packet, Point, Poll, Reply, Route, Session, Settings, Start, Vehicle, Visit,
}

type Nearby = Point where it <= 2
type Tight = Int where 1 <= it <= 4  // A capacity that soon overflows.
const points: [Point; 3] = [0, 1, 2]
const max_pause = 50ms
const eager = Settings { margin_db: 0, dwell: 0s, smoothing: 0s }

// Something that can happen next. A number that picks a message is taken modulo how many there are.
type Step =
  // Ordinary use, on wires that keep order and lose nothing.
  | send
  | poll
  | lose_reply
  | move_to(Nearby)
  | join(Nearby)  // The vehicle moves there, and polls.
  | deliver(u8)   // The oldest message on that one's wire arrives.
  | deliver_all
  // Faults, and the passing of time, which lets a pause run out.
  | deliver_twice(u8)  // It's delivered in its turn, and a copy comes later.
  | lose(u8)
  | repeat(u8)
  | overtake(u8)
  | late_poll(u8)
  | late_reply(u8)
  | restart_point(Nearby)
  | wait(u8)  // This is in milliseconds.
  | check_in
  // A restart skips this many start numbers. The vehicle has yet to poll its point.
  | restart_vehicle(Nearby, u8)
  | restart_gateway(u8)
  | resize(Nearby, Tight)

fn Step.is_ordinary(self) -> Bool {
  self is :send | :poll | :lose_reply | :move_to(_) | :join(_) | :deliver(_) | :deliver_all
}

// The sender is none for the gateway.
data InFlight { from: Point?, outgoing: Outgoing<Int> }

// Which start of the gateway sent a packet, and the latest start of the vehicle that it had been
// told of.
data Origin { gateway: Start, meant_for: Start }

data Network {
  vehicle: Vehicle = Vehicle.new(points, eager),
  route: Route<Int> = Route<Int>.new(),
  limits: Limits,
  sessions: List<Session<Int>>,
  resized: Map<Point, Int> = Map(),  // The capacities that have been changed from `limits`.
  wires: List<InFlight> = [],
  muted: List<Point> = [],       // Nothing that these points send ever arrives.
  has_lost_state: Bool = false,  // Whether a point or the gateway has restarted.
  polls: List<Poll> = [],
  replies: List<(Point, Reply<Int>)> = [],  // Each is kept with the point that really sent it.
  chosen: Point = 0,                        // Where the test last moved the vehicle.
  now: MonotonicTime = MonotonicTime.distant_past(),
  delivered: List<Int> = [],  // A packet's payload is its place in the order of sending.
  sent: Int = 0,
  origins: List<Origin> = [],  // These are in the order of sending.
  told_of: List<Start> = [],   // The vehicle's starts that this gateway has gone by, in turn.
  // The last visit that the chosen point was polled for, and when that began, if no wired message
  // has reached the point since.
  polled: Visit? = none,
  unheard_since: MonotonicTime? = none,
}

// The vehicle starts at point 0, which is serving it.
fn Network.new(capacity: Int) -> Network {
  limits = Limits { capacity, max_pause }
  var network = Network { limits, sessions: points.map(point => Session<Int>.new(point, limits)) }
  network.move_to(0)
  network.poll()
  network.empty_wires()
  network
}

// Takes each step, and then checks the rules that hold whatever happens.
fn Network.run(edit self, steps: [Step]) {
  for step in steps {
    @take_step(step)
    @check_rules()
  }
}

// Lets everything in progress finish, and then expects a last packet to get through.
fn Network.settle(edit self) {
  for _ in 0..2 {
    @poll()
    @empty_wires()
    @now += max_pause
  }

  for _ in 0..=@sent { @poll() }
  @send()
  @empty_wires()
  for _ in 0..2 { @poll() }
  expect @delivered.last() == @sent and @sessions[@chosen].is_serving()
  @check_rules()
}

fn Network.overflowed(self) -> Int { @sessions.sum(session => session.counts().overflowed) }

fn Network.timeouts(self) -> Int { @sessions.sum(session => session.timeouts) }

// For a network that has settled, after a run with no faults and no restarts.
fn Network.expect_only_overflows_lost(self) {
  expect @timeouts() == 0 and @sessions.all(session => session.waiting() == 0)
  expect @delivered.size + @overflowed() == @sent and @vehicle.missed == @overflowed()
  expect @sessions.sum(session => session.counts().delivered) == @delivered.size
}

// A capacity that these steps can't overflow, with a place for the packet that `settle` sends.
fn room_for(steps: [Step]) -> Int { steps.count(step => step is :send) + 1 }

// The order of the packets is checked as they come, in `hear`.
fn Network.check_rules(self) {
  serving: List<Point> = if @is_cut_off() { [] } else { [@chosen] }
  expect @servers() == serving
  if @timeouts() == 0 and not @has_lost_state {
    expect @sessions.count(session => session.is_serving()) <= 1
  }

  for session in @sessions {
    capacity = @resized.get(session.point) else @limits.capacity
    expect session.capacity() == capacity and session.waiting() <= capacity
  }

  expect @vehicle.missed == @gaps()
  expect @route.restarts == @told_of.count(start => start > @told_of[0])
}

// The points that could get a packet to the vehicle right now, by answering any poll that it has
// ever sent. Each is tried on copies, with a new packet put in its reply.
fn Network.servers(self) -> List<Point> {
  polls = @polls + [@vehicle.poll() else panic("the vehicle joined at the start")]
  points.filter(point => polls.any(poll => {
    var session = copy @sessions[point]
    reply = session.answer(poll, @now) else return false
    var vehicle = copy @vehicle
    packet = Packet { sequence: @sent + 1, payload: 0, gateway_start: @route.start }
    vehicle.receive(Reply { ..reply, packet }, -50, @now) is not none
  }))
}

// Whether the chosen point has waited too long for its wire, and has no packet left to offer.
fn Network.is_cut_off(self) -> Bool {
  @polled == @vehicle.visit()
    and @unheard_since is some(since)
    and @now - since >= @limits.wire_timeout
    and @sessions[@chosen].waiting() == 0
}

// How many packets for this start of the vehicle never came, though a later one from the same start
// of the gateway did.
fn Network.gaps(self) -> Int {
  var count = 0, overtaking = Set<Origin>()
  for i, origin in reverse @origins {
    if origin.meant_for != @vehicle.start { continue }
    if @delivered.has(i + 1) {
      overtaking.add(origin)
    } else if overtaking.has(origin) {
      count += 1
    }
  }

  count
}

fn Network.take_step(edit self, step: Step) {
  match step {
    :send => @send()
    :poll => @poll()
    :lose_reply => @poll(is_reply_lost: true)
    :move_to(point) => @move_to(point)
    :join(point) => {
      @move_to(point)
      @poll()
    }
    :deliver(pick) => if @picked(pick) is some(at) { @deliver(@front_of_wire(at)) }
    :deliver_all => @empty_wires()
    :deliver_twice(pick) => if @picked(pick) is some(at) {
      front = @front_of_wire(at)
      @wires.push(@wires[front])
      @deliver(front)
    }
    :lose(pick) => if @picked(pick) is some(at) { _ = @wires.remove(at) }
    :repeat(pick) => if @picked(pick) is some(at) { @wires.push(@wires[at]) }
    :overtake(pick) => if @picked(pick) is some(at) { @deliver(at) }
    :late_poll(pick) => @broadcast(recent(@polls, pick))
    :late_reply(pick) => {
      (from, reply) = recent(@replies, pick)
      @hear(from, reply)
    }
    :restart_point(point) => {
      @sessions[point] = Session<Int>.new(point, @limits)
      _ = @resized.swap_remove(point)
      if point == @chosen { @polled = none }
      @has_lost_state = true
    }
    :wait(ms) => @now += 1ms * Int(ms)
    :check_in => {
      @now += @limits.check_in_interval
      @poll()
    }
    :restart_vehicle(point, skipped) => {
      @vehicle = Vehicle.new(points, eager, @vehicle.start + 1 + u32(skipped))
      @move_to(point)
    }
    :restart_gateway(skipped) => {
      @route = Route<Int>.new(@route.start + 1 + u32(skipped))
      @told_of.clear()
      @has_lost_state = true
    }
    :resize(point, capacity) => @resize(point, capacity)
  }
}

// The place of a message that's in flight, if any is.
fn Network.picked(self, pick: u8) -> Int? {
  if @wires.is_empty() { none } else { Int(pick) % @wires.size }
}

// Counts back from the end, since generated numbers tend to be small.
fn recent<T: Owned + Copy>(items: [T], pick: u8) -> T {
  items[items.size - 1 - Int(pick) % items.size]
}

// A change is made unless the point's packets wouldn't fit.
fn Network.resize(edit self, point: Point, capacity: Int) {
  waiting = @sessions[point].waiting()
  if capacity < waiting {
    expect @sessions[point].set_capacity(capacity) fails roaming.TooManyWaiting { waiting }
  } else {
    @sessions[point].set_capacity(capacity)
    @resized[point] = capacity
  }

  expect @sessions[point].next_outgoing() is none
}

fn Network.move_to(edit self, point: Point) {
  for other in points { @vehicle.note_scan(other, none, @now) }
  if @vehicle.visit() is some(visit) { @vehicle.note_scan(visit.point, -90, @now) }
  @vehicle.note_scan(point, -50, @now)
  @vehicle.roam(@now)
  expect @vehicle.visit()?.point == point
  @chosen = point
}

fn Network.send(edit self) {
  meant_for = @told_of.last() else {
    expect @route.send(0) fails roaming.NotAttached {}
    return
  }

  @sent += 1
  @origins.push(Origin { gateway: @route.start, meant_for })
  envelope = @route.send(@sent) catch _ { panic("the gateway has had a request") }
  @wires.push(InFlight { from: none, outgoing: :to_point(envelope) })
}

fn Network.poll(edit self, is_reply_lost: Bool = false) {
  poll = @vehicle.poll() else panic("the vehicle joined at the start")
  @polls.push(poll)
  @broadcast(poll, is_reply_lost)
}

// Every access point overhears the poll.
fn Network.broadcast(edit self, poll: Poll, is_reply_lost: Bool = false) {
  if poll.visit == @vehicle.visit() and poll.visit != @polled {
    @polled = poll.visit
    @unheard_since = @now
  }

  for point in points {
    if @sessions[point].answer(poll, @now) is some(reply) {
      expect point == poll.visit.point
      @replies.push((point, reply))
      if not is_reply_lost { @hear(point, reply) }
    }

    @flush(point)
  }
}

// The vehicle hears a reply, and may take a packet only if it's from its own point, for its start.
fn Network.hear(edit self, from: Point, reply: Reply<Int>) {
  if @vehicle.receive(reply, -50, @now) is some(packet) {
    expect from == @chosen and @origins[packet.payload - 1].meant_for == @vehicle.start
    expect packet.payload > (@delivered.last() else 0)  // It's in order, and no repeat.
    @delivered.push(packet.payload)
  }
}

fn Network.flush(edit self, point: Point) {
  while @sessions[point].next_outgoing() is some(outgoing) {
    if not @muted.has(point) { @wires.push(InFlight { from: point, outgoing }) }
  }
}

fn InFlight.to(self) -> Point? {
  if @outgoing is :to_point(envelope) { envelope.to.point } else { none }
}

fn Network.deliver(edit self, at: Int) {
  match take @wires.remove(at).outgoing {
    :to_gateway(request) => {
      if @told_of.all(start => start < request.visit.start) { @told_of.push(request.visit.start) }
      if @route.switch(request) is some(envelope) {
        @wires.push(InFlight { from: none, outgoing: :to_point(envelope) })
      }
    }
    :to_point(envelope) => {
      point = envelope.to.point
      if point == @chosen { @unheard_since = none }
      @sessions[point].receive(envelope)
      @flush(point)
    }
  }
}

// The oldest message on the same wire as the chosen one.
fn Network.front_of_wire(self, chosen: Int) -> Int {
  wire = (@wires[chosen].from, @wires[chosen].to())
  @wires.find_where(other => (other.from, other.to()) == wire) else chosen
}

fn Network.empty_wires(edit self) {
  while not @wires.is_empty() { @deliver(0) }
}

// How likely each of these is to follow an ordinary step.
data Odds {
  deliver_twice: F64 = 0.0,
  mishap: F64 = 0.0,  // A message is lost, repeated or overtaken, a point restarts, or time passes.
  late_radio: F64 = 0.0,
  restart_vehicle: F64 = 0.0,
  restart_gateway: F64 = 0.0,
  check_in: F64 = 0.0,
  resize: F64 = 0.0,
}

const faulty = Odds { mishap: 0.2, late_radio: 0.1 }

// This many ordinary steps, with others among them.
fn long_run(seed: u32, odds: Odds = Odds {}, length: Size = 150) -> List<Step> {
  var rng = random.new(seed), steps = List<Step>()
  for _ in 0..length {
    steps.push(ordinary_step(edit rng))
    pick = u8(rng.below(256))
    point = u16(rng.below(3))
    mishaps = [Step.lose(pick), :repeat(pick), :overtake(pick), :restart_point(point), :wait(pick)]
    late = [Step.late_poll(pick % 8), :late_reply(pick % 8)]
    others: List<(F64, Step)> = [
      (odds.deliver_twice, :deliver_twice(pick)),
      (odds.mishap, mishaps[rng.below(mishaps.size)]),
      (odds.late_radio, late[rng.below(late.size)]),
      (odds.restart_vehicle, :restart_vehicle(u16(rng.below(3)), 0)),
      (odds.restart_gateway, :restart_gateway(0)),
      (odds.check_in, :check_in),
      (odds.resize, :resize(u16(rng.below(3)), 1 + rng.below(4))),
    ]

    for (chance, step) in others {
      if rng.chance(chance) { steps.push(step) }
    }
  }

  steps
}

fn ordinary_step(edit rng: random.Rng) -> Step {
  match rng.below(12) {
    0..=2 => :send
    3 | 4 => :poll
    5 => if rng.chance(0.7) { :lose_reply } else { :move_to(u16(rng.below(3))) }
    6 => :join(u16(rng.below(3)))
    else => if rng.chance(0.03) { :deliver_all } else { :deliver(u8(rng.below(256))) }
  }
}

test "packets that were waiting, on the wire and fresh all arrive in order" {
  var network = Network.new(8)
  network.run([:send, :send, :deliver_all, :lose_reply, :send, :join(1), :deliver(1), :send])

  network.run([:deliver(2)])
  expect network.sessions[1].waiting() == 1
  network.poll()
  expect network.delivered == []

  network.empty_wires()
  for _ in 0..4 { network.poll() }
  expect network.delivered == [1, 2, 3, 4] and network.sessions[0].counts().forwarded == 3
}

test "a vehicle doesn't scan in the middle of a pause" {
  var network = Network.new(8)
  network.run([:join(1)])
  expect network.vehicle.next_scan(network.now) is none

  network.empty_wires()
  network.poll()
  expect network.vehicle.next_scan(network.now) is not none
}

// The request for the third visit is overtaken by the fourth's, so point 0 is released only once.
test "packets aren't stranded at a point whose second visit the gateway never saw" {
  var network = Network.new(8)
  network.run([:send, :deliver_all, :join(1), :deliver(0), :join(0), :join(2), :deliver(2)])

  network.settle()
  expect network.delivered == [1, 2]
}

// Point 1 is released from visits 2 and 4 before the marker for visit 2 has reached it.
test "a marker isn't forgotten when a point is left twice before it can be sent" {
  var network = Network.new(8)
  network.run([:send, :join(1), :join(0), :join(1), :join(0), :deliver_all, :poll])

  expect network.delivered == [1] and network.sessions[0].timeouts == 0
}

test "after a timeout the old point still thinks that it serves, but only the new one does" {
  var network = Network.new(8)
  network.run([:send, :deliver_all, :lose_reply, :join(1), :deliver(0), :send, :deliver(1)])

  network.wires.clear()  // The release is lost.
  network.now += max_pause
  network.poll()
  expect network.sessions.map(session => session.is_serving()) == [true, true, false]
  expect network.servers() == [1] and network.delivered == [2]
}

test "a request that the wire repeats doesn't end the pause, or cost a packet" {
  var network = Network.new(8)
  network.run([:send, :deliver_all, :join(1)])
  network.wires.push(network.wires[0])
  network.run([:deliver(0), :deliver(0), :send])
  while network.wires.size > 1 { network.deliver(1) }  // Everything overtakes the release.
  network.poll()
  expect network.delivered == [] and not network.sessions[1].is_serving()

  network.empty_wires()
  for _ in 0..2 { network.poll() }
  expect network.delivered == [1, 2]
}

// Its request looks like a repeat of the one from before the restart, and only a retry is answered.
test "a point that restarts in the middle of a visit serves again after one pause" {
  var network = Network.new(8)
  network.run([:restart_point(0), :poll, :send, :deliver_all, :poll])
  expect network.delivered == []

  network.now += max_pause
  network.run([:poll])
  expect network.delivered == [1] and network.sessions[0].timeouts == 1

  network.run([:deliver_all, :join(1), :deliver_all])
  expect network.sessions[1].is_serving()
}

test "a reply that comes after its visit is over is ignored, and its packet is forwarded" {
  var network = Network.new(8)
  network.run([:send, :deliver_all, :lose_reply, :join(1)])
  for (from, reply) in copy network.replies { network.hear(from, reply) }
  expect network.delivered == []

  network.empty_wires()
  network.poll()
  expect network.delivered == [1]
}

type OrdinaryStep = Step where it.is_ordinary()

fn check_sound_wires(capacity: Tight?, steps: [Step]) {
  var network = Network.new(capacity else room_for(steps))
  network.run(steps)
  network.settle()
  network.expect_only_overflows_lost()
  if network.limits.capacity >= network.sent { expect network.overflowed() == 0 }
}

test "on sound wires one point serves, and only a counted overflow loses a packet" (
  capacity: Tight?,
  steps: List<OrdinaryStep>,
) {
  check_sound_wires(capacity, steps)
}

test "the same holds over long runs" (seed: u32, capacity: Tight?) {
  check_sound_wires(capacity, long_run(seed))
}

type RepeatingStep = Step where it.is_ordinary() or it is :deliver_twice(_)

fn check_repeating_wires(steps: [Step]) {
  var network = Network.new(room_for(steps))
  network.run(steps)
  network.settle()
  expect network.timeouts() == 0 and network.delivered == List.filled_by(network.sent, i => i + 1)
}

test "on wires that repeat messages one point serves, and nothing is lost" (
  steps: List<RepeatingStep>,
) {
  check_repeating_wires(steps)
}

test "the same holds of repeats over long runs" (seed: u32) {
  check_repeating_wires(long_run(seed, Odds { deliver_twice: 0.25 }))
}

type FaultyStep = Step
  where it is not (:restart_vehicle(_, _) | :restart_gateway(_) | :resize(_, _))

fn check_faulty_wires(capacity: Tight?, steps: [Step]) {
  var network = Network.new(capacity else room_for(steps))
  network.run(steps)
  network.settle()
  expect network.delivered.size + network.vehicle.missed == network.sent
}

test "whatever fails, one point serves, order is kept, losses are counted and service returns" (
  capacity: Tight,
  steps: List<FaultyStep>,
) {
  check_faulty_wires(capacity, steps)
}

test "the same holds of faults over long runs" (seed: u32, capacity: Tight?) {
  check_faulty_wires(capacity, long_run(seed, faulty))
}

test "if the gateway never learns that a vehicle was away, it gets all that waited for it" (
  waiting: Tight,
  seed: u32,
) {
  var network = Network.new(8)
  network.run(List.filled(waiting, Step.send) + [Step.deliver_all])
  network.muted = [1, 2]

  // Point 0 can't restart, since that would lose its buffer.
  network.run(long_run(seed, faulty, 60).filter(step => step is not :restart_point(0)))
  expect network.sessions[0].counts().forwarded == 0

  network.run([:move_to(0)])
  network.settle()
  expect network.delivered.first_items(waiting) == List.filled_by(waiting, i => i + 1)
}

test "a gateway that restarts in a handover can't release the old point, or count its packets" {
  var network = Network.new(8)
  network.run([:send, :deliver_all, :join(1)])
  network.run([:restart_gateway(0)])
  network.settle()
  expect network.delivered == [2] and network.vehicle.missed == 0
  expect network.sessions[0].waiting() == 1 and network.sessions[1].timeouts == 0

  network.run([:join(0), :deliver_all, :poll])
  expect network.delivered == [2] and network.sessions[0].counts().stale == 1
}

test "an old gateway's packets are still forwarded when the new one makes a handover" {
  var network = Network.new(8)
  network.run([:send, :send, :deliver_all])
  network.run([:restart_gateway(0)])
  network.now += network.limits.check_in_interval
  network.run([:lose_reply, :deliver_all, :send, :join(1), :deliver_all])
  network.settle()
  expect network.delivered == [1, 2, 3, 4] and network.sessions[0].counts().forwarded == 3
}

type RestartingStep = Step where it.is_ordinary() or it is :restart_vehicle(_, _)

fn check_vehicle_restarts(capacity: Tight?, steps: [Step]) {
  var network = Network.new(capacity else room_for(steps))
  network.run(steps)
  network.settle()
  expect network.timeouts() == 0 and network.vehicle.missed <= network.overflowed()
}

test "on sound wires a vehicle's restart is an ordinary handover" (
  capacity: Tight?,
  steps: List<RestartingStep>,
) {
  check_vehicle_restarts(capacity, steps)
}

test "the same holds of a vehicle's restarts over long runs" (seed: u32, capacity: Tight?) {
  check_vehicle_restarts(capacity, long_run(seed, Odds { restart_vehicle: 0.05 }))
}

// The network checks its own rules at each step.
fn check_all_restarts(capacity: Tight?, steps: [Step]) {
  var network = Network.new(capacity else room_for(steps))
  network.run(steps)
  network.now += network.limits.check_in_interval  // A new gateway may be waiting for a check-in.
  network.settle()
}

test "whatever restarts, each start gets only its own packets, in order, and service returns" (
  capacity: Tight,
  steps: List<Step>,
) {
  check_all_restarts(capacity, steps)
}

test "the same holds of restarts over long runs" (seed: u32, capacity: Tight?) {
  odds = Odds { ..faulty, restart_vehicle: 0.035, restart_gateway: 0.035, check_in: 0.035 }
  check_all_restarts(capacity, long_run(seed, odds))
}

test "changes of capacity keep order over long runs, among faults and restarts" (seed: u32) {
  odds = Odds {
    ..faulty,
    restart_vehicle: 0.02,
    restart_gateway: 0.02,
    check_in: 0.02,
    resize: 0.3,
  }

  check_all_restarts(4, long_run(seed, odds))
}

type ResizingStep = Step where it.is_ordinary() or it is :resize(_, _)

fn check_resizing(steps: [Step]) {
  var network = Network.new(4)
  network.run(steps)
  network.settle()
  network.expect_only_overflows_lost()
}

test "as capacities change on sound wires, only a counted overflow loses a packet" (
  steps: List<ResizingStep>,
) {
  check_resizing(steps)
}

test "the same holds of changing capacities over long runs" (seed: u32) {
  check_resizing(long_run(seed, Odds { resize: 0.3 }))
}
