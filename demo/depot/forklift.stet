// One forklift's shift. The gateway streams packets to it while it drives its circuit.
import random { Rng }
import roaming { Handover, Limits, Outgoing, Point, Route, Session, Settings, Vehicle }
import ./yard { Circuit }

const turn = 2ms  // One poll or scan takes this long, and so does one hop on the wired network.
const turns_per_packet = 5
const meters_per_second = 5.0

// Going back to the point that was left this recently counts as a pointless switch.
const bounce_time = 2s

pub data Tally {
  handovers: Int = 0,
  after_loss: Int = 0,  // The handovers that were forced by a lost link.
  bounces: Int = 0,
  delivered: Int = 0,
  out_of_order: Int = 0,
  missed: Int = 0,
  forwarded: Int = 0,
  overflowed: Int = 0,
  longest_wait: Duration = 0s,  // From a packet's being sent to its being received.
}

// A packet's payload is the time that it was sent.
type Shift {
  rng: Rng,
  circuit: Circuit,
  vehicle: Vehicle,
  route: Route<Duration> = Route<Duration>.new(),
  sessions: List<Session<Duration>>,
  wire: Deque<Outgoing<Duration>> = Deque(),
  elapsed: Duration = 0s,
  last_sent_at: Duration = -1s,
  left: (Point, Duration)? = none,
}

// Drives one forklift, and adds what happened to the tally. The seed chooses its circuit.
pub fn drive(seed: Int, length: Duration, settings: Settings, limits: Limits, edit tally: Tally) {
  var rng = random.new(seed)
  circuit = yard.random_circuit(edit rng)
  sessions = yard.points.map(point => Session<Duration>.new(point, limits))
  var shift = Shift { rng, circuit, vehicle: Vehicle.new(yard.points, settings), sessions }
  for count in 0..length / turn {
    shift.elapsed = turn * count
    shift.carry()
    if count % turns_per_packet == 0 { shift.send() }
    shift.use_radio(edit tally)
  }

  tally.missed += shift.vehicle.missed
  for session in shift.sessions {
    tally.forwarded += session.counts().forwarded
    tally.overflowed += session.counts().overflowed
  }
}

fn Shift.send(edit self) {
  // The stream starts once the forklift has joined.
  envelope = @route.send(@elapsed) catch roaming.NotAttached {} { return }
  @wire.push_back(:to_point(envelope))
}

// Moves each message one hop.
fn Shift.carry(edit self) {
  for _ in 0..@wire.size {
    match @wire.remove(0) {
      :to_gateway(request) => if @route.switch(request) is some(envelope) {
        @wire.push_back(:to_point(envelope))
      }
      :to_point(envelope) => {
        @sessions[envelope.to.point].receive(envelope)
        @flush(envelope.to.point)
      }
    }
  }
}

fn Shift.flush(edit self, point: Point) {
  while @sessions[point].next_outgoing() is some(outgoing) { @wire.push_back(outgoing) }
}

fn Shift.use_radio(edit self, edit tally: Tally) {
  now = MonotonicTime.distant_past() + @elapsed
  place = @circuit.place_after(@elapsed.float_seconds() * meters_per_second)
  if @vehicle.roam(now) is some(handover) { @count(handover, edit tally) }
  if @vehicle.next_scan(now) is some(point) {
    @vehicle.note_scan(point, yard.reading(point, place, edit @rng), now)
    return
  }

  // The poll and the reply can each be lost.
  poll = @vehicle.poll() else return
  point = poll.visit.point
  is_heard = yard.reading(point, place, edit @rng) is not none
  answer = if is_heard { @sessions[point].answer(poll, now) } else { none }
  @flush(point)
  if answer is some(reply) and yard.reading(point, place, edit @rng) is some(dbm) {
    packet = @vehicle.receive(reply, dbm, now) else return
    tally.delivered += 1
    if packet.payload <= @last_sent_at { tally.out_of_order += 1 }
    tally.longest_wait = max(tally.longest_wait, @elapsed - packet.payload)
    @last_sent_at = packet.payload
  } else {
    @vehicle.note_no_reply(now)
  }
}

fn Shift.count(edit self, handover: Handover, edit tally: Tally) {
  from = handover.from else return
  tally.handovers += 1
  if handover.reason is :link_lost { tally.after_loss += 1 }
  if @left is some((point, time)) and point == handover.to and @elapsed - time < bounce_time {
    tally.bounces += 1
  }

  @left = (from, @elapsed)
}
