// Across all restarts and changes of capacity, a vehicle gets only the packets that were meant for
// its own start, in the order that they were sent, and none twice.
part of proved

// The vehicle's start that the gateway knew of when it sent a packet, and the packet's serial.
pub data Origin { meant_for: Start, serial: Serial }

// A packet that was taken, and the start of the vehicle that took it.
pub data Taken { payload: Int, by: Start }

// Each method is something that can happen next. A packet's payload is its place in the order of
// sending. Polls and requests needn't be ones that were sent, and any envelope or reply that was
// sent may arrive at any time, again and again, or never.
pub type Stream {
  vehicle: Vehicle,
  route: Route<Int>,
  sessions: List<Session<Int>> = [],
  envelopes: List<Envelope<Int>> = [],
  replies: List<Reply<Int>> = [],
  origins: List<Origin> = [],
  taken: List<Taken> = [],
}
  // These two are the rule. The rest are why it holds.
  claim every packet in @taken {
    0 <= packet.payload < @origins.size and @origins[packet.payload].meant_for == packet.by
  }
  claim every i in 1..@taken.size { @taken[i - 1].payload < @taken[i].payload }

  // No packet changes its serial, or the start that it's for, on its way.
  claim every envelope in @envelopes {
    if envelope.message is :packet(packet) { @is_genuine(packet, envelope.to.start) }
  }
  claim every session in @sessions {
    every packet in session.packets() { @is_genuine(packet, session.vehicle_start()) }
  }
  claim every reply in @replies {
    if reply.packet is some(packet) { @is_genuine(packet, reply.visit.start) }
  }

  // The serials for one start of the vehicle rise, and its next one will be higher still.
  claim every j, later in @origins {
    every i in 0..j {
      if @origins[i].meant_for == later.meant_for { @origins[i].serial < later.serial }
    }
  }
  claim every origin in @origins { origin.meant_for <= @vehicle.start and @is_used_up(origin) }
  claim if @route.visit is some(visit) { visit.start <= @vehicle.start }

  // Whatever the vehicle would take now was sent after all that it has taken.
  claim every i, origin in @origins {
    if origin.meant_for == @vehicle.start
        and origin.serial > Serial { start: @vehicle.gateway_start, number: @vehicle.received } {
      every packet in @taken { packet.payload < i }
    }
  }

spec fn Stream.is_genuine(self, packet: Packet<Int>, meant_for: Start) -> Bool {
  0 <= packet.payload < @origins.size
    and @origins[packet.payload] == Origin { meant_for, serial: packet.serial() }
}

// Whether the gateway has gone past this serial, for that start of the vehicle.
spec fn Stream.is_used_up(self, origin: Origin) -> Bool {
  origin.serial.start < @route.start
    or (origin.serial.start == @route.start
      and @route.visit is some(visit)
      and (origin.meant_for < visit.start
        or (origin.meant_for == visit.start and origin.serial.number <= @route.sent)))
}

pub fn Stream.new(points: [Point], settings: Settings) -> Stream {
  Stream { vehicle: Vehicle.new(points, settings), route: Route<Int>.new() }
}

pub fn Stream.restart_vehicle(edit self, points: [Point], settings: Settings, start: Start) {
  if start > @vehicle.start { @vehicle = Vehicle.new(points, settings, start) }
}

pub fn Stream.restart_gateway(edit self, start: Start) {
  if start > @route.start { @route = Route<Int>.new(start) }
}

// A point that restarts is a new session, and its old one may never be called again.
pub fn Stream.add_session(edit self, point: Point, limits: Limits) {
  @sessions.push(Session<Int>.new(point, limits))
}

pub fn Stream.set_capacity(edit self, session: Size, capacity: Capacity) {
  if session < @sessions.size {
    @sessions[session].set_capacity(capacity) catch _ {}
  }
}

pub fn Stream.switch(edit self, request: Request) {
  if request.visit.start > @vehicle.start { return }  // That start hasn't happened yet.
  if @route.switch(request) is some(envelope) { @envelopes.push(envelope) }
}

pub fn Stream.send(edit self) {
  meant_for = @route.visit?.start else return
  envelope = @route.send(@origins.size) catch _ { return }
  @origins.push(Origin { meant_for, serial: Serial { start: @route.start, number: @route.sent } })
  @envelopes.push(envelope)
}

pub fn Stream.deliver(edit self, at: Size, session: Size) {
  envelope = @envelopes.get(at) else return
  if @sessions.get(session)?.point == envelope.to.point { @sessions[session].receive(envelope) }
}

pub fn Stream.take_outgoing(edit self, session: Size) {
  if session < @sessions.size and @sessions[session].next_outgoing() is some(:to_point(envelope)) {
    @envelopes.push(envelope)
  }
}

pub fn Stream.poll(edit self, session: Size, poll: Poll, now: MonotonicTime) {
  if session < @sessions.size and @sessions[session].answer(poll, now) is some(reply) {
    @replies.push(reply)
  }
}

pub fn Stream.call_vehicle(edit self, call: Call, now: MonotonicTime) {
  match call {
    :receive(reply, reading) => if @replies.has(reply)
        and @vehicle.receive(reply, reading, now) is some(packet) {
      @taken.push(Taken { payload: packet.payload, by: @vehicle.start })
    }
    :note_no_reply => @vehicle.note_no_reply(now)
    :next_scan => _ = @vehicle.next_scan(now)
    :note_scan(scanned, reading) => @vehicle.note_scan(scanned, reading, now)
    :roam => _ = @vehicle.roam(now)
  }
}
