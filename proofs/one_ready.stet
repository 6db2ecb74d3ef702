// An end marker is a promise that every earlier point has stopped serving. This proves that for a
// gateway and any number of points, on wires that lose, delay, reorder and repeat their messages.
part of proved

// Each method is something that can happen next, and has to keep the claims. The polls needn't
// even be ones that were sent, so they cover a vehicle that restarts.
pub type Depot {
  route: Route<Int>,
  sessions: List<Session<Int>>,
  // Every envelope that has ever been sent. Any of them may arrive at any time, or never.
  sent: List<Envelope<Int>> = [],
  // The same goes for every request.
  asked: List<Request> = [],
  // The visits that any start of the gateway has switched to.
  visits: List<Visit> = [],
  // The latest of those when the gateway last answered a retry, or it or a point last restarted. A
  // new gateway raises this too, as it catches up. Markers promise nothing about the visits before
  // that.
  upset: Serial = no_serial,
  has_restarted: Bool = false,
}
  claim every i, session in @sessions { session.point == i }
  claim if @route.visit is some(current) { @visits.has(current) }
  claim every visit in @visits { no_serial < visit.serial() <= max(@routed(), @upset) }
  claim every request in @asked { no_serial < request.visit.serial() }
  claim every a in @visits {
    every b in @visits {
      if a.serial() == b.serial() { a == b }
    }
  }
  claim @upset == no_serial or any visit in @visits { visit.serial() == @upset }
  claim if @is_calm() {
    @upset == no_serial and every request in @asked { not request.is_retry }
  }
  claim every envelope in @sent { @is_truthful(envelope) }
  claim every session in @sessions { @knows_truly(session) }

fn Depot.routed(self) -> Serial { @route.visit?.serial() else no_serial }

// Whether no pause has timed out, and neither a point nor the gateway has restarted.
spec fn Depot.is_calm(self) -> Bool {
  not @has_restarted and every session in @sessions { session.timeouts == 0 }
}

// Whether the gateway has switched to this visit.
spec fn Depot.has_seen(self, serial: Serial, point: Point) -> Bool {
  any visit in @visits { visit.serial() == serial and visit.point == point }
}

// Whether the gateway went straight from the visit with this serial to `next`, if that's after the
// upset.
spec fn Depot.is_next(self, serial: Serial, next: Visit) -> Bool {
  @visits.has(next)
    and (next.serial() <= @upset
      or every visit in @visits { not (serial < visit.serial() < next.serial()) })
}

// Whether each point has been released from its visits before this one.
spec fn Depot.is_clear(self, serial: Serial) -> Bool {
  every visit in @visits {
    if @upset <= visit.serial() < serial {
      visit.point < @sessions.size and @sessions[visit.point].last_released() >= visit.serial()
    }
  }
}

// A release names the visit that really came next, and a marker keeps its promise.
spec fn Depot.is_truthful(self, envelope: Envelope<Int>) -> Bool {
  match envelope.message {
    :packet(_) => true
    :release(next) => @visits.has(envelope.to) and @is_next(envelope.to.serial(), next)
    :end_marker => @visits.has(envelope.to) and @is_clear(envelope.to.serial())
  }
}

// The same goes for the last marker that a session took, and the releases that it has yet to pass
// on.
spec fn Depot.knows_truly(self, session: Session<Int>) -> Bool {
  marked = session.last_marked()
  (marked == no_serial or (@has_seen(marked, session.point) and @is_clear(marked)))
    and every (ended, next) in session.owed_markers() {
      @has_seen(ended, session.point) and @is_next(ended, next)
    }
}

pub fn Depot.new() -> Depot { Depot { route: Route<Int>.new(), sessions: [] } }

pub fn Depot.add_point(edit self, limits: Limits) {
  point = Point.of(@sessions.size) else return
  @sessions.push(Session<Int>.new(point, limits))
}

pub fn Depot.restart(edit self, point: Point, limits: Limits) {
  if point >= @sessions.size { return }
  @upset = max(@upset, @routed())
  @sessions[point] = Session<Int>.new(point, limits)
  @has_restarted = true
}

pub fn Depot.restart_gateway(edit self, start: Start) {
  @upset = max(@upset, @routed())
  @route = Route<Int>.new(start)
  @has_restarted = true
}

pub fn Depot.set_capacity(edit self, point: Point, capacity: Capacity) {
  if point < @sessions.size {
    @sessions[point].set_capacity(capacity) catch _ {}
  }
}

pub fn Depot.send(edit self, payload: Int) {
  envelope = @route.send(payload) catch _ { return }
  @sent.push(envelope)
}

pub fn Depot.poll(edit self, point: Point, poll: Poll, now: MonotonicTime) {
  if point < @sessions.size { _ = @sessions[point].answer(poll, now) }
}

pub fn Depot.request(edit self, at: Size) {
  request = @asked.get(at) else return
  visit = request.visit

  // A vehicle never gives two visits one number in the same start.
  if @visits.any(other => other.serial() == visit.serial() and other != visit) { return }
  is_repeat = visit == @route.visit
  is_behind = @routed() < @upset
  envelope = @route.switch(request) else return
  if is_repeat or is_behind { @upset = max(@upset, visit.serial()) }
  if not is_repeat { @visits.push(visit) }
  @sent.push(envelope)
}

pub fn Depot.deliver(edit self, at: Size) {
  if at >= @sent.size or @sent[at].to.point >= @sessions.size { return }
  @sessions[@sent[at].to.point].receive(@sent[at])
}

pub fn Depot.take_outgoing(edit self, point: Point) {
  if point >= @sessions.size { return }
  outgoing = @sessions[point].next_outgoing() else return
  match outgoing {
    :to_gateway(request) => @asked.push(request)
    :to_point(envelope) => @sent.push(envelope)
  }
}

pub proof fn one_point_is_ready(depot: Depot) {
  // Until a pause times out or a point or the gateway restarts, no two points say that they're
  // serving.
  claim if depot.is_calm() {
    every i, a in depot.sessions {
      every j, b in depot.sessions {
        if a.is_serving() and b.is_serving() { i == j }
      }
    }
  }

  // After that it still holds among later visits, for the points whose markers have come.
  claim every i, a in depot.sessions {
    every j, b in depot.sessions {
      if a.is_ready_since(depot.upset) and b.is_ready_since(depot.upset) { i == j }
    }
  }
}
