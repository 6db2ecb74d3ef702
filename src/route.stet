// The gateway's side of a handover.
import ./messages { Envelope, Packet, Request, Start, Visit }

// What the gateway keeps for one vehicle: where it is, and how many packets it has been sent since
// it last started.
pub type Route<T: Owned + Copy> {
  pub readonly start: Start,
  pub readonly visit: Visit?,
  pub readonly sent: Size,
  // How many times the route has gone over to a later start of the vehicle, which has then lost its
  // orders. The first joining doesn't count.
  pub readonly restarts: Size,
}
  claim every pub method { @start == old @start }
  claim every pub method except [switch] { @restarts == old @restarts }

pub data NotAttached {}

NotAttached is Shown {
  fn text(self) -> Text { "the vehicle hasn't joined an access point yet" }
}

// `start` has to be higher than it was each time before.
pub fn Route.new(start: Start = 1) -> Route<T> {
  claim result.start == start and result.visit is none and result.sent == 0 and result.restarts == 0

  Route { start, visit: none, sent: 0, restarts: 0 }
}

// Numbers a packet, and addresses it to the vehicle's access point.
pub fn Route.send(edit self, take payload: T) -> Envelope<T> fails NotAttached {
  claim fails == (@visit is none) and @visit == old @visit
  claim @sent == old @sent + if succeeds { 1 } else { 0 }
  claim if succeeds {
    result.to == @visit
      and result.message is :packet(packet)
      and packet.sequence == @sent
      and packet.gateway_start == @start
      and identical(packet.payload, old payload)
  }

  visit = @visit else fail NotAttached {}
  @sent += 1
  Envelope {
    to: visit,
    message: :packet(Packet { sequence: @sent, payload, gateway_start: @start }),
  }
}

// Handles an access point's request for the vehicle's packets, and returns the message to send.
// It returns none for a request that a later visit has overtaken, and for a copy of one that it has
// had, such as a check-in.
pub fn Route.switch(edit self, request: Request) -> Envelope<T>? {
  spec asked = request.visit
  spec has_restarted = old @visit is some(v) and v.start < asked.start

  // A later start gets numbers of its own, so it can't count an earlier one's packets as missed.
  claim @sent == if has_restarted { 0 } else { old @sent }
  claim @restarts == old @restarts + if has_restarted { 1 } else { 0 }
  claim @visit == if old @visit is some(v) and v.serial() >= asked.serial() { v } else { asked }

  // The old point is always released. The gateway sends a marker itself only for the first visit,
  // or for a retry.
  claim match result {
    none => old @visit is some(v)
      and (v.serial() > asked.serial() or (v.serial() == asked.serial() and not request.is_retry))
    some(envelope) => if old @visit is some(v) and v.serial() != asked.serial() {
      v.serial() < asked.serial()
        and envelope.to == v
        and envelope.message is :release(to)
        and to == asked
    } else {
      (old @visit is none or request.is_retry)
        and envelope.to == asked
        and envelope.message is :end_marker
    }
  }

  next = request.visit
  if @visit is some(current) {
    if next.serial() < current.serial() { return none }
    if next.serial() > current.serial() {
      if next.start > current.start {
        @sent = 0
        @restarts += 1
      }

      @visit = next
      return Envelope { to: current, message: :release(next) }
    }

    // The point may still be waiting for forwarded packets, and a marker would overtake them.
    if not request.is_retry { return none }
  } else {
    @visit = next
  }

  // There's no old point, or the new one has given up on it and asked again.
  Envelope { to: next, message: :end_marker }
}
