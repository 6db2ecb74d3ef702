// What vehicles, access points and the gateway say to each other. The caller carries all of it.

// An access point's number.
pub type Point = u16

// Which start of a vehicle or of the gateway this is. The caller raises it at each restart.
pub type Start = u32 where it >= 1

// A number that goes on rising across restarts, although each start counts from 1 again.
pub data Serial { start: Start, number: Size }

Serial is Ordered

pub const no_serial = Serial { start: 1, number: 0 }  // This comes before all that are given out.
pub const first_serial = Serial { start: 1, number: 1 }

// One stay at an access point. A vehicle numbers its visits from 1, so that a message about an
// earlier one can be told apart, even if the vehicle has come back to the same point. Each
// start of the vehicle numbers them afresh, and they come after all those of its earlier starts.
pub data Visit { number: Size, point: Point, start: Start = 1 }

pub fn Visit.serial(self) -> Serial { Serial { start: @start, number: @number } }

// Each start of the gateway numbers the packets for each start of a vehicle from 1.
pub data Packet<T: Owned + Copy> { sequence: Size, payload: T, gateway_start: Start = 1 }

pub fn Packet.serial(self) -> Serial { Serial { start: @gateway_start, number: @sequence } }

// Sent by radio. It confirms the packet numbered `received` by that start of the gateway, and asks
// for the next. The first poll of a visit also joins the access point.
pub data Poll { visit: Visit, received: Size, gateway_start: Start = 1 }

pub fn Poll.confirmed(self) -> Serial { Serial { start: @gateway_start, number: @received } }

// The answer to a poll. `has_more` says that another packet is waiting, or the point is in a pause.
pub data Reply<T: Owned + Copy> { visit: Visit, packet: Packet<T>?, has_more: Bool }

// What an access point is sent over the wired network.
pub type Message<T: Owned + Copy> =
  | packet(Packet<T>)
  | release(Visit)  // The gateway has stopped sending here, and this is where the vehicle went.
  | end_marker      // The point before this one has forwarded all that it had.

// A message for the access point `to.point`, about the vehicle's visit there. A packet is meant
// for that visit's start of the vehicle, and no other.
pub data Envelope<T: Owned + Copy> { to: Visit, message: Message<T> }

// An access point's request for the vehicle's packets. `is_retry` says that its pause has run out
// with no end marker, which tells this apart from a first request that the wire repeated. A
// check-in is a copy of the first request.
pub data Request { visit: Visit, is_retry: Bool }

// What an access point sends over the wired network. A request is for the gateway's `Route.switch`.
pub type Outgoing<T: Owned + Copy> = to_gateway(Request) | to_point(Envelope<T>)
