// One point serves a vehicle, whatever state the points are in.
part of proved

// A poll, which may be an old one, that reaches an access point.
pub data Exchange { point: Size, poll: Poll, now: MonotonicTime, reading: Dbm }

// Gives each poll to a session and each reply to the vehicle, with no handover between. Returns
// the points that the vehicle took packets from. Nothing is assumed of the sessions, so this holds
// after timeouts, restarts and lost messages too.
pub fn serving_points(
  edit vehicle: Vehicle,
  edit sessions: [Session<Int>],
  exchanges: [Exchange],
) -> List<Point> {
  claim every point in result { point == (old vehicle).visit()?.point }

  var points = List<Point>()
  for exchange in exchanges {
    invariant vehicle.visit() == (old vehicle).visit()

    edit session = sessions.get(exchange.point) else continue
    reply = session.answer(exchange.poll, exchange.now) else continue
    if vehicle.receive(reply, exchange.reading, exchange.now) is not none {
      points.push(session.point)
    }
  }

  points
}
