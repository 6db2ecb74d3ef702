import roaming { Point, Reply, Vehicle }

// Drives one lap, on which just one point can be heard at a time, for 2 seconds each. Returns the
// longest time without a reply.
fn worst_gap(edit vehicle: Vehicle, lap: [Point], edit now: MonotonicTime) -> Duration {
  var worst = 0s, answered_at = now
  for audible in lap {
    for _ in 0..1000 {
      now += 2ms
      vehicle.roam(now)
      if vehicle.next_scan(now) is some(point) {
        vehicle.note_scan(point, if point == audible { -60 } else { none }, now)
      } else if vehicle.visit() is some(visit) and visit.point == audible {
        _ = vehicle.receive(Reply<Int> { visit, packet: none, has_more: false }, -60, now)
        worst = max(worst, now - answered_at)
        answered_at = now
      } else {
        vehicle.note_no_reply(now)
      }
    }
  }

  worst
}

test "among 200 points, a route that has been learned needs no search after a lost link" {
  var vehicle = Vehicle.new(List.filled_by(200, i => u16(i))), now = MonotonicTime.distant_past()
  lap: List<Point> = [0, 150, 30, 199, 90, 0]
  expect worst_gap(edit vehicle, lap, edit now) > 400ms

  // That's `lost_after`, and a few turns of the radio.
  expect worst_gap(edit vehicle, lap, edit now) <= 70ms
}
