// The defaults that README.md lists.
import roaming { Envelope, Limits, Packet, Session, Settings, Vehicle, Visit }

test "the defaults are the documented ones" {
  expect Limits {}
    == Limits { capacity: 32, max_pause: 50ms, wire_timeout: 200ms, check_in_interval: 1s }
  expect Settings {} == Settings {
    margin_db: 6,
    dwell: 500ms,
    smoothing: 200ms,
    forget_after: 500ms,
    lost_after: 60ms,
    lost_polls: 5,
    trial: 1s,
    avoid_for: 30s,
    scan_interval: 20ms,
  }
}

test "a session that's given no limits has room for 32 packets" {
  var session = Session<Int>.new(0)
  for sequence in 1..=40 {
    packet = Packet { sequence, payload: 0 }
    session.receive(Envelope { to: Visit { number: 1, point: 0 }, message: :packet(packet) })
  }

  expect session.waiting() == 32 and session.counts().overflowed == 8
}

test "by default, a point that's 10 dB better from 100 ms on is joined at 600 ms" {
  var vehicle = Vehicle.new([0, 1]), moves = List<(Int, Int)>()
  start = MonotonicTime.distant_past()
  vehicle.note_scan(0, -70, start)
  for ms in 0..1000 by 100 {
    now = start + 1ms * ms
    if ms > 0 { vehicle.note_scan(1, -60, now) }
    if vehicle.roam(now) is some(handover) { moves.push((ms, Int(handover.to))) }
  }

  expect moves == [(0, 0), (600, 1)]
}
