// A point where a visit has failed can't draw the vehicle off a working link.
part of proved

// Makes the calls, and says whether any of them left a working link for `point` while it should
// have been avoided, going by what the caller has seen alone.
pub fn returns_too_soon(
  points: [Point],
  settings: Settings,
  start: Start,
  point: Point,
  calls: [(Call, MonotonicTime)],
) -> Bool {
  claim not result

  var vehicle = Vehicle.new(points, settings, start)
  var joined_at: MonotonicTime? = none, silent_since: MonotonicTime? = none, has_packet = false
  var failed_at: MonotonicTime? = none
  for (call, now) in calls {
    // The vehicle knows of exactly the failures that the caller has seen, so it avoids no others.
    invariant vehicle.settings() == settings and vehicle.failed_at(point) == failed_at
    invariant vehicle.is_timing(if has_packet { none } else { joined_at }, silent_since)

    match call {
      :receive(reply, reading) => {
        if vehicle.receive(reply, reading, now) is not none { has_packet = true }
        if reply.visit == vehicle.visit() { silent_since = none }
      }
      :note_no_reply => {
        vehicle.note_no_reply(now)
        silent_since = silent_since else now
      }
      :next_scan => _ = vehicle.next_scan(now)
      :note_scan(scanned, reading) => vehicle.note_scan(scanned, reading, now)
      :roam => if vehicle.roam(now) is some(handover) {
        if handover.to == point {
          is_avoided = failed_at is some(left) and now - left < settings.avoid_for
          if is_avoided and handover.reason is :better_signal { return true }
          failed_at = none
        }

        has_failed = handover.reason is :link_lost
          and not has_packet
          and joined_at is some(joined)
          and silent_since is some(since)
          and since - joined < settings.trial
        if handover.from == point and has_failed { failed_at = now }
        joined_at = now
        silent_since = none
        has_packet = false
      }
    }
  }

  false
}
