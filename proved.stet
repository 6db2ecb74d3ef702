// Laws about runs of calls. This file is only here for its proofs.
part proofs/avoidance, proofs/in_order, proofs/one_point, proofs/one_ready, proofs/quiet

import ./src/buffer { Capacity }
import ./src/messages {
  Envelope, Packet, Point, Poll, Reply, Request, Serial, Start, Visit, first_serial, no_serial,
}
import ./src/route { Route }
import ./src/session { Limits, Session }
import ./src/settings { Dbm, Settings }
import ./src/vehicle { Vehicle }

pub type Call = receive(Reply<Int>, Dbm) | note_no_reply | next_scan | note_scan(Point, Dbm?) | roam

// Makes the calls, and says whether any of them left a working link for `point`.
pub fn leaves_working_link(
  edit vehicle: Vehicle,
  point: Point,
  start: MonotonicTime,
  calls: [(Call, MonotonicTime)],
) -> Bool {
  // If a point isn't better by the margin at some moment, then nothing that happens for a whole
  // dwell after that can make the vehicle leave a working link for it.
  proved require not vehicle.hears_better(point)
  proved require every (_, now) in calls { start <= now and now - start < vehicle.dwell() }
  claim not result

  for (call, now) in calls {
    invariant vehicle.dwell() == (old vehicle).dwell() and vehicle.lead_is_recent(point, start)

    match call {
      :receive(reply, reading) => _ = vehicle.receive(reply, reading, now)
      :note_no_reply => vehicle.note_no_reply(now)
      :next_scan => _ = vehicle.next_scan(now)
      :note_scan(scanned, reading) => vehicle.note_scan(scanned, reading, now)
      :roam => {
        was_working = vehicle.has_working_link()
        if vehicle.roam(now)?.to == point and was_working { return true }
      }
    }
  }

  false
}

// Says when a link is working, from what the caller has seen alone. It works from the handover on,
// except while the polls since the last reply of this visit have gone unanswered for `lost_after`,
// and there are at least `lost_polls` of them.
pub fn link_follows_polls(
  points: [Point],
  settings: Settings,
  start: Start,
  calls: [(Call, MonotonicTime)],
) -> Bool {
  claim result

  var vehicle = Vehicle.new(points, settings, start)
  var visit: Visit? = none, unanswered = List<MonotonicTime>()
  for (call, now) in calls {
    invariant vehicle.settings() == settings and vehicle.start == start and vehicle.visit() == visit
    invariant vehicle.is_silent_at(unanswered)

    match call {
      :receive(reply, reading) => {
        _ = vehicle.receive(reply, reading, now)
        if reply.visit == visit { unanswered.clear() }
      }
      :note_no_reply => {
        vehicle.note_no_reply(now)
        unanswered.push(now)
      }
      :next_scan => _ = vehicle.next_scan(now)
      :note_scan(scanned, reading) => vehicle.note_scan(scanned, reading, now)
      :roam => if vehicle.roam(now) is some(handover) {
        visit = Visit { number: (visit?.number else 0) + 1, point: handover.to, start }
        unanswered.clear()
      }
    }

    is_lost = unanswered.first() is some(first)
      and unanswered.last() is some(last)
      and last - first >= settings.lost_after
      and unanswered.size >= settings.lost_polls
    if vehicle.has_working_link() != (visit is not none and not is_lost) { return false }
  }

  true
}
