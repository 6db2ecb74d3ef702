// A law about a run of calls. This file is only here for its proof.
import ./src/messages { Point, Reply }
import ./src/settings { Dbm }
import ./src/vehicle { Vehicle }

pub type Call = receive(Reply<Int>, Dbm) | note_no_reply | next_scan | note_scan(Point, Dbm?) | roam

// Makes the calls, and says whether any of them left a working link for `point`.
pub fn leaves_working_link(
  edit vehicle: Vehicle,
  point: Point,
  start: MonotonicTime,
  calls: [(Call, MonotonicTime)],
) -> Bool {
  // If a point isn't better by the margin at some moment, then nothing that happens for a whole
  // dwell after that can make the vehicle leave a working link for it.
  proved require not vehicle.hears_better(point)
  proved require every (_, now) in calls { start <= now and now - start < vehicle.dwell() }
  claim not result

  for (call, now) in calls {
    invariant vehicle.dwell() == (old vehicle).dwell() and vehicle.lead_is_recent(point, start)

    match call {
      :receive(reply, reading) => _ = vehicle.receive(reply, reading, now)
      :note_no_reply => vehicle.note_no_reply(now)
      :next_scan => _ = vehicle.next_scan(now)
      :note_scan(scanned, reading) => vehicle.note_scan(scanned, reading, now)
      :roam => {
        was_working = vehicle.has_working_link()
        if vehicle.roam(now)?.to == point and was_working { return true }
      }
    }
  }

  false
}
