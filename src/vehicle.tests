import random
import ./helpers { at }

const points: [Point; 6] = [0, 1, 2, 3, 4, 5]
const unsmoothed = Settings { smoothing: 0s }
const lost_by_time = Settings { ..unsmoothed, lost_polls: 1 }  // No count of polls delays a loss.

// The points that a vehicle can hear, and how well.
type Audible = List<(Point, Dbm)>

// A vehicle that has joined its first point, at 0 ms. The helpers below all carry on from this.
fn joined(settings: Settings = lost_by_time, point: Point = 0, reading: Dbm = -70) -> Vehicle {
  var vehicle = Vehicle.new(points, settings)
  vehicle.note_scan(point, reading, at(0s))
  expect vehicle.roam(at(0s)) == Handover { from: none, to: point, reason: :first_link }
  vehicle
}

// A reply to the visit with this number and point. It has a packet, and nothing more waits.
fn reply(number: Size, point: Point, sequence: Size) -> Reply<Int> {
  Reply { visit: Visit { number, point }, packet: Packet { sequence, payload: 0 }, has_more: false }
}

// The vehicle hears these points. Returns the one that it moves to, which has yet to answer.
fn Vehicle.roam_among(edit self, time: Duration, audible: Audible) -> Point? {
  for (point, reading) in audible { @note_scan(point, reading, at(time)) }
  @roam(at(time))?.to
}

// The same, after five polls have gone unanswered in the 60 ms from `since`.
fn Vehicle.lose_link(edit self, since: Duration, audible: Audible) -> Point? {
  for i in 0..5 { @note_no_reply(at(since + 15ms * i)) }
  @roam_among(since + 60ms, audible)
}

// The vehicle visits these points in turn. It loses a link each second, and the next point answers.
fn Vehicle.drive(edit self, route: [Point], since: Duration = 0s) {
  for i, point in route {
    expect @lose_link(since + 1s * i, [(point, -70)]) == point
    _ = @receive(reply(@visit_number, point, 1), -70, at(since + 1s * i + 60ms))
  }
}

// A poll goes unanswered at each of these times, and is followed by a scan. Returns the points that
// were scanned.
fn Vehicle.scans(edit self, times: [Duration], audible: Audible = []) -> List<Point> {
  times.filter_map(time => {
    @note_no_reply(at(time))
    point = try @next_scan(at(time))
    @note_scan(point, audible.first_where(((heard, _)) => heard == point)?.1, at(time))
    point
  })
}

// A vehicle that's at point 0 from 120 ms, after visits that failed at these two louder points.
fn after_failing_at(first: Point, second: Point, settings: Settings = Settings {}) -> Vehicle {
  var vehicle = joined(settings, first, -50)
  expect vehicle.lose_link(0s, [(second, -50)]) == second
  expect vehicle.lose_link(60ms, [(0, -70)]) == 0
  vehicle
}

// Joining, and taking packets.

test "a vehicle that has heard nothing has nobody to poll" {
  var vehicle = Vehicle.new(points)
  expect vehicle.roam(at(0s)) is none and vehicle.poll() is none and not vehicle.has_working_link()
}

test "a first link is the strongest point that was heard lately" {
  var vehicle = Vehicle.new(points)
  vehicle.note_scan(1, -50, at(0s))
  vehicle.note_scan(2, -80, at(1ms))
  vehicle.note_scan(3, -70, at(1ms))
  (elapsed, chosen) = each((500ms, 1), (501ms, 3))
  expect vehicle.roam(at(elapsed))?.to == u16(chosen)
}

test "each packet is handed over once and in order, and gaps are counted" {
  var vehicle = joined()
  for (sequence, is_new) in [(1, true), (1, false), (4, true), (3, false), (5, true)] {
    expect (vehicle.receive(reply(1, 0, sequence), -70, at(0s)) is not none) == is_new
  }

  expect vehicle.missed == 2 and vehicle.poll()?.received == 5
}

test "each start of the gateway comes after the last, and its gaps are counted from 1" {
  var vehicle = joined()
  for (gateway_start, sequence, is_new, missed) in [
    (1, 5, true, 4),
    (2, 0, false, 4),
    (2, 1, true, 4),
    (1, 6, false, 4),
    (9, 3, true, 6),
    (9, 3, false, 6),
    (9, 5, true, 7),
  ] {
    packet = Packet { sequence, payload: 0, gateway_start: Start(gateway_start) }
    taken = vehicle.receive(Reply { ..reply(1, 0, 1), packet }, -70, at(0s))
    expect (taken is not none) == is_new and vehicle.missed == missed
  }

  expect vehicle.poll()?.received == 5 and vehicle.poll()?.gateway_start == 9
}

test "a reply to an earlier start is ignored, even for the same visit number and point" {
  var vehicle = Vehicle.new(points, start: 2)
  vehicle.note_scan(0, -70, at(0s))
  vehicle.roam(at(0s))
  expect vehicle.poll()?.visit == Visit { number: 1, point: 0, start: 2 }
  expect vehicle.receive(reply(1, 0, 3), -70, at(0s)) is none and vehicle.missed == 0
}

test "after a handover, only the new point is polled and listened to" {
  var vehicle = joined()
  for elapsed in [0s, 500ms] { vehicle.note_scan(1, -60, at(elapsed)) }
  expect vehicle.roam(at(500ms)) == Handover { from: 0, to: 1, reason: :better_signal }
  expect vehicle.poll()?.visit == Visit { number: 2, point: 1 }
  expect vehicle.receive(reply(1, 0, 1), -70, at(500ms)) is none
  expect vehicle.receive(reply(2, 1, 1), -60, at(500ms)) is not none
}

test "a link that fades is left for a better one, however weak its replies get" {
  strength = each(Dbm(-75), -76, -100, -128)
  var vehicle = joined()
  for elapsed in [0s, 500ms] {
    _ = vehicle.receive(reply(1, 0, 1), strength, at(elapsed))
    vehicle.note_scan(1, -69, at(elapsed))
  }

  expect vehicle.roam(at(500ms)) == Handover { from: 0, to: 1, reason: :better_signal }
}

test "a late reply from an earlier visit is no reading of either point" {
  var vehicle = joined()
  vehicle.drive([1])
  before = vehicle.signals
  _ = vehicle.receive(reply(1, 0, 1), -20, at(100ms))
  expect vehicle.signals == before
}

// Losing a link.

test "a lost link is left at once, even for a weaker point" {
  var vehicle = joined()
  vehicle.note_no_reply(at(10ms))
  vehicle.note_scan(1, -90, at(20ms))
  vehicle.note_scan(2, -85, at(30ms))
  vehicle.note_no_reply(at(69ms))
  expect vehicle.roam(at(69ms)) is none
  vehicle.note_no_reply(at(70ms))
  expect vehicle.roam(at(70ms)) == Handover { from: 0, to: 2, reason: :link_lost }
  expect vehicle.roam(at(70ms)) is none
}

test "a lost link isn't left for a point that was last heard before the silence" {
  var vehicle = joined()
  vehicle.note_scan(1, -50, at(9ms))
  for elapsed in [10ms, 70ms] { vehicle.note_no_reply(at(elapsed)) }
  expect vehicle.roam(at(70ms)) is none and vehicle.poll()?.visit.point == 0

  _ = vehicle.receive(reply(1, 0, 1), -70, at(80ms))
  expect vehicle.has_working_link()
}

test "an idle link that drops a poll now and then still works, and keeps its margin" {
  var vehicle = joined()
  for turn in 0..10 {
    now = at(100ms * turn)
    vehicle.note_no_reply(now)
    vehicle.note_scan(1, -69, now)
    expect vehicle.has_working_link() and vehicle.roam(now) is none
    _ = vehicle.receive(Reply<Int> { ..reply(1, 0, 1), packet: none }, -70, now)
  }
}

// Polls go unanswered 100 ms apart, from 0 ms on. Returns when the link is lost.
fn loss_time(settings: Settings, reply_ms: Int?) -> Int? {
  var vehicle = joined(settings)
  for ms in 0..1000 by 50 {
    if ms % 100 == 0 { vehicle.note_no_reply(at(1ms * ms)) }
    if ms == reply_ms { _ = vehicle.receive(reply(1, 0, 1), -70, at(1ms * ms)) }
    if not vehicle.has_working_link() { return ms }
  }

  none
}

test loss_time {
  Settings {}, none                    => 400
  Settings {}, 350                     => 800
  Settings { lost_polls: 1 }, none     => 100
  Settings { lost_after: 600ms }, none => 600
}

test "a strong link isn't left because a slow radio drops one poll in ten" {
  var vehicle = joined(Settings {}, 1, -50), rng = random.new(1), handovers = 0
  for turn in 1..=1000 {
    now = at(60ms * turn)
    if vehicle.roam(now) is not none { handovers += 1 }
    visit = vehicle.visit() else panic("the vehicle has joined")
    level: [Dbm; 2] = [-85, -50]
    if vehicle.next_scan(now) is some(point) {
      vehicle.note_scan(point, level.get(point), now)
    } else if visit.point == 1 and rng.chance(0.1) {
      vehicle.note_no_reply(now)
    } else {
      _ = vehicle.receive(reply(visit.number, visit.point, turn), level[visit.point], now)
    }
  }

  expect handovers == 0
}

test "a late reply from an earlier visit doesn't end a silence, even at the same point" {
  var vehicle = joined()
  vehicle.drive([1, 0])
  vehicle.note_no_reply(at(2s))
  _ = vehicle.receive(each(reply(1, 0, 2), reply(2, 1, 2)), -70, at(2030ms))
  vehicle.note_no_reply(at(2060ms))
  expect not vehicle.has_working_link()
}

test "one missed poll and a long sleep don't lose the link" {
  var vehicle = joined()
  vehicle.note_no_reply(at(10ms))
  vehicle.note_scan(1, -60, at(1h))
  expect vehicle.roam(at(1h)) is none
}

// Scanning, and learning which point follows which.

test "a vehicle with no access point scans without a break" {
  var vehicle = Vehicle.new(points)
  for point in points { expect vehicle.next_scan(at(0s)) == point }
}

test "a vehicle scans only when no packets wait, and not too often" {
  var vehicle = joined()
  expect vehicle.next_scan(at(0s)) is none
  for (elapsed, has_more, scans) in [
    (1ms, true, false),
    (2ms, false, true),
    (21ms, false, false),
    (22ms, false, true),
    (1s, true, false),
  ] {
    _ = vehicle.receive(Reply { ..reply(1, 0, 1), has_more }, -70, at(elapsed))
    expect (vehicle.next_scan(at(elapsed)) is not none) == scans
  }
}

test "each unanswered poll allows one scan, even with packets waiting" {
  var vehicle = joined()
  _ = vehicle.receive(Reply { ..reply(1, 0, 1), has_more: true }, -70, at(0s))
  for elapsed in [1ms, 2ms, 3ms] {
    vehicle.note_no_reply(at(elapsed))
    expect vehicle.next_scan(at(elapsed)) is not none and vehicle.next_scan(at(elapsed)) is none
  }
}

test "after a handover the new point is polled before anything is scanned" {
  var vehicle = joined()
  expect vehicle.lose_link(1s, [(1, -70)]) == 1
  expect vehicle.next_scan(at(2s)) is none
}

test "the strongest neighbor gets every other scan" {
  var vehicle = joined()
  vehicle.note_scan(4, -65, at(0s))
  vehicle.note_scan(2, -80, at(0s))
  expect vehicle.scans([0s; 6], [(4, -65), (2, -80)]) == [4, 1, 4, 2, 4, 3]
}

test "the point that usually comes next is scanned before it's in range" {
  var vehicle = joined()
  vehicle.drive([1, 5, 1])
  expect vehicle.likely_after(1) == 5 and vehicle.likely_after(5) == 1
  expect vehicle.scans([1m; 6]) == [5, 0, 5, 2, 5, 3]
}

// The sweep covers only points 0 to 5, so a scan of any other came from the shortlist.
test "the shortlist has the strongest neighbor and the three likeliest followers" {
  var vehicle = joined()
  _ = vehicle.receive(reply(1, 0, 1), -70, at(0s))
  for i, point in [Point(13), 10, 10, 10, 10, 11, 11, 12] { vehicle.drive([point, 0], 2s * i) }
  vehicle.note_scan(20, -65, at(1m))
  vehicle.note_scan(21, -80, at(1m))
  expect vehicle.scans([1m; 16], [(20, -65), (21, -80)])
    == [20, 1, 10, 2, 11, 3, 12, 4, 20, 5, 10, 1, 11, 2, 12, 3]
}

test "a point that never answered isn't learned" {
  var vehicle = joined()
  vehicle.drive([1], since: 1s)
  expect vehicle.lose_link(2s, [(2, -70)]) == 2
  vehicle.drive([3], since: 3s)
  expect vehicle.likely_after(1) == 3 and vehicle.likely_after(2) is none
}

// Avoiding points where visits have failed.

// The vehicle joins point 1, loses the link and moves to point 0, which is 20 dB weaker. Returns
// the millisecond at which it moves back.
fn return_time(settings: Settings, silent_from: Duration, packet: Packet<Int>?) -> Int? {
  var vehicle = joined(settings, 1, -50)
  if packet is not none {
    _ = vehicle.receive(Reply { ..reply(1, 1, 1), packet }, -50, at(0s))
  }

  expect vehicle.lose_link(silent_from, [(0, -70)]) == 0
  for ms in silent_from.ms() + 60..40_000 {
    if (ms - silent_from.ms()) % 100 == 0 { vehicle.note_scan(1, -50, at(1ms * ms)) }
    if vehicle.roam(at(1ms * ms)) is some(handover) {
      expect handover == Handover { from: 0, to: 1, reason: :better_signal }
      return ms
    }
  }

  none
}

test return_time {
  Settings {}, 0s, none                               => 30_060
  Settings {}, 0s, Packet { sequence: 1, payload: 0 } => 600
  Settings {}, 0s, Packet { sequence: 0, payload: 0 } => 30_060  // That one isn't new.
  Settings {}, 1000ms, none                           => 1600
  Settings {}, 999ms, none                            => 31_059
  Settings { trial: 2s }, 1000ms, none                => 31_060
  Settings { avoid_for: 5s }, 0s, none                => 5060
  Settings { avoid_for: 0s }, 0s, none                => 600
}

test "after a lost link, an avoided point is the last resort, and the first to fail goes first" {
  var vehicle = after_failing_at(1, 2, each(Settings {}, unsmoothed))
  var luckier = copy vehicle
  expect vehicle.lose_link(120ms, [(1, -60), (2, -50)]) == 1
  expect luckier.lose_link(120ms, [(1, -60), (2, -50), (3, -90)]) == 3
}

test "when nothing is avoided, a lost link is left for the strongest point" {
  var vehicle = after_failing_at(1, 2, Settings { smoothing: 0s, avoid_for: 0s })
  expect vehicle.lose_link(120ms, [(1, -60), (2, -50), (3, -90)]) == 2
}

test "points that all fail are tried in turn, even if no time passes" {
  var vehicle = joined(Settings { lost_after: 0s }, 1, -50), tried = List<Point>()
  for _ in 0..7 {
    for _ in 0..5 { vehicle.note_no_reply(at(0s)) }
    for point in points[..3] { vehicle.note_scan(point, i8(-70 + Int(point)), at(0s)) }
    if vehicle.roam(at(0s)) is some(handover) { tried.push(handover.to) }
  }

  expect tried == [2, 0, 1, 2, 0, 1, 2]
}

test "a point is still avoided after a scan has missed it" {
  var vehicle = after_failing_at(1, 2)
  vehicle.note_scan(1, none, at(1s))
  for elapsed in [2s, 2500ms] { vehicle.note_scan(1, -50, at(elapsed)) }
  expect vehicle.roam(at(2500ms)) is none
}

test "a point that has been joined again, and didn't fail, is no longer avoided" {
  var vehicle = after_failing_at(1, 2, unsmoothed)
  expect vehicle.lose_link(120ms, [(1, -60)]) == 1

  // This visit brings no packet either, and even drops a poll, but it's left as a working link.
  vehicle.note_no_reply(at(180ms))
  for elapsed in [200ms, 700ms] { vehicle.note_scan(3, -50, at(elapsed)) }
  expect vehicle.roam(at(700ms))?.to == 3
  for elapsed in [800ms, 1300ms] { vehicle.note_scan(1, -40, at(elapsed)) }
  expect vehicle.roam(at(1300ms)) == Handover { from: 3, to: 1, reason: :better_signal }
}

test "an avoided point isn't the shortlist's strongest neighbor, but is still swept" {
  var vehicle = after_failing_at(1, 2)
  vehicle.note_scan(4, -80, at(120ms))
  expect vehicle.scans([120ms; 6], [(1, -50), (2, -50), (4, -80)]) == [4, 1, 4, 2, 4, 3]
}

// Scanning while visits keep failing. The sweep never reaches points 11 to 13.

test "while visits fail, the first in range to have failed is scanned before the link is lost" {
  (audible, scanned): (List<Point>, List<Point>) =
    each(([11, 12], [1, 2, 3, 11, 4, 5]), ([12], [1, 2, 3, 11, 12, 4]))
  var vehicle = after_failing_at(11, 12)
  expect vehicle.scans([900ms; 6], audible.map(point => (point, Dbm(-60)))) == scanned
}

test "once a visit brings a packet, the points that failed before it get no extra scan" {
  var vehicle = after_failing_at(11, 12)
  _ = vehicle.receive(reply(3, 0, 1), -70, at(120ms))
  expect vehicle.scans([900ms; 6], [(11, -60), (12, -60)]) == [1, 2, 3, 4, 5, 1]
}

// One unanswered poll loses this vehicle's link. It has failed at point 11, and is at point 12 from
// 10 ms.
fn after_one_quick_failure() -> Vehicle {
  var vehicle = joined(Settings { lost_after: 0s, lost_polls: 1 }, 11, -60)
  vehicle.note_no_reply(at(10ms))
  expect vehicle.roam_among(10ms, [(12, -60)]) == 12
  vehicle
}

test "every other failing visit leaves its silence's first scan to the sweep" {
  var vehicle = after_one_quick_failure()
  expect vehicle.scans([20ms], [(11, -60)]) == [11]
  expect vehicle.roam_among(20ms, [(13, -60)]) == 13
  expect vehicle.scans([30ms, 40ms]) == [0, 11]
}

test "in a long silence, the point to try next is scanned again before it's forgotten" {
  var vehicle = joined(Settings { lost_after: 1s, lost_polls: 2 }, 11, -60)
  for time in [0s, 1s] { vehicle.note_no_reply(at(time)) }
  expect vehicle.roam_among(1s, [(12, -60)]) == 12
  expect vehicle.scans([1100ms, 1350ms, 1351ms], [(11, -60)]) == [11, 0, 11]
}

test "a visit that brings a packet ends the run of failures, even if the next one fails" {
  (replies, scanned) = each((true, [Point(0), 1, 2]), (false, [Point(0), 11, 12]))
  var vehicle = after_one_quick_failure()
  if replies {
    expect vehicle.receive(reply(2, 12, 1), -60, at(12ms)) is not none
  }

  vehicle.note_no_reply(at(20ms))
  expect vehicle.roam_among(20ms, [(13, -60)]) == 13
  expect vehicle.scans([600ms, 610ms, 620ms]) == scanned
}

// A plain model of leaving a working link.

type Nearby = Point where it <= 2
type Strength = Dbm where -76 <= it <= -62
type Pause = Int where 0 <= it <= 30
type Event = heard(Nearby, Strength) | unheard(Nearby)

// What every point last read, after an event.
data Snapshot { ms: Int, event: Event, levels: [Int?; 3] }

// The rule in the spec's words, worked out from the whole history: a point may be chosen if two of
// its readings are a dwell apart, and it has been 3 dB better ever since the first.
fn has_stayed_better(history: [Snapshot], point: Point, serving: Point) -> Bool {
  var latest: Int? = none
  for snapshot in reverse history {
    level = snapshot.levels[point] else return false
    if level - (snapshot.levels[serving] else return false) < 3 { return false }
    if snapshot.event is :heard(heard, _) and heard == point {
      if (latest else snapshot.ms) - snapshot.ms >= 20 { return true }
      latest = latest else snapshot.ms
    }
  }

  false
}

test "a working link is left exactly when another has stayed better" (steps: List<(Event, Pause)>) {
  var vehicle = joined(Settings { margin_db: 3, dwell: 20ms, smoothing: 0s, forget_after: 24h })
  var history = List<Snapshot>(), levels: [Int?; 3] = [-70, none, none], serving: Point = 0, ms = 0
  for (event, pause) in steps {
    ms += pause
    match event {
      :heard(point, strength) => {
        vehicle.note_scan(point, strength, at(1ms * ms))
        levels[point] = Int(strength)
      }
      :unheard(point) => {
        vehicle.note_scan(point, none, at(1ms * ms))
        if point != serving { levels[point] = none }
      }
    }

    history.push(Snapshot { ms, event, levels })
    better = [Point(0), 1, 2].filter(point => has_stayed_better(history, point, serving))
    if vehicle.roam(at(1ms * ms)) is some(handover) {
      expect better == [handover.to]
      serving = handover.to
      history.clear()
    } else {
      expect better == []
    }
  }
}
