// The vehicle's side of a handover. It decides when to move, and takes packets only from the point
// that it chose last.
import ./messages { Packet, Point, Poll, Reply, Serial, Start, Visit }
import ./scanner { Scanner, ShakyVisit }
import ./settings { Dbm, Settings }
import ./signals { Failure, Signals, Track }

pub type Reason = first_link | better_signal | link_lost

pub data Handover { from: Point?, to: Point, reason: Reason }

// A run of unanswered polls.
data Silence { first: MonotonicTime, last: MonotonicTime, polls: Size }

pub type Vehicle {
  pub readonly start: Start,
  signals: Signals,
  scanner: Scanner,
  // Whether this visit's last poll went unanswered or left nothing to fetch, with no scan since.
  is_idle: Bool = false,
  scanned_at: MonotonicTime? = none,
  visit_number: Size = 0,
  // When this visit began, until it brings a new packet.
  on_trial_since: MonotonicTime? = none,
  silence: Silence? = none,
  // The number of the last packet that was handed to the caller, and which start of the gateway
  // sent it.
  pub readonly received: Size = 0,
  pub readonly gateway_start: Start = 1,
  // How many numbers the packets have skipped, within each start of the gateway.
  pub readonly missed: Size = 0,
}
  claim if @gateway_start == 1 { @missed <= @received }
  claim if @signals.serving is none { @visit_number == 0 }
  claim every pub method {
    @start == old @start and @signals.settings == old @signals.settings
  }
  claim every pub method except [receive] {
    @received == old @received and @gateway_start == old @gateway_start and @missed == old @missed
  }
  claim every pub method except [roam] { @visit() == (old self).visit() }
  claim every pub method except [receive, note_scan, roam] { @signals == old @signals }
  claim every pub method except [roam] { identical(@signals.failures, old @signals.failures) }
  claim every pub method except [receive, roam] { @on_trial_since == old @on_trial_since }
  claim every pub method except [receive, note_no_reply, roam] { @silence == old @silence }
  claim every pub method except [receive, note_no_reply] { old @is_idle or not @is_idle }

// `points` lists the access points to scan for. `start` has to be higher than it was each time
// before.
pub fn Vehicle.new(points: [Point], settings: Settings = Settings {}, start: Start = 1) -> Vehicle {
  claim result.signals.settings == settings and result.received == 0
  claim result.start == start and result.gateway_start == 1 and result.missed == 0

  Vehicle { start, signals: Signals.new(settings), scanner: Scanner.new(points) }
}

// The vehicle's stay at its access point, or none before it has found one.
pub fn Vehicle.visit(self) -> Visit? {
  Visit { number: @visit_number, point: try @signals.serving?.point, start: @start }
}

// Whether the vehicle has a link that hasn't been silent for both `lost_after` and `lost_polls`.
// Silence is measured between polls, so a break in polling doesn't lose the link unless the polls
// on both sides of it go unanswered.
pub fn Vehicle.has_working_link(self) -> Bool {
  @signals.serving is not none
    and not (@silence is some(run)
      and run.last - run.first >= @signals.settings.lost_after
      and run.polls >= @signals.settings.lost_polls)
}

// The next poll to send. Report how it went with `receive` or `note_no_reply`.
pub fn Vehicle.poll(self) -> Poll? {
  // A point lets go of whatever a poll confirms, so it mustn't confirm more than has come.
  claim result?.visit == @visit()
  claim if result is some(next) {
    next.received == @received
      and next.gateway_start == @gateway_start
      and next.confirmed() == Serial { start: @gateway_start, number: @received }
  }

  Poll { visit: try @visit(), received: @received, gateway_start: @gateway_start }
}

// Takes a reply and the strength that it was heard at, and returns its packet if that's a new one.
pub fn Vehicle.receive<T: Owned + Copy>(
  edit self,
  take reply: Reply<T>,
  reading: Dbm,
  now: MonotonicTime,
) -> Packet<T>? {
  // A packet is taken exactly when it comes from the current visit and is later than all before it.
  claim (result is not none)
    == (old reply.visit == @visit()
      and old reply.packet is some(offered)
      and offered.gateway_start >= old @gateway_start
      and offered.sequence
        > if offered.gateway_start == old @gateway_start { old @received } else { 0 })

  claim if result is some(taken) {
    identical(result, old reply.packet)
      and @received == taken.sequence
      and @gateway_start == taken.gateway_start
      and @missed - old @missed
        == @received - 1 - (if @gateway_start == old @gateway_start { old @received } else { 0 })
      and @on_trial_since is none
  } else {
    @received == old @received
      and @gateway_start == old @gateway_start
      and @missed == old @missed
      and @on_trial_since == old @on_trial_since
  }

  // Every reply of the current visit ends a silence and is a reading, even if it's weak or has no
  // packet. Any other reply changes nothing.
  claim if old reply.visit == @visit() {
    @silence is none
      and @signals.has_heard_serving(old @signals, reading, now)
      and @is_idle == not old reply.has_more
  } else {
    identical(self, old self)
  }

  if reply.visit != @visit() { return none }
  @silence = none
  @is_idle = not reply.has_more
  @signals.hear(reply.visit.point, reading, now)
  @scanner.note_reply(reply.visit.point)

  packet = try take reply.packet

  // Each start of the gateway numbers from 1, so a later start's packets follow its own number 0.
  previous = max(@last_taken(), Serial { start: packet.gateway_start, number: 0 })
  if packet.serial() <= previous { return none }
  skipped = packet.sequence - previous.number - 1
  @missed =
    Size.of(@missed + skipped) else panic("a vehicle is sent fewer than 2^56 packets in all")
  @received = packet.sequence
  @gateway_start = packet.gateway_start
  @on_trial_since = none
  packet
}

fn Vehicle.last_taken(self) -> Serial { Serial { start: @gateway_start, number: @received } }

pub fn Vehicle.note_no_reply(edit self, now: MonotonicTime) {
  if edit @silence is some(run) {
    run.last = now
    run.polls += 1
  } else {
    @silence = Silence { first: now, last: now, polls: 1 }
  }

  // A failing link builds up a backlog. If that counted as busy, the vehicle would stop scanning
  // just when it needs another point.
  @is_idle = true
}

// Returns a point to scan now, if the radio can be spared. Report what it heard with `note_scan`.
// Once the vehicle has an access point, there's always a poll between two scans.
pub fn Vehicle.next_scan(edit self, now: MonotonicTime) -> Point? {
  // A scan takes an idle moment, and uses it up.
  claim if result is not none and @visit() is not none { old @is_idle and not @is_idle }

  if not @may_scan(now) { return none }
  @is_idle = false
  @scanned_at = now
  @scanner.next(@signals, @shaky_visit(), now)
}

// The point that has usually come after this one, going by this vehicle's own handovers.
pub fn Vehicle.likely_after(self, point: Point) -> Point? { @scanner.likely_after(point) }

// A silence lifts the limit of `scan_interval`, since another point may soon be needed.
fn Vehicle.may_scan(self, now: MonotonicTime) -> Bool {
  if @signals.serving is none { return true }
  if not @is_idle { return false }
  if @silence is not none { return true }
  not (@scanned_at is some(last) and now - last < @signals.settings.scan_interval)
}

// Takes what a scan heard of a point, which is none if it didn't answer. A beacon that was
// overheard can be given here too.
pub fn Vehicle.note_scan(edit self, point: Point, reading: Dbm?, now: MonotonicTime) {
  claim if reading is some(dbm) {
    if point == @visit()?.point {
      @signals.has_heard_serving(old @signals, dbm, now)
    } else {
      @signals.has_heard_neighbor(old @signals, point, dbm, now)
    }
  } else {
    @signals.serving == old @signals.serving
      and @signals.neighbors == (old @signals.neighbors).filter(track => track.point != point)
  }

  @scanner.note_scan(point, is_heard: reading is not none)
  if reading is some(dbm) { @signals.hear(point, dbm, now) } else { @signals.forget(point) }
}

// Moves to another access point if it's time to. Later polls go to that one.
pub fn Vehicle.roam(edit self, now: MonotonicTime) -> ignorable Handover? {
  claim if result is some(handover) {
    @visit()?.point == handover.to and @visit_number == old @visit_number + 1
  } else {
    identical(self, old self)
  }

  claim if result is some(handover) and (old self).has_working_link() {
    any track in old @signals.neighbors {
      track.point == handover.to
        and (old @signals).beats_margin(track)
        and track.ahead_since is some(since)
        and track.heard_at - since >= @signals.settings.dwell
        and not (old self).avoids(track.point, now)
    }
  }

  // It moves whenever it may, to the best point that it may choose.
  claim (result is not none)
    == any track in old @signals.neighbors { (old self).may_choose(track, now) }
  claim if result is some(handover) {
    any chosen in old @signals.neighbors {
      chosen.point == handover.to
        and (old self).may_choose(chosen, now)
        and @signals.serving == Track { ..chosen, ahead_since: none }
        and every other in old @signals.neighbors {
          if (old self).may_choose(other, now) { (old self).prefers(chosen, other, now) }
        }
    }
  }

  // A failure is recorded as the vehicle leaves, and is kept until it joins that point again.
  claim if result is some(handover) {
    every point: Point {
      @signals.failures.get(point)
        == if point == handover.to {
          none
        } else if point == handover.from and (old self).has_failed() {
          Failure { visit: old @visit_number, left_at: now }
        } else {
          (old @signals.failures).get(point)
        }
    }
  }

  // A handover is reported truly, and no lead over the old point counts against the new one.
  claim if result is some(handover) {
    handover.from == (old self).visit()?.point
      and handover.from != handover.to
      and (handover.reason is :first_link) == (handover.from is none)
      and (handover.reason is :better_signal) == (old self).has_working_link()
      and every track in @signals.neighbors { track.ahead_since is none }
  }

  // It leaves each point's smoothed signal as it was.
  claim every track in @signals.neighbors {
    (old @signals.serving is some(left) and track.is_same_signal(left))
      or any was in old @signals.neighbors { track.is_same_signal(was) }
  }

  // Nor does it forget one.
  claim every was in old @signals.neighbors {
    was.point == @visit()?.point or any track in @signals.neighbors { track.is_same_signal(was) }
  }

  claim if result is not none and old @signals.serving is some(left) {
    any track in @signals.neighbors { track.is_same_signal(left) }
  }

  from = @signals.serving?.point
  reason: Reason = if from is none {
    :first_link
  } else if @has_working_link() {
    :better_signal
  } else {
    :link_lost
  }

  next = try if reason is :better_signal { @signals.challenger(now) } else { @fallback(now) }
  if from is some(left) and @has_failed() {
    @signals.note_failure(left, Failure { visit: @visit_number, left_at: now })
    @scanner.note_failure(left, @signals)
  } else {
    @scanner.note_no_failure()
  }

  @signals.serve_from(next)
  @visit_number += 1
  @on_trial_since = now
  @silence = none
  @is_idle = false
  Handover { from, to: next.point, reason }
}

// This visit, if it's shaky: it has brought no new packet, and it's in a silence that began during
// its trial. A reply can still save it.
fn Vehicle.shaky_visit(self) -> ShakyVisit? {
  run = try @silence
  joined = try @on_trial_since
  if run.first - joined >= @signals.settings.trial { return none }
  ShakyVisit { number: @visit_number, silent_since: run.first, unanswered: run.polls }
}

// A shaky visit has failed once its link is lost.
fn Vehicle.has_failed(self) -> Bool { not @has_working_link() and @shaky_visit() is not none }

// A point has to have been heard lately. It takes a whole dwell's lead to replace a working link,
// and a reading from after the silence began to replace a lost one. Being avoided only rules a
// point out while the link works.
spec fn Vehicle.may_choose(self, track: Track, now: MonotonicTime) -> Bool {
  now - track.heard_at <= @signals.settings.forget_after
    and if @has_working_link() {
      track.ahead_since is some(since)
        and track.heard_at - since >= @signals.settings.dwell
        and not @avoids(track.point, now)
    } else {
      not (@silence is some(run) and track.heard_at < run.first)
    }
}

spec fn Vehicle.avoids(self, point: Point, now: MonotonicTime) -> Bool {
  @failed_at(point) is some(left) and now - left < @signals.settings.avoid_for
}

// Points that aren't avoided come first, by strength, and then the others in the order they failed.
spec fn Vehicle.prefers(self, chosen: Track, other: Track, now: MonotonicTime) -> Bool {
  if not @avoids(chosen.point, now) {
    return @avoids(other.point, now) or other.level <= chosen.level
  }

  @avoids(other.point, now)
    and @signals.failures.get(chosen.point) is some(earlier)
    and @signals.failures.get(other.point) is some(later)
    and earlier.visit <= later.visit
}

// Where to go with no working link. Whatever hid the old point may hide others too, so only a
// reading from after it fell silent counts. An avoided point is still better than none.
fn Vehicle.fallback(self, now: MonotonicTime) -> Track? {
  var max_age: Duration = @signals.settings.forget_after
  if @silence is some(run) { max_age = min(max_age, now - run.first) }
  @signals.strongest(max_age, now) else @signals.first_to_fail(max_age, now)
}

// These are for the laws in proved.stet and proofs/.

// Whether a point's smoothed signal is better than the serving point's by the margin.
pub spec fn Vehicle.hears_better(self, point: Point) -> Bool {
  any track in @signals.neighbors { track.point == point and @signals.beats_margin(track) }
}

pub spec fn Vehicle.dwell(self) -> Duration { @signals.settings.dwell }

pub spec fn Vehicle.lead_is_recent(self, point: Point, start: MonotonicTime) -> Bool {
  @signals.lead_is_within(point, start, @dwell())
}

pub spec fn Vehicle.settings(self) -> Settings { @signals.settings }

// When the vehicle left a point, if its latest visit there failed.
pub spec fn Vehicle.failed_at(self, point: Point) -> MonotonicTime? {
  @signals.failures.get(point)?.left_at
}

// Whether this visit's trial and its silence, if it has them, began at these times.
pub spec fn Vehicle.is_timing(self, trial: MonotonicTime?, silence: MonotonicTime?) -> Bool {
  @on_trial_since == trial and @silence?.first == silence
}

// Whether the vehicle's silence is the one made of polls that went unanswered at these times.
pub spec fn Vehicle.is_silent_at(self, times: [MonotonicTime]) -> Bool {
  @silence?.first == times.first()
    and @silence?.last == times.last()
    and (@silence?.polls else 0) == times.size
}
