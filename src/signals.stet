// Smooths a vehicle's signal readings, and times how long each neighbor has been ahead of the
// point that serves it. Only points that were heard lately are kept, so the work for a reading
// doesn't grow with the depot. It also remembers where visits have failed, to avoid those points.
import ./messages { Point }
import ./settings { Dbm, Settings, Smoothing }

// Levels are in millionths of a decibel, so that even closely spaced readings move them.
pub const one_db = 1_000_000
pub type Level = Int where -128 * one_db <= it <= 127 * one_db

pub data Track {
  point: Point,
  level: Level,
  heard_at: MonotonicTime,
  // The reading since which it has led the serving point by the margin, without a break.
  ahead_since: MonotonicTime? = none,
}

pub spec fn Track.is_same_signal(self, other: Track) -> Bool {
  @point == other.point and @level == other.level and @heard_at == other.heard_at
}

// A visit that failed. Its number says which of two failures came first, even at the same moment.
pub data Failure { visit: Size, left_at: MonotonicTime }

pub type Signals {
  pub readonly settings: Settings,
  pub readonly serving: Track? = none,
  pub readonly neighbors: List<Track> = [],
  // The points whose latest visit failed. This is kept apart from the tracks, since a point is
  // still avoided after it has been forgotten.
  pub readonly failures: Map<Point, Failure> = Map(),
}
  // A lead is only being timed while it's really there.
  claim every track in @neighbors {
    if track.ahead_since is not none { @beats_margin(track) }
  }

  // A point has one track at most, so it can't be compared with an old reading of itself.
  claim every i, track in @neighbors {
    track.point != @serving?.point and every j in 0..i { @neighbors[j].point != track.point }
  }

pub spec fn Signals.beats_margin(self, track: Track) -> Bool {
  @serving is some(serving)
    and track.level > serving.level
    and track.level >= serving.level + @settings.margin_db * 1_000_000
}

// Whether a level has gone the share `gap / smoothing` of the way to a reading, and no more than
// all of it. Rounding may leave it one unit short.
spec fn is_smoothed(
  after: Int,
  before: Int,
  reading: Int,
  gap: Duration,
  smoothing: Duration,
) -> Bool {
  target = reading * 1_000_000
  if gap >= smoothing { return after == target }
  if gap <= 0s { return after == before }
  moved = if target >= before { after - before } else { before - after }
  distance = max(target - before, before - target)
  moved * smoothing.micros() <= distance * gap.micros() < (moved + 1) * smoothing.micros()
}

// Whether `after` is what a reading makes of a track.
spec fn Signals.follows(
  self,
  after: Track,
  before: Track,
  reading: Dbm,
  now: MonotonicTime,
) -> Bool {
  after.point == before.point
    and after.heard_at == now
    and is_smoothed(after.level, before.level, reading, now - before.heard_at, @settings.smoothing)
}

// Whether these signals are `before` with one more reading of the serving point.
pub spec fn Signals.has_heard_serving(
  self,
  before: Signals,
  reading: Dbm,
  now: MonotonicTime,
) -> Bool {
  @serving is some(is_now)
    and before.serving is some(was)
    and @follows(is_now, was, reading, now)
    and @neighbors.size == before.neighbors.size
    and every i, track in @neighbors {
      track == Track {
        ..before.neighbors[i],
        ahead_since: if @beats_margin(track) { before.neighbors[i].ahead_since } else { none },
      }
    }
}

// Whether these signals are `before` with one more reading of a neighbor. A track that has gone
// unheard for too long is forgotten, and a point with no track starts at its reading.
pub spec fn Signals.has_heard_neighbor(
  self,
  before: Signals,
  point: Point,
  reading: Dbm,
  now: MonotonicTime,
) -> Bool {
  recent = before.neighbors.filter(track => now - track.heard_at <= @settings.forget_after)
  first = Track { point, level: reading * 1_000_000, heard_at: now }
  was = recent.first_where(track => track.point == point) else first
  heard = @neighbors.first_where(track => track.point == point) else return false
  @serving == before.serving
    and @follows(heard, was, reading, now)
    and heard.ahead_since == if @beats_margin(heard) { was.ahead_since else now } else { none }
    and (every track in @neighbors { track.point == point or recent.has(track) })
    and every track in recent { track.point == point or @neighbors.has(track) }
}

// A reading can start a lead or carry one on, but can't backdate it.
spec fn is_lead_genuine(track: Track, before: [Track], now: MonotonicTime) -> Bool {
  track.ahead_since is none
    or (track.ahead_since == now and track.heard_at == now)
    or any earlier in before {
      earlier.point == track.point
        and earlier.ahead_since == track.ahead_since
        and (track.heard_at == earlier.heard_at or track.heard_at == now)
    }
}

// Whether a lead that's being timed for this point began and was last seen within a span of time.
pub spec fn Signals.lead_is_within(
  self,
  point: Point,
  start: MonotonicTime,
  span: Duration,
) -> Bool {
  every track in @neighbors {
    if track.point == point and track.ahead_since is some(since) {
      since >= start and track.heard_at - start < span
    }
  }
}

pub fn Signals.new(settings: Settings) -> Signals { Signals { settings } }

// Moves a level toward a reading. A reading counts for the time since the one before, so the link
// that's heard on every poll and a neighbor that's seldom scanned follow a change equally fast.
fn smoothed(level: Level, reading: Dbm, gap: Duration, smoothing: Smoothing) -> Level {
  claim min(level, reading * one_db) <= result <= max(level, reading * one_db)
  claim is_smoothed(result, level, reading, gap, smoothing)

  target = Int(reading) * one_db
  if gap >= smoothing { return target }
  if gap <= 0s { return level }
  level + (target - level) * gap.micros() / smoothing.micros()
}

// A tie is never a lead, even with a margin of 0, or two equal points would swap forever.
fn is_ahead(level: Level, serving: Level, margin_db: u8) -> Bool {
  level > serving and level - serving >= Int(margin_db) * one_db
}

pub fn Signals.hear(edit self, point: Point, reading: Dbm, now: MonotonicTime) {
  claim @settings == old @settings and @serving?.point == old @serving?.point
  claim identical(@failures, old @failures)
  claim every track in @neighbors { is_lead_genuine(track, old @neighbors, now) }
  claim if point == @serving?.point {
    @has_heard_serving(old self, reading, now)
  } else {
    @has_heard_neighbor(old self, point, reading, now)
  }

  if edit @serving is some(serving) and serving.point == point {
    serving.level = smoothed(serving.level, reading, now - serving.heard_at, @settings.smoothing)
    serving.heard_at = now
    for edit track in @neighbors {
      if not is_ahead(track.level, serving.level, @settings.margin_db) { track.ahead_since = none }
    }

    return
  }

  @neighbors.retain(track => now - track.heard_at <= @settings.forget_after)
  if @neighbors.find_where(track => track.point == point) is some(at) {
    @neighbors[at] = @updated(@neighbors[at], reading, now)
  } else {
    first = Track { point, level: Int(reading) * one_db, heard_at: now }
    @neighbors.push(@updated(first, reading, now))
  }
}

fn Signals.updated(self, track: Track, reading: Dbm, now: MonotonicTime) -> Track {
  level = smoothed(track.level, reading, now - track.heard_at, @settings.smoothing)
  leads = @serving is some(serving) and is_ahead(level, serving.level, @settings.margin_db)
  ahead_since: MonotonicTime? = if leads { track.ahead_since else now } else { none }
  Track { point: track.point, level, heard_at: now, ahead_since }
}

// Drops a neighbor that a scan couldn't hear.
pub fn Signals.forget(edit self, point: Point) { @neighbors.retain(track => track.point != point) }

pub fn Signals.note_failure(edit self, point: Point, failure: Failure) {
  @failures[point] = failure
}

fn Signals.is_avoided(self, point: Point, now: MonotonicTime) -> Bool {
  @failures.get(point) is some(failure) and now - failure.left_at < @settings.avoid_for
}

// Makes a neighbor the serving point. Every lead was over the old one, so they all start again.
pub fn Signals.serve_from(edit self, next: Track) {
  proved require next.point != @serving?.point

  @forget(next.point)
  _ = @failures.swap_remove(next.point)
  if @serving is some(left) { @neighbors.push(left) }
  @serving = Track { ..next, ahead_since: none }
  for edit track in @neighbors { track.ahead_since = none }
}

// The strongest neighbor that has stayed ahead for the whole dwell time, and isn't avoided. The
// lead is measured between readings, so a point can't win by being heard once and then waited for.
pub fn Signals.challenger(self, now: MonotonicTime) -> Track? {
  @strongest_where(track => {
    track.ahead_since is some(since)
      and track.heard_at - since >= @settings.dwell
      and now - track.heard_at <= @settings.forget_after
      and not @is_avoided(track.point, now)
  })
}

// The strongest neighbor whose last reading is at most this old, and that isn't avoided.
pub fn Signals.strongest(self, max_age: Duration, now: MonotonicTime) -> Track? {
  @strongest_where(track => now - track.heard_at <= max_age and not @is_avoided(track.point, now))
}

// Of the neighbors whose last reading is at most this old, the one whose failure came first.
pub fn Signals.first_to_fail(self, max_age: Duration, now: MonotonicTime) -> Track? {
  @neighbors
    .filter(track => now - track.heard_at <= max_age and @failures.has(track.point))
    .min_by(track => @failures[track.point].visit)
}

// Of these points, the one whose failure came first, unless one has no failure to its name.
pub fn Signals.longest_without_failing(self, points: [Point]) -> Point? {
  before_any_visit = 0  // Visits are numbered from 1.
  points.min_by(point => @failures.get(point)?.visit else before_any_visit)
}

// Whether this neighbor's last reading is at most this old.
pub fn Signals.has_heard_within(self, point: Point, max_age: Duration, now: MonotonicTime) -> Bool {
  @neighbors.any(track => track.point == point and now - track.heard_at <= max_age)
}

pub fn Signals.neighbor_points(self) -> Set<Point> { Set.of(@neighbors.map(track => track.point)) }

fn Signals.strongest_where(self, is_wanted: pure fn(Track) -> Bool) -> Track? {
  claim if result is some(chosen) { @neighbors.has(chosen) and is_wanted(chosen) }
  claim every track in @neighbors {
    if is_wanted(track) { result is some(chosen) and track.level <= chosen.level }
  }

  var best: Track? = none
  for track in @neighbors {
    if not (best is some(other) and other.level >= track.level) and is_wanted(track) {
      best = track
    }
  }

  best
}
