// Chooses which access point to listen for next. Scans take turns between a shortlist of promising
// points, which need frequent readings to show a lead, and a sweep that finds all the others. While
// visits keep failing, the point that should be tried next goes ahead of both.
import ./followers { Followers }
import ./messages { Point }
import ./signals { Signals }

// A visit that will have failed if its polls go on being unanswered.
pub data ShakyVisit { number: Size, silent_since: MonotonicTime, unanswered: Size }

// How the visit before this one ended. A failure holds the points in range: those that have been
// heard since visits began to fail, and that no scan has missed since. The tracks in `Signals`
// won't do for that, as one can be forgotten before its point's turn comes.
type LastVisit = did_not_fail | failed(Set<Point>)

pub type Scanner {
  points: List<Point>,
  sweep_at: Size = 0,
  shortlist_at: Size = 0,
  is_shortlist_turn: Bool = true,
  followers: Followers = Followers.new(),
  last_answered: Point? = none,
  last_visit: LastVisit = :did_not_fail,
}

pub fn Scanner.new(points: [Point]) -> Scanner { Scanner { points: copy points } }

// Returns none only if there's no point to scan but the serving one.
pub fn Scanner.next(edit self, signals: Signals, shaky: ShakyVisit?, now: MonotonicTime) -> Point? {
  @way_out(signals, shaky, now) else @next_in_turn(@shortlist(signals, now), signals.serving?.point)
}

// When a visit is about to fail as the last one did, this is the point in range that has gone
// longest without failing. A lost link is only left for a point that was heard in its silence, and
// the sweep could fall into step with the visits, and reach that point outside every silence.
fn Scanner.way_out(self, signals: Signals, shaky: ShakyVisit?, now: MonotonicTime) -> Point? {
  :failed(in_range) = @last_visit else return none
  visit = try shaky

  // The vehicle may leave straight after the poll that loses the link, so the last scan that it's
  // sure of comes one poll earlier. The scans before that are left to the shortlist and the sweep.
  if visit.unanswered + 1 < signals.settings.lost_polls { return none }

  // With a low `lost_polls`, a silence may have just one scan. Taking that in every visit would
  // stop the sweep, and no new point would be found, so every other visit gives it up.
  is_sparing_first_scan = visit.number % 2 == 1
  if visit.unanswered == 1 and is_sparing_first_scan { return none }

  others = in_range.keys().filter(point => point != signals.serving?.point)
  point = try signals.longest_without_failing(others)

  // One reading from this silence is enough. But a silence can outlast `forget_after`, so the
  // reading is renewed halfway to being forgotten.
  max_age = min(now - visit.silent_since, signals.settings.forget_after / 2)
  if signals.has_heard_within(point, max_age, now) { none } else { point }
}

// The strongest neighbor that isn't avoided, and the three points that most often come next.
fn Scanner.shortlist(self, signals: Signals, now: MonotonicTime) -> [Point?; 4] {
  strongest = signals.strongest(signals.settings.forget_after, now)?.point
  likely = @followers.likely(@last_answered else return [strongest, none, none, none])
  [strongest, likely[0], likely[1], likely[2]]
}

// The shortlist and the sweep take turns, and either stands in when the other has nothing to scan.
fn Scanner.next_in_turn(edit self, shortlist: [Point?], serving: Point?) -> Point? {
  if @is_shortlist_turn and next_of(shortlist, edit @shortlist_at, serving) is some(point) {
    @is_shortlist_turn = false
    return point
  }

  @is_shortlist_turn = true
  for _ in 0..@points.size {
    point = @points[advance(edit @sweep_at, @points.size)]
    if point != serving { return point }
  }

  next_of(shortlist, edit @shortlist_at, serving)
}

fn next_of(shortlist: [Point?], edit at: Size, serving: Point?) -> Point? {
  for _ in 0..shortlist.size {
    if shortlist[advance(edit at, shortlist.size)] is some(point) and point != serving {
      return point
    }
  }

  none
}

// Returns a position that goes round a list, and moves it on.
fn advance(edit at: Size, size: Size) -> Size {
  require size > 0
  claim result < size

  current: Size = if at < size { at } else { 0 }
  at = current + 1
  current
}

pub fn Scanner.likely_after(self, point: Point) -> Point? { @followers.likely(point)[0] }

// A handover is only learned from once the new point has answered.
pub fn Scanner.note_reply(edit self, point: Point) {
  if @last_answered is some(from) and from != point { @followers.learn(from, point) }
  @last_answered = point
}

pub fn Scanner.note_scan(edit self, point: Point, is_heard: Bool) {
  if edit @last_visit is :failed(in_range) {
    if is_heard { in_range.add(point) } else { in_range.swap_remove(point) }
  }
}

// The vehicle is leaving a visit that failed at this point, which still serves in `signals`.
pub fn Scanner.note_failure(edit self, point: Point, signals: Signals) {
  if @last_visit is :did_not_fail { @last_visit = :failed(signals.neighbor_points()) }
  if edit @last_visit is :failed(in_range) { in_range.add(point) }
}

// The vehicle is leaving any other visit, which ends a run of failures.
pub fn Scanner.note_no_failure(edit self) { @last_visit = :did_not_fail }
