// Chooses which access point to listen for next. Scans take turns between a shortlist of promising
// points, which need frequent readings to show a lead, and a sweep that finds all the others.
import ./messages { Point }

pub type Scanner {
  points: List<Point>,
  sweep_at: Size = 0,
  shortlist_at: Size = 0,
  is_shortlist_turn: Bool = true,
}

pub fn Scanner.new(points: [Point]) -> Scanner { Scanner { points: copy points } }

// Returns none only if there's no point to scan but the serving one.
pub fn Scanner.next(edit self, shortlist: [Point?], serving: Point?) -> Point? {
  if @is_shortlist_turn and next_of(shortlist, edit @shortlist_at, serving) is some(point) {
    @is_shortlist_turn = false
    return point
  }

  @is_shortlist_turn = true
  for _ in 0..@points.size {
    point = @points[advance(edit @sweep_at, @points.size)]
    if point != serving { return point }
  }

  next_of(shortlist, edit @shortlist_at, serving)
}

fn next_of(shortlist: [Point?], edit at: Size, serving: Point?) -> Point? {
  for _ in 0..shortlist.size {
    if shortlist[advance(edit at, shortlist.size)] is some(point) and point != serving {
      return point
    }
  }

  none
}

// Returns a position that goes round a list, and moves it on.
fn advance(edit at: Size, size: Size) -> Size {
  require size > 0
  claim result < size

  current: Size = if at < size { at } else { 0 }
  at = current + 1
  current
}
