fn scans(points: [Point], shortlist: [Point?], serving: Point?) -> List<Point> {
  var scanner = Scanner.new(points)
  List.filled(8, 0).filter_map(_ => scanner.next_in_turn(shortlist, serving))
}

test scans {
  [1, 2, 3], [], none              => [1, 2, 3, 1, 2, 3, 1, 2]
  [1, 2, 3], [none], 2             => [1, 3, 1, 3, 1, 3, 1, 3]
  [1, 2, 3, 4, 5], [5, none, 4], 1 => [5, 2, 4, 3, 5, 4, 4, 5]
  [], [9], none                    => [9, 9, 9, 9, 9, 9, 9, 9]
  [1], [1], 1                      => []
  [], [], none                     => []
}

test "no shortlist keeps a point from being swept" (
  shortlists: [[Point?; 4]; 12],
  serving: Point?,
) {
  points: List<Point> = [0, 1, 2, 3, 4, 5]
  var scanner = Scanner.new(points)
  scanned = shortlists.filter_map(shortlist => scanner.next_in_turn(shortlist, serving))
  expect points.all(point => scanned.has(point) == (point != serving))
}
