// What's expected after point 9, once it has been left for each of these in turn.
fn ranking(history: [Point]) -> List<Point> {
  var followers = Followers.new()
  for to in history { followers.learn(9, to) }
  followers.likely(9).filter_map(point => point)
}

test ranking {
  []                       => []
  [0]                      => [0]
  [1, 2]                   => [2, 1]
  [1, 1, 1, 2]             => [1, 2]
  [1, 1, 1, 1, 2, 3, 4, 5] => [1, 5, 4, 3]
}

test "what follows one point says nothing about another" {
  var followers = Followers.new()
  followers.learn(1, 2)
  expect followers.likely(2).all(point => point is none)
}

test "a new route overtakes an old habit, and in the end replaces it" {
  habit = List.filled(1000, Point(1))
  expect ranking(habit + List.filled(2, Point(2))) == [1, 2]
  expect ranking(habit + List.filled(6, Point(2))) == [2, 1]
  expect ranking(habit + List.filled(40, Point(2))) == [2]
}

test "a newcomer doesn't inherit the weight of the follower that it crowds out" {
  expect ranking([1, 2, 3, 4, 1, 2, 3, 4, 5]) == [4, 3, 2, 5]
}

type Nearby = Point where it <= 6

test "only points that have followed are listed, once each, and the latest always is" (
  history: List<Nearby>,
) {
  ranked = ranking(history.map(point => Point(point)))
  expect ranked.all(point => history.any(seen => seen == point))
  expect Set.of(ranked).size == ranked.size
  if history.last() is some(latest) { expect ranked.has(latest) }
}
