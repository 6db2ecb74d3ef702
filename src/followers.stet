// Learns which access point usually follows which. Recent handovers count for more, since stacks
// get moved and routes change.
import ./messages { Point }

// An aisle meets only a few others. A rare follower that's crowded out is still found by the sweep.
const remembered = 4

// A handover adds `gain` to its follower's weight, after all of them have lost 1/`fade` of theirs.
const gain = 64
const fade = 8

type Weight = Int where 0 <= it <= gain * fade

// A weight of 0 marks an unused place.
data Follower { point: Point = 0, weight: Weight = 0 }

// Each point's followers, heaviest first.
pub type Followers { after: Map<Point, [Follower; remembered]> }

pub fn Followers.new() -> Followers { Followers { after: Map() } }

pub fn Followers.learn(edit self, from: Point, to: Point) {
  edit ranked = @after.get_or_insert(from, [Follower {}; remembered])
  var at = ranked.find_where(follower => follower.point == to) else remembered - 1
  earned: Weight = if ranked[at].point == to { ranked[at].weight } else { 0 }
  for edit follower in ranked { follower.weight = faded(follower.weight) }
  ranked[at] = Follower { point: to, weight: faded(earned) + gain }

  while at > 0 and ranked[at].weight >= ranked[at - 1].weight {
    ranked.swap(at, at - 1)
    at -= 1
  }
}

// This rounds down, so a follower that's no longer seen is forgotten in the end.
fn faded(weight: Weight) -> Weight { weight * (fade - 1) / fade }

// The points that most often come after this one, likeliest first.
pub fn Followers.likely(self, from: Point) -> [Point?; remembered] {
  var points: [Point?; remembered] = [none; remembered]
  if @after.get(from) is some(ranked) {
    for i, follower in ranked {
      if follower.weight > 0 { points[i] = follower.point }
    }
  }

  points
}
