// A yard of steel stacks, and what they do to a radio. Distances are in meters.
import random { Rng }
import roaming { Dbm, Point }

// Aisles run along a grid, and a stack fills each square between them.
const columns = 5
const rows = 3
const spacing = 50.0
const half_aisle = 6.0

pub data Place { x: F64, y: F64 }

// There's a mast at every other crossing, like the black squares of a chessboard.
const masts: List<Place> = List.filled_by((columns + 1) * (rows + 1) / 2, i => {
  row = i * 2 / (columns + 1)
  crossing(i * 2 % (columns + 1) + row % 2, row)
})

pub const points: List<Point> = List.filled_by(masts.size, i => u16(i))

fn crossing(column: Int, row: Int) -> Place {
  Place { x: F64(column) * spacing, y: F64(row) * spacing }
}

// A round trip along the aisles, between two opposite corners.
pub data Circuit { low: Place, high: Place }

pub fn random_circuit(edit rng: Rng) -> Circuit {
  (left, top) = (rng.below(columns), rng.below(rows))
  (right, bottom) = (left + 1 + rng.below(columns - left), top + 1 + rng.below(rows - top))
  Circuit { low: crossing(left, top), high: crossing(right, bottom) }
}

pub fn Circuit.place_after(self, distance: F64) -> Place {
  (width, height) = (@high.x - @low.x, @high.y - @low.y)
  lap = 2.0 * (width + height)
  along = distance - (distance / lap).floor() * lap
  Place {
    x: @low.x + along.clamp(0.0, width) - (along - width - height).clamp(0.0, width),
    y: @low.y + (along - width).clamp(0.0, height) - (along - lap + height).clamp(0.0, height),
  }
}

// When a line from `from` to `to` is level with a stack's side, as fractions of its length.
fn overlap(from: F64, to: F64, stack: Int) -> (F64, F64) {
  (low, high) = (F64(stack) * spacing + half_aisle, F64(stack + 1) * spacing - half_aisle)
  if from == to {
    return if low < from < high { (0.0, 1.0) } else { (1.0, 0.0) }
  }

  (a, b) = ((low - from) / (to - from), (high - from) / (to - from))
  (max(min(a, b), 0.0), min(max(a, b), 1.0))
}

fn stacks_between(a: Place, b: Place) -> Int {
  var count = 0
  for column in 0..columns {
    (x_in, x_out) = overlap(a.x, b.x, column)
    if x_in >= x_out { continue }
    for row in 0..rows {
      (y_in, y_out) = overlap(a.y, b.y, row)
      if max(x_in, y_in) < min(x_out, y_out) { count += 1 }
    }
  }

  count
}

// The strength of one frame, or none if it's too weak to decode. It falls with distance, by 25 dB
// for each stack in the way, and flutters by 5 dB as echoes come and go.
pub fn reading(point: Point, place: Place, edit rng: Rng) -> Dbm? {
  mast = masts[point]
  distance = ((mast.x - place.x).powi(2) + (mast.y - place.y).powi(2) + 25.0).sqrt()
  mean = -30.0 - 24.0 * distance.log10() - 25.0 * F64(stacks_between(mast, place))
  dbm = mean + 5.0 * rng.normal()
  if dbm < -88.0 { none } else { i8(dbm.round().to_int_clamped(-128, 0)) }
}
