// Measures distances in a small area by vector instructions, for pairs and for reports alike.

import ./areas { Offset }

// The number of distances that one instruction measures.
pub const lanes = 16

// The difference between two offsets.
type Gap = i16 where it > i16.min_value()

// Returns a position's x and then its y, once for each lane.
pub inline fn in_every_lane(center: (Offset, Offset)) -> [Offset; 2 * lanes] {
  var centers = [Offset(0); 2 * lanes]
  for k in 0..lanes { (centers[2 * k], centers[2 * k + 1]) = center }
  centers
}

// Returns the squared distance in each lane. It's laid out so that one instruction squares and adds
// all the differences.
pub inline fn squares_between(row: [Offset], centers: [Offset; 2 * lanes]) -> [i32; lanes] {
  require row.size == 2 * lanes

  var gaps = [Gap(0); 2 * lanes], squares = [i32(0); lanes]
  for k in 0..2 * lanes { gaps[k] = row[k] - centers[k] }
  for k in 0..lanes {
    (across, along) = (i32(gaps[2 * k]), i32(gaps[2 * k + 1]))
    squares[k] = across * across + along * along
  }

  squares
}
