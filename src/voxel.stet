// The magnets that stand for a whole voxel.
//
// Gradients have whole numbers of turns, so across a voxel, x, y and z are sums of waves that each
// fit into it a whole number of times. That number is the wave's order, and the voxel's mean is the
// wave of order 0. In the mean of n evenly spaced magnets, every other wave cancels exactly, unless
// its order is a multiple of n. So any n above the highest order gives the whole voxel's mean.

import ./field { Spot }
import ./sequence { Twist }

// Where a magnet is.
pub trait Located {
  spot(self) -> Spot

  // The fraction of the way across the spot's voxel.
  place(self) -> F64
}

// If nothing has turns, one magnet stands for the voxel.
pub Spot is Located {
  fn spot(self) -> Spot { self }
  fn place(self) -> F64 { 0.0 }
}

// One of a grid's magnets. Its spot has just its own share of the weight.
pub type Point { share: Spot, across: F64 }

pub Point is Located {
  fn spot(self) -> Spot { @share }
  fn place(self) -> F64 { @across }
}

// The part of a circle that gradients with these turns give a magnet. It's exact on any grid.
pub inline fn turn_at(place: F64, turns: F64) -> F64 {
  circles = place * turns
  circles - circles.round_half_even()
}

pub const max_grid_size = 1 << 24

// Evenly spaced places. Their number is a power of two, so that none of them is rounded.
pub type Grid { pub readonly size: Int, spacing: F64, offset: F64 = 0.0 }
  where 1 <= size <= max_grid_size

// The smallest grid that cancels every wave up to this order, or else the largest. All turns have
// to be multiples of `unit`.
pub fn Grid.new(order: F64, unit: Twist = 1) -> Grid {
  var size = 1
  while size < max_grid_size and F64(size * max(unit, 1)) <= order {
    size = min(2 * size, max_grid_size)
  }

  // The pattern recurs `unit` times across the voxel, so the magnets only have to cover it once.
  // Covering it an odd number of times is as good, and keeps their spacing a power of two.
  // So the span that they cover only grows with more gradients, from the least for a unit of 0.
  Grid { size, spacing: 1.0 / F64(size * unit.gcd(max_grid_size)) }
}

// Has one place in 16.
pub fn Grid.thinned(self) -> Grid { Grid { size: @size.ceil_div(16), spacing: 16.0 * @spacing } }

// Whether its only place is 0, where a Spot's own magnet is.
pub fn Grid.is_at_edge(self) -> Bool { @size == 1 and @offset == 0.0 }

// Is halved for as long as that leaves it at least this many places.
pub fn Grid.coarsened(take self, least: Size) -> Grid {
  while @size / 2 >= max(least, 1) { (@size, @spacing) = (@size / 2, 2.0 * @spacing) }
  self
}

// The places halfway between this grid's. Together they make the doubled grid.
pub fn Grid.between(self) -> Grid { Grid { ..self, offset: @spacing / 2.0 } }

pub fn Grid.doubled(self) -> Grid { Grid { size: 2 * @size, spacing: @spacing / 2.0 } }

// A grid may have millions of places, so its magnets are listed a batch at a time.
const batch_size = 1 << 16

// A batch has all of the spots, at as many places as make `most` magnets, or else at one.
fn places_per_batch(spot_count: Size, most: Size) -> Size { max(most / max(spot_count, 1), 1) }

pub fn Grid.batch_count(self, spots: [Spot], most: Size = batch_size) -> Size {
  @size.ceil_div(places_per_batch(spots.size, most))
}

// Has each spot at one place, then each at the next, and so on.
pub fn Grid.batch(self, spots: [Spot], index: Size, most: Size = batch_size) -> List<Point> {
  require index < @batch_count(spots, most)
  claim spots.size <= result.size <= max(spots.size, most)

  per_batch = places_per_batch(spots.size, most)
  first = index * per_batch
  List.filled_by(min(per_batch, @size - first) * spots.size, at => {
    spot = spots[at % spots.size]
    share = Spot { ..spot, weight: spot.weight / F64(@size) }
    Point { share, across: @offset + F64(first + at / spots.size) * @spacing }
  })
}

test "the batches have each spot at each place once, and share out its weight" {
  spots = List.filled_by(each(1, 3, 7), at => Spot { offset_hz: F64(at), weight: 4.0 })
  (grid, most) = (Grid(3.0), each(1, 3, 9, 100))
  points = List.filled_by(grid.batch_count(spots, most), index => grid.batch(spots, index, most))
  expect points.flat_map(batch => batch.map(it => (it.place(), it.spot())))
    == [0.0, 0.25, 0.5, 0.75].flat_map(
      place => spots.map(it => (place, Spot { ..it, weight: 1.0 }))
    )
}

expect [0.0, 1.0, 3.9, 4.0, 1.0e30].map(order => Grid(order).size) == [1, 2, 4, 8, max_grid_size]
