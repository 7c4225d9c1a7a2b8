// The magnets that stand for a whole voxel.
//
// Gradients have whole numbers of turns, so across a voxel, x, y and z are sums of waves that each
// fit into it a whole number of times. That number is the wave's order, and the voxel's mean is the
// wave of order 0. In the mean of n evenly spaced magnets, every other wave cancels exactly, unless
// its order is a multiple of n. So any n above the highest order gives the whole voxel's mean.
// With no gradients that's 1, so the same code plays each spot as a single magnet.

import ./field { Spot }
import ./sequence { Twist }

// The part of a circle that gradients with these turns give a magnet. It's exact on any grid.
pub inline fn turn_at(place: F64, turns: F64) -> F64 {
  circles = place * turns
  circles - circles.round_half_even()
}

// A steady state may be wound too tightly for this many. Magnets that fill less than about 1e-7 of
// the voxel may then be missed or given too much weight, and evenly spaced ones may share the same
// angle. That's the reason for README.md's limit on a note's turns.
pub const max_grid_size = 1 << 24

// Evenly spaced places. Their number is a power of two, so that none of them is rounded.
pub type Grid { pub readonly size: Int, spacing: F64, offset: F64 = 0.0 }
  where 1 <= size <= max_grid_size

// The smallest grid that cancels every wave up to this order, or else the largest. All turns have
// to be multiples of `unit`.
pub fn Grid.new(order: F64, unit: Twist = 1) -> Grid {
  var size = 1
  while size < max_grid_size and F64(size * max(unit, 1)) <= order {
    size = min(2 * size, max_grid_size)
  }

  // The pattern recurs `unit` times across the voxel, so the magnets only have to cover it once.
  // Covering it an odd number of times is as good, and keeps their spacing a power of two.
  // So the span that they cover only grows with more gradients, from the least for a unit of 0.
  Grid { size, spacing: 1.0 / F64(size * unit.gcd(max_grid_size)) }
}

// Has one place in 16.
pub fn Grid.thinned(self) -> Grid { Grid { size: @size.ceil_div(16), spacing: 16.0 * @spacing } }

// Is halved for as long as that leaves it at least this many places.
pub fn Grid.coarsened(take self, least: Size) -> Grid {
  while @size / 2 >= max(least, 1) { (@size, @spacing) = (@size / 2, 2.0 * @spacing) }
  self
}

// The places halfway between this grid's. Together they make the doubled grid.
pub fn Grid.between(self) -> Grid { Grid { ..self, offset: @spacing / 2.0 } }

pub fn Grid.doubled(self) -> Grid { Grid { size: 2 * @size, spacing: @spacing / 2.0 } }

// A grid may have millions of places, so its magnets are played a batch at a time.
const max_batch_points = 1 << 16

// A batch has all of the spots, at as many places as make `most` magnets, or else at one.
fn places_per_batch(spot_count: Size, most: Size) -> Size { max(most / max(spot_count, 1), 1) }

pub fn Grid.batch_count(self, spots: [Spot], most: Size = max_batch_points) -> Size {
  @size.ceil_div(places_per_batch(spots.size, most))
}

pub fn Grid.batch(self, spots: [Spot], index: Size, most: Size = max_batch_points) -> Points {
  require index < @batch_count(spots, most)
  claim spots.size <= result.size <= max(spots.size, most)

  per_batch = places_per_batch(spots.size, most)
  first_place = index * per_batch
  Points {
    spots,
    share: 1.0 / F64(@size),
    start: @offset + F64(first_place) * @spacing,
    spacing: @spacing,
    size: min(per_batch, @size - first_place) * spots.size,
  }
}

// Where one of a grid's magnets is. Its spot has just its own share of the weight, and its place is
// the fraction of the way across that spot's voxel.
pub data Point { spot: Spot = Spot {}, place: F64 = 0.0 }

// Each spot at one place, then each at the next, and so on. They're worked out as they're needed,
// so a field of any size is played with no copy of its spots.
pub type Points {
  spots: [Spot],
  share: F64,
  // The first place, and the distance to each next one.
  start: F64,
  spacing: F64,
  // How many of the points from there on are left out, and how many follow those.
  skipped: Size = 0,
  pub readonly size: Size,
} where skipped + size <= Size.largest() and (size == 0 or spots.size > 0)

// All of the points that a sequence with no gradients needs.
pub fn one_point_each(spots: [Spot]) -> Points {
  claim result.size == spots.size

  Points { spots, share: 1.0, start: 0.0, spacing: 1.0, size: spots.size }
}

// Calls `visit` with each point and its index. A division for each would slow down short sequences.
pub inline fn Points.for_each(self, visit: fn(Size, Point)) {
  if @size == 0 { return }

  var done: Size = 0, first = @skipped % @spots.size
  var place = @start + F64(@skipped / @spots.size) * @spacing
  while done < @size {
    here = @spots[first..].first_items(@size - done)
    for at, spot in here {
      visit(done + at, Point { spot: Spot { ..spot, weight: spot.weight * @share }, place })
    }

    (done, first, place) = (done + here.size, 0, place + @spacing)
  }
}

pub fn Points.list(self) -> List<Point> {
  claim result.size == @size

  var listed = List.filled(@size, Point {})
  @for_each((index, point) => { listed[index] = point })
  listed
}

pub inline fn Points.chunk_count(self, chunk_size: Size) -> Size {
  require chunk_size > 0

  @size.ceil_div(chunk_size)
}

// As with a slice, the last chunk may be short.
pub inline fn Points.chunk_up_to(self, index: Size, chunk_size: Size) -> Points {
  require index * chunk_size < @size
  claim result.size == min(chunk_size, @size - index * chunk_size)

  before = index * chunk_size
  Points { ..self, skipped: @skipped + before, size: min(chunk_size, @size - before) }
}

pub fn Points.chunks(self, chunk_size: Size) -> List<Points> {
  require chunk_size > 0
  claim if @size > 0 { result.size > 0 }

  List.filled_by(@chunk_count(chunk_size), index => @chunk_up_to(index, chunk_size))
}

test "a grid's batches have each spot at each place once, and share out its weight" {
  spots = List.filled_by(each(1, 3, 7), at => Spot { offset_hz: F64(at), weight: 4.0 })
  (grid, most) = (Grid(3.0), each(1, 3, 9, 100))
  points = List.filled_by(grid.batch_count(spots, most), index => grid.batch(spots, index, most))
  expect points.flat_map(batch => batch.list().map(it => (it.place, it.spot)))
    == [0.0, 0.25, 0.5, 0.75].flat_map(
      place => spots.map(it => (place, Spot { ..it, weight: 1.0 }))
    )
}

test "a batch's chunks have its points in order, and so do theirs" {
  spots = List.filled_by(each(1, 3, 7), at => Spot { offset_hz: F64(at) })
  (batch, size) = (Grid(7.0).between().batch(spots, 0), each(1, 5, 100))
  expect batch.chunks(size).flat_map(it => it.chunks(2).flat_map(pair => pair.list()))
    == batch.list()
}

expect [0.0, 1.0, 3.9, 4.0, 1.0e30].map(order => Grid(order).size) == [1, 2, 4, 8, max_grid_size]
