// Which magnet each lane holds. A row has a group of tissues side by side, at one point after
// another (src/voxel.stet). The next row has the same tissues in the same lanes, at the points that
// follow, so rows can be added up lane by lane.

import ./factors { Magnets, Rates }
import ./pen { Pen }
import ./rows { Row, Sample, flush, lanes, zeros }
import ./signal { Signal }
import ./tissue { Tissue }
import ./voxel { Point, Points }

// The number of tissues that a row has room for.
pub type Width = Int where it is 1 | 2 | 4 | 8 | 16 | 32

const widths: [Width; 6] = [1, 2, 4, 8, 16, 32]

// Chooses the width that takes the least work. Setting up a group costs about as much as two rows
// do, and a wider row has a few more sums to write out.
pub fn best_width(tissue_count: Size, point_count: Size) -> Width {
  widths.min_by(width => {
    rows = F64(point_count.ceil_div(lanes / width))
    F64(tissue_count.ceil_div(width)) * (2.0 + rows * (1.0 + F64(width) / 128.0))
  }) else never
}

// Spare lanes copy the last tissue or point, so that they settle no later than the real ones.
pub type Group {
  pub readonly width: Width,
  pub readonly tissue_count: Size,
  pub readonly rates: Rates = Rates {},
  density: Row = zeros,
  shift_hz: Row = zeros,
} where 0 < tissue_count <= width

pub fn Group.new(tissues: [Tissue], width: Width) -> Group {
  require 0 < tissues.size <= width
  claim result.tissue_count == tissues.size and result.width == width

  var group = Group { width, tissue_count: tissues.size }
  for index in 0..width {
    tissue = tissues[min(index, tissues.size - 1)]
    (recovery, decay) = (1.0 / tissue.t1.float_seconds(), 1.0 / tissue.t2.float_seconds())
    for k in index..lanes by width {
      (group.rates.recovery[k], group.rates.decay[k]) = (recovery, decay)
      (group.density[k], group.shift_hz[k]) = (tissue.density, tissue.shift_hz)
    }
  }

  group
}

pub fn Group.points_per_row(self) -> Size { lanes / @width }

pub fn Group.magnets(self, points: Points) -> Magnets {
  require 0 < points.size <= @points_per_row()

  match @width {
    1 => @spread<1>(points)
    2 => @spread<2>(points)
    4 => @spread<4>(points)
    8 => @spread<8>(points)
    16 => @spread<16>(points)
    else => @spread<32>(points)
  }
}

// Gives each point `width` lanes. With that as a constant, they're filled as vectors.
inline fn Group.spread<width>(self, points: Points) -> Magnets {
  require 0 < points.size <= lanes / width

  var magnets = Magnets {}, last = Point {}
  points.for_each((index, point) => {
    @set_lanes<width>(edit magnets, index, point)
    last = point
  })

  last.spot.weight = 0.0
  for index in points.size..lanes / width { @set_lanes<width>(edit magnets, index, last) }
  magnets
}

inline fn Group.set_lanes<width>(self, edit magnets: Magnets, index: Size, point: Point) {
  for tissue in 0..width {
    k = index * width + tissue
    magnets.place[k] = point.place
    magnets.frequency_hz[k] = @shift_hz[tissue] + point.spot.offset_hz
    magnets.pulse_scale[k] = point.spot.pulse_scale
    magnets.weight[k] = point.spot.weight
  }
}

// Adds each tissue's lanes to the next places in its curve, and clears the samples.
internal simd fn Group.move_samples(
  self,
  edit samples: [Sample],
  edit pen: Pen,
  edit curves: [Signal],
) {
  proved require pen.curve_count == @tissue_count and pen.has_room(samples.size, curves)
  claim pen.has_moved(old pen, samples.size)

  for edit sample in samples {
    @add_up(edit sample.x)
    @add_up(edit sample.y)
  }

  pen.add_samples(samples, edit curves)
  samples.fill(Sample {})
}

// Leaves each tissue's signal in the first `width` lanes. Folding the row in half again and again
// is an order that vectors can add in.
inline fn Group.add_up(self, edit row: Row) {
  // This comes first, since reading a whole row just after a small fold would stall.
  var scaled = [0.0; lanes]
  for k in 0..lanes { scaled[k] = @density[k] * flush(row[k]) }
  for k in 0..lanes { row[k] = scaled[k] }

  if @width <= 16 { fold<16>(edit row) }
  if @width <= 8 { fold<8>(edit row) }
  if @width <= 4 { fold<4>(edit row) }
  if @width <= 2 { fold<2>(edit row) }
  if @width <= 1 { row[0] += row[1] }
}

inline fn fold<half>(edit row: Row) {
  var sums = [0.0; half]
  for k in 0..half { sums[k] = row[k] + row[k + half] }
  for k in 0..half { row[k] = sums[k] }
}

expect best_width(50_000, 1) == 32 and best_width(2, 500_000) == 1 and best_width(2, 45) == 2
