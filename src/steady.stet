// Counts the repetitions that a loop takes to reach its steady state.
//
// A repetition never takes a magnet further from that state. So once a tissue is known to need some
// number of repetitions, its other magnets and later runs only have to be looked at from there on.

import ./effect { Effect, apply, no_effect }
import ./layout { Width }
import ./needed { Needed, note_for, runs_out, too_many }
import ./numbers { Count }
import ./rows { Lane, Row, State, floor, lanes, zeros }

// How far from its steady state a spot may be and count as having reached it, as a share of a
// magnet's size at rest.
pub type Tolerance = F64 where it > 0.0

// Follows a group of tissues through one loop.
pub type Watch {
  count: Count,
  tolerance: F64,
  width: Width,
  // The most repetitions that each tissue has needed.
  needed: [Needed; lanes] = [0; lanes],
}

pub fn Watch.new(count: Count, tolerance: F64, width: Width) -> Watch {
  Watch { count, tolerance, width }
}

pub fn Watch.steady_after(self, tissue: Lane) -> Int? { note_for(@needed[tissue], @count) }

// Combines what was seen of the same tissues at different points.
pub fn Watch.joined(take self, other: Watch) -> Watch {
  for tissue in 0..@width { @needed[tissue] = max(@needed[tissue], other.needed[tissue]) }
  self
}

// Takes account of a row of magnets that enter the loop at `start`.
pub fn Watch.note(edit self, start: State, repetition: Effect, steady: State) {
  claim never panics

  var done = @needed[..@width].min() else 0
  if runs_out(done, @count) { return }

  var now = [start]
  apply(repetition, done, edit now)
  var away = lanes_away(now[0], steady, @tolerance)
  if away == 0 { return }

  var end = copy now
  apply(repetition, @count - done, edit end)
  never_settle = lanes_away(end[0], steady, @tolerance)
  @raise(never_settle, too_many(@count))
  away &= ~never_settle

  while away != 0 {
    apply(repetition, 1, edit now)
    done += 1
    still_away = if done < @count { lanes_away(now[0], steady, @tolerance) } else { 0 }
    @raise(away & ~still_away, done)
    away &= still_away
  }
}

// Notes that the magnets in these lanes need this many repetitions.
fn Watch.raise(edit self, mask: u32, repetitions: Needed) {
  var left = mask
  while left != 0 {
    tissue = left.trailing_zeros() % @width
    @needed[tissue] = max(@needed[tissue], repetitions)
    left &= left - 1
  }
}

// How many times `stride` repetitions have to be played for a row to come within `near` of its
// steady state. It's none if that's over `most`.
//
// This follows the difference between the two, which shrinks without end. The magnets themselves
// only come as near as rounding lets them.
pub fn strides_to_settle(
  start: State,
  steady: State,
  repetition: Effect,
  stride: Size,
  most: Count,
  near: F64,
) -> Count? {
  claim if result is some(strides) { strides <= most }
  claim never panics

  var shrinking = no_effect
  apply(repetition, stride, edit shrinking)
  shrinking[0] = State { x: [floor; lanes], y: [floor; lanes], z: [floor; lanes] }

  var away = [start]
  for k in 0..lanes {
    away[0].x[k] -= steady.x[k]
    away[0].y[k] -= steady.y[k]
    away[0].z[k] -= steady.z[k]
  }

  for strides in 0..=most {
    if lanes_away(away[0], State { z: zeros }, near) == 0 { return strides }
    apply(shrinking, 1, edit away)
  }

  none
}

// Has a bit for each lane whose magnet isn't within `tolerance` of `steady`.
pub simd fn lanes_away(state: State, steady: State, tolerance: F64) -> u32 {
  squares = squared_distances(state, steady)
  var near: u32 = 0
  for k in 0..lanes {
    near |= if is_near(squares[k], tolerance) { u32(1) << k } else { 0 }
  }

  ~near
}

// The sum of each lane's weight times its magnet's squared distance from `steady`.
pub simd fn weighted_squares(state: State, steady: State, weight: Row) -> F64 {
  squares = squared_distances(state, steady)
  var total = 0.0
  for k in 0..lanes { total += weight[k] * squares[k] }
  total
}

pub inline fn squared_distances(state: State, steady: State) -> Row {
  var squares = [0.0; lanes]
  for k in 0..lanes {
    (x, y, z) = (state.x[k] - steady.x[k], state.y[k] - steady.y[k], state.z[k] - steady.z[k])
    squares[k] = x.mul_add(x, y.mul_add(y, z * z))
  }

  squares
}

// The kernel keeps fading magnets a little way off 0, which mustn't count as a distance.
pub inline fn is_near(squared_distance: F64, tolerance: F64) -> Bool {
  squared_distance <= max(tolerance * tolerance, 1.0e-220)
}
