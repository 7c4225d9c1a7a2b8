// What a stretch of events does to a row of magnets, wherever they start. Every event takes a
// magnet m to A·m + b for some matrix A and vector b, so a whole repetition does too.

import ./rows { State, floor, lanes, ones, zeros }

// These are b and the three columns of A. In any list of states here, the first is a row of magnets
// and the others are differences between magnets, to which b isn't added. So an effect is found by
// carrying `no_effect` through the events.
pub type Effect = [State; 4]

pub const no_effect: Effect = [
  State { z: zeros },
  State { x: ones, z: zeros },
  State { y: ones, z: zeros },
  State { z: ones },
]

// Applies an effect `count` times over. It keeps doubling the effect, so that takes about
// log(count) steps.
pub simd fn apply(effect: Effect, count: Int, edit states: [State]) {
  require not states.is_empty()

  for first in 0..lanes by strip_lanes {
    var power = [[[0.0; strip_lanes]; 3]; 4]
    for index in 0..4 { power[index] = read_strip(effect[index], first) }

    var left = count
    while left > 0 {
      if left % 2 == 1 {
        write_strip(edit states[0], first, moved(read_strip(states[0], first), power, power[0]))
        for edit state in states[1..] {
          write_strip(edit state, first, moved(read_strip(state, first), power, no_shift))
        }
      }

      left /= 2
      if left == 0 { break }
      power = [
        moved(power[0], power, power[0]),
        moved(power[1], power, no_shift),
        moved(power[2], power, no_shift),
        moved(power[3], power, no_shift),
      ]
    }
  }
}

// The x, y and z of a few lanes. A whole effect of this width fits in registers.
type Strip = [[F64; strip_lanes]; 3]

const strip_lanes = 8

const no_shift: Strip = [[floor; strip_lanes]; 3]

inline fn read_strip(state: State, first: Size) -> Strip {
  require first + strip_lanes <= lanes

  var strip = [[0.0; strip_lanes]; 3]
  for k in 0..strip_lanes {
    strip[0][k] = state.x[first + k]
    strip[1][k] = state.y[first + k]
    strip[2][k] = state.z[first + k]
  }

  strip
}

inline fn write_strip(edit state: State, first: Size, strip: Strip) {
  require first + strip_lanes <= lanes

  for k in 0..strip_lanes { state.x[first + k] = strip[0][k] }
  for k in 0..strip_lanes { state.y[first + k] = strip[1][k] }
  for k in 0..strip_lanes { state.z[first + k] = strip[2][k] }
}

// A·m + `shift`.
inline fn moved(m: Strip, effect: [Strip; 4], shift: Strip) -> Strip {
  var sum = [[0.0; strip_lanes]; 3]
  for axis in 0..3 {
    for k in 0..strip_lanes {
      from_z = m[2][k].mul_add(effect[3][axis][k], shift[axis][k])
      from_y = m[1][k].mul_add(effect[2][axis][k], from_z)
      sum[axis][k] = m[0][k].mul_add(effect[1][axis][k], from_y)
    }
  }

  sum
}

// The state that the effect leaves as it is, which solves (I - A)·m = b by elimination. That needs
// no pivoting, since A makes no vector longer. Relaxation keeps each divisor from being 0, unless
// it's so slow that it rounds to nothing. The result then isn't finite, and no magnet counts as
// close to it.
pub simd fn steady_state(effect: Effect) -> State {
  var steady = State {}
  for k in 0..lanes {
    b = lane(effect[0], k)

    // The columns of I - A.
    u = Vector { x: 1.0 }.minus(lane(effect[1], k))
    v = Vector { y: 1.0 }.minus(lane(effect[2], k))
    w = Vector { z: 1.0 }.minus(lane(effect[3], k))

    // These have x taken out of the equations for y and z.
    (v2, w2, b2) = (v.without_x(u), w.without_x(u), b.without_x(u))
    ratio = v2.z / v2.y
    z = (b2.z - ratio * b2.y) / (w2.z - ratio * w2.y)
    y = (b2.y - w2.y * z) / v2.y
    (steady.x[k], steady.y[k], steady.z[k]) = ((b.x - v.x * y - w.x * z) / u.x, y, z)
  }

  steady
}

pub data Vector { x: F64 = 0.0, y: F64 = 0.0, z: F64 = 0.0 }

pub inline fn lane(state: State, k: Int) -> Vector {
  require 0 <= k < lanes

  Vector { x: state.x[k], y: state.y[k], z: state.z[k] }
}

inline fn Vector.minus(self, other: Vector) -> Vector {
  Vector { x: @x - other.x, y: @y - other.y, z: @z - other.z }
}

// Takes away as much of `other` as leaves no x.
inline fn Vector.without_x(self, other: Vector) -> Vector {
  Vector { y: @y - @x * (other.y / other.x), z: @z - @x * (other.z / other.x) }
}
