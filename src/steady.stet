// Finds the steady state of a repeat without running it to the end.
//
// Every event maps a magnet m to A·m + b for some matrix A and vector b, so a whole repetition does
// too. Playing it from four known states reveals A and b, and the steady state solves (I - A)·m =
// b.

import ./kernel { Player, Sample, State, lanes, ones, zeros }
import ./plan { Loop, Plan }

// Returns the steady state of each of the player's magnets. `scratch` takes the unwanted samples.
pub fn steady_state(
  edit player: Player,
  plan: Plan,
  repeat: Loop,
  edit scratch: [Sample],
) -> State {
  ends = probes.map(start => player.try_repetition(plan, repeat, start, edit scratch))
  solve(ends)
}

// The origin, and a step from it along each axis.
const probes = [
  State { z: zeros },
  State { x: ones, z: zeros },
  State { y: ones, z: zeros },
  State { z: ones },
]

// Uses Cramer's rule. Relaxation keeps the determinant from being 0, unless it's so slow that it
// rounds to nothing. The result then isn't finite, and no magnet counts as close to it.
simd fn solve(ends: [State]) -> State {
  require ends.size == probes.size

  var steady = State {}
  for k in 0..lanes {
    b = lane(ends[0], k)

    // The columns of I - A.
    u = Vector { x: 1.0 }.minus(lane(ends[1], k).minus(b))
    v = Vector { y: 1.0 }.minus(lane(ends[2], k).minus(b))
    w = Vector { z: 1.0 }.minus(lane(ends[3], k).minus(b))

    whole = determinant(u, v, w)
    steady.x[k] = determinant(b, v, w) / whole
    steady.y[k] = determinant(u, b, w) / whole
    steady.z[k] = determinant(u, v, b) / whole
  }

  steady
}

data Vector { x: F64 = 0.0, y: F64 = 0.0, z: F64 = 0.0 }

inline fn lane(state: State, k: Int) -> Vector {
  require 0 <= k < lanes

  Vector { x: state.x[k], y: state.y[k], z: state.z[k] }
}

inline fn Vector.minus(self, other: Vector) -> Vector {
  Vector { x: @x - other.x, y: @y - other.y, z: @z - other.z }
}

inline fn determinant(u: Vector, v: Vector, w: Vector) -> F64 {
  u.x * (v.y * w.z - v.z * w.y) + u.y * (v.z * w.x - v.x * w.z) + u.z * (v.x * w.y - v.y * w.x)
}
