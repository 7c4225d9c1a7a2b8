// What a stretch of events does to a row of magnets, wherever they start. Every event takes a
// magnet m to A·m + b for some matrix A and vector b, so a whole repetition does too.

import ./rows { State, flush, lanes, ones, zeros }

// These are b and the three columns of A. In any list of states here, the first is a row of magnets
// and the others are differences between magnets, to which b isn't added. So an effect is found by
// carrying `no_effect` through the events.
pub type Effect = [State; 4]

pub const no_effect: Effect = [
  State { z: zeros },
  State { x: ones, z: zeros },
  State { y: ones, z: zeros },
  State { z: ones },
]

// How much of b is added to the state at this index of a list.
pub inline fn pull_on(index: Int) -> F64 {
  if index == 0 { 1.0 } else { 0.0 }
}

pub simd fn apply(effect: Effect, edit states: [State]) {
  (b, u, v, w) = (effect[0], effect[1], effect[2], effect[3])
  for index, edit state in states {
    pull = pull_on(index)
    for k in 0..lanes {
      (x, y, z) = (state.x[k], state.y[k], state.z[k])
      state.x[k] = flush(x.mul_add(u.x[k], y.mul_add(v.x[k], z.mul_add(w.x[k], pull * b.x[k]))))
      state.y[k] = flush(x.mul_add(u.y[k], y.mul_add(v.y[k], z.mul_add(w.y[k], pull * b.y[k]))))
      state.z[k] = flush(x.mul_add(u.z[k], y.mul_add(v.z[k], z.mul_add(w.z[k], pull * b.z[k]))))
    }
  }
}

// Applies an effect `count` times over, in about log(count) steps.
pub fn apply_times(effect: Effect, count: Int, edit states: [State]) {
  if not is_worth_doubling(count, states) {
    for _ in 0..count { apply(effect, edit states) }
    return
  }

  if count % 2 == 1 { apply(effect, edit states) }
  var doubled = copy effect
  apply(effect, edit doubled)
  apply_times(doubled, count / 2, edit states)
}

// Doubling an effect takes as long as applying it to four states, and halves the count.
fn is_worth_doubling(count: Int, states: [State]) -> Bool { count / 2 * states.size > 4 }

// The state that the effect leaves as it is, which solves (I - A)·m = b by Cramer's rule.
// Relaxation keeps the determinant from being 0, unless it's so slow that it rounds to nothing. The
// result then isn't finite, and no magnet counts as close to it.
pub simd fn steady_state(effect: Effect) -> State {
  var steady = State {}
  for k in 0..lanes {
    b = lane(effect[0], k)

    // The columns of I - A.
    u = Vector { x: 1.0 }.minus(lane(effect[1], k))
    v = Vector { y: 1.0 }.minus(lane(effect[2], k))
    w = Vector { z: 1.0 }.minus(lane(effect[3], k))

    whole = determinant(u, v, w)
    steady.x[k] = determinant(b, v, w) / whole
    steady.y[k] = determinant(u, b, w) / whole
    steady.z[k] = determinant(u, v, b) / whole
  }

  steady
}

pub data Vector { x: F64 = 0.0, y: F64 = 0.0, z: F64 = 0.0 }

pub inline fn lane(state: State, k: Int) -> Vector {
  require 0 <= k < lanes

  Vector { x: state.x[k], y: state.y[k], z: state.z[k] }
}

inline fn Vector.minus(self, other: Vector) -> Vector {
  Vector { x: @x - other.x, y: @y - other.y, z: @z - other.z }
}

inline fn determinant(u: Vector, v: Vector, w: Vector) -> F64 {
  u.x * (v.y * w.z - v.z * w.y) + u.y * (v.z * w.x - v.x * w.z) + u.z * (v.x * w.y - v.y * w.x)
}
