import random

// Its numbers are small enough that it draws every magnet toward one state.
fn any_effect(seed: u64) -> Effect {
  var rng = random.new(seed), effect = no_effect
  for edit state in effect {
    for k in 0..lanes {
      state.x[k] = 0.6 * rng.float() - 0.3
      state.y[k] = 0.6 * rng.float() - 0.3
      state.z[k] = 0.6 * rng.float() - 0.3
    }
  }

  effect
}

fn expect_near(a: State, b: State) {
  for k in 0..lanes {
    error = lane(a, k).minus(lane(b, k))
    expect error.x.hypot(error.y).hypot(error.z) <= 1.0e-14
  }
}

test "doubling an effect gives what applying it again and again does" (seed: u64, times: u8) {
  (effect, count) = (any_effect(seed), Int(times % 24))
  var slow = no_effect, fast = no_effect
  for _ in 0..count { apply(effect, 1, edit slow) }
  apply(effect, count, edit fast)
  for index, state in slow { expect_near(state, fast[index]) }
}

test "every one of very many applications of an effect counts" {
  var nudge = no_effect, states = [State {}]
  nudge[0].x = ones
  apply(nudge, 1_000_000_000_007, edit states)
  expect states[0].x[5] == 1_000_000_000_007.0
}

test "the steady state is where endless repetition leads" (seed: u64) {
  var states = [State {}]
  apply(any_effect(seed), 1 << 60, edit states)
  expect_near(states[0], steady_state(any_effect(seed)))
}
