// Finds the steady state of a repeat without running it to the end.

import ./effect { no_effect }
import ./kernel { Player }
import ./plan { Loop, Plan }
import ./rows { Sample, State, lanes }

// Returns the steady state of each of the player's magnets. `scratch` takes the unwanted samples.
pub fn steady_state(
  edit player: Player,
  plan: Plan,
  repeat: Loop,
  edit scratch: [Sample],
) -> State {
  var ends = no_effect
  for edit state in ends {
    state = player.try_repetition(plan, repeat, state, edit scratch)
  }

  origin = ends[0]
  for edit column in ends[1..] {
    for k in 0..lanes {
      column.x[k] -= origin.x[k]
      column.y[k] -= origin.y[k]
      column.z[k] -= origin.z[k]
    }
  }

  effect.steady_state(ends)
}
