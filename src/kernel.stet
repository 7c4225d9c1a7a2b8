// The vector code. Each lane carries one magnet's x, y and z through every step of a run.

import ./factors { Relaxation, SpotFactors, TissueFactors }
import ./plan { Step }
import ./rows { Row, Sample, State, floor, lanes }
import ./turns { Turn }

// Plays the steps, and adds what each readout hears to the next of `samples`.
pub simd fn play(
  steps: [Step],
  tissues: TissueFactors,
  spots: SpotFactors,
  edit state: State,
  edit samples: [Sample],
) {
  // These only stay in registers if they're separate rows that are always used a lane at a time.
  var x = [0.0; lanes], y = [0.0; lanes], z = [0.0; lanes]
  for k in 0..lanes { (x[k], y[k], z[k]) = (state.x[k], state.y[k], state.z[k]) }

  var taken: Size = 0
  for step in steps {
    turn(edit x, edit y, spots.gaps[step.gap])
    recover(edit z, tissues.gaps[step.gap])
    if step.flip is some(flip) { turn(edit y, edit z, spots.flips[flip]) }
    if step.delay is some(delay) {
      listen(x, y, spots.delays[delay], edit samples[taken])
      taken += 1
    }
  }

  if taken != samples.size { panic("a run skipped some of its readouts") }
  for k in 0..lanes { (state.x[k], state.y[k], state.z[k]) = (x[k], y[k], z[k]) }
}

// Takes an effect's states through the steps, with no readouts.
pub simd fn carry(steps: [Step], tissues: TissueFactors, spots: SpotFactors, edit states: [State]) {
  for index, edit state in states {
    var x = [0.0; lanes], y = [0.0; lanes], z = [0.0; lanes]
    for k in 0..lanes { (x[k], y[k], z[k]) = (state.x[k], state.y[k], state.z[k]) }

    for step in steps {
      turn(edit x, edit y, spots.gaps[step.gap])
      relaxation = tissues.gaps[step.gap]
      if index == 0 {
        recover(edit z, relaxation)
      } else {
        for k in 0..lanes { z[k] *= relaxation.kept[k] }
      }

      if step.flip is some(flip) { turn(edit y, edit z, spots.flips[flip]) }
    }

    for k in 0..lanes { (state.x[k], state.y[k], state.z[k]) = (x[k], y[k], z[k]) }
  }
}

// The same, but the last step has a readout, and x and y become what that hears.
pub simd fn carry_to(
  steps: [Step],
  tissues: TissueFactors,
  spots: SpotFactors,
  edit states: [State],
) {
  carry(steps, tissues, spots, edit states)
  delay = steps[steps.size - 1].delay else panic("the last step has a readout")
  for edit state in states { turn(edit state.x, edit state.y, spots.delays[delay]) }
}

// Turns clockwise, from `b`'s axis toward `a`'s.
inline fn turn(edit a: Row, edit b: Row, by: Turn) {
  for k in 0..lanes {
    (a0, b0) = (a[k], b[k])
    a[k] = a0.mul_add(by.cos[k], b0.mul_add(by.sin[k], floor))
    b[k] = b0.mul_add(by.cos[k], (-a0).mul_add(by.sin[k], floor))
  }
}

inline fn recover(edit z: Row, relaxation: Relaxation) {
  for k in 0..lanes {
    z[k] = z[k].mul_add(relaxation.kept[k], relaxation.regained[k])
  }
}

inline fn listen(x: Row, y: Row, delay: Turn, edit sample: Sample) {
  for k in 0..lanes {
    sample.x[k] = x[k].mul_add(delay.cos[k], y[k].mul_add(delay.sin[k], sample.x[k]))
    sample.y[k] = y[k].mul_add(delay.cos[k], (-x[k]).mul_add(delay.sin[k], sample.y[k]))
  }
}
