// The vector code. Each lane carries one magnet's x, y and z through every step of a run.

import ./factors { PointFactors, Relaxation, TissueFactors }
import ./plan { Phase, Shape, Step, samples_in }
import ./rows { Row, Sample, State, floor, lanes }
import ./turns { Turn }

// Plays the steps, and adds what each readout hears to the next of `samples`.
internal simd fn play(
  steps: [Step],
  tissues: TissueFactors,
  points: PointFactors,
  edit state: State,
  edit samples: [Sample],
) {
  require tissues.shape == points.shape, points.shape.has_all(steps)
  proved require samples.size == samples_in(steps)
  claim never panics

  // These only stay in registers if they're separate rows that are always used a lane at a time.
  var x = [0.0; lanes], y = [0.0; lanes], z = [0.0; lanes]
  for k in 0..lanes { (x[k], y[k], z[k]) = (state.x[k], state.y[k], state.z[k]) }

  var taken: Size = 0
  for at, step in steps {
    invariant taken == samples_in(steps[..at])

    turn(edit x, edit y, points.gaps[step.gap])
    recover(edit z, tissues.gaps[step.gap])
    if step.flip is some(flip) { tip(edit x, edit y, edit z, points.flips[flip], step.phase) }
    if step.delay is some(delay) {
      listen(x, y, points.delays[delay], edit samples[taken])
      taken += 1
    }
  }

  holds(proof_only(taken == samples.size))
  for k in 0..lanes { (state.x[k], state.y[k], state.z[k]) = (x[k], y[k], z[k]) }
}

// Each caller has to prove the fact, which is never worked out.
fn holds(fact: ProofOnly<Bool>) {
  proved require fact
}

const half = lanes / 2

// A step that has a pulse with no phase and a readout, as most repeats do.
pub data SimpleStep { gap: Size, flip: Size, delay: Size }

pub inline fn SimpleStep.of(step: Step) -> SimpleStep? {
  if step.phase is not none { return none }
  SimpleStep { gap: step.gap, flip: try step.flip, delay: try step.delay }
}

pub fn SimpleStep.fits(self, shape: Shape) -> Bool {
  shape.has(Step { gap: @gap, flip: @flip, delay: @delay })
}

// Plays the step once for each of `samples`. With half of a row at a time, all of its factors stay
// in registers.
pub simd fn play_repeatedly(
  step: SimpleStep,
  tissues: TissueFactors,
  points: PointFactors,
  edit state: State,
  edit samples: [Sample],
) {
  require tissues.shape == points.shape, step.fits(points.shape)

  (gap, relaxation) = (points.gaps[step.gap], tissues.gaps[step.gap])
  (flip, delay) = (points.flips[step.flip], points.delays[step.delay])
  for first in 0..lanes by half {
    (gap_cos, gap_sin) = (half_of(gap.cos, first), half_of(gap.sin, first))
    (flip_cos, flip_sin) = (half_of(flip.cos, first), half_of(flip.sin, first))
    (delay_cos, delay_sin) = (half_of(delay.cos, first), half_of(delay.sin, first))
    (kept, regained) = (half_of(relaxation.kept, first), half_of(relaxation.regained, first))
    var x = half_of(state.x, first), y = half_of(state.y, first), z = half_of(state.z, first)
    for edit sample in samples {
      for k in 0..half {
        (x[k], y[k]) = turned(x[k], y[k], gap_cos[k], gap_sin[k])
        (y[k], z[k]) = turned(y[k], z[k].mul_add(kept[k], regained[k]), flip_cos[k], flip_sin[k])
      }

      var heard_x = half_of(sample.x, first), heard_y = half_of(sample.y, first)
      for k in 0..half {
        (heard_x[k], heard_y[k]) =
          turned(x[k], y[k], delay_cos[k], delay_sin[k], heard_x[k], heard_y[k])
      }

      set_half(edit sample.x, first, heard_x)
      set_half(edit sample.y, first, heard_y)
    }

    set_half(edit state.x, first, x)
    set_half(edit state.y, first, y)
    set_half(edit state.z, first, z)
  }
}

inline fn half_of(row: Row, first: Size) -> [F64; half] {
  require first + half <= lanes

  var part = [0.0; half]
  for k in 0..half { part[k] = row[first + k] }
  part
}

inline fn set_half(edit row: Row, first: Size, part: [F64; half]) {
  require first + half <= lanes

  for k in 0..half { row[first + k] = part[k] }
}

// Takes an effect's states through the steps, with no readouts.
pub simd fn carry(
  steps: [Step],
  tissues: TissueFactors,
  points: PointFactors,
  edit states: [State],
) {
  require tissues.shape == points.shape, points.shape.has_all(steps)

  for index, edit state in states {
    var x = [0.0; lanes], y = [0.0; lanes], z = [0.0; lanes]
    for k in 0..lanes { (x[k], y[k], z[k]) = (state.x[k], state.y[k], state.z[k]) }

    for step in steps {
      turn(edit x, edit y, points.gaps[step.gap])
      relaxation = tissues.gaps[step.gap]
      if index == 0 {
        recover(edit z, relaxation)
      } else {
        for k in 0..lanes { z[k] *= relaxation.kept[k] }
      }

      if step.flip is some(flip) { tip(edit x, edit y, edit z, points.flips[flip], step.phase) }
    }

    for k in 0..lanes { (state.x[k], state.y[k], state.z[k]) = (x[k], y[k], z[k]) }
  }
}

// The same, and then x and y become what a readout hears through this delay.
pub simd fn carry_to(
  steps: [Step],
  delay: Size,
  tissues: TissueFactors,
  points: PointFactors,
  edit states: [State],
) {
  require tissues.shape == points.shape, points.shape.has_all(steps), delay < points.delays.size

  carry(steps, tissues, points, edit states)
  for edit state in states { turn(edit state.x, edit state.y, points.delays[delay]) }
}

// Turns clockwise, from `b`'s axis toward `a`'s, and adds something to each.
inline fn turned(
  a: F64,
  b: F64,
  cos: F64,
  sin: F64,
  to_a: F64 = floor,
  to_b: F64 = floor,
) -> (F64, F64) {
  (a.mul_add(cos, b.mul_add(sin, to_a)), b.mul_add(cos, (-a).mul_add(sin, to_b)))
}

inline fn turn(edit a: Row, edit b: Row, by: Turn) {
  for k in 0..lanes { (a[k], b[k]) = turned(a[k], b[k], by.cos[k], by.sin[k]) }
}

inline fn tip(edit x: Row, edit y: Row, edit z: Row, flip: Turn, phase: Phase?) {
  if phase is some(axis) {
    for k in 0..lanes { (x[k], y[k]) = turned(x[k], y[k], axis.cos, axis.sin) }
    turn(edit y, edit z, flip)
    for k in 0..lanes { (x[k], y[k]) = turned(x[k], y[k], axis.cos, -axis.sin) }
  } else {
    turn(edit y, edit z, flip)
  }
}

inline fn recover(edit z: Row, relaxation: Relaxation) {
  for k in 0..lanes {
    z[k] = z[k].mul_add(relaxation.kept[k], relaxation.regained[k])
  }
}

inline fn listen(x: Row, y: Row, delay: Turn, edit sample: Sample) {
  for k in 0..lanes {
    (sample.x[k], sample.y[k]) =
      turned(x[k], y[k], delay.cos[k], delay.sin[k], sample.x[k], sample.y[k])
  }
}
