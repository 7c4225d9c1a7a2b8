// Compares the package with formulas from MRI textbooks, which share nothing with its code.

import math { pi }
import mri { Event, Field, Sequence, Spot, Tissue }

const tolerance = 1.0e-12

// Events here last 2 µs, so the time between two of their middles is that between their starts.
fn pulse(at: Duration, flip: F64, phase: F64 = 0.0) -> Event { Event.pulse(at, 2us, flip, phase) }

fn readout(at: Duration) -> Event { Event.readout(at, 2us) }

fn exp(x: F64) -> F64 { x.exp() }

test "after a 90° pulse, the signal starts along y, turns clockwise and fades with T2" {
  sequence = Sequence([pulse(0s, 90.0), readout(10ms), readout(30ms)])
  scan = mri.simulate(sequence, [Tissue(1s, 100ms, density: 0.8, shift_hz: 12.5)])
  curve = scan.curve(0)
  expect curve[0].magnitude().is_near(0.8 * exp(-0.1), tolerance)
  expect curve[1].magnitude().is_near(0.8 * exp(-0.3), tolerance)
  expect curve[0].phase_degrees().is_near(45.0, tolerance)
  expect curve[1].phase_degrees().is_near(-45.0, tolerance)
}

test "an inverted magnet recovers with T1" {
  delay = each(100ms, 693ms, 3s)
  sequence = Sequence([pulse(0s, 180.0), pulse(delay, 90.0), readout(delay + 1ms)])
  scan = mri.simulate(sequence, [Tissue(1s, 100ms)])
  expected = (1.0 - 2.0 * exp(-delay.float_seconds())) * exp(-0.01)
  expect scan.curve(0)[0].y.is_near(expected, tolerance)
}

test "an uneven field makes the signal fade as a sinc, and a spin echo undoes that" {
  sequence = Sequence([pulse(0s, 90.0), readout(5ms), pulse(20ms, 180.0, 90.0), readout(40ms)])
  scan = mri.simulate(sequence, [Tissue(1s, 100ms)], Field.spread(100.0, 1000))
  expect scan.curve(0)[0].magnitude().is_near(exp(-0.05) * 2.0 / pi, 1.0e-6)
  expect scan.curve(0)[1].y.is_near(exp(-0.4), tolerance)
}

test "a weak pulse tips a magnet less" {
  sequence = Sequence([pulse(0s, 90.0), readout(1ms)])
  scan = mri.simulate(sequence, [Tissue(1s, 100ms)], Field([Spot { pulse_scale: 1.0 / 3.0 }]))
  expect scan.curve(0)[0].y.is_near(0.5 * exp(-0.01), tolerance)
}

test "a spoiled gradient echo settles at Ernst's signal" {
  events = [pulse(0s, 30.0), readout(4ms), Event.spoiler(6ms, 1ms)]
  scan = mri.simulate(Sequence([Event.repeat(0s, 300, 20ms, events)]), [Tissue(1s, 100ms)])
  e1 = exp(-0.02)
  expected = 0.5 * (1.0 - e1) / (1.0 - e1 * (pi / 6.0).cos()) * exp(-0.04)
  expect scan.curve(0)[299].magnitude().is_near(expected, tolerance)
}

test "a balanced sequence settles at Freeman and Hill's signal" {
  events = [pulse(0s, 60.0), pulse(10ms, 60.0, 180.0), readout(15ms)]
  scan = mri.simulate(Sequence([Event.repeat(0s, 600, 20ms, events)]), [Tissue(1s, 100ms)])
  (e1, e2) = (exp(-0.01), exp(-0.1))
  expected = (pi / 3.0).sin() * (1.0 - e1) / (1.0 - (e1 - e2) * 0.5 - e1 * e2) * e2.sqrt()
  expect scan.curve(0)[599].magnitude().is_near(expected, tolerance)
}
