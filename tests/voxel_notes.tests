// The steady states of sequences with gradients.

import math { tau }
import mri { Event, Field, Sequence, Spot, Tissue }
import random
import ./made_up
import ./plain
import ./samples { fluid, white }

fn spoiled(at: Duration, count: Int, turns: Int = 1, flip: F64 = 30.0) -> Event {
  Event.repeat(at, count, 10ms, [
    Event.pulse(0s, 2ms, flip),
    Event.readout(2ms, 2ms),
    Event.gradient(4ms, 2ms, turns),
  ])
}

test "a long gradient-spoiled scan has the known first values, last values and notes" {
  set_time_limit(120s)
  scan = mri.simulate(Sequence([spoiled(0s, 65_536)]), [white, fluid])
  expected = [(0.3413584692, 0.0876531764, 215), (0.4995002499, 0.1744821641, 1650)]
  for index, (first, last, steady) in expected {
    expect scan.curve(index)[0].magnitude().is_near(first, 1.0e-10)
    expect scan.curve(index)[65_535].magnitude().is_near(last, 1.0e-10)
    expect scan.steady_after(index) == steady
  }
}

test "a gradient-spoiled scan that ends one repetition too soon hasn't settled" {
  turns = each(1, -3, 4096)
  expect mri.simulate(Sequence([spoiled(0s, 215, turns)]), [white]).steady_after(0) == 215
  expect mri.simulate(Sequence([spoiled(0s, 214, turns)]), [white]).steady_after(0) is none
}

test "a distance is the root mean square across the voxel, after earlier gradients too" {
  // This leaves z at -cos(θ), so the mean square of its distance from rest is 1.5. The mean magnet
  // is 1 away, and the furthest 2.
  sequence = Sequence([
    Event.pulse(0s, 1us, 90.0),
    Event.gradient(1us, 1us, each(1, 32, 1000)),
    Event.pulse(2us, 1us, 90.0),
    Event.spoiler(3us, 1us),
    Event.repeat(4us, 1 << 40, 1ms, []),
  ])
  expect (1.5.sqrt() / 0.001).ln().is_near(7.1105, 1.0e-4)
  expect mri.simulate(sequence, [Tissue(1s, 1s)]).steady_after(0) == 7111
}

test "the few magnets that tiny flips drive count for just their share of the voxel" {
  // To first order in the flip a, the steady state has a wave of size a·E2^k at each order k from 1
  // on. After n repetitions, those up to n are in place.
  (flip, e2) = (1.0e-6, (-0.01 / 2.0).exp())
  count = each(0, 1, 3, 40)
  distance = flip * e2.powi(count + 1) / (1.0 - e2 * e2).sqrt()
  sequence = Sequence([spoiled(0s, 3, 1, flip.to_degrees())])
  field = Field([Spot { offset_hz: each(0.0, 100.0 / tau) }])
  scan = mri.simulate(sequence, [fluid], field, distance * (-0.5 * 0.01 / 2.0).exp() * 1.005)
  expect scan.steady_after(0) == if count <= 3 { some(count) } else { none }
}

test "a voxel that barely relaxes never settles, and that takes little work to see" {
  time = each(1h, (1 << 60) * 1us)
  tissues = List.filled(100, Tissue(time, time))
  expect mri.simulate(Sequence([spoiled(0s, 3)]), tissues).steady_after(99) is none
}

test "a slow voxel that a spoiler settles takes little work to judge" {
  notes = [0, 2].map(turns => {
    events = [Event.pulse(0s, 1ms, 30.0), Event.readout(1ms, 1ms, turns), Event.spoiler(2ms, 1ms)]
    sequence = Sequence([Event.repeat(0s, 100, 3ms, events)])
    mri.simulate(sequence, List.filled(20, Tissue(1h, 1h))).steady_after(19)
  })

  expect notes == [49, 49]
}

test "a saturated voxel that creeps back isn't taken to be steady" {
  // Each repetition moves it by far less than the tolerance.
  sequence = Sequence([Event.pulse(0s, 2us, 90.0), Event.spoiler(2us, 2us), spoiled(4us, 50)])
  expect mri.simulate(sequence, [Tissue(1000s, 1000s)]).steady_after(0) is none
}

test "a tissue waits for its slowest voxel, whatever its weight and wherever it is" {
  var spots = List.filled(70, Spot { pulse_scale: 2.0 })
  spots[each(0, 33, 69)] = Spot { weight: 1.0e-9 }
  expect mri.simulate(Sequence([spoiled(0s, 300)]), [white], Field(spots)).steady_after(0) == 215
}

test "an inner repeat's note is for its slowest run, though that's not the first" {
  // A run that follows a whole outer repetition starts inverted.
  inverted = Sequence([Event.pulse(0s, 2us, 180.0), spoiled(2us, 300)])
  slowest = mri.simulate(inverted, [white]).steady_after(0) else 0
  expect slowest > 215

  outer =
    Event.repeat(0s, each(2, 3000), 60s, [spoiled(0s, 300), Event.pulse(60s - 2us, 2us, 180.0)])
  scan = mri.simulate(Sequence([outer]), [white])
  expect scan.steady_after(0, 0) == 1 and scan.steady_after(0, 1) == slowest
}

test "random repeats with gradients settle when the plain simulation says" (seed: u64) {
  var rng = random.new(seed)
  sequence = made_up.echoing_sequence(edit rng, 1 + rng.below(2), 40, 1 + rng.below(2))
  tissues = List.filled_by(1 + rng.below(2), _ => {
    Tissue((1 + rng.below(8)) * 1ms, (1 + rng.below(8)) * 1ms, shift_hz: 100.0 * rng.float())
  })

  spots = List.filled_by(1 + rng.below(2), _ => made_up.spot(edit rng))
  tolerance = [0.1, 0.001, 1.0e-7][rng.below(3)]
  scan = mri.simulate(sequence, tissues, Field(spots), tolerance)
  for index, tissue in tissues {
    expect List.filled_by(scan.repeat_count, repeat => scan.steady_after(index, repeat))
      == plain.notes(sequence, tissue, spots, tolerance, 101)
  }
}

test "an inner repeat is watched while its runs drift slowly from their steady state" {
  // The pause's steady state is rest, which each pulse takes the magnets a little further from.
  pause = Event.repeat(3us, 2, 1us, [Event.gradient(0s, 1us, 1)])
  events = [Event.pulse(0s, 1us, 10.0), Event.spoiler(1us, 1us), pause]
  notes = [45, 46].map(count => {
    sequence = Sequence([Event.repeat(0s, count, 5us, events)])
    mri.simulate(sequence, [Tissue(1s, 1ms)], steady_tolerance: 0.5).steady_after(0, 1)
  })

  expect 10.0.to_radians().cos().powi(45) > 0.5 > 10.0.to_radians().cos().powi(46)
  expect notes[0] == 0 and notes[1] is none
}

test "a voxel that swings from one edge of the tolerance to the other is steady" {
  flips = Event.repeat(0s, 3, 2us, [Event.pulse(0s, 1us, 180.0), Event.gradient(1us, 1us, 1)])
  scan = mri.simulate(Sequence([flips]), [Tissue(1s, 1ms)], steady_tolerance: 1.001)
  expect scan.steady_after(0) == 0
}

test "turns that cancel across the ends of repetitions still count in a distance" {
  // At the end of each repetition, the magnets are wound by turns that the next will undo.
  turns = each(1, 20, 33)
  events = [
    Event.gradient(0s, 1ms, -turns),
    Event.pulse(1ms, 1ms, 70.0),
    Event.gradient(2ms, 1ms, turns),
  ]
  opening: List<Event> = [Event.pulse(0s, 1ms, 50.0), Event.gradient(1ms, 1ms, each(0, -12, 1))]
  sequence = Sequence(opening + [Event.repeat(2ms, 20, 3ms, events)])
  (tissue, tolerance) = (Tissue(6ms, 6ms), each(0.05, 0.5, 0.7))
  expect mri.simulate(sequence, [tissue], steady_tolerance: tolerance).steady_after(0)
    == plain.notes(sequence, tissue, [Spot {}], tolerance, 211)[0]
}

test "an inner repeat's slowest run may be far from both the first and the last" {
  // The pulses slowly take the magnets around, so they're furthest from rest after 36 of them.
  pause = Event.repeat(1us, 2, 1us, [])
  events = [
    Event.pulse(0s, 1us, 5.0),
    pause,
    Event.gradient(3us, 1us, 1),
    Event.gradient(4us, 1us, -1),
  ]
  sequence = Sequence([Event.repeat(0s, each(72, 5000), 5us, events)])
  notes = [1.5, 1.9].map(tolerance => {
    mri.simulate(sequence, [Tissue(1ms, 1ms)], steady_tolerance: tolerance).steady_after(0, 1)
  })

  expect notes[0] is none and notes[1] == 0
}

test "a skipped run's doubt reaches a repeat that's two levels down" {
  inner = Event.repeat(0s, 2, 1ms, [Event.readout(0s, 1ms)])
  events = [
    Event.pulse(0s, 1ms, 5.0),
    Event.repeat(1ms, 1, 2ms, [inner]),
    Event.gradient(3ms, 1ms, 1),
    Event.gradient(4ms, 1ms, -1),
  ]
  (tolerance, notes) = each((1.5, [some(0), none, none]), (1.97, [some(0), some(0), some(0)]))
  sequence = Sequence([Event.repeat(0s, 72, 5ms, events)])
  scan = mri.simulate(sequence, [fluid], steady_tolerance: tolerance)
  expect scan.curve(0)[143].magnitude().is_near(0.0016670139, 5.0e-11)
  for repeat, note in notes { expect scan.steady_after(0, repeat) == note }
}

test "inner repeats with many runs settle when the plain simulation says" (seed: u64) {
  var rng = random.new(seed), dropped = rng.below(2) * 99
  body = made_up.without_pulses(made_up.echoing_sequence(edit rng, 0, rng.below(2)), edit dropped)
  inner = Event.repeat(2ms, 1 + rng.below(3), body.length, body.events)
  events = [Event.pulse(0s, 1ms, 40.0 * rng.float()), Event.gradient(1ms, 1ms, 1), inner]
  sequence = Sequence([Event.repeat(0s, 12 + rng.below(20), inner.end, events)])
  tissue = Tissue(inner.end * (1 + rng.below(3)), inner.end * (1 + rng.below(4)) / 4)
  tolerance = 0.8 * rng.float() + 0.01
  scan = mri.simulate(sequence, [tissue], steady_tolerance: tolerance)
  expect [scan.steady_after(0, 0), scan.steady_after(0, 1)]
    == plain.notes(sequence, tissue, [Spot {}], tolerance, 67)
}

test "a train that's repeated a few times settles when the plain simulation says" (seed: u64) {
  var rng = random.new(seed)
  (steps, count) = (1 + rng.below(4), 1 + rng.below(1 << rng.below(6)))
  sequence = made_up.repeated_train(edit rng, steps, count, 1 + rng.below(2))
  tissue = Tissue(steps * (100 + rng.below(2000)) * 1us, steps * (50 + rng.below(500)) * 1us)
  spots = List.filled_by(1 + rng.below(2), _ => made_up.spot(edit rng))
  tolerance = 0.5.pow(1.0 + 20.0 * rng.float().powi(2))
  expect mri.simulate(sequence, [tissue], Field(spots), tolerance).steady_after(0)
    == plain.notes(sequence, tissue, spots, tolerance, 101)[0]
}
