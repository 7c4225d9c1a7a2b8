// Compares the package's curves with the plain simulation's.

import mri { Event, Field, Sequence, Spot, Tissue }
import random
import /src/tissue { max_growth }
import ./checks { expect_plain_curves }
import ./made_up
import ./plain

fn pulse_train(count: Int) -> Sequence {
  events = [Event.pulse(0s, 11us, 25.0, 40.0), Event.readout(20us, 10us)]
  Sequence([Event.repeat(0s, count, 50us, events)])
}

test "random sequences match the plain simulation" (seed: u64) {
  var rng = random.new(seed)
  tissues = List.filled_by(1 + rng.below(7), _ => made_up.tissue(edit rng))
  spots = List.filled_by(1 + rng.below(7), _ => made_up.spot(edit rng))
  expect_plain_curves(made_up.sequence(edit rng), tissues, spots)
}

test "long repeats match the plain simulation" (seed: u64) {
  var rng = random.new(seed)
  tissues = List.filled_by(1 + rng.below(4), _ => made_up.brisk_tissue(edit rng))
  spots = List.filled_by(1 + rng.below(12), _ => made_up.spot(edit rng))
  expect_plain_curves(made_up.brisk_sequence(edit rng), tissues, spots)
}

test "tissues and spots match however they fall across rows and jobs" {
  var rng = random.new(1)
  (tissue_count, spot_count) = each(
    (0, 1),
    (1, 1),
    (31, 1),
    (33, 1),
    (257, 1),
    (44, 3),
    (9, 16),
    (6, 31),
    (5, 32),
    (5, 33),
    (2, 129),
    (8, 4),
    (16, 2),
    (32, 17),
    (1, 545),
    (2, 1100),
  )
  tissues = List.filled_by(tissue_count, _ => made_up.tissue(edit rng))
  spots = List.filled_by(spot_count, _ => made_up.spot(edit rng))
  expect_plain_curves(pulse_train(each(1, 31, 32, 33, 64, 70)), tissues, spots)
}

test "repeats that settle long before they end match the plain simulation" {
  var rng = random.new(2)
  inner = Event.repeat(1ms, 700, 50us, pulse_train(1).events)
  outer = Event.repeat(0s, 5, 40ms, [Event.pulse(0s, 1ms, 170.0), inner, Event.readout(36ms, 2us)])
  sequence = Sequence([outer, Event.pulse(200ms, 2us, 90.0), Event.readout(201ms, 2us)])

  // The last tissue is too slow to settle, and may share a row with the others.
  tissues = [Tissue(300us, 200us), Tissue(900us, 100us, 0.5), Tissue(50us, 1ms), Tissue(1s, 1s)]
  spots = List.filled_by(each(1, 20), _ => made_up.spot(edit rng))
  expect_plain_curves(sequence, tissues[..each(3, 4)], spots)
}

test "tiny flips add up, though each leaves the magnet very near a pause's steady state" {
  pause = Event.repeat(1us, 2, 1us, [])
  nudges = Event.repeat(0s, 5000, 3us, [Event.pulse(0s, 1us, 1.0e-9), pause])
  expect_plain_curves(Sequence([nudges, Event.readout(15ms, 1us)]), [Tissue(1s, 1s)], [Spot {}])
}

test "tiny flips add up through several repeats around a pause" {
  nudge = [Event.pulse(0s, 1us, 0.5.powi(each(30..38))), Event.repeat(1us, 2, 1us, [])]
  nudges = Event.repeat(0s, 1000, 15us, [Event.repeat(0s, 5, 3us, nudge)])
  expect_plain_curves(Sequence([nudges, Event.readout(15ms, 1us)]), [Tissue(1s, 1s)], [Spot {}])
}

test "whole turns in a pulse's phase make no difference, however many there are" {
  curves = [40.0, 40.0 + 360.0e12].map(phase => {
    sequence = Sequence([Event.pulse(0s, 1ms, 90.0, phase), Event.readout(2ms, 1ms)])
    mri.simulate(sequence, [Tissue(1s, 1s)]).curve(0).list()
  })

  expect curves[0] == curves[1]
}

test "a repeat goes on until its slowest row has settled, wherever that is" {
  events = [Event.pulse(0s, 1ms, 90.0), Event.readout(2ms, 1ms), Event.spoiler(4ms, 1ms)]
  var spots = List.filled(96, Spot {})
  spots.chunk(each(0..3), 32).fill(Spot { pulse_scale: 0.1 })
  expect_plain_curves(Sequence([Event.repeat(0s, 200, 20ms, events)]), [Tissue(4s, 2s)], spots)
}

test "settling changes a value by no more than reuse may, however many repeats share that" {
  // Each nudge is lost if the magnet is taken to have settled in the pause after it.
  (flip, pauses) = (0.5.powi(each(20..36)), each(1, 20))
  var events = List<Event>()
  for at in 0..pauses {
    events += [Event.pulse(at * 3us, 1us, flip), Event.repeat(at * 3us + 1us, 2, 1us, [])]
  }

  (sequence, tissue) = (Sequence(events + [Event.readout(1ms, 1us)]), Tissue(1s, 1s))
  curve = mri.simulate(sequence, [tissue], steady_tolerance: each(0.001, 0.5)).curve(0).list()
  plain.expect_match(curve, plain.curve(sequence, tissue, [Spot {}]), 1.0, plain.reuse_error)
}

test "a sequence with no readouts gives each tissue an empty curve" {
  events: List<Event> = if each(false, true) { [Event.pulse(0s, 1ms, 90.0)] } else { [] }
  expect_plain_curves(Sequence(events), List.filled(200, Tissue(1s, 1s)), [Spot {}])
}

test "rounding stays within tolerance over a million repetitions of a slow tissue" {
  set_time_limit(120s)
  expect_plain_curves(pulse_train(1_000_000), [Tissue(100s, 50s, shift_hz: 10_000.3)], [Spot {}])
}

test "the most extreme inputs still give finite signals" {
  longest = (1 << 58) * 1us
  time = each(1us, longest)
  sequence =
    Sequence([Event.pulse(0s, 1us, each(1.0e100, 1.0e-98), -1.0e100), Event.readout(time, time)])
  tissue = Tissue(each(1us, longest), each(1us, longest), 1.0e100, 1.0e100)
  field = Field([Spot { offset_hz: 1.0e100, pulse_scale: 1.0e100, weight: 1.0e100 }, Spot {}])
  expect mri.simulate(sequence, [tissue], field).curve(0)[0].magnitude() <= 1.0e100
  expect sequence.energy.is_finite()
}

test "the gaps between the longest possible repetitions can be joined" {
  period = (1 << 59) * 1us
  at = each(0s, period / 2, period - 2us)
  events = [Event.pulse(at, 1us, 40.0), Event.readout(at + 1us, 1us)]
  sequence = Sequence([Event.repeat(0s, 2, period, events)])
  expect_plain_curves(sequence, [Tissue(period, period)], [Spot {}])
}

test "no signal outgrows the bound that the shortcuts rely on" (seed: u64) {
  var rng = random.new(seed)
  count = 1 + rng.below(1 << rng.below(11))
  tissue = Tissue((1 + rng.below(30)) * 1us, made_up.duration(edit rng))
  events = [Event.pulse(0s, 1us, made_up.growing_flip(edit rng, count)), Event.readout(1us, 1us)]
  scan = mri.simulate(Sequence([Event.repeat(0s, count, 2us, events)]), [tissue])
  for at, signal in scan.curve(0) {
    expect signal.magnitude() <= max_growth(tissue, (at + 1) * 2us)
  }
}

test "a faded signal doesn't linger as a slow subnormal number" {
  listen = Event.repeat(1ms, 4000, 1ms, [Event.readout(0s, 1ms)])
  scan = mri.simulate(Sequence([Event.pulse(0s, 1ms, 90.0), listen]), [Tissue(1s, 4ms)])
  expect scan.curve(0).all(signal => signal.y == 0.0 or signal.y.abs() >= F64.smallest_normal())
}

test "no tissues give no curves, however many readouts there are" {
  count = each(3, 1 << 56, (1 << 56) + 1, 1 << 59, 1 << 60)
  scan = mri.simulate(Sequence([Event.repeat(0s, count, 1us, [Event.readout(0s, 1us)])]), [])
  expect scan.tissue_count == 0 and scan.readout_count == count and scan.repeat_count == 1
}

test "a simulation of no tissues with gradients returns at once" {
  listen = Event.repeat(2ms, 1 << 59, 1us, [Event.readout(0s, 1us)])
  sequence = Sequence([Event.pulse(0s, 1ms, 90.0), Event.gradient(1ms, 1ms, 5), listen])
  scan = mri.simulate(sequence, [], steady_tolerance: each(0.001, F64.infinity()))
  expect scan.tissue_count == 0 and scan.readout_count == 1 << 59 and scan.repeat_count == 1
}
