// The curves of sequences with gradients.

import mri { Event, Field, Sequence, Spot, Tissue }
import random
import /src/winding { grid_up_to }
import ./checks { expect_plain_curves }
import ./made_up
import ./plain
import ./samples { fluid, white }

const spread = Field.spread(40.0, 16)

fn expect_magnitudes(events: [Event], tissue: Tissue, field: Field, expected: [F64]) {
  scan = mri.simulate(Sequence(events), [tissue], field)
  expect scan.readout_count == expected.size
  for at, signal in scan.curve(0) { expect signal.magnitude().is_near(expected[at], 1.0e-10) }
}

fn crushed_echo(flip: F64, first: Int, second: Int) -> List<Event> {
  [
    Event.pulse(0s, 2ms, 90.0),
    Event.gradient(8ms, 2ms, first),
    Event.pulse(10ms, 2ms, flip, 90.0),
    Event.gradient(12ms, 2ms, second),
    Event.readout(20ms, 2ms),
  ]
}

test "crushers keep a spin echo, if they match" {
  expect_magnitudes(crushed_echo(180.0, 4, 4), white, each(Field.ideal(), spread), [0.5451605481])
  expect_magnitudes(crushed_echo(120.0, 4, 4), white, spread, [0.4088704111])
  expect_magnitudes(crushed_echo(180.0, 4, each(3, -4)), white, spread, [0.0])
}

test "crushers add twist, and no energy" {
  events = crushed_echo(180.0, 4, 4)
  expect Sequence(events).twist == 8
  expect Sequence(events).energy == Sequence([events[0], events[2]]).energy
}

test "a spoiler leaves the pattern in z, which a stimulated echo brings back" {
  events = [
    Event.pulse(0s, 2ms, 90.0),
    Event.gradient(2ms, 2ms, 3),
    Event.pulse(10ms, 2ms, 90.0),
    Event.spoiler(12ms, 2ms),
    Event.pulse(110ms, 2ms, 90.0),
    Event.gradient(112ms, 2ms, 3),
    Event.readout(120ms, 2ms),
  ]
  expect_magnitudes(events, white, spread, [0.2307342206])
}

test "half of a readout's turns come before its value, and half after" {
  events = [
    Event.pulse(0s, 2ms, 90.0),
    Event.gradient(2ms, 2ms, -1),
    Event.readout(4ms, 2ms, 2),
    Event.readout(6ms, 2ms, -2),
    Event.readout(8ms, 2ms, -2),
  ]
  expect_magnitudes(events, white, Field.ideal(), [0.6658605972, 0.6494204404, 0.0])
  expect Sequence(events).twist == 7
}

test "thousands of gradients give no false echo, and one that undoes them gives a true one" {
  events = [
    Event.pulse(0s, 2ms, 90.0),
    Event.repeat(2ms, 5040, 200us, [Event.gradient(0s, 100us, 1), Event.readout(100us, 100us)]),
    Event.gradient(1010ms, 2ms, -5040),
    Event.readout(1012ms, 2ms),
  ]
  expect_magnitudes(events, fluid, Field.ideal(), List.filled(5040, 0.0) + [0.6029023715])
}

test "crushers of any size give an echo only if they match" {
  turns = each(1, 31, 32, 4096, 65_537)
  expect_magnitudes(crushed_echo(180.0, turns, turns), white, Field.ideal(), [0.5451605481])
  second = each(turns - 1, 0, -turns)
  expect_magnitudes(crushed_echo(180.0, turns, second), white, Field.ideal(), [0.0])
}

test "random sequences with gradients match the plain simulation" (seed: u64) {
  set_time_limit(120s)
  var rng = random.new(seed)
  tissues = List.filled_by(1 + rng.below(3), _ => made_up.tissue(edit rng))
  spots = List.filled_by(1 + rng.below(3), _ => made_up.spot(edit rng))
  unit = [1, 1, 2, 3, 12][rng.below(5)]
  sequence = if rng.below(3) == 0 {
    untwisted = made_up.sequence(edit rng)
    made_up.with_turns(edit rng, untwisted, 150, unit)
  } else {
    made_up.echoing_sequence(edit rng, 2, 150, unit)
  }

  expect_plain_curves(sequence, tissues, spots)
}

test "long scans match the plain simulation with fewer magnets than turns" (seed: u64) {
  var rng = random.new(seed)
  body = made_up.echoing_sequence(edit rng, 0, 3)
  events = body.events + [Event.readout(body.length, 1us)]
  period = body.length + 1us

  // Either time may be the longer, and by far.
  tissues = List.filled_by(1 + rng.below(2), _ => {
    Tissue(
      period * 4 / (1 + rng.below(1 << rng.below(8))),
      period / (1 + rng.below(1 << rng.below(6))),
    )
  })

  sequence = Sequence([Event.repeat(0s, 20 + rng.below(50), period, events)])
  scan = mri.simulate(sequence, tissues)
  for index, tissue in tissues {
    expected = plain.curve(sequence, tissue, [Spot {}])
    plain.expect_match(scan.curve(index), expected, 1.0, plain.reuse_error)
  }
}

test "gradients of no turns give just what waits do" {
  (echo, tissues) = (crushed_echo(120.0, 0, 0), [white, fluid])
  scans = [echo, echo.filter(event => event.action is not :gradient)].map(events => {
    mri.simulate(Sequence([Event.repeat(0s, 50, 1s, events)]), tissues, spread)
  })

  expect scans[0].curve(1) == scans[1].curve(1)
  expect scans[0].steady_after(1) == scans[1].steady_after(1)
}

test "a wound magnet isn't heard as it fades, whichever tissue is the slowest" {
  listen = Event.repeat(2ms, 3000, 1ms, [Event.gradient(0s, 500us, 1), Event.readout(500us, 500us)])
  var tissues = List.filled(3, Tissue(1us, 1us))
  tissues[each(0..3)] = Tissue(each(1us, 1h), each(1ms, 1500us, 7ms, 25ms, 26ms))
  scan = mri.simulate(Sequence([Event.pulse(0s, 2ms, 90.0), listen]), tissues)
  for index in 0..3 {
    expect scan.curve(index).all(signal => signal.magnitude() < 1.0e-10)
  }
}

test "a pattern that's kept in z for many T2s gives its echo, and no false one" {
  (first, wait) = (each(5, 64, 1000), 3s)
  echo = each(true, false)
  events = [
    Event.pulse(0s, 2us, 90.0),
    Event.gradient(2us, 2us, first),
    Event.pulse(4us, 2us, 90.0),
    Event.pulse(wait, 2us, 90.0),
    Event.gradient(wait + 2us, 2us, if echo { first } else { first + 1 }),
    Event.readout(wait + 4us, 2us),
  ]
  size = 0.5 * (-8.0e-6 / 0.001 - (3.0 - 4.0e-6) / 4.0).exp()
  expect_magnitudes(events, Tissue(4s, 1ms), Field.ideal(), [if echo { size } else { 0.0 }])
}

test "grids only get finer, and never need more than twice as many magnets as turns" (seed: u64) {
  var rng = random.new(seed)
  unit = [1, 2, 12][rng.below(3)]
  sequence = made_up.echoing_sequence(edit rng, 2, 5000, unit)
  tissues = [made_up.brisk_tissue(edit rng)]
  grids = List.filled_by(sequence.readout_count, at => grid_up_to(at, sequence, tissues))
  expect grids.map(grid => grid.size).is_sorted()
  expect grids.all(grid => grid.size <= max(2 * sequence.twist, 1))
}

test "repeats take as many magnets as their listed events, unless they outlast the memory" (
  seed: u64,
) {
  var rng = random.new(seed), dropped = rng.below(4)
  echoing = made_up.echoing_sequence(edit rng, 2, 5000, [1, 2, 12][rng.below(3)])
  opening = made_up.without_pulses(echoing, edit dropped)
  sequence = Sequence(opening.events + [Event.readout(opening.length, 1ms)])
  tissues = [Tissue(1h, made_up.duration(edit rng))]
  last = sequence.readout_count - 1
  expect grid_up_to(last, sequence, tissues)
    == grid_up_to(last, Sequence(made_up.listed(sequence)), tissues)
}
