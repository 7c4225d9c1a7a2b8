// Many tissues with one shift, in a sequence with no long repeats, are played by their own kernel.

import mri { Event, Field, Scan, Sequence, Spot, Tissue }
import random { Rng }
import ./made_up
import ./plain
import ./samples { gray, white }

// Compares every tissue's curve. They're copies of a few kinds, which keeps the plain side quick.
fn expect_plain_dictionary(sequence: Sequence, kinds: [Tissue], spots: [Spot], count: Size = 131) {
  scan = mri.simulate(sequence, List.filled_by(count, at => kinds[at % kinds.size]), Field(spots))
  for first, tissue in kinds {
    expected = plain.curve(sequence, tissue, spots)
    for index in first..count by kinds.size {
      plain.expect_match(scan.curve(index), expected, tissue.density)
    }
  }
}

// Pulses of alternating phase, each with its own flip and repetition time, and one readout.
fn fingerprint(edit rng: Rng, count: Int) -> Sequence {
  var events: List<Event> = [Event.pulse(0s, 2ms, 180.0)], now = 20ms
  for index in 0..count {
    period = 10ms + rng.below(4000) * 1us
    events.push(Event.pulse(now, 1ms, 5.0 + 60.0 * rng.float(), 180.0 * F64(index % 2)))
    events.push(Event.readout(now + period / 2, 1ms))
    now += period
  }

  Sequence(events)
}

const three_kinds = [Tissue(300ms, 20ms), Tissue(950ms, 100ms, 0.8), Tissue(3300ms, 320ms, 0.5)]

test "dictionaries of random sequences match the plain simulation" (seed: u64) {
  var rng = random.new(seed)
  shift_hz = made_up.tissue(edit rng).shift_hz
  kinds = List.filled_by(3, _ => {
    tissue = made_up.tissue(edit rng)
    Tissue(tissue.t1, tissue.t2, tissue.density, shift_hz)
  })

  spots = List.filled_by(1 + rng.below(4), _ => made_up.spot(edit rng))
  expect_plain_dictionary(made_up.sequence(edit rng, depth: 0, most_events: 90), kinds, spots)
}

test "a fingerprint matches however its tissues, spots and steps are divided" {
  var rng = random.new(1)
  (tissues, spot_count, pulses) = each((128, 3, 1000), (4100, 1, 33), (129, 257, 3), (160, 2, 0))
  spots = List.filled_by(spot_count, _ => made_up.spot(edit rng))
  expect_plain_dictionary(fingerprint(edit rng, pulses), three_kinds, spots, tissues)
}

test "a field with mirror images in it matches, whether or not they can be paired" {
  var rng = random.new(1), spots = Field.spread(100.0, 7, pulse_scale: 0.9).spots
  if each(false, true) { spots += [spots[0], made_up.spot(edit rng)] }

  ending = [Event.pulse(1s, 1ms, 70.0, each(0.0, 90.0)), Event.readout(1003ms, 1ms)]
  sequence = Sequence(fingerprint(edit rng, 60).events + ending)
  expect_plain_dictionary(sequence, [Tissue(1s, 300ms, shift_hz: each(0.0, 100.0 / 7.0))], spots)
}

test "a tissue keeps its own shift, wherever it is among many that share another" {
  sequence = Sequence([Event.pulse(0s, 1ms, 90.0), Event.readout(2ms, 1ms)])
  var tissues = List.filled(128, Tissue(1s, 100ms))
  tissues[each(0, 1, 64, 127)] = Tissue(250ms, 60ms, shift_hz: each(-220.0, 1.0e-6))
  expect_plain_dictionary(sequence, tissues, [Spot {}], tissues.size)
}

const images = [Spot { offset_hz: 20.0 }, Spot { offset_hz: -20.0 }]

test "a spoiler doesn't hide the phase of the pulse that follows it" {
  pulse = Event.pulse(1ms, 1ms, 90.0, 90.0)
  sequence = Sequence([Event.spoiler(0s, 1ms), pulse, Event.readout(3ms, 1ms)])
  expect_plain_dictionary(sequence, [Tissue(1s, 100ms)], images, 254)
}

test "mirror images match after any three pulses and spoilers" {
  var events = List<Event>()
  for index in 0..3 {
    at = index * (3ms + index * 1ms)
    phase = each(none, some(0.0), some(90.0), some(180.0))
    events.push(
      if phase is some(it) { Event.pulse(at, 1ms, 50.0, it) } else { Event.spoiler(at, 1ms) }
    )
  }

  expect_plain_dictionary(Sequence(events + [Event.readout(20ms, 1ms)]), three_kinds, images)
}

test "a pair of images isn't paired again with a spot that weighs as much as both" {
  sequence = Sequence([Event.pulse(0s, 1ms, 90.0), Event.readout(5ms, 1ms)])
  expect_plain_dictionary(
    sequence,
    three_kinds,
    images + [Spot { offset_hz: each(20.0, -20.0), weight: 2.0 }],
  )
}

test "spots that are nearly images change a value by no more than reuse may" {
  sequence = Sequence([Event.pulse(0s, 1ms, 90.0), Event.readout(1s, 1ms)])
  (tissue, error) = (Tissue(1h, 1h), 0.5.powi(each(20..45)))
  image = each(Spot { offset_hz: -0.25 + error }, Spot { offset_hz: -0.25, weight: 1.0 + error })
  spots = [Spot { offset_hz: 0.25 }, image]
  scan = mri.simulate(sequence, List.filled(128, tissue), Field(spots))
  plain.expect_match(scan.curve(0), plain.curve(sequence, tissue, spots), 1.0, plain.reuse_error)
}

test "near images change a value by no more than reuse may, if magnets grow a hundredfold" {
  pulses = List.filled_by(20_000, at => Event.pulse(at * 50us, 1us, 0.6 + 1.0e-6 * F64(at)))
  (sequence, tissue) = (Sequence(pulses + [Event.readout(1s, 1us)]), Tissue(1us, 1h))
  spots = [Spot {}, Spot { offset_hz: 1.5e-12 }]
  scan = mri.simulate(sequence, List.filled(128, tissue), Field(spots))
  plain.expect_match(scan.curve(0), plain.curve(sequence, tissue, spots), 1.0, plain.reuse_error)
}

test "near images stay within reuse's error, whichever tissue grows" (seed: u64) {
  var rng = random.new(seed), tissues = List.filled(128, three_kinds[0])
  (count, index) = (2000 + rng.below(3000), rng.below(128))
  tissues[index] = made_up.growing_tissue(edit rng, count)
  var events = List<Event>()
  for at in 0..count {
    events.push(Event.pulse(at * 10us, 1us, made_up.growing_flip(edit rng, count)))
  }

  sequence = Sequence(events + [Event.readout(count * 10us, 1us)])
  turns_apart = 1.0e-11 * 0.001.pow(rng.float())
  spots = [Spot {}, Spot { offset_hz: turns_apart / sequence.length.float_seconds() }]
  (scan, tissue) = (mri.simulate(sequence, tissues, Field(spots)), tissues[index])
  expected = plain.curve(sequence, tissue, spots)
  plain.expect_match(scan.curve(index), expected, tissue.density, plain.reuse_error)
}

test "a dictionary matches at any T2 with quarter turns, whose cosines are 0" {
  var events = List<Event>(), now = 0s
  for index in 0..70 {
    events.push(Event.pulse(now, 2us, 90.0))
    events.push(Event.readout(now + 2us, 2us))
    now += (2 * index + 1) * 1ms
  }

  kinds = [Tissue(1s, each(1us, 300us, 3ms, 1h)), Tissue(1us, 1h), Tissue(1h, 1s)]
  expect_plain_dictionary(Sequence(events), kinds, [Spot { offset_hz: 250.0 }, Spot {}])
}

test "a dictionary matches for any mixture of whole, half and quarter turns" (seed: u64) {
  var rng = random.new(seed), events = List<Event>(), now = 0s
  phase_step = [90.0, 180.0][rng.below(2)]
  for _ in 0..rng.below(150) {
    events.push(match rng.below(20) {
      0 => Event.spoiler(now, 2us)
      1..=7 => Event.readout(now, 2us)
      else => Event.pulse(now, 2us, 45.0 * F64(rng.below(9) - 4), phase_step * F64(rng.below(4)))
    })

    now += (1 + rng.below(60)) * 1ms
  }

  spots = List.filled_by(1 + rng.below(6), _ => {
    Spot { offset_hz: 250.0 * F64(rng.below(3) - 1), pulse_scale: F64(rng.below(4) - 1) }
  })

  kinds = List.filled_by(3, _ => Tissue(made_up.duration(edit rng), made_up.duration(edit rng)))
  expect_plain_dictionary(Sequence(events), kinds, spots)
}

test "the most extreme inputs still give a dictionary finite signals" {
  var rng = random.new(1)
  longest = (1 << 58) * 1us
  tissue = Tissue(each(1us, longest), each(1us, 2ms, longest), 1.0e100, each(0.0, 1.0e100))
  field = Field([Spot { offset_hz: 1.0e100, pulse_scale: 1.0e100, weight: 1.0e100 }, Spot {}])
  scan = mri.simulate(fingerprint(edit rng, 40), List.filled(128, tissue), field)
  expect scan.curve(127).all(signal => signal.magnitude() <= 1.0e100)
}

test "dictionaries with random gradients match the plain simulation" (seed: u64) {
  var rng = random.new(seed)
  shift_hz = F64(rng.below(2)) * made_up.tissue(edit rng).shift_hz
  kinds = List.filled_by(3, _ => {
    tissue = made_up.brisk_tissue(edit rng)
    Tissue(tissue.t1, tissue.t2, tissue.density, shift_hz)
  })

  spots = List.filled_by(1 + rng.below(3), _ => made_up.spot(edit rng))
  unit = 1 + rng.below(4)
  expect_plain_dictionary(made_up.echoing_sequence(edit rng, 0, 60, unit), kinds, spots)
}

test "voxels match whether or not they're paired, and however they fall into batches" {
  var rng = random.new(1)
  (spot_count, twist) = each((1, 600), (7, 60), (600, 4))
  events = fingerprint(edit rng, 6).events + [
    Event.gradient(100ms, 1ms, twist / 2 - 1),
    Event.pulse(101ms, 1ms, 70.0),
    Event.gradient(102ms, 1ms, 1),
    Event.pulse(103ms, 1ms, 50.0, each(180.0, 40.0)),
    Event.gradient(105ms, 1ms, twist / 2 - 1),
    Event.readout(106ms, 1ms, 2),
  ]
  expect_plain_dictionary(Sequence(events), three_kinds, Field.spread(100.0, spot_count).spots)
}

test "a repeated train's curves and notes match the plain simulation's" (seed: u64) {
  set_time_limit(120s)
  var rng = random.new(seed)
  (count, twist) = (1 + rng.below(1 + rng.below(6)), rng.below(2))
  sequence = made_up.repeated_train(edit rng, 32, count, twist)
  shift_hz = F64(rng.below(2)) * 50.0
  kinds = List.filled_by(3, _ => {
    Tissue((1 + rng.below(1 << rng.below(7))) * 2ms, (1 + rng.below(20)) * 1ms, 0.5, shift_hz)
  })

  spots = Field.spread(90.0, 1 + rng.below(if twist > 0 { 2 } else { 4 }), 0.9).spots
  tolerance = 0.5.pow(1.0 + 20.0 * rng.float().powi(2))
  scan = mri.simulate(sequence, List.filled_by(130, at => kinds[at % 3]), Field(spots), tolerance)
  for first, tissue in kinds {
    curve = plain.curve(sequence, tissue, spots)
    note = plain.notes(sequence, tissue, spots, tolerance, 1 + 30 * twist)[0]
    for index in first..130 by 3 {
      plain.expect_match(scan.curve(index), curve, tissue.density)
      expect scan.steady_after(index) == note
    }
  }
}

test "a dictionary's tissue gets the note that it does alone, wherever its slowest spot is" {
  var rng = random.new(3), spots = List.filled_by(40, at => Spot { offset_hz: F64(at) })
  spots[each(0, 39)] = Spot { pulse_scale: 0.1, weight: 1.0e-9 }
  sequence = made_up.repeated_train(edit rng, 32, each(2, 5), 0)

  // The slowest leave a look ahead in doubt.
  tissues = List.filled_by(140, at => Tissue(2ms + at * at * 50us, 20ms))
  scan = mri.simulate(sequence, tissues, Field(spots), 0.003)
  for index, tissue in tissues {
    alone = mri.simulate(sequence, [tissue], Field(spots), 0.003)
    expect scan.steady_after(index) == alone.steady_after(0)
  }
}

const white_and_gray = List.filled_by(128, at => if at % 2 == 0 { white } else { gray })

// A repeat of 32 rising flips, each with a readout and a gradient after it.
fn rising_train(at: Duration, count: Int, period: Duration) -> Event {
  var events = List<Event>()
  for n in 0..32 {
    events.push(Event.pulse(n * 10ms, 1ms, 10.0 + F64(n)))
    events += [Event.readout(n * 10ms + 2ms, 1ms), Event.gradient(n * 10ms + 4ms, 1ms, 1)]
  }

  Event.repeat(at, count, period, events)
}

// Checks the last value and the notes of every other tissue, from `first` on.
fn expect_ending(scan: Scan, first: Size, last: F64, notes: [Int?]) {
  expect scan.tissue_count == 128 and scan.repeat_count == notes.size
  for tissue in first..128 by 2 {
    expect scan.curve(tissue)[scan.readout_count - 1].magnitude().is_near(last, 5.0e-11)
    for repeat, note in notes { expect scan.steady_after(tissue, repeat) == note }
  }
}

test "a look ahead through a dictionary's train keeps its spots apart" {
  field = Field([Spot {}, Spot { pulse_scale: 0.5 }])
  scan = mri.simulate(Sequence([rising_train(0s, 4, 500ms)]), white_and_gray, field, 0.02)
  expect_ending(scan, 0, 0.1163775534, [3])
  expect_ending(scan, 1, 0.1227528319, [4])
}

test "a dictionary with two repeated trains gets a note on each" {
  sequence = Sequence([rising_train(0s, 3, 500ms), rising_train(1.5s, 2, 1s)])
  scan = mri.simulate(sequence, white_and_gray, steady_tolerance: 0.02)
  expect_ending(scan, 0, 0.1446532347, [3, 2])
  expect_ending(scan, 1, 0.1536298757, [none, 2])

  unnoted = mri.simulate(sequence, white_and_gray, steady_tolerance: F64.infinity())
  expect_ending(unnoted, 0, 0.1446532347, [0, 0])
  expect_ending(unnoted, 1, 0.1536298757, [0, 0])
}
