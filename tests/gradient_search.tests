// Searches of sequences with gradients.

import mri { Event, Field, Goal, Limits, Readout, Sequence, Tally, Tissue }
import random
import /src/finalist
import ./checks { contrast_at }
import ./made_up
import ./plain
import ./samples { brain, generous, turbo_spin_echo }

test "a search of a turbo spin echo finds its best echo spacing and period within 8 s" {
  allowed = [mri.steps(1ms, 20ms, 1ms), mri.steps(500ms, 5s, 500ms)]
  best = mri.search(turbo_spin_echo, allowed, brain, Limits { ..generous, length: 8s })
  expect best.timings == [5ms, 2s] and best.sequence.twist == 68
  expect best.contrast.is_near(0.0576172468, 1.0e-10)
  expect best.tally == Tally { invalid: 20, too_long: 108, compared: 72 }
}

// The timing is the period of 600 pulses with no readout, which come before the one that has one.
fn prepared_readout(timings: [Duration]) -> Sequence {
  events = [Event.pulse(0s, 1ms, 30.0), Event.gradient(3ms, 1ms, 1)]
  preparation = Event.repeat(0s, 600, timings[0], events)
  end = preparation.end
  Sequence([preparation, Event.pulse(end, 1ms, 30.0), Event.readout(end + 2ms, 1ms)])
}

test "a search finds the best period of a repeat that comes before the only readout" {
  (most, period, averages, contrast, averaged) =
    each((1, 92ms, 1, 0.0159985310, 0.0159985310), (64, 66ms, 6, 0.0145607473, 0.0356664012))
  limits = Limits { ..generous, length: 240s, averages: most }
  best = mri.search(prepared_readout, [mri.steps(3ms, 100ms, 1ms)], brain, limits)
  expect best.timings == [period] and best.averages == averages
  expect best.contrast.is_near(contrast, 5.0e-11)
  expect best.averaged_contrast().is_near(averaged, 5.0e-11)
  expect best.tally == Tally { invalid: 1, compared: 97 }
}

// The timings give the turns of a gradient and of a readout, at one for each microsecond.
fn gradient_echo(timings: [Duration]) -> Sequence {
  Sequence([
    Event.pulse(0s, 2ms, 90.0),
    Event.gradient(2ms, 2ms, -timings[0].micros()),
    Event.readout(4ms, 2ms, timings[1].micros()),
  ])
}

test "timings may set the turns, and are invalid if those are too many or odd" {
  allowed: [List<Duration>] = [[1us, 3us, 999_999us, 1h], [4us, 5us, 6us]]
  goal = Goal { ..brain, readout: each(:last, :strongest, :index(0)) }
  best = mri.search(gradient_echo, allowed, goal, generous)
  expect best.timings == [3us, 6us] and best.tally == Tally { invalid: 8, compared: 4 }
  expect best.contrast.is_near(0.8 * (-0.04).exp() - 0.7 * (-0.05).exp(), 1.0e-12)
}

// The timings are the readout's start, a gradient's turns in microseconds, and the period.
fn spoiled_scan(timings: [Duration]) -> Sequence {
  Sequence([
    Event.repeat(0s, 5, timings[2], [
      Event.pulse(0s, 1ms, 40.0),
      Event.gradient(1ms, 1ms, timings[1].micros() - 1),
      Event.readout(timings[0], 1ms, 2),
    ]),
  ])
}

test "with gradients, no allowed timings within the limits beat the suggestion" (seed: u64) {
  var rng = random.new(seed)

  // There are enough of them for the screen to estimate some, and to sweep their periods.
  allowed: [List<Duration>] = [
    List.filled_by(2, _ => 2ms + rng.below(3000) * 1us),
    List.filled_by(2, _ => rng.below(3) * 1us),
    List.filled_by(1 + rng.below(1 << rng.below(8)), _ => 6ms + rng.below(20_000) * 1us) + [6ms],
  ]

  kinds: [Readout] = [:last, :strongest, :index(rng.below(5))]
  goal = Goal {
    first: made_up.brisk_tissue(edit rng),
    second: made_up.tissue(edit rng),
    field: Field([made_up.spot(edit rng)]),
    readout: kinds[rng.below(3)],
  }

  limits = Limits { ..generous, length: 30ms + rng.below(100) * 1ms }
  best = mri.search(spoiled_scan, allowed, goal, limits)
  expect best.sequence.length <= limits.length
  expect best.contrast.is_near(plain.contrast(goal, best.sequence), 1.0e-12)

  most = best.contrast + 1.0e-9 * max(goal.first.density, goal.second.density)
  for echo in allowed[0] {
    for turns in allowed[1] {
      for period in allowed[2].filter(period => 5 * period <= limits.length) {
        expect plain.contrast(goal, spoiled_scan([echo, turns, period])) <= most
      }
    }
  }
}

test "no later gradient changes the last bit of a contrast" (seed: u64) {
  var rng = random.new(seed)
  opening = made_up.echoing_sequence(edit rng, 1, 30 * rng.below(2), 1 + rng.below(4))
  events = opening.events + [Event.readout(opening.length, 1ms)]
  (short, later) = (Sequence(events), made_up.echoing_sequence(edit rng, 1, 40))
  ending = Event.repeat(short.length, 1, later.length, later.events)
  long = Sequence([Event.repeat(0s, 1 + rng.below(3), ending.end, events + [ending])])

  goal = Goal {
    first: made_up.brisk_tissue(edit rng),
    second: made_up.tissue(edit rng),
    field: Field(List.filled_by(1 + rng.below(1 << rng.below(6)), _ => made_up.spot(edit rng))),
    readout: :index(rng.below(short.readout_count)),
  }

  contrast = mri.search(_ => short, [], goal, generous).contrast
  expect mri.search(_ => long, [], goal, generous).contrast == contrast
  expect contrast.is_near(plain.contrast(goal, short), 1.0e-12)
}

// Each of the readouts is played alone, and with all the others.
fn expect_same_contrasts(goal: Goal, sequence: Sequence, readouts: [Size]) {
  (tissues, count) = ([goal.first, goal.second], sequence.readout_count)
  signals = finalist.signals(sequence, tissues, goal.field, 0, count)
  scan = mri.simulate(sequence, tissues, goal.field)
  for index, tissue in tissues {
    plain.expect_match(signals.chunk(index, count), scan.curve(index), tissue.density)
  }

  for at in readouts {
    expect contrast_at(at, goal, sequence)
      == (signals[at].magnitude() - signals[count + at].magnitude()).abs()
  }
}

test "with many magnets, a readout has the same value whichever others are played" (seed: u64) {
  set_time_limit(120s)
  var rng = random.new(seed)
  opening = made_up.echoing_sequence(edit rng, 0, 4 * rng.below(2), 1 + rng.below(2))
  later = made_up.echoing_sequence(edit rng, rng.below(2), rng.below(2))
  ending = Event.repeat(
    opening.length,
    1 + rng.below(6),
    later.length + 1ms,
    later.events + [Event.readout(later.length, 1ms)],
  )
  sequence = Sequence(opening.events + [ending])
  goal = Goal {
    first: made_up.brisk_tissue(edit rng),
    second: made_up.brisk_tissue(edit rng),
    field: Field(List.filled_by([9, 40, 70, 260][rng.below(4)], _ => made_up.spot(edit rng))),
  }

  expect_same_contrasts(
    goal,
    sequence,
    List.filled_by(2, _ => Size(rng.below(sequence.readout_count))),
  )
}

test "a readout keeps its value if the turns' common factor changes, or the spots are thousands" {
  var events: List<Event> = [Event.pulse(0s, 1ms, 90.0), Event.readout(1ms, 1ms)]
  for at, turns in [2, 0, 0, 0, 1] {
    events += [
      Event.gradient((2 + 2 * at) * 1ms, 1ms, turns),
      Event.readout((3 + 2 * at) * 1ms, 1ms),
    ]
  }

  (pulses, spots) = each((0, 1100), (70, 1100), (1, 8200))
  for at in 0..pulses {
    events += [Event.pulse((20 + 2 * at) * 1ms, 1ms, 20.0), Event.readout((21 + 2 * at) * 1ms, 1ms)]
  }

  (sequence, goal) = (Sequence(events), Goal { ..brain, field: Field.spread(40.0, spots) })
  expect_same_contrasts(goal, sequence, [0, 1, 5, sequence.readout_count - 1])
}

test "a readout keeps its value all through a long scan with inner echoes and many later events" {
  set_time_limit(120s)
  (turns, echoes) = (each(0, 1), Event.repeat(1ms, each(3, 70), 10us, [Event.readout(0s, 10us)]))
  line = [Event.pulse(0s, 1ms, 40.0), echoes, Event.gradient(2ms, 1ms, turns)]
  scan = Event.repeat(0s, 2, 600ms, [
    Event.repeat(0s, 600 / Sequence([echoes]).readout_count, 3ms, line),
  ])
  later = List.filled_by(130, at => Event.readout(scan.end + at * 1ms, 1ms))
  sequence = Sequence([scan] + later)
  goal = Goal {
    first: Tissue(20ms, 2ms),
    second: Tissue(5ms, 1ms, 0.3),
    field: Field.spread(40.0, 70),
  }

  expect_same_contrasts(goal, sequence, [
    0,
    2,
    3,
    200,
    400,
    599,
    700,
    1119,
    sequence.readout_count - 1,
  ])
}
