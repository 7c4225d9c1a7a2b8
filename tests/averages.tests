// Searches that may run a sequence several times, and average the runs.

import mri { Event, Field, Goal, Limits, Readout, SearchError, Sequence, Suggestion, Tally, Tissue }
import random
import ./checks { expect_plain_winner }
import ./made_up
import ./samples { brain, turbo_spin_echo, white }

const twins = Goal { first: white, second: white }

fn slot(length: Duration, averages: Int = 64) -> Limits {
  Limits { length, energy: F64.infinity(), averages }
}

fn spin_echo(timings: [Duration]) -> Sequence {
  (half, period) = (timings[0], timings[1])
  Sequence([
    Event.repeat(0s, 64, period, [
      Event.pulse(0s, 2ms, 90.0),
      Event.pulse(half, 2ms, 180.0, 90.0),
      Event.readout(2 * half, 2ms),
      Event.spoiler(2 * half + 2ms, 2ms),
    ]),
  ])
}

fn best_spin_echo(limits: Limits) -> Suggestion {
  best =
    mri.search(spin_echo, [mri.steps(5ms, 75ms, 1ms), mri.steps(100ms, 6s, 50ms)], brain, limits)
  expect best.tally == Tally { invalid: 29, too_long: 3195, compared: 5225 }
  best
}

fn expect_contrasts(best: Suggestion, one_run: F64, averaged: F64) {
  expect best.contrast.is_near(one_run, 5.0e-11)
  expect best.averaged_contrast().is_near(averaged, 5.0e-11)
}

test "one slow run is best, unless more than two averages are accepted" {
  unstated = Limits { length: 240s, energy: F64.infinity() }
  best = best_spin_echo(each(unstated, slot(240s, 1), slot(240s, 2)))
  expect best.timings == [21ms, 3.75s] and best.averages == 1
  expect_contrasts(best, 0.1018037370, 0.1018037370)
}

test "fifteen quick runs are worth more than one slow one" {
  best = best_spin_echo(slot(240s))
  expect best.timings == [5ms, 250ms] and best.averages == 15
  expect best.sequence.length == 16s and best.readout == 63
  expect_contrasts(best, 0.0420710347, 0.1629404166)
}

test "a scan has no more averages than are accepted, though more would fit" {
  best = best_spin_echo(slot(240s, 4))
  expect best.timings == [5ms, 500ms] and best.averages == 4
  expect_contrasts(best, 0.0530720505, 0.1061441009)
}

test "only whole runs count, to the microsecond" {
  (length, averages, averaged) = each(
    (96s, 3, 0.0700198208),
    (96s - 1us, 2, 0.0571709443),
    (32s, 1, 0.0404259624),
    ((1 << 60) * 1us, 64, 0.3234076993),
  )
  best = mri.search(spin_echo, [[10ms], [500ms]], brain, slot(length))
  expect best.averages == averages
  expect_contrasts(best, 0.0404259624, averaged)
}

test "nothing fits if one run doesn't" {
  limits = slot(32s - 1us)
  expect mri.search(spin_echo, [[10ms], [500ms]], brain, limits) fails SearchError.nothing_fits(
    Tally { too_long: 1, .. }
  )
}

test "runs that would last longer than any Duration don't fit the longest limit" {
  sequence = Sequence([Event.readout((1 << 58) * 1us, 1us)])
  expect mri.search(_ => sequence, [], brain, slot((1 << 60) * 1us)).averages == 3
}

test "an empty sequence, which takes no time, is passed over" {
  expect mri.search(
    _ => Sequence([]),
    [],
    brain,
    slot(each(0s, 1s)),
  ) fails SearchError.nothing_fits(Tally { no_readout: 1, .. })
}

test "averages count with gradients, and at the strongest readout" {
  allowed = [mri.steps(1ms, 20ms, 1ms), mri.steps(500ms, 5s, 500ms)]
  best = mri.search(turbo_spin_echo, allowed, Goal { ..brain, readout: :strongest }, slot(8s))
  expect best.timings == [11ms, 500ms] and best.readout == 1 and best.averages == 4
  expect best.tally == Tally { invalid: 20, too_long: 108, compared: 72 }
  expect_contrasts(best, 0.1056774988, 0.2113549976)
}

test "a tie goes to the shorter scan, counting every run" {
  (most, period, averages) = each((64, 625ms, 2), (1, 500ms, 1))
  best = mri.search(spin_echo, [[10ms], [500ms, 625ms]], twins, slot(100s, most))
  expect best.timings == [10ms, period] and best.averages == averages
}

test "a tie of equally long scans goes to the one with less energy, counting every run" {
  // A quick run takes less energy than a slow one, but two of them take more.
  quick = Sequence([Event.pulse(0s, 3ms, 90.0), Event.readout(9ms, 1ms)])
  slow = Sequence([Event.pulse(0s, 2ms, 90.0), Event.readout(19ms, 1ms)])
  best = mri.search(
    timings => if timings[0] == 10ms { quick } else { slow },
    [[10ms, 20ms]],
    twins,
    slot(20ms),
  )
  expect best.sequence == slow and best.averages == 1
}

test "the runs together may take exactly as much energy as the limit, and no more" {
  one_run = spin_echo([10ms, 500ms]).energy
  (energy, averages) = each((3.0 * one_run, 3), ((3.0 * one_run).nextafter(0.0), 2), (one_run, 1))
  best = mri.search(spin_echo, [[10ms], [500ms]], brain, Limits { ..slot(1h), energy })
  expect best.averages == averages and best.tally == Tally { compared: 1 }
}

test "timings are ranked by the averages that the energy limit leaves them" {
  best = best_spin_echo(Limits { ..slot(240s), energy: 4.5 * spin_echo([5ms, 250ms]).energy })
  expect best.timings == [5ms, 500ms] and best.averages == 4
}

test "a number of averages outside 1 to 64 is refused" {
  limits = slot(240s, each(0, -1, 65, Int.min_value(), Int.max_value()))
  expect mri.search(spin_echo, [[10ms], [500ms]], brain, limits) fails SearchError.bad_limits
}

test "a search with averages picks just what playing every scan would" (seed: u64) {
  var rng = random.new(seed), sequences = List<Sequence>()
  for _ in 0..3 {
    body = made_up.echoing_sequence(edit rng, 0, 3 * rng.below(2))
    (events, count) = (body.events + [Event.readout(body.length, 1ms)], 2 + rng.below(4))
    for _ in 0..1 + rng.below(6) {
      period = body.length + 1ms + rng.below(100_000) * 1us
      sequences.push(Sequence([Event.repeat(0s, count, period, events)]))
    }
  }

  kinds: [Readout] = [:last, :strongest, :index(1)]
  goal = Goal {
    first: made_up.brisk_tissue(edit rng),
    second: made_up.tissue(edit rng),
    field: Field([made_up.spot(edit rng)]),
    readout: kinds[rng.below(3)],
  }

  // Any of the three limits may be the one that a scan meets first.
  sample = sequences[rng.below(sequences.size)]
  limits = Limits {
    length: (1 + rng.below(1 << rng.below(8))) * sample.length,
    energy: F64(1 + rng.below(100)) * sample.energy,
    averages: 1 + rng.below(64),
  }

  expect_plain_winner(sequences, rng.below(3000), goal, limits)
}

test "a tie is as wide for many averages as for one" (seed: u64) {
  var rng = random.new(seed)

  // An estimate's margin is far narrower than a tie in the shortest scans, and wider in the
  // longest.
  unit = [1us, 100us, 10ms][rng.below(3)]
  density = [1.0e-6, 1.0, 1000.0][rng.below(3)]
  goal = Goal { first: Tissue(1h, 1h, density), second: Tissue(1h, 1h, 0.0) }
  limits = slot(10_000 * unit)

  // Each flip makes up for its number of runs, to within a few ties' widths or to within rounding.
  step = [0.0, 3.0e-10][rng.below(2)]
  sequences = List.filled_by(1 + rng.below(20), _ => {
    runs = 1 + rng.below(1 << rng.below(7))
    worth = 0.5 - step * F64(rng.below(20))
    flip = (worth / F64(runs).sqrt()).asin().to_degrees()
    events = [Event.pulse(0s, unit, flip), Event.readout(unit, unit)]
    Sequence([Event.repeat(0s, 1, limits.length / runs - rng.below(2) * unit, events)])
  })

  expect_plain_winner(sequences, rng.below(1 << rng.below(13)), goal, limits)
}
