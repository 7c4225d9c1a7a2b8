// Timings whose contrasts are nearly equal tie, and the shortest scan of them is suggested.

import mri { Event, Field, Goal, Limits, Sequence, Tally, Tissue }
import random { Rng }
import ./checks { expect_plain_winner }
import ./samples { brain, generous }

const slow = Tissue(1s, 1s)
const blank = Tissue(1s, 1s, 0.0)

// Wipes out the magnetization, and reads out what has come back by `delay`.
fn recovery(delay: Duration, first_pulse: Duration = 2ms) -> List<Event> {
  [
    Event.pulse(0s, first_pulse, 90.0),
    Event.spoiler(first_pulse, 2ms),
    Event.pulse(delay, 2ms, 90.0),
    Event.readout(delay + 2ms, 2ms),
  ]
}

fn saturation_recovery(delay: Duration, period: Duration) -> Sequence {
  Sequence([Event.repeat(0s, 64, period, recovery(delay) + [Event.spoiler(delay + 4ms, 2ms)])])
}

test "a period that can't affect contrast is kept to the shortest" {
  periods = mri.steps(600ms, 6s, 50ms)
  (listed, field) = each((periods, Field.ideal()), (periods.reversed(), Field.spread(40.0, 16)))
  goal = Goal { ..brain, field }
  best = mri.search(timings => saturation_recovery(170ms, timings[0]), [listed], goal, generous)
  expect best.timings == [600ms] and best.sequence.length == 38.4s
  expect best.tally == Tally { compared: 109 }
  if field.spots.size == 1 { expect best.contrast.is_near(0.0399631518, 5.0e-11) }
}

fn one_recovery(timings: [Duration]) -> Sequence { Sequence(recovery(timings[0])) }

test "a tie is measured from the best contrast, and small steps don't chain" {
  goal = Goal { first: slow, second: blank }
  best = mri.search(one_recovery, [mri.steps(15s, 30s, 100ms)], goal, generous)
  expect best.timings == [20.8s] and best.contrast.is_near(0.9980019977, 5.0e-11)
  expect best.sequence == one_recovery([20.8s]) and best.tally == Tally { compared: 151 }
}

test "a tie's width is in proportion to the larger density" {
  goal = Goal { first: blank, second: Tissue(1s, 1s, each(1.0e-6, 1000.0)) }
  expect mri.search(one_recovery, [mri.steps(15s, 30s, 100ms)], goal, generous).timings == [20.8s]
}

test "a tie is measured from the best contrast that's within the limits" {
  (goal, limits) = (Goal { first: slow, second: blank }, Limits { ..generous, length: 21.004s })
  best = mri.search(one_recovery, [mri.steps(15s, 30s, 100ms)], goal, limits)
  expect best.timings == [20.2s] and best.tally == Tally { too_long: 90, compared: 61 }
}

test "of tied scans that are equally long, the one with the least energy wins" {
  best = mri.search(
    timings => Sequence([Event.pulse(0s, timings[0], 90.0)] + recovery(25s, 4ms)[1..]),
    [[1ms, 2ms, 4ms]],
    Goal { first: slow, second: blank },
    generous,
  )
  expect best.timings == [4ms]
}

// Its contrast is short of a full recovery's by 1e-11 to 1e-8, if T1 is 1,000 units. Its length has
// little to do with that, and is often the same as another's.
fn near_recovery(edit rng: Rng, unit: Duration) -> Sequence {
  delay = (18_500 + rng.below(14) * 500 + rng.below(2)) * unit
  events = [
    Event.pulse(0s, 2 * unit, 90.0),
    Event.spoiler(2 * unit, unit),
    Event.pulse(delay, 2 * unit, 90.0),
    Event.readout(delay + 2 * unit, unit),
    Event.pulse(delay + 3 * unit, (1 + rng.below(2)) * unit, 10.0),
  ]

  // Only a sequence with a repeat is estimated before it's played.
  period = max(delay + 5 * unit, (16 + rng.below(12)) * 1000 * unit)
  if rng.below(4) == 0 { Sequence(events) } else { Sequence([Event.repeat(0s, 1, period, events)]) }
}

test "the suggestion is the thriftiest of those near the best, however they're listed" (seed: u64) {
  var rng = random.new(seed)

  // An estimate's margin is far narrower than a tie in the shortest scans, and wider in the
  // longest.
  unit = [1us, 10us, 1ms][rng.below(3)]
  density = [1.0e-6, 1.0, 1000.0][rng.below(3)]
  var tissues = [density, density * rng.float() / 2.0].map(it => Tissue(1000 * unit, 1h, it))
  rng.shuffle(edit tissues)

  goal = Goal { first: tissues[0], second: tissues[1] }
  sequences = List.filled_by(1 + rng.below(40), _ => near_recovery(edit rng, unit))
  expect_plain_winner(sequences, rng.below(1 << rng.below(13)), goal, generous)
}
