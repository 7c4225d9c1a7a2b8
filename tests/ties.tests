// Timings whose contrasts are nearly equal tie, and the shortest scan of them is suggested.

import mri { Event, Field, Goal, Limits, Sequence, Tally, Tissue }

const generous = Limits { length: 1h, energy: F64.infinity() }

const white = Tissue(600ms, 80ms, 0.7)
const gray = Tissue(950ms, 100ms, 0.8)
const slow = Tissue(1s, 1s)
const blank = Tissue(1s, 1s, 0.0)

// Wipes out the magnetization, and reads out what has come back by `delay`.
fn recovery(delay: Duration, first_pulse: Duration = 2ms) -> List<Event> {
  [
    Event.pulse(0s, first_pulse, 90.0),
    Event.spoiler(first_pulse, 2ms),
    Event.pulse(delay, 2ms, 90.0),
    Event.readout(delay + 2ms, 2ms),
  ]
}

fn saturation_recovery(delay: Duration, period: Duration) -> Sequence {
  Sequence([Event.repeat(0s, 64, period, recovery(delay) + [Event.spoiler(delay + 4ms, 2ms)])])
}

test "a period that can't affect contrast is kept to the shortest" {
  periods = mri.steps(600ms, 6s, 50ms)
  (listed, field) = each((periods, Field.ideal()), (periods.reversed(), Field.spread(40.0, 16)))
  goal = Goal { first: white, second: gray, field }
  best = mri.search(timings => saturation_recovery(170ms, timings[0]), [listed], goal, generous)
  expect best.timings == [600ms] and best.sequence.length == 38.4s
  expect best.tally == Tally { compared: 109 }
  if field.spots.size == 1 { expect best.contrast.is_near(0.0399631518, 5.0e-11) }
}

fn one_recovery(timings: [Duration]) -> Sequence { Sequence(recovery(timings[0])) }

test "a tie is measured from the best contrast, and small steps don't chain" {
  goal = Goal { first: slow, second: blank }
  best = mri.search(one_recovery, [mri.steps(15s, 30s, 100ms)], goal, generous)
  expect best.timings == [20.8s] and best.contrast.is_near(0.9980019977, 5.0e-11)
  expect best.sequence == one_recovery([20.8s]) and best.tally == Tally { compared: 151 }
}

test "a tie's width is in proportion to the larger density" {
  goal = Goal { first: blank, second: Tissue(1s, 1s, each(1.0e-6, 1000.0)) }
  expect mri.search(one_recovery, [mri.steps(15s, 30s, 100ms)], goal, generous).timings == [20.8s]
}

test "the best contrast is the best within the limits" {
  (goal, limits) = (Goal { first: slow, second: blank }, Limits { ..generous, length: 21.004s })
  best = mri.search(one_recovery, [mri.steps(15s, 30s, 100ms)], goal, limits)
  expect best.timings == [20.2s] and best.tally == Tally { too_long: 90, compared: 61 }
}

test "of tied scans that are equally long, the one with the least energy wins" {
  best = mri.search(
    timings => Sequence([Event.pulse(0s, timings[0], 90.0)] + recovery(25s, 4ms)[1..]),
    [[1ms, 2ms, 4ms]],
    Goal { first: slow, second: blank },
    generous,
  )
  expect best.timings == [4ms]
}
