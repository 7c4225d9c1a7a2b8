import mri { Event, Goal, Limits, SearchError, Sequence, SequenceError, Tally, Tissue }

const generous = Limits { length: 1h, energy: F64.infinity() }

// A pulse, and a readout after the one timing.
fn decay(timings: [Duration]) -> Sequence {
  Sequence([Event.pulse(0s, 1ms, 90.0), Event.readout(timings[0], 1ms)])
}

fn t2_goal() -> Goal { Goal { first: Tissue(1s, 50ms), second: Tissue(1s, 100ms) } }

test "the best echo time is the one that calculus gives" {
  // exp(-t/100) - exp(-t/50) peaks at 0.25, when t is 100 ln 2 = 69.3 ms.
  best = mri.search(decay, [mri.steps(0s, 200ms, 100us)], t2_goal(), generous)
  expect best.timings == [69300us] and best.contrast.is_near(0.25, 1.0e-7)
  expect best.tally == Tally { invalid: 10, compared: 1991 }
}

test "a sequence may take exactly as long as the limit, and no longer" {
  allowed = [mri.steps(10ms, 100ms, 10ms)]
  expect mri.search(decay, allowed, t2_goal(), Limits { ..generous, length: 41ms }).timings
    == [40ms]
  best = mri.search(decay, allowed, t2_goal(), Limits { ..generous, length: 40999us })
  expect best.timings == [30ms] and best.tally == Tally { too_long: 7, compared: 3 }
}

// A longer pulse takes less energy, but delays the readout past the best time.
fn slow_pulse(timings: [Duration]) -> Sequence {
  Sequence([Event.pulse(0s, timings[0], 90.0), Event.readout(timings[0] + 70ms, 1ms)])
}

test "a sequence may take exactly as much energy as the limit, and no more" {
  allowed = [mri.steps(1ms, 5ms, 1ms)]
  energy = slow_pulse([3ms]).energy
  expect mri.search(slow_pulse, allowed, t2_goal(), Limits { ..generous, energy }).timings == [3ms]
  best =
    mri.search(slow_pulse, allowed, t2_goal(), Limits { ..generous, energy: energy.nextafter(0.0) })
  expect best.timings == [4ms] and best.tally == Tally { too_much_energy: 3, compared: 2 }
}

test "a tie goes to the shorter scan, then to less energy, and then to the first listed" {
  twins = Goal { first: Tissue(1s, 1s), second: Tissue(1s, 1s) }
  best = mri.search(
    timings => Sequence([Event.pulse(0s, timings[1], 90.0), Event.readout(timings[0], 1ms)]),
    [[30ms, 10ms, 20ms], [1ms, 3ms, 2ms], [8s, 7s]],
    twins,
    generous,
  )
  expect best.timings == [10ms, 3ms, 8s] and best.contrast == 0.0
}

// Has a readout at each multiple of the timing, up to 200 ms.
fn echoes(timings: [Duration]) -> Sequence {
  listen = Event.repeat(timings[0], 200ms / timings[0], timings[0], [Event.readout(0s, 1ms)])
  Sequence([Event.pulse(0s, 1ms, 90.0), listen])
}

test "contrast is measured at the readout that the goal names" {
  allowed: [List<Duration>] = [[10ms, 33ms, 150ms]]
  last = mri.search(echoes, allowed, t2_goal(), generous)
  expect last.timings == [150ms] and last.readout == 0
  strongest = mri.search(echoes, allowed, Goal { ..t2_goal(), readout: :strongest }, generous)
  expect strongest.timings == [10ms] and strongest.readout == 6
  second = mri.search(echoes, allowed, Goal { ..t2_goal(), readout: :index(1) }, generous)
  expect second.timings == [33ms] and second.tally == Tally { no_readout: 1, compared: 2 }
}

test "when nothing fits, the failure says why" {
  problem = SearchError.nothing_fits(Tally { invalid: 1, too_long: 2, too_much_energy: 1 })
  expect mri.search(decay, [[0s, 5ms, 1s, 2s]], t2_goal(), Limits {
    length: 1s,
    energy: 1.0,
  }) fails SearchError.nothing_fits(Tally {
    invalid: 1,
    too_long: 2,
    too_much_energy: 1,
    no_readout: 0,
    compared: 0,
  })

  expect "{problem}"
    == "no timings fit: 1 made no valid sequence, 2 took too long, "
      + "1 took too much energy and 0 lacked the readout"

  goal = Goal { ..t2_goal(), readout: each(:last, :strongest, :index(0)) }
  expect mri.search(_ => Sequence([]), [], goal, generous) fails SearchError.nothing_fits(Tally {
    no_readout: 1,
    ..,
  })
}

test "a mistake in the request is reported" {
  goal = t2_goal()
  expect mri.search(decay, [[5ms]], goal, Limits {
    ..generous,
    energy: F64.nan(),
  }) fails SearchError.bad_limits

  expect mri.search(decay, [[5ms]], goal, Limits {
    ..generous,
    length: -1us,
  }) fails SearchError.bad_limits

  expect mri.search(decay, [[5ms], []], goal, generous) fails SearchError.no_choices(1)
  expect mri.search(
    decay,
    List.filled(19, mri.steps(1s, 10s, 1s)),
    goal,
    generous,
  ) fails SearchError.too_many_combinations
  expect mri.search(
    _ => Sequence([Event.pulse(0s, 1ms, F64.nan())]),
    [],
    goal,
    generous,
  ) fails SequenceError.bad_angle
}
