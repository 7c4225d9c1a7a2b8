import mri { Event, Field, Goal, Limits, SearchError, Sequence, SequenceError, Tally, Tissue }
import random
import ./checks { contrast_at }
import ./made_up
import ./plain
import ./samples { brain, generous }

// A pulse, and a readout after the one timing.
fn decay(timings: [Duration]) -> Sequence {
  Sequence([Event.pulse(0s, 1ms, 90.0), Event.readout(timings[0], 1ms)])
}

fn t2_goal() -> Goal { Goal { first: Tissue(1s, 50ms), second: Tissue(1s, 100ms) } }

test "the best echo time is the one that calculus gives" {
  // exp(-t/100) - exp(-t/50) peaks at 0.25, when t is 100 ln 2 = 69.3 ms.
  best = mri.search(decay, [mri.steps(0s, 200ms, 100us)], t2_goal(), generous)
  expect best.timings == [69300us] and best.contrast.is_near(0.25, 1.0e-7)
  expect best.tally == Tally { invalid: 10, compared: 1991 }
}

test "a sequence may take exactly as long as the limit, and no longer" {
  allowed = [mri.steps(10ms, 100ms, 10ms)]
  expect mri.search(decay, allowed, t2_goal(), Limits { ..generous, length: 41ms }).timings
    == [40ms]
  best = mri.search(decay, allowed, t2_goal(), Limits { ..generous, length: 40999us })
  expect best.timings == [30ms] and best.tally == Tally { too_long: 7, compared: 3 }
}

// A longer pulse takes less energy, but delays the readout past the best time.
fn slow_pulse(timings: [Duration]) -> Sequence {
  Sequence([Event.pulse(0s, timings[0], 90.0), Event.readout(timings[0] + 70ms, 1ms)])
}

test "a sequence may take exactly as much energy as the limit, and no more" {
  allowed = [mri.steps(1ms, 5ms, 1ms)]
  energy = slow_pulse([3ms]).energy
  expect mri.search(slow_pulse, allowed, t2_goal(), Limits { ..generous, energy }).timings == [3ms]
  best =
    mri.search(slow_pulse, allowed, t2_goal(), Limits { ..generous, energy: energy.nextafter(0.0) })
  expect best.timings == [4ms] and best.tally == Tally { too_much_energy: 3, compared: 2 }
}

test "the energy that's limited is that of every pulse, played one by one" (seed: u64) {
  var rng = random.new(seed)
  sequence = made_up.sequence(edit rng)
  expect sequence.energy.is_near(plain.energy(sequence), 1.0e-9 * sequence.energy)
}

test "a tie goes to the shorter scan, then to less energy, and then to the first listed" {
  twins = Goal { first: Tissue(1s, 1s), second: Tissue(1s, 1s) }
  best = mri.search(
    timings => Sequence([Event.pulse(0s, timings[1], 90.0), Event.readout(timings[0], 1ms)]),
    [[30ms, 10ms, 20ms], [1ms, 3ms, 2ms], [8s, 7s]],
    twins,
    generous,
  )
  expect best.timings == [10ms, 3ms, 8s] and best.contrast == 0.0
}

test "the first listed wins a tie, even if the period is the first timing" {
  twins = Goal { first: Tissue(1s, 1s), second: Tissue(1s, 1s) }
  best = mri.search(
    timings => unspoiled_scan([1ms, timings[1], timings[0]]),
    [mri.steps(10ms, 40ms, 1ms).reversed(), mri.steps(1ms, 40ms, 1ms).reversed()],
    twins,
    generous,
  )
  expect best.timings == [10ms, 8ms] and best.tally == Tally { invalid: 527, compared: 713 }
}

test "timings that differ only after the readout tie exactly" {
  // The longer periods start the magnets all but at their steady state.
  goal = Goal { first: Tissue(100ms, 50ms), second: Tissue(110ms, 60ms, 0.1), readout: :index(0) }
  swapped = Goal { ..goal, first: Tissue(100ms, 50ms, 1.0), second: Tissue(130ms, 60ms, 0.9) }
  periods = mri.steps(1s, 5s, 50ms).reversed()
  expect mri.search(unspoiled_scan, [[1ms], [9ms], periods], each(goal, swapped), generous).timings
    == [1ms, 9ms, 1s]
}

test "repetitions after the readout don't sway a tie" {
  events = [Event.pulse(0s, 1ms, 40.0), Event.readout(2ms, 1ms)]
  goal = Goal { ..t2_goal(), field: Field.spread(70.0, 3), readout: :index(each(20, 33, 39)) }
  best = mri.search(
    timings => Sequence([Event.repeat(0s, timings[0] / 7ms, 7ms, events)]),
    [mri.steps(280ms, 700ms, 7ms)],
    goal,
    generous,
  )
  expect best.timings == [280ms]
}

test "pulses after the readout don't sway a tie, in a field of hundreds of spots" {
  // The gaps are 1 ms, 3 ms, 5 ms and so on. The timing is the last gap, which may be a new one.
  events =
    decay([20ms]).events + List.filled_by(30, at => Event.pulse(30ms + at * at * 1ms, 1ms, 30.0))
  goal = Goal { ..t2_goal(), field: Field.spread(20.0, each(300, 400, 500)) }
  shorter = each(2ms, 3ms)
  best = mri.search(
    timings => Sequence(events + [Event.pulse(871ms + timings[0], 1ms, 30.0)]),
    [[shorter, shorter + 1ms]],
    goal,
    generous,
  )
  expect best.timings == [shorter]
}

test "no later event changes the last bit of a contrast, in a field of any size" (seed: u64) {
  var rng = random.new(seed)
  opening = made_up.brisk_sequence(edit rng, 1)
  events = opening.events
    + [Event.pulse(opening.length, 1ms, 70.0), Event.readout(opening.length + 1ms, 1ms)]
  (short, later) = (Sequence(events), made_up.sequence(edit rng, 1, most_events: 60))
  ending = Event.repeat(short.length, 1, later.length + 1us, later.events)
  long = Sequence([Event.repeat(0s, 1 + rng.below(3), ending.end, events + [ending])])

  goal = Goal {
    first: made_up.brisk_tissue(edit rng),
    second: made_up.tissue(edit rng),
    field: Field(List.filled_by(1 + rng.below(600), _ => made_up.spot(edit rng))),
    readout: :index(rng.below(short.readout_count)),
  }

  expect mri.search(_ => long, [], goal, generous).contrast
    == mri.search(_ => short, [], goal, generous).contrast
}

// Has a readout at each multiple of the timing, up to 200 ms.
fn echoes(timings: [Duration]) -> Sequence {
  listen = Event.repeat(timings[0], 200ms / timings[0], timings[0], [Event.readout(0s, 1ms)])
  Sequence([Event.pulse(0s, 1ms, 90.0), listen])
}

test "contrast is measured at the readout that the goal names" {
  allowed: [List<Duration>] = [[10ms, 33ms, 150ms]]
  last = mri.search(echoes, allowed, t2_goal(), generous)
  expect last.timings == [150ms] and last.readout == 0
  strongest = mri.search(echoes, allowed, Goal { ..t2_goal(), readout: :strongest }, generous)
  expect strongest.timings == [10ms] and strongest.readout == 6
  second = mri.search(echoes, allowed, Goal { ..t2_goal(), readout: :index(1) }, generous)
  expect second.timings == [33ms] and second.tally == Tally { no_readout: 1, compared: 2 }
}

test "the strongest readout may be the first or the last" {
  (times, readout) = each(([70ms, 200ms, 300ms], 0), ([5ms, 10ms, 70ms], 2))
  sequence = Sequence([Event.pulse(0s, 1ms, 90.0)] + times.map(at => Event.readout(at, 1ms)))
  best = mri.search(_ => sequence, [], Goal { ..t2_goal(), readout: :strongest }, generous)
  expect best.readout == readout and best.contrast.is_near((-0.7).exp() - (-1.4).exp(), 1.0e-12)
}

// A pulse, and then readouts with no gaps between them.
fn close_readouts(start: Duration, count: Int, period: Duration) -> Sequence {
  listen = Event.repeat(start, count, period, [Event.readout(0s, period)])
  Sequence([Event.pulse(0s, 2ms, 90.0), listen])
}

test "the strongest readout is found among others that are nearly as strong" {
  goal = Goal { ..brain, readout: :strongest }
  best = mri.search(_ => close_readouts(2ms, 2000, 100us), [], goal, generous)
  expect best.readout == 348 and best.contrast.is_near(0.1118015225, 5.0e-11)
}

test "the strongest readout is the first with the most contrast, to the last bit" (seed: u64) {
  var rng = random.new(seed)

  // The contrast peaks at 2·T2·ln 2. The longer T2 is, the less it changes between readouts there,
  // until only rounding tells them apart.
  t2 = (10_000 + rng.below(10_000 << rng.below(18))) * 1us
  density = 10.0.powi(rng.below(25) - 12)
  var tissues = [Tissue(t2, t2, density), Tissue(t2, 2 * t2, density)]
  rng.shuffle(edit tissues)

  count = 1 + rng.below(30)
  peak = 1ms + (t2.micros() * 1_386_294_361 / 1_000_000_000) * 1us
  sequence = close_readouts(peak - rng.below(count + 1) * 1us, count, 1us)
  (goal, limits) =
    (Goal { first: tissues[0], second: tissues[1] }, Limits { ..generous, length: 9h })
  contrasts = List.filled_by(count, at => {
    mri.search(_ => sequence, [], Goal { ..goal, readout: :index(at) }, limits).contrast
  })

  best = mri.search(_ => sequence, [], Goal { ..goal, readout: :strongest }, limits)
  expect best.contrast == contrasts.max() and best.readout == contrasts.find(best.contrast)
}

test "when nothing fits, the failure says why" {
  problem = SearchError.nothing_fits(Tally { invalid: 1, too_long: 2, too_much_energy: 1 })
  expect mri.search(decay, [[0s, 5ms, 1s, 2s]], t2_goal(), Limits {
    length: 1s,
    energy: 1.0,
  }) fails SearchError.nothing_fits(Tally {
    invalid: 1,
    too_long: 2,
    too_much_energy: 1,
    no_readout: 0,
    compared: 0,
  })

  expect "{problem}"
    == "no timings fit: 1 made no valid sequence, 2 took too long, "
      + "1 took too much energy and 0 lacked the readout"

  goal = Goal { ..t2_goal(), readout: each(:last, :strongest, :index(0)) }
  expect mri.search(_ => Sequence([]), [], goal, generous) fails SearchError.nothing_fits(Tally {
    no_readout: 1,
    ..,
  })
}

test "a mistake in the request is reported" {
  goal = t2_goal()
  expect mri.search(decay, [[5ms]], goal, Limits {
    ..generous,
    energy: F64.nan(),
  }) fails SearchError.bad_limits

  expect mri.search(decay, [[5ms]], goal, Limits {
    ..generous,
    length: -1us,
  }) fails SearchError.bad_limits

  expect mri.search(decay, [[5ms], []], goal, generous) fails SearchError.no_choices(1)
  expect mri.search(
    decay,
    List.filled(19, mri.steps(1s, 10s, 1s)),
    goal,
    generous,
  ) fails SearchError.too_many_combinations
  expect mri.search(
    _ => Sequence([Event.pulse(0s, 1ms, F64.nan())]),
    [],
    goal,
    generous,
  ) fails SequenceError.bad_angle
}

// The timings are the pulse's duration, the readout's start and the period.
fn unspoiled_scan(timings: [Duration]) -> Sequence {
  events = [Event.pulse(0s, timings[0], 40.0), Event.readout(timings[1], 2ms)]
  Sequence([Event.repeat(0s, 4, timings[2], events)])
}

test "no allowed timings within the limits beat the suggestion" (seed: u64) {
  var rng = random.new(seed)
  allowed = [5000, 40_000, 100_000].map(
    most => List.filled_by(1 + rng.below(10), _ => (1 + rng.below(most)) * 1us)
  )
  limits = Limits { length: rng.below(600) * 1ms, energy: 40.0 * rng.float() }
  spots = List.filled_by(1 + rng.below(3), _ => made_up.spot(edit rng))
  goal = Goal {
    first: made_up.tissue(edit rng),
    second: made_up.tissue(edit rng),
    field: Field(spots),
  }

  contrasts = timings_that_fit(allowed, goal, spots, limits)
  if contrasts.is_empty() {
    expect mri.search(unspoiled_scan, allowed, goal, limits) fails SearchError.nothing_fits(_)
    return
  }

  best = mri.search(unspoiled_scan, allowed, goal, limits)
  expect best.tally.compared == contrasts.size
  expect contrasts.any(
    ((timings, contrast)) => timings == best.timings and contrast.is_near(best.contrast, 1.0e-9)
  )
  expect contrasts.all(((_, contrast)) => contrast <= best.contrast + 1.0e-9)
}

// Lists the timings of `unspoiled_scan` that are valid and within the limits, with their contrasts.
fn timings_that_fit(
  allowed: [List<Duration>],
  goal: Goal,
  spots: [mri.Spot],
  limits: Limits,
) -> List<(List<Duration>, F64)> {
  var found = List<(List<Duration>, F64)>()
  for pulse in allowed[0] {
    for echo in allowed[1] {
      for period in allowed[2] {
        if pulse > echo or echo + 2ms > period or 4 * period > limits.length { continue }
        sequence = unspoiled_scan([pulse, echo, period])
        if plain.energy(sequence) > limits.energy { continue }

        contrast = plain.contrasts(sequence, goal.first, goal.second, spots)[3]
        found.push(([pulse, echo, period], contrast))
      }
    }
  }

  found
}

// A brisk scan of this many repetitions, whose first readout is after the same events for any.
fn settling_scan(body: Sequence, count: Int) -> Sequence {
  events =
    body.events + [Event.pulse(body.length, 1ms, 70.0), Event.readout(body.length + 1ms, 1ms)]
  Sequence([Event.repeat(0s, count, body.length + 3ms, events)])
}

test "skipping settled repetitions moves a contrast no more than rounding does" (seed: u64) {
  var rng = random.new(seed)
  sequence = settling_scan(made_up.brisk_sequence(edit rng, rng.below(2)), 1 + rng.below(120))
  spots = List.filled_by(1 + rng.below(3), _ => made_up.spot(edit rng))
  (first, second) = (made_up.brisk_tissue(edit rng), made_up.brisk_tissue(edit rng))
  at = rng.below(sequence.readout_count)
  expect contrast_at(at, Goal { first, second, field: Field(spots) }, sequence)
    .is_near(plain.contrasts(sequence, first, second, spots)[at], 1.0e-12)
}

test "neither later repetitions nor how the readout is named change a contrast" (seed: u64) {
  var rng = random.new(seed)
  body = made_up.echoing_sequence(edit rng, rng.below(2), rng.below(3))
  count = 1 + rng.below(1 << rng.below(7))
  (short, long) = (settling_scan(body, count), settling_scan(body, count + rng.below(40)))
  goal = Goal {
    first: Tissue((1 + rng.below(9)) * 1ms, 2ms),
    second: Tissue((1 + rng.below(9)) * 1ms, 3ms, 0.4),
    field: Field(List.filled_by(1 + rng.below(1 << rng.below(7)), _ => made_up.spot(edit rng))),
  }

  last = mri.search(_ => short, [], goal, generous)
  expect last.contrast == contrast_at(last.readout, goal, long)

  strongest = mri.search(_ => long, [], Goal { ..goal, readout: :strongest }, generous)
  expect strongest.contrast == contrast_at(strongest.readout, goal, long)
  expect strongest.contrast >= last.contrast
}

test "nothing after the goal's readout is played, however long it is" {
  forever = Event.repeat(0s, 1 << 40, 2us, [Event.pulse(0s, 1us, 30.0), Event.readout(1us, 1us)])
  sequence = Sequence([Event.repeat(0s, each(1, 2), forever.end, [forever])])
  goal = Goal { first: Tissue(900h, 900h), second: Tissue(1s, 1s, 0.0), readout: :index(2) }
  best = mri.search(_ => sequence, [], goal, Limits { ..generous, length: sequence.length })
  expect best.contrast.is_near(1.0, 1.0e-9)
}

test "with many averages, settling doesn't move the edge of a tie" {
  // The contrast creeps up by a tenth of a tie's width or less with each repetition near the edge.
  (slow, blank) = (Tissue(1s, 1s), Tissue(1s, 1s, 0.0))
  limits = Limits { ..generous, averages: 64 }
  best = mri.search(
    timings => {
      pause = Event.repeat(2ms, timings[0] / 10ms, 10ms, [])
      saturation = [Event.pulse(0s, 1ms, 90.0), Event.spoiler(1ms, 1ms), pause]
      Sequence(
        saturation + [Event.pulse(pause.end, 1us, 90.0), Event.readout(pause.end + 1us, 1us)]
      )
    },
    [mri.steps(22.7s, 23s, 10ms) + [50s]],
    Goal { first: slow, second: blank },
    limits,
  )

  // Eight times what's still to recover falls below 1e-9 after 22.803 s.
  expect best.timings == [22.81s] and best.averages == 64
}
