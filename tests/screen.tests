// A search plays only the timings that its estimates can't rule out. These tests check those
// estimates, and compare the search with one that plays everything.

import mri { Event, Field, Goal, Limits, Readout, Sequence, Spot, Tissue }
import random { Rng }
import /src/estimate { estimate }
import /src/family { Family }
import /src/goal { measure }
import /src/screen { Screen }
import /src/sweep { estimate_with_pauses }
import ./checks { expect_plain_winner }
import ./made_up
import ./plain
import ./samples { generous }

fn any_goal(edit rng: Rng) -> Goal {
  spots = List.filled_by([1, 3, 17][rng.below(3)], _ => made_up.spot(edit rng))
  Goal {
    first: made_up.brisk_tissue(edit rng),
    second: made_up.tissue(edit rng),
    field: Field(spots),
  }
}

test "an estimate matches the plain simulation at any readout" (seed: u64) {
  var rng = random.new(seed)
  (goal, sequence) = (any_goal(edit rng), made_up.brisk_sequence(edit rng))
  if sequence.readout_count == 0 { return }

  readout = rng.below(sequence.readout_count)
  expected = plain.contrast(Goal { ..goal, readout: :index(readout) }, sequence)
  expect estimate(goal, sequence, readout).is_near(expected, 1.0e-12)
}

test "an estimate matches if two rows of spots differ in just one pulse scale" {
  var spots = List.filled(32, Spot {})
  spots[each(16, 17, 31)].pulse_scale = 0.5
  goal = Goal { first: Tissue(1s, 1s), second: Tissue(2s, 5ms), field: Field(spots) }
  sequence = nine_pulses(10ms)
  expect estimate(goal, sequence, 8).is_near(plain.contrast(goal, sequence), 1.0e-12)
}

fn expect_within_margin(goal: Goal, sequence: Sequence) {
  (readout, played) = measure(goal, sequence)
  expect estimate(goal, sequence, readout).is_near(played, Screen(goal).margin(sequence.length))
}

test "an estimate is within the screen's margin of the played contrast" (seed: u64) {
  var rng = random.new(seed)
  (goal, sequence) = (any_goal(edit rng), made_up.sequence(edit rng))
  if sequence.readout_count > 0 { expect_within_margin(goal, sequence) }
}

test "an estimate is within the margin for packed events, and magnets that barely relax or spin" {
  events = [Event.pulse(0s, 1us, 25.0, each(0.0, 40.0)), Event.readout(1us, 1us)]
  slow = Tissue(100h, 100h, shift_hz: each(10_000.3, 1.234567e13, 1.0e100))
  goal = Goal { first: slow, second: Tissue(1s, 1s, 0.0) }
  expect_within_margin(goal, Sequence([Event.repeat(0s, 20_000, 2us, events)]))
}

test "a sweep of pauses matches an estimate for each period" (seed: u64, is_spoiled: Bool) {
  var rng = random.new(seed)
  (goal, before) = (any_goal(edit rng), made_up.brisk_sequence(edit rng, 1))
  var events = made_up.brisk_sequence(edit rng, 1).events
  end = events[events.size - 1].end
  events.push(Event.readout(end, 1ms))
  if is_spoiled { events.push(Event.spoiler(end + 1ms, 1ms)) }

  count = 1 + rng.below(1 << rng.below(8))
  shortest = Sequence(before.events + [Event.repeat(before.length, count, end + 2ms, events)])
  readout = before.readout_count + rng.below(shortest.readout_count - before.readout_count)
  pauses = List.filled_by(1 + rng.below(70), _ => rng.below(9000) * 1us)
  contrasts = estimate_with_pauses(goal, shortest, readout, pauses.map(it => it.float_seconds()))
  expect contrasts.size == pauses.size
  for at in [rng.below(pauses.size), pauses.size - 1] {
    repeat = Event.repeat(before.length, count, end + 2ms + pauses[at], events)
    expect contrasts[at].is_near(
      estimate(goal, Sequence(before.events + [repeat]), readout),
      1.0e-12,
    )
  }
}

// The sequences have to differ only in their periods.
fn expect_sweep_within_margin(goal: Goal, sequences: [Sequence], readout: Size) {
  var family = Family(0, sequences[0], readout)
  for number in 1..sequences.size { expect family.try_add(number, sequences[number], readout) }

  // A member's own margin is at most the family's.
  for at, contrast in family.estimates(goal) {
    (_, played) = measure(Goal { ..goal, readout: :index(readout) }, sequences[at])
    expect contrast.is_near(played, Screen(goal).margin(sequences[at].length))
  }
}

test "a sweep is within the screen's margin of the played contrasts" (seed: u64, is_spoiled: Bool) {
  var rng = random.new(seed)
  (goal, before) = (any_goal(edit rng), made_up.sequence(edit rng, 1))
  body = made_up.sequence(edit rng, 1)
  var events = body.events + [Event.readout(body.length, 1us)]
  if is_spoiled { events.push(Event.spoiler(body.length + 1us, 1us)) }

  count = 1 + rng.below(1 << rng.below(8))
  sequences = List.filled_by(2 + rng.below(40), _ => {
    period = body.length + 1us + made_up.duration(edit rng)
    Sequence(before.events + [Event.repeat(before.length, count, period, events)])
  })

  readout = before.readout_count + rng.below(sequences[0].readout_count - before.readout_count)
  expect_sweep_within_margin(goal, sequences, readout)
}

test "a sweep of tightly packed events is within the margin, for any magnets and any density" {
  var events: List<Event> = [Event.pulse(0s, 1us, 25.0, each(0.0, 40.0)), Event.readout(1us, 1us)]
  if each(false, true) { events.push(Event.spoiler(2us, 1us)) }

  density = each(1.0, 1.0e100, 1.0e-312)
  slow = Tissue(100h, 100h, density, shift_hz: each(0.0, 10_000.3, 1.234567e13, 1.0e100))
  goal = Goal { first: slow, second: Tissue(1s, 1s, 0.0), field: Field.spread(100.0, 3) }
  sequences = [4us, 3us, 7us, 1ms].map(period => Sequence([Event.repeat(0s, 5000, period, events)]))
  expect_sweep_within_margin(goal, sequences, 4999)
}

test "a sweep is within the margin if its fast magnets are the second tissue's, or at one spot" {
  fast = 1.2345678912345e13
  (shift_hz, offset_hz) = each((-fast, 1.0), (0.0, fast), (0.0, -fast))
  goal = Goal {
    first: Tissue(1s, 1s, 0.0),
    second: Tissue(100h, 100h, shift_hz: shift_hz),
    field: Field([Spot { offset_hz: 2.0 }, Spot { offset_hz }]),
  }

  expect_sweep_within_margin(goal, [4ms, 3ms, 7001us].map(period => nine_pulses(period)), 8)
}

test "a sweep of very many repetitions with no turning is within the margin" {
  events = [Event.pulse(0s, 1us, each(25.0, 33.0)), Event.readout(1us, 1us)]
  goal = Goal { first: Tissue(100h, 100h), second: Tissue(1s, 1s, 0.0) }
  sequences = [2us, 3us].map(period => Sequence([Event.repeat(0s, 200_000, period, events)]))
  expect_sweep_within_margin(goal, sequences, 199_999)
}

test "a sweep is within the margin if a short T2 all but spoils its repetitions" {
  brief = Tissue(1s, each(1..=10) * 50us)
  goal = Goal { first: brief, second: Tissue(1s, brief.t2, 0.0) }
  events = [Event.pulse(0s, 2us, 40.0), Event.readout(2us, 2us)]
  sequences = [3ms, 3001us].map(period => Sequence([Event.repeat(0s, 9, period, events)]))
  expect_sweep_within_margin(goal, sequences, 8)
}

test "a short sweep is within the margin if adding up its spots is most of the rounding" {
  events = [Event.pulse(0s, 1us, 60.0), Event.readout(1us, 1us)]
  field = Field.spread(0.0, 300_000)
  goal = Goal { first: Tissue(1s, 1s), second: Tissue(1s, 1s, 0.0), field }
  sequences = [2us, 3us].map(period => Sequence([Event.repeat(0s, 1, period, events)]))
  expect_sweep_within_margin(goal, sequences, 0)
}

// These are too long to play. But two estimates that are each within the margin of the played
// contrast have to be within twice that of each other.
test "a sweep and an estimate agree, even if the magnets grow far past their size at rest" (
  seed: u64,
) {
  var rng = random.new(seed)
  count = 1 + rng.below(1 << rng.below(27))

  // The flips only add up if the magnets make nearly whole turns between them.
  shift_hz = 1.0e6 * F64(rng.below(1 << rng.below(10))) + 2.0e4 * rng.float() / F64(count)
  var tissues = [made_up.growing_tissue(edit rng, count, shift_hz), Tissue(1s, 1s, 0.0)]
  rng.shuffle(edit tissues)

  goal = Goal { first: tissues[0], second: tissues[1] }
  events = [Event.pulse(0s, 1us, made_up.growing_flip(edit rng, count)), Event.readout(1us, 1us)]
  short = Sequence([Event.repeat(0s, count, 7us, events)])
  long = Sequence([Event.repeat(0s, count, 10us, events)])
  swept = estimate_with_pauses(goal, short, count - 1, [3.0e-6])[0]
  expect swept.is_near(estimate(goal, long, count - 1), 2.0 * Screen(goal).margin(long.length))
}

fn nine_pulses(period: Duration, start: Duration = 0s) -> Sequence {
  Sequence([Event.repeat(start, 9, period, [Event.pulse(0s, 1ms, 40.0), Event.readout(2ms, 1ms)])])
}

test "the screen keeps every winner when only rounding separates the contrasts" (seed: u64) {
  var rng = random.new(seed)
  goal = Goal { ..any_goal(edit rng), second: made_up.brisk_tissue(edit rng) }

  // The magnets all but come to rest in each period. A new start makes a new family.
  sequences = List.filled_by(60, at => nine_pulses(400ms + rng.below(600) * 1ms, at.isqrt() * 1ms))

  var screen = Screen(goal)
  for number, sequence in sequences { screen.add(number, sequence) }

  screen.finish()
  finalists = screen.finalists()
  played = sequences.map(sequence => measure(goal, sequence).1)
  for number, contrast in played {
    if contrast == played.max() { expect finalists.has(number) }
  }
}

test "the screen drops all but the winner when the contrasts are far apart" {
  goal = Goal { first: Tissue(600ms, 10ms), second: Tissue(950ms, 10ms) }
  sequences = mri.steps(100ms, 3s, 100ms).map(period => nine_pulses(period))
  var screen = Screen(goal)
  for number, sequence in sequences { screen.add(number, sequence) }
  screen.finish()
  winner = sequences.find_max_by(it => measure(goal, it).1) else never
  expect screen.finalists() == [winner]
  expect screen.runners_up(measure(goal, sequences[winner]).1).is_empty()
}

// The timings are the inversion time, the echo spacing and the repetition time.
fn fast_spin_echo(timings: [Duration], is_spoiled: Bool) -> Sequence {
  (inversion, spacing, period) = (timings[0], timings[1], timings[2])
  echo = [Event.pulse(0s, 1ms, 160.0, 90.0), Event.readout(spacing / 2, 1ms)]
  train = Event.repeat(inversion + spacing / 2, 3, spacing, echo)
  ending = if is_spoiled { Event.spoiler(train.end, 1ms) } else { Event.wait(train.end, 1ms) }
  events = [Event.pulse(0s, 1ms, 180.0), Event.pulse(inversion, 1ms, 90.0), train, ending]
  Sequence([Event.pulse(0s, 1ms, 45.0), Event.repeat(2ms, 4, period, events)])
}

test "the suggestion is the best that the plain simulation finds" (seed: u64, is_spoiled: Bool) {
  var rng = random.new(seed)
  readout = rng.below(12)
  goal = Goal {
    ..any_goal(edit rng),
    field: Field([made_up.spot(edit rng)]),
    readout: :index(readout),
  }

  var allowed = [mri.steps(2ms, 8ms, 3ms), mri.steps(2ms, 4ms, 2ms), mri.steps(14ms, 50ms, 3ms)]
  rng.shuffle(edit allowed[2])

  var most = 0.0
  for inversion in allowed[0] {
    for spacing in allowed[1] {
      for period in allowed[2].filter(period => period < 50ms) {
        sequence = fast_spin_echo([inversion, spacing, period], is_spoiled) catch _ { continue }
        most = max(most, plain.contrast(goal, sequence))
      }
    }
  }

  // Listing each choice many times gives every part of the search a good number of them.
  allowed[0] = allowed[0].repeat(8)
  limits = Limits { length: 200ms, energy: F64.infinity() }
  turn = rng.below(3)
  allowed.rotate_right(turn)
  best = mri.search(
    timings => fast_spin_echo(timings[turn..] + timings[..turn], is_spoiled),
    allowed,
    goal,
    limits,
  )
  expect best.contrast.is_near(most, 1.0e-12)
  expect plain.contrast(goal, best.sequence).is_near(most, 1.0e-12)
}

// Three million small pulses, whose flip is in proportion to the one timing.
fn small_pulses(timings: [Duration]) -> Sequence {
  pulse = Event.pulse(0s, 1us, timings[0].float_seconds() / 100.0)
  Sequence([Event.repeat(0s, 3_000_000, 1us, [pulse]), Event.readout(3s, 1us)])
}

test "the better of two close timings wins, though the magnets have grown a thousandfold" {
  set_time_limit(120s)
  goal = Goal { first: Tissue(1us, 100h), second: Tissue(1s, 1s, 0.0) }
  limits = Limits { length: 4s, energy: small_pulses([4s]).energy }
  close = [3_564_692us, 3_564_693us].list()
  alone = close.map(timing => mri.search(small_pulses, [[timing]], goal, limits).contrast)

  // The rest take too much energy. They're there so that the first two share a screen.
  best = mri.search(small_pulses, [close + List.filled(254, 5s)], goal, limits)
  expect best.contrast == alone.max()
}

test "a search of any sequences picks just what playing each of them would" (seed: u64) {
  var rng = random.new(seed), sequences = List<Sequence>()
  for _ in 0..4 {
    (before, body) = (made_up.sequence(edit rng, 1), made_up.sequence(edit rng, 2))
    count = 1 + rng.below(40)
    for _ in 0..1 + rng.below(6) {
      period = max(body.length + rng.below(2) * made_up.duration(edit rng), 1us)
      repeat = Event.repeat(before.length, count, period, body.events)
      sequences.push(Sequence(before.events + [repeat]))
    }
  }

  readouts: List<Readout> = [:last, :strongest, :index(rng.below(30))]
  goal = Goal { ..any_goal(edit rng), readout: readouts[rng.below(3)] }
  limits = Limits { ..generous, length: (1 << 60) * 1us }
  expect_plain_winner(sequences, 3000, goal, limits)
}

test "with gradients, estimates and sweeps are within the margin" (seed: u64) {
  var rng = random.new(seed)
  (goal, unit) = (any_goal(edit rng), 1 + rng.below(4))
  before = made_up.echoing_sequence(edit rng, 1, 20, unit)
  body = made_up.echoing_sequence(edit rng, 1, 8, unit)
  events = body.events + [Event.readout(body.length, 1us)]
  count = 1 + rng.below(1 << rng.below(6))
  sequences = List.filled_by(1 + rng.below(3), _ => {
    period = body.length + 1us + made_up.duration(edit rng)
    Sequence(before.events + [Event.repeat(before.length, count, period, events)])
  })

  readout = before.readout_count + rng.below(sequences[0].readout_count - before.readout_count)
  expect_sweep_within_margin(goal, sequences, readout)
}

test "a sweep is within the margin if each period has a grid of its own" {
  events = [Event.pulse(0s, 1us, 30.0), Event.readout(1us, 1us), Event.gradient(2us, 1us, 1)]
  sequences = [9us, 3us, 40us, 1ms].map(period => Sequence([Event.repeat(0s, 700, period, events)]))
  goal = Goal { first: Tissue(60us, 20us), second: Tissue(5us, each(10us, 1s), 0.1) }
  expect_sweep_within_margin(goal, sequences, 699)
}
