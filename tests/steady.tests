import mri { Event, Field, Sequence, Spot, Tissue }
import random
import /src/effect { Effect, apply, steady_state }
import /src/factors { TissueFactors }
import /src/layout { Group }
import /src/plan { Plan }
import /src/response { Response }
import /src/steady { lanes_away }
import /src/voxel { one_point_each }
import ./made_up
import ./plain
import ./samples { fluid, white }

fn spoiled(at: Duration, count: Int, period: Duration, flip: F64) -> Event {
  Event.repeat(at, count, period, [
    Event.pulse(0s, 2us, flip),
    Event.readout(2us, 2us),
    Event.spoiler(4us, 2us),
  ])
}

// With spoiling, z's distance from Ernst's value shrinks by the same factor in each repetition.
fn ernst_repetitions(
  period: Duration,
  flip: F64,
  t1: Duration,
  tolerance: F64,
  from_z: F64 = 1.0,
) -> Int {
  e1 = (-period.float_seconds() / t1.float_seconds()).exp()
  factor = e1 * flip.to_radians().cos()
  distance = (from_z - (1.0 - e1) / (1.0 - factor)).abs()
  ((tolerance / distance).ln() / factor.ln()).ceil().to_int() else panic("it's a small number")
}

test "each tissue settles when Ernst's formula says" {
  tolerance = each(0.01, 1.0e-6)
  tissues = List.filled_by(150, index => Tissue(200ms + index * 20ms, 50ms))
  scan =
    mri.simulate(Sequence([spoiled(0s, 200, 20ms, 30.0)]), tissues, steady_tolerance: tolerance)
  for index, tissue in tissues {
    expect scan.steady_after(index) == ernst_repetitions(20ms, 30.0, tissue.t1, tolerance)
  }
}

test "a repeat that ends one repetition too soon hasn't settled" {
  needed = ernst_repetitions(20ms, 30.0, 1s, 0.001)
  tissues = [Tissue(1s, 50ms)]
  expect mri.simulate(Sequence([spoiled(0s, needed, 20ms, 30.0)]), tissues).steady_after(0)
    == needed
  expect mri.simulate(Sequence([spoiled(0s, needed - 1, 20ms, 30.0)]), tissues).steady_after(0)
    is none
}

test "a slow drift isn't mistaken for a steady state" {
  // Each repetition changes z by far less than the tolerance, but z has most of its way still to
  // go.
  scan = mri.simulate(Sequence([spoiled(0s, 500, 100us, 1.0)]), [Tissue(4s, 2s)])
  expect scan.steady_after(0) is none
}

test "a magnet that's flipped back and forth and barely relaxes never settles" {
  forever = (1 << 60) * 1us
  flips = Event.repeat(0s, 10, 1us, [Event.pulse(0s, 1us, 180.0)])
  expect mri.simulate(Sequence([flips]), [Tissue(forever, forever)]).steady_after(0) is none
}

test "a tissue that's left at rest is steady from the start" {
  sequence = Sequence([Event.repeat(each(0s, 1s), 3, 1ms, [])])
  scan = mri.simulate(sequence, [Tissue(1s, 50ms)], steady_tolerance: each(0.001, 1.0e-14))
  expect scan.steady_after(0) == 0
}

test "each repeat has its own note, and an inner one's is for its slowest run" {
  // The inner repeat's first run starts inverted, and its later ones start from rest.
  outer = Event.repeat(2us, 3, 60s, [spoiled(0s, 100, 20ms, 30.0)])
  sequence = Sequence([Event.pulse(0s, 2us, 180.0), outer, spoiled(outer.end, 2, 20ms, 30.0)])
  scan = mri.simulate(sequence, [Tissue(1s, 50ms), Tissue(2s, 50ms)])
  expect scan.repeat_count == 3
  for index, t1 in [1s, 2s] {
    expect scan.steady_after(index, 0) == 1
    expect scan.steady_after(index, 1) == ernst_repetitions(20ms, 30.0, t1, 0.001, from_z: -1.0)
    expect scan.steady_after(index, 2) is none
  }
}

test "an inner repeat is watched again after a run in which it settled" {
  inner = spoiled(0s, 100, 20ms, 30.0)
  outer = Event.repeat(0s, 2, 60s, [inner, Event.pulse(60s - 2us, 2us, 180.0)])
  scan = mri.simulate(Sequence([outer]), [Tissue(1s, 50ms)])
  expect scan.steady_after(0, 1) == ernst_repetitions(20ms, 30.0, 1s, 0.001, from_z: -1.0)
}

test "random repeats settle when the plain simulation says" (seed: u64) {
  var rng = random.new(seed)
  (before, body) = (made_up.sequence(edit rng, 0), made_up.sequence(edit rng, 1))
  event = Event.repeat(before.length, 1 + rng.below(30), body.length + 10us, body.events)
  :repeat(repeat) = event.action else panic("it was made as a repeat")

  // These relax within a few periods, so that some settle in time and some don't.
  tissues = List.filled_by(1 + rng.below(6), _ => {
    Tissue(repeat.period * (1 + rng.below(8)) / 2, repeat.period * (1 + rng.below(8)) / 2)
  })

  spots = List.filled_by(1 + rng.below(12), _ => made_up.spot(edit rng))
  scan = mri.simulate(Sequence(before.events + [event]), tissues, Field(spots))

  // The plain simulation would take too long to settle the inner repeats, so it gets their events.
  outer_only = Event.repeat(event.start, repeat.count, repeat.period, made_up.listed(body))
  for index, tissue in tissues {
    expect [scan.steady_after(index)]
      == plain.notes(Sequence(before.events + [outer_only]), tissue, spots, 0.001)
  }
}

test "nested repeats settle when the plain simulation says" (seed: u64) {
  var rng = random.new(seed)
  sequence = made_up.brisk_sequence(edit rng)
  tissues = List.filled_by(1 + rng.below(4), _ => made_up.brisk_tissue(edit rng))
  spots = List.filled_by(1 + rng.below(12), _ => made_up.spot(edit rng))
  tolerance = [0.1, 0.001, 1.0e-7][rng.below(3)]
  scan = mri.simulate(sequence, tissues, Field(spots), tolerance)
  for index, tissue in tissues {
    expect List.filled_by(scan.repeat_count, repeat => scan.steady_after(index, repeat))
      == plain.notes(sequence, tissue, spots, tolerance)
  }
}

test "a tissue waits for its slowest spot, wherever that is among thousands" {
  var spots = List.filled(3000, Spot {})
  spots[each(0, 31, 512, 1700, 2999)].pulse_scale = 0.5
  scan = mri.simulate(Sequence([spoiled(0s, 200, 20ms, 60.0)]), [Tissue(1s, 50ms)], Field(spots))
  expect scan.steady_after(0) == ernst_repetitions(20ms, 30.0, 1s, 0.001)
}

test "settling in one repeat doesn't sway the note on the next, however fine the tolerance" {
  // Only the two nudges together take the magnet out of tolerance, and it has no time to relax.
  tolerance = each(0.001, 1.0e-6, 1.0e-9)
  (small, large) = (1.0e-5 * tolerance, (1.0 - 0.5e-5) * tolerance)
  sequence = Sequence([
    Event.pulse(0s, 1us, small.to_degrees()),
    Event.repeat(1us, 2, 1us, []),
    Event.pulse(3us, 1us, large.to_degrees()),
    Event.repeat(4us, 2, 1us, []),
  ])

  scan = mri.simulate(sequence, [Tissue(1h, 1h)], steady_tolerance: tolerance)
  expect scan.steady_after(0, 0) == 0 and scan.steady_after(0, 1) is none
}

// Tips the magnets at the start of each period, and back again at its end.
fn tipped_and_back(count: Int, period: Duration, flip: F64, phase: F64) -> Sequence {
  events = [Event.pulse(0s, 1us, flip, phase), Event.pulse(period - 1us, 1us, -flip, phase)]
  Sequence([Event.repeat(0s, count, period, events)])
}

test "a tissue whose T2 is far longer than its T1 settles when the plain simulation says" {
  (sequence, tissue) = (tipped_and_back(100_000, 10ms, 50.0, 45.0), Tissue(10ms, 100s))
  expect mri.simulate(sequence, [tissue], steady_tolerance: 1.0e-7).steady_after(0)
    == plain.notes(sequence, tissue, [Spot {}], 1.0e-7)[0]
}

fn first_repetition(sequence: Sequence, tissues: [Tissue]) -> Effect {
  (plan, group) = (Plan(sequence), Group(tissues, 32))
  factors = TissueFactors(plan, group.rates)
  var response = Response(plan)
  response.points.set(plan, factors, group.magnets(one_point_each([Spot {}])))
  response.find_repetitions(plan, factors)
  response.repetitions[0]
}

test "a repetition leaves its steady state in place, however slowly a tissue relaxes" (seed: u64) {
  var rng = random.new(seed)
  body = made_up.sequence(edit rng, 1)
  period = body.length + 2us
  sequence = each(
    Sequence([Event.repeat(0s, 1, period, body.events)]),
    tipped_and_back(1, period, 180.0 * rng.float(), 360.0 * rng.float()),
  )

  tissues = List.filled_by(32, _ => {
    shift_hz = F64(rng.below(2)) * rng.float() / period.float_seconds()
    Tissue(period * (1 << rng.below(30)), period * (1 << rng.below(30)), shift_hz: shift_hz)
  })

  repetition = first_repetition(sequence, tissues)
  steady = steady_state(repetition)
  var next = [steady]
  apply(repetition, 1, edit next)
  for k in 0..32 {
    size = max(steady.x[k].hypot(steady.y[k]).hypot(steady.z[k]), 1.0)
    expect lanes_away(next[0], steady, 1.0e-14 * size) & (u32(1) << k) == 0
  }
}

const ages = (1 << 60) * 1us

// Three periods, which a readout or else a gradient fills.
fn idle(period: Duration, has_gradient: Bool = false) -> Event {
  event = if has_gradient { Event.gradient(0s, period, 1) } else { Event.readout(0s, period) }
  Event.repeat(0s, 3, period, [event])
}

test "a tissue that nothing has moved is steady, however slowly it relaxes" {
  later: List<Event> = if each(false, true) { [Event.pulse(1ms, 1ms, 90.0)] } else { [] }
  sequence = Sequence([idle(1us, each(false, true))] + later)
  expect mri.simulate(sequence, [Tissue(ages, each(ages, 80ms))]).steady_after(0) == 0
}

test "a tissue that nothing has moved is steady, however fine the tolerance" {
  sequence = Sequence([idle(1ms, each(false, true))])
  scan = mri.simulate(sequence, [white, fluid], steady_tolerance: 1.0e-16)
  expect scan.steady_after(0) == 0 and scan.steady_after(1) == 0
}

test "a repeat with no pulse isn't steady if a later run of it follows one" {
  events = [idle(1us, each(false, true)), Event.pulse(1ms, 1ms, 90.0)]
  scan = mri.simulate(Sequence([Event.repeat(0s, 2, 10ms, events)]), [white, fluid])
  expect scan.steady_after(each(0, 1), each(0, 1)) is none
}

test "any repeat that no pulse reaches has a note of 0, for any tissue and tolerance" (seed: u64) {
  var rng = random.new(seed), dropped = rng.below(12)
  pulsed = made_up.echoing_sequence(edit rng, 2, 12 * rng.below(2))
  sequence = made_up.without_pulses(pulsed, edit dropped)

  // A slow tissue would take long to judge in the repeats that do have pulses.
  most_bits = if sequence.twist > 0 and sequence.energy > 0.0 { 14 } else { 60 }
  tissues = List.filled_by(1 + rng.below(3), _ => {
    Tissue((1 << rng.below(most_bits + 1)) * 1us, (1 << rng.below(most_bits + 1)) * 1us)
  })

  tolerance = 0.1.powi([3, 16, 17, 300][rng.below(4)])
  scan = mri.simulate(sequence, tissues, Field([made_up.spot(edit rng)]), tolerance)
  for repeat, meets_a_pulse in plain.meets_a_pulse(sequence) {
    if meets_a_pulse { continue }
    for tissue in 0..tissues.size { expect scan.steady_after(tissue, repeat) == 0 }
  }
}

test "an idle repeat takes no time to play, however long it is" {
  sequence = Sequence([Event.repeat(0s, 1 << 59, 1us, [])])
  scan = mri.simulate(sequence, [white, Tissue(ages, ages)], steady_tolerance: each(0.1, 1.0e-300))
  expect scan.steady_after(0) == 0 and scan.steady_after(1) == 0
}

test "with an infinite tolerance, every note is 0" (seed: u64) {
  var rng = random.new(seed)
  sequence = made_up.echoing_sequence(edit rng, 2, 12 * rng.below(2))
  tissues = [made_up.tissue(edit rng), Tissue(ages, ages)]
  scan = mri.simulate(sequence, tissues, steady_tolerance: F64.infinity())
  for index, tissue in tissues {
    plain.expect_match(scan.curve(index), plain.curve(sequence, tissue, [Spot {}]), tissue.density)
    for repeat in 0..scan.repeat_count { expect scan.steady_after(index, repeat) == 0 }
  }
}
