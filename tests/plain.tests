// The plain simulation: one magnet at a time, through every repetition of every event. It reads the
// package's inputs, and shares none of its arithmetic.

import math { tau }
import mri { Event, Goal, Pulse, Repeat, Sequence, Signal, Spot, Tissue }

pub data Magnet {
  tissue: Tissue,
  spot: Spot,
  // The fraction of the way across the voxel.
  place: F64 = 0.0,
  x: F64 = 0.0,
  y: F64 = 0.0,
  z: F64 = 1.0,
  heard: List<Signal> = [],
}

fn Magnet.relax(edit self, seconds: F64) {
  angle = -tau * (@tissue.shift_hz + @spot.offset_hz) * seconds
  e1 = (-seconds / @tissue.t1.float_seconds()).exp()
  e2 = (-seconds / @tissue.t2.float_seconds()).exp()
  (sin, cos) = (angle.sin(), angle.cos())
  (@x, @y) = (e2 * (@x * cos - @y * sin), e2 * (@x * sin + @y * cos))
  @z = 1.0 + (@z - 1.0) * e1
}

// Plays half of an event's turns.
fn Magnet.wind(edit self, event: Event) {
  if event.turns == 0 { return }

  angle = tau * @place * F64(event.turns) / 2.0
  (@x, @y) = (@x * angle.cos() - @y * angle.sin(), @x * angle.sin() + @y * angle.cos())
}

// Rodrigues' formula, for a clockwise turn about the axis (u, v, 0).
fn Magnet.rotate(edit self, pulse: Pulse) {
  angle = -(pulse.flip_degrees * @spot.pulse_scale).to_radians()
  (sin, cos) = (angle.sin(), angle.cos())
  (u, v) = (pulse.phase_degrees.to_radians().cos(), pulse.phase_degrees.to_radians().sin())
  along = (u * @x + v * @y) * (1.0 - cos)
  (@x, @y, @z) = (
    @x * cos + v * @z * sin + u * along,
    @y * cos - u * @z * sin + v * along,
    @z * cos + (u * @y - v * @x) * sin,
  )
}

fn Magnet.play_event(edit self, event: Event) {
  if event.action is :repeat(repeat) {
    for _ in 0..repeat.count { @play_period(repeat) }
    return
  }

  half = (event.end - event.start).float_seconds() / 2.0
  @relax(half)
  @wind(event)
  match event.action {
    :pulse(pulse) => @rotate(pulse)
    :spoiler => (@x, @y) = (0.0, 0.0)
    :readout => @heard.push(Signal { x: @x, y: @y })
    :wait | :gradient | :repeat(_) => {}
  }

  @wind(event)
  @relax(half)
}

fn Magnet.play_period(edit self, repeat: Repeat) {
  end = @play(repeat.body)
  @relax((repeat.period - end).float_seconds())
}

// Returns the time at which the last event ended.
fn Magnet.play(edit self, sequence: Sequence) -> Duration {
  var now = 0s
  for event in sequence.events {
    @relax((event.start - now).float_seconds())
    @play_event(event)
    now = event.end
  }

  now
}

// Finds the steady state by repeating for 30 times as long as the slower relaxation takes.
fn Magnet.settled(self, repeat: Repeat) -> Magnet {
  var magnet = Magnet { tissue: @tissue, spot: @spot, place: @place }
  for _ in 0..=30 * max(@tissue.t1, @tissue.t2) / repeat.period { magnet.play_period(repeat) }
  magnet
}

fn repeats_in(sequence: Sequence) -> List<Repeat> {
  sequence.events.flat_map(event => {
    if event.action is :repeat(repeat) { [repeat] + repeats_in(repeat.body) } else { [] }
  })
}

fn voxel(tissue: Tissue, spot: Spot, count: Int) -> List<Magnet> {
  List.filled_by(count, at => Magnet { tissue, spot, place: (F64(at) + 0.5) / F64(count) })
}

// It takes more magnets than the sequence has turns, so no false echo can line them up.
pub fn curve(sequence: Sequence, tissue: Tissue, spots: [Spot]) -> List<Signal> {
  var signals = List<Signal>()
  count = sequence.twist + 1
  total_weight = spots.sum(spot => spot.weight) * F64(count)
  for spot in spots {
    for resting in voxel(tissue, spot, count) {
      var magnet = copy resting
      _ = magnet.play(sequence)
      signals.grow_to(magnet.heard.size, Signal {})
      for at, heard in magnet.heard {
        signals[at].x += heard.x * tissue.density * spot.weight / total_weight
        signals[at].y += heard.y * tissue.density * spot.weight / total_weight
      }
    }
  }

  signals
}

// The contrast between two tissues at each readout.
pub fn contrasts(sequence: Sequence, first: Tissue, second: Tissue, spots: [Spot]) -> List<F64> {
  (ours, theirs) = (curve(sequence, first, spots), curve(sequence, second, spots))
  List.filled_by(ours.size, at => {
    (ours[at].x.hypot(ours[at].y) - theirs[at].x.hypot(theirs[at].y)).abs()
  })
}

// The contrast at the goal's readout.
pub fn contrast(goal: Goal, sequence: Sequence) -> F64 {
  all = contrasts(sequence, goal.first, goal.second, goal.field.spots)
  match goal.readout {
    :last => all[all.size - 1]
    :index(index) => all[index]
    :strongest => all.max() else panic("there's a readout")
  }
}

// The tolerance that README.md gives, as a share of a tissue's density.
const tolerance_of_values = 1.0e-9

// What NOTES.md lets the reuse of work add, with a little room for rounding.
pub const reuse_error = 1.01e-10

pub fn expect_match(
  signals: [Signal],
  expected: [Signal],
  density: F64,
  tolerance: F64 = tolerance_of_values,
) {
  expect signals.size == expected.size
  for at, signal in signals {
    error = (signal.x - expected[at].x).hypot(signal.y - expected[at].y)
    expect error <= tolerance * density
  }
}

// Integrates the square of each pulse's field, one repetition at a time, in µT²·ms.
pub fn energy(sequence: Sequence) -> F64 {
  radians_per_tesla_second = 2.6752218744e8
  var total = 0.0
  for event in sequence.events {
    if event.action is :pulse(pulse) {
      seconds = (event.end - event.start).float_seconds()
      tesla = pulse.flip_degrees.to_radians() / (radians_per_tesla_second * seconds)
      total += tesla * tesla * seconds * 1.0e15
    } else if event.action is :repeat(repeat) {
      for _ in 0..repeat.count { total += energy(repeat.body) }
    }
  }

  total
}

// For each repeat, in the order that they're numbered, the repetitions after which every spot stays
// near its steady state. A spot's distance is the root mean square of `count` magnets'. One is
// enough if there are no gradients.
pub fn notes(
  sequence: Sequence,
  tissue: Tissue,
  spots: [Spot],
  tolerance: F64,
  count: Int = 1,
) -> List<Int?> {
  repeats = repeats_in(sequence)
  var needed = List.filled(repeats.size, 0)
  for spot in spots {
    var magnets = voxel(tissue, spot, count)
    goals = repeats.map(repeat => magnets.map(magnet => magnet.settled(repeat)))
    watch_voxel(edit magnets, sequence, sequence.length, goals, tolerance, edit needed)
  }

  List.filled_by(needed.size, at => if needed[at] <= repeats[at].count {
    some(needed[at])
  } else {
    none
  })
}

// Plays the magnets until `end`, with their steady states and a count of the repetitions needed for
// each of the sequence's repeats.
fn watch_voxel(
  edit magnets: [Magnet],
  sequence: Sequence,
  end: Duration,
  goals: [List<Magnet>],
  tolerance: F64,
  edit needed: [Int],
) {
  var now = 0s, at = 0
  for event in sequence.events {
    for edit magnet in magnets { magnet.relax((event.start - now).float_seconds()) }
    now = event.end
    :repeat(repeat) = event.action else {
      for edit magnet in magnets { magnet.play_event(event) }
      continue
    }

    for done in 0..=repeat.count {
      if rms_distance(magnets, goals[at]) > tolerance { needed[at] = max(needed[at], done + 1) }
      if done == repeat.count { break }
      watch_voxel(
        edit magnets,
        repeat.body,
        repeat.period,
        goals[at + 1..],
        tolerance,
        edit needed[at + 1..],
      )
    }

    at += 1 + repeats_in(repeat.body).size
  }

  for edit magnet in magnets { magnet.relax((end - now).float_seconds()) }
}

fn rms_distance(magnets: [Magnet], goals: [Magnet]) -> F64 {
  var total = 0.0
  for at, magnet in magnets {
    goal = goals[at]
    total += (magnet.x - goal.x).powi(2) + (magnet.y - goal.y).powi(2) + (magnet.z - goal.z).powi(2)
  }

  (total / F64(magnets.size)).sqrt()
}

// For each repeat, whether a pulse plays before or during any of its runs.
pub fn meets_a_pulse(sequence: Sequence) -> List<Bool> {
  var met = List.filled(repeats_in(sequence).size, false), has_pulsed = false
  follow_pulses(sequence, edit has_pulsed, edit met)
  met
}

fn follow_pulses(sequence: Sequence, edit has_pulsed: Bool, edit met: [Bool]) {
  var at = 0
  for event in sequence.events {
    if event.action is :pulse(_) { has_pulsed = true }
    :repeat(repeat) = event.action else continue
    for _ in 0..repeat.count {
      follow_pulses(repeat.body, edit has_pulsed, edit met[at + 1..])
    }

    met[at] = has_pulsed
    at += 1 + repeats_in(repeat.body).size
  }
}
