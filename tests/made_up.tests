// Random inputs for tests.

import mri { Event, Sequence, Spot, Tissue }
import random { Rng }

// From 1 µs to about 8 s, with every order of magnitude as likely as the others.
pub fn duration(edit rng: Rng) -> Duration { (1 + rng.below(1 << rng.below(24))) * 1us }

pub fn tissue(edit rng: Rng) -> Tissue {
  Tissue(
    100 * duration(edit rng),
    100 * duration(edit rng),
    rng.float(),
    1000.0 * rng.float() - 500.0,
  )
}

pub fn spot(edit rng: Rng) -> Spot {
  Spot {
    offset_hz: 400.0 * rng.float() - 200.0,
    pulse_scale: 0.5 + rng.float(),
    weight: 0.01 + rng.float(),
  }
}

// Has repeats up to `depth` deep, some of them empty, and many events that touch.
pub fn sequence(edit rng: Rng, depth: Int = 3, most_events: Int = 8) -> Sequence {
  Sequence(events(edit rng, depth, most_events))
}

fn events(edit rng: Rng, depth: Int, most: Int = 8) -> List<Event> {
  var made = List<Event>(), now = 0s
  for _ in 0..rng.below(most + 1) {
    event = event_at(edit rng, now + pause(edit rng), depth)
    now = event.end
    made.push(event)
  }

  made
}

fn pause(edit rng: Rng) -> Duration {
  if rng.below(2) == 0 { 0s } else { duration(edit rng) }
}

fn event_at(edit rng: Rng, at: Duration, depth: Int) -> Event {
  match rng.below(10) {
    0..=2 => Event.pulse(at, duration(edit rng), angle(edit rng), angle(edit rng))
    3 => Event.wait(at, duration(edit rng))
    4 => Event.spoiler(at, duration(edit rng))
    5..=6 if depth > 0 => {
      body = events(edit rng, depth - 1)
      period = (body.last()?.end else 1us) + pause(edit rng)
      Event.repeat(at, 1 + rng.below(5), period, body)
    }
    else => Event.readout(at, duration(edit rng))
  }
}

// Multiples of 15°, so that some pulses share an angle.
fn angle(edit rng: Rng) -> F64 { 15.0 * F64(rng.below(61) - 30) }

// A tissue that relaxes within a few of a brisk sequence's events.
pub fn brisk_tissue(edit rng: Rng) -> Tissue {
  Tissue(5 * moment(edit rng), 3 * moment(edit rng), rng.float(), 200.0 * rng.float() - 100.0)
}

// Its events are all of about the same length, and its repeats are often long enough to settle.
pub fn brisk_sequence(edit rng: Rng, depth: Int = 2) -> Sequence {
  var made = List<Event>(), now = 0s
  for _ in 0..1 + rng.below(5) {
    at = now + rng.below(2) * moment(edit rng)
    event = match rng.below(8) {
      0..=1 if depth > 0 => {
        body = brisk_sequence(edit rng, depth - 1)
        period = body.length + rng.below(2) * moment(edit rng)
        Event.repeat(at, 1 + rng.below(if depth > 1 { 6 } else { 80 }), period, body.events)
      }
      2..=4 => Event.pulse(at, moment(edit rng), angle(edit rng), angle(edit rng))
      5 => Event.spoiler(at, moment(edit rng))
      else => Event.readout(at, moment(edit rng))
    }

    now = event.end
    made.push(event)
  }

  Sequence(made)
}

fn moment(edit rng: Rng) -> Duration { (500 + rng.below(2000)) * 1us }

// Its z is back at rest after each of `count` pulses 10 µs apart, while x and y barely fade. So
// small flips add up, and its magnets grow to about the square root of `count` times their size at
// rest.
pub fn growing_tissue(edit rng: Rng, count: Int, shift_hz: F64 = 0.0) -> Tissue {
  Tissue((1 + rng.below(5)) * 1us, count * (10 << rng.below(30)) * 1us, 0.5 + rng.float(), shift_hz)
}

pub fn growing_flip(edit rng: Rng, count: Int) -> F64 {
  ((1.0 + rng.float()) / F64(count).sqrt()).to_degrees()
}

// Makes gradients of the waits and most of the spoilers, and gives some readouts turns. Each has up
// to 3 times `unit`, until there's no more of `twist` to spend.
pub fn with_turns(edit rng: Rng, plain: Sequence, twist: Int, unit: Int = 1) -> Sequence {
  var made = List<Event>(), left = twist
  for event in plain.events {
    (at, lasting, turns) = (event.start, event.end - event.start, unit * (rng.below(7) - 3))
    changed = match event.action {
      :repeat(repeat) => {
        body = with_turns(edit rng, repeat.body, left / repeat.count, unit)
        Event.repeat(at, repeat.count, repeat.period, body.events)
      }
      :wait | :spoiler if rng.below(4) > 0 => Event.gradient(at, lasting, turns)
      :readout if rng.below(2) > 0 => Event.readout(at, lasting, 2 * (turns / unit / 2) * unit)
      else => event
    }

    cost = Sequence([changed]).twist
    made.push(if cost <= left { changed } else { event })
    if cost <= left { left -= cost }
  }

  Sequence(made)
}

// Pulses, gradients and readouts, one after another, so that many paths lead to an echo.
pub fn echoing_sequence(edit rng: Rng, depth: Int, twist: Int, unit: Int = 1) -> Sequence {
  with_turns(edit rng, busy_sequence(edit rng, depth), twist, unit)
}

fn busy_sequence(edit rng: Rng, depth: Int) -> Sequence {
  var made = List<Event>(), now = 0s
  for _ in 0..3 + rng.below(6) {
    at = now + rng.below(2) * moment(edit rng)
    event = match rng.below(10) {
      0..=1 if depth > 0 => {
        body = busy_sequence(edit rng, depth - 1)
        period = body.length + rng.below(2) * moment(edit rng)
        Event.repeat(at, 1 + rng.below(if depth > 1 { 4 } else { 12 }), period, body.events)
      }
      2..=4 => Event.pulse(at, moment(edit rng), angle(edit rng), angle(edit rng))
      5..=6 => Event.readout(at, moment(edit rng))
      7 if rng.below(4) == 0 => Event.spoiler(at, moment(edit rng))
      else => Event.wait(at, moment(edit rng))
    }

    now = event.end
    made.push(event)
  }

  Sequence(made)
}

// Makes waits of the first `count` pulses, as they're written.
pub fn without_pulses(plain: Sequence, edit count: Int) -> Sequence {
  var made = List<Event>()
  for event in plain.events {
    made.push(match event.action {
      :repeat(repeat) => {
        body = without_pulses(repeat.body, edit count)
        Event.repeat(event.start, repeat.count, repeat.period, body.events)
      }
      :pulse(_) if count > 0 => {
        count -= 1
        Event.wait(event.start, event.end - event.start)
      }
      else => event
    })
  }

  Sequence(made)
}

// The same events at the same times, with no repeats.
pub fn listed(sequence: Sequence, delay: Duration = 0s) -> List<Event> {
  var made = List<Event>()
  for event in sequence.events {
    (at, lasting) = (delay + event.start, event.end - event.start)
    match event.action {
      :repeat(repeat) => {
        for done in 0..repeat.count { made += listed(repeat.body, at + done * repeat.period) }
      }
      :pulse(it) => made.push(Event.pulse(at, lasting, it.flip_degrees, it.phase_degrees))
      :readout => made.push(Event.readout(at, lasting, event.turns))
      :gradient => made.push(Event.gradient(at, lasting, event.turns))
      :spoiler => made.push(Event.spoiler(at, lasting))
      :wait => made.push(Event.wait(at, lasting))
    }
  }

  made
}

// Some events, then a repeat of a train of `steps` different pulses, and then a readout. Each of
// the first `twist` pulses has a gradient after it.
pub fn repeated_train(edit rng: Rng, steps: Int, count: Int, twist: Int) -> Sequence {
  var events = List<Event>(), now = 0s
  (flip, phase_step) = (0.1 + 90.0 * rng.float().powi(3), [180.0, 117.0][rng.below(2)])
  for at in 0..steps {
    events.push(Event.pulse(now, 100us, flip * (0.5 + rng.float()), phase_step * F64(at)))
    events.push(Event.readout(now + 100us, 100us))
    if at < twist { events.push(Event.gradient(now + 200us, 100us, 1)) }
    now += 300us + rng.below(700) * 1us
  }

  before = echoing_sequence(edit rng, 0, twist).events[..rng.below(4)]
  repeat = Event.repeat(before.last()?.end else 0s, count, steps * 1ms, events)
  Sequence(before + [repeat, Event.readout(repeat.end, 1ms)])
}
