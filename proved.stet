// What the checks on a sequence mean for the scanner that plays it, with every repeat written out.

import ./src/sequence { Event, Sequence, energy_in }

// Follows `path` down through the repeats, and says whether the event that it ends at is playing at
// microsecond `time`. Each step of a path is an event's index and the number of a repetition, which
// is 0 for an event that isn't a repeat.
pub spec fn is_playing(sequence: Sequence, path: [(Int, Int)], time: Int) -> Bool {
  decreases path.size

  (index, repetition) = path.first() else return false
  event = sequence.events.get(index) else return false
  if event.action is :repeat(repeat) {
    start = event.start.micros() + repetition * repeat.period.micros()
    0 <= repetition < repeat.count and is_playing(repeat.body, path[1..], time - start)
  } else {
    path.size == 1 and repetition == 0 and event.start.micros() <= time < event.end.micros()
  }
}

pub proof fn nothing_plays_past_the_length(sequence: Sequence, path: [(Int, Int)], time: Int) {
  require is_playing(sequence, path, time)
  claim 0 <= time < sequence.length.micros()
  claim sequence.events[path[0].0].start.micros() <= time < sequence.events[path[0].0].end.micros()
  decreases path.size

  (index, repetition) = path[0]
  event = sequence.events[index]
  if event.action is :repeat(repeat) {
    start = event.start.micros() + repetition * repeat.period.micros()
    nothing_plays_past_the_length(repeat.body, path[1..], time - start)
  }
}

pub proof fn one_event_plays_at_a_time(
  sequence: Sequence,
  path: [(Int, Int)],
  other: [(Int, Int)],
  time: Int,
) {
  require is_playing(sequence, path, time), is_playing(sequence, other, time)
  claim path == other
  decreases path.size

  // Both paths begin at an event that spans this time, and only one event does.
  nothing_plays_past_the_length(sequence, path, time)
  nothing_plays_past_the_length(sequence, other, time)
  (index, repetition) = path[0]
  event = sequence.events[index]
  if event.action is :repeat(repeat) {
    elapsed = time - event.start.micros()
    period = repeat.period.micros()
    nothing_plays_past_the_length(repeat.body, path[1..], elapsed - repetition * period)
    nothing_plays_past_the_length(repeat.body, other[1..], elapsed - other[0].1 * period)

    // The body fits in its period, so only one repetition spans this time.
    prove other[0].1 == repetition
    one_event_plays_at_a_time(repeat.body, path[1..], other[1..], elapsed - repetition * period)
  }
}

// No event takes energy back, or makes the total NaN. So a limit on a sequence's energy is also one
// on each of its pulses and repeats, and on each repetition of those.
pub proof fn no_energy_is_hidden(sequence: Sequence) {
  claim sequence.energy >= 0.0
  claim every event in sequence.events { 0.0 <= energy_in(event) <= sequence.energy }
  claim every event in sequence.events {
    if event.action is :repeat(repeat) { repeat.body.energy <= sequence.energy }
  }

  prove every event in sequence.events { energy_in(event) >= 0.0 } by { takes_energy(event) }

  sum_covers_each(sequence.events)
  prove every event in sequence.events {
    if event.action is :repeat(repeat) { repeat.body.energy <= energy_in(event) }
  } by {
    takes_energy(event)
  }
}

proof fn takes_energy(event: Event) {
  claim energy_in(event) >= 0.0
  claim if event.action is :repeat(repeat) { repeat.body.energy <= energy_in(event) }

  if event.action is :repeat(repeat) {
    prove every inner in repeat.body.events { energy_in(inner) >= 0.0 } by { takes_energy(inner) }
    sum_covers_each(repeat.body.events)
    prove F64(repeat.count) >= 1.0
  }
}

proof fn sum_covers_each(events: [Event]) {
  require every event in events { energy_in(event) >= 0.0 }
  claim events.sum(event => energy_in(event)) >= 0.0
  claim every one in events { energy_in(one) <= events.sum(event => energy_in(event)) }
  decreases events.size

  if events.last() is some(last) {
    earlier = events[..events.size - 1]
    sum_covers_each(earlier)
    (before, total) =
      (earlier.sum(event => energy_in(event)), events.sum(event => energy_in(event)))
    prove identical(total, before + energy_in(last))
    prove total >= before and total >= energy_in(last)
  }
}
