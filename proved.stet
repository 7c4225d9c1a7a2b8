// What the checks on a sequence mean for the scanner that plays it, with every repeat written out.

import ./src/sequence { Event, Sequence }

// Follows `path` down through the repeats, and says whether the event that it ends at is playing at
// microsecond `time`. Each step of a path is an event's index and the number of a repetition, which
// is 0 for an event that isn't a repeat.
pub spec fn is_playing(sequence: Sequence, path: [(Int, Int)], time: Int) -> Bool {
  decreases path.size

  (index, repetition) = path.first() else return false
  event = sequence.events.get(index) else return false
  if event.action is :repeat(repeat) {
    start = event.start.micros() + repetition * repeat.period.micros()
    0 <= repetition < repeat.count and is_playing(repeat.body, path[1..], time - start)
  } else {
    path.size == 1 and repetition == 0 and event.start.micros() <= time < event.end.micros()
  }
}

pub proof fn nothing_plays_past_the_length(sequence: Sequence, path: [(Int, Int)], time: Int) {
  require is_playing(sequence, path, time)
  claim 0 <= time < sequence.length.micros()
  claim sequence.events[path[0].0].start.micros() <= time < sequence.events[path[0].0].end.micros()
  decreases path.size

  (index, repetition) = path[0]
  event = sequence.events[index]
  if event.action is :repeat(repeat) {
    start = event.start.micros() + repetition * repeat.period.micros()
    nothing_plays_past_the_length(repeat.body, path[1..], time - start)
  }
}

pub proof fn one_event_plays_at_a_time(
  sequence: Sequence,
  path: [(Int, Int)],
  other: [(Int, Int)],
  time: Int,
) {
  require is_playing(sequence, path, time), is_playing(sequence, other, time)
  claim path == other
  decreases path.size

  // Both paths begin at an event that spans this time, and only one event does.
  nothing_plays_past_the_length(sequence, path, time)
  nothing_plays_past_the_length(sequence, other, time)
  (index, repetition) = path[0]
  event = sequence.events[index]
  if event.action is :repeat(repeat) {
    elapsed = time - event.start.micros()
    period = repeat.period.micros()
    nothing_plays_past_the_length(repeat.body, path[1..], elapsed - repetition * period)
    nothing_plays_past_the_length(repeat.body, other[1..], elapsed - other[0].1 * period)

    // The body fits in its period, so only one repetition spans this time.
    prove other[0].1 == repetition
    one_event_plays_at_a_time(repeat.body, path[1..], other[1..], elapsed - repetition * period)
  }
}
