// Lists the events of short repeats, which are then played just as if the caller had listed them.
// As loops, they'd cost more to set up or to enter than skipping their settled repetitions saves.

import ./sequence {
  Event, Repeat, Sequence, fits_in_time, follow_each_other, max_twist, readouts_in, twist_of,
}

// Finding a repetition's effect takes about as long as playing it this many times.
pub const effect_repetitions = 4

// A few echoes after one pulse take less time to play than their loop does to enter.
const max_echo_events = 64

// A repeat of more isn't worth their memory, which is about 130 bytes each.
const max_events = 1 << 18

// The same events at the same times. A repeat is written out if that leaves no loop in it, and
// makes it at most `times` as many events.
// allow(deep-input): it goes only as deep as the sequence's repeats nest.
pub fn write_out(sequence: Sequence, times: Size = effect_repetitions) -> Sequence {
  claim result.readout_count == sequence.readout_count
  claim result.twist == sequence.twist and result.length <= sequence.length
  claim never panics except ["deep recursion"]

  var events = List<Event>()
  for at, event in sequence.events {
    spec done = sequence.events[..at]

    invariant amount_to(events, done.sum(it => readouts_in(it)), twist_of(done))
    invariant end_by(events, if at == 0 { 0 } else { sequence.events[at - 1].end.micros() })

    if event.action is :repeat(repeat) {
      add_repeat(edit events, event.start, repeat, write_out(repeat.body, times), times)
    } else {
      events.push(event)
    }
  }

  Sequence(events) catch _ { never }
}

spec fn amount_to(events: [Event], readouts: Int, twist: Int) -> Bool {
  follow_each_other(events)
    and events.sum(it => readouts_in(it)) == readouts
    and twist_of(events) == twist
}

spec fn end_by(events: [Event], micros: Int) -> Bool {
  every event in events { event.end.micros() <= micros }
}

// `body` stands in for the repeat's own.
fn add_repeat(
  edit events: List<Event>,
  start: Duration,
  repeat: Repeat,
  body: Sequence,
  times: Size,
) {
  spec readouts = (old events).sum(it => readouts_in(it))
  spec twist = twist_of(old events)

  proved require follow_each_other(events) and end_by(events, start.micros())
  proved require repeat.count > 0 and fits_in_time(start, repeat.count * repeat.period.micros())
  proved require body.length <= repeat.period and repeat.count * body.twist <= max_twist
  claim amount_to(
    events,
    readouts + repeat.count * body.readout_count,
    twist + repeat.count * body.twist,
  )
  claim end_by(events, start.micros() + repeat.count * repeat.period.micros())
  claim never panics except ["deep recursion"]

  if not is_short(repeat, body, times) {
    events.push(Event.repeat(start, repeat.count, repeat.period, body.events) catch _ { never })
    return
  }

  for done in 0..repeat.count {
    // Each repetition adds the body's readouts and twist.
    invariant amount_to(events, readouts + done * body.readout_count, twist + done * body.twist)

    add_delayed(edit events, body, start + done * repeat.period)
  }
}

fn add_delayed(edit events: List<Event>, body: Sequence, delay: Duration) {
  spec readouts = (old events).sum(it => readouts_in(it))
  spec twist = twist_of(old events)

  proved require follow_each_other(events) and end_by(events, delay.micros())
  proved require delay >= 0s and delay.micros() + body.length.micros() <= 1 << 60
  claim amount_to(events, readouts + body.readout_count, twist + body.twist)
  claim end_by(events, delay.micros() + body.length.micros())
  claim never panics

  for at, event in body.events {
    spec done = body.events[..at]

    invariant amount_to(events, readouts + done.sum(it => readouts_in(it)), twist + twist_of(done))
    invariant end_by(
      events,
      delay.micros() + if at == 0 { 0 } else { body.events[at - 1].end.micros() },
    )

    events.push(event.delayed(delay) catch _ { never })
  }
}

fn is_short(repeat: Repeat, body: Sequence, times: Size) -> Bool {
  most =
    max(i128(times) * repeat.body.events.size, if body.has_pulse() { 0 } else { max_echo_events })
  not body.has_repeat() and i128(repeat.count) * max(body.events.size, 1) <= min(most, max_events)
}
