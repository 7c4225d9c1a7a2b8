// Pulse sequences. Events and sequences are checked as they're made, so every one that exists can
// be played.

import ./numbers { Count, is_in_range, max_count }

// How far a field of 1 µT turns a proton's magnet in 1 ms.
const degrees_per_microtesla_ms = 360.0 * 0.042577478518

// The most turns that a sequence's gradients and readouts may have in all, without their signs.
pub const max_twist = 1_000_000

pub type Turns = Int where -max_twist <= it <= max_twist
pub type Twist = Int where 0 <= it <= max_twist

// Why an event or a sequence was rejected. `overlap` and `out_of_order` hold the index of an event
// that clashes with the one listed before it.
pub type SequenceError =
  | negative_start
  | duration_not_positive
  | too_long
  | bad_angle
  | count_not_positive
  | repetitions_overlap
  | overlap(Size)
  | out_of_order(Size)
  | too_much_twist
  | odd_readout

pub SequenceError is Shown {
  fn text(self) -> Text {
    match self {
      :negative_start => "an event starts before time 0"
      :duration_not_positive => "an event has to last at least a microsecond"
      :too_long => "an event ends later than a Duration can express"
      :bad_angle => "a pulse's flip and phase have to be numbers within 1e100 of 0"
      :count_not_positive => "a repeat has to run at least once"
      :repetitions_overlap => "a repeat's events run past the end of its period"
      :overlap(index) => "event {index} overlaps the one before it"
      :out_of_order(index) => "event {index} is earlier than the one listed before it"
      :too_much_twist => "gradients and readouts have more than 1,000,000 turns in all"
      :odd_readout => "a readout's turns have to be an even number"
    }
  }
}

pub data Pulse { flip_degrees: F64, phase_degrees: F64 }

pub data Repeat { count: Int, period: Duration, body: Sequence }

// A repeat is boxed so that the other events, of which there may be millions, stay small.
pub type Action = pulse(Pulse) | wait | spoiler | gradient | readout | repeat(Box<Repeat>)

// Takes up the time from `start` until just before `end`, so another event may start at `end`.
pub type Event {
  pub readonly start: Duration,
  pub readonly end: Duration,
  pub readonly action: Action,
  // A gradient's or a readout's own turns. It's 0 for any other event.
  pub readonly turns: Turns,
}
  claim 0s <= @start < @end
  claim @turns == 0 or @action is :gradient or (@action is :readout and @turns % 2 == 0)
  claim if @action is :pulse(pulse) { -1.0e100 <= pulse.flip_degrees <= 1.0e100 }
  claim if @action is :repeat(repeat) {
    repeat.count > 0
      and repeat.body.length <= repeat.period
      and @end.micros() == @start.micros() + repeat.count * repeat.period.micros()
      and repeat.count * repeat.body.twist <= max_twist
  }

// A radio pulse, which tips the magnets at its middle. At phase 0, a flip of 90° takes z to y.
pub fn Event.pulse(
  at: Duration,
  duration: Duration,
  flip_degrees: F64,
  phase_degrees: F64 = 0.0,
) -> Event fails SequenceError {
  claim succeeds
    == (fits_in_time(at, duration.micros())
      and is_in_range(flip_degrees)
      and is_in_range(phase_degrees))
  claim if succeeds { result.spans(at, duration) }
  claim if succeeds {
    identical(result.action, :pulse(Pulse { flip_degrees, phase_degrees }))
  }

  claim never panics

  if not is_in_range(flip_degrees) or not is_in_range(phase_degrees) { fail :bad_angle }
  timed(at, duration, :pulse(Pulse { flip_degrees, phase_degrees }))
}

// Time that's kept free. Magnets relax in any gap, so this is only needed to reserve the time, or
// to make a sequence longer.
pub fn Event.wait(at: Duration, duration: Duration) -> Event fails SequenceError {
  claim succeeds == fits_in_time(at, duration.micros())
  claim if succeeds { result.spans(at, duration) and result.action is :wait }
  claim never panics

  timed(at, duration, :wait)
}

// An ideal spoiler gradient, which wipes out x and y and leaves z.
pub fn Event.spoiler(at: Duration, duration: Duration) -> Event fails SequenceError {
  claim succeeds == fits_in_time(at, duration.micros())
  claim if succeeds { result.spans(at, duration) and result.action is :spoiler }
  claim never panics

  timed(at, duration, :spoiler)
}

// Turns the magnet that's a fraction u of the way across a voxel by u × `turns` circles about z.
pub fn Event.gradient(at: Duration, duration: Duration, turns: Int) -> Event fails SequenceError {
  claim succeeds == (fits_in_time(at, duration.micros()) and -1_000_000 <= turns <= 1_000_000)
  claim if succeeds {
    result.spans(at, duration) and result.action is :gradient and result.turns == turns
  }

  claim never panics

  timed(at, duration, :gradient, Turns.of(turns) else fail :too_much_twist)
}

// Takes one value from each tissue, at its middle. Half of its `turns` come before that, and half
// after.
pub fn Event.readout(at: Duration, duration: Duration, turns: Int = 0) -> Event
    fails SequenceError {
  claim succeeds
    == (fits_in_time(at, duration.micros()) and -1_000_000 <= turns <= 1_000_000 and turns % 2 == 0)
  claim if succeeds {
    result.spans(at, duration) and result.action is :readout and result.turns == turns
  }

  claim never panics

  if turns % 2 != 0 { fail :odd_readout }
  timed(at, duration, :readout, Turns.of(turns) else fail :too_much_twist)
}

// Plays `events` once in each of `count` periods, and takes up all of that time. Their times are
// measured from the start of the period, and they may be repeats themselves.
pub inline fn Event.repeat(
  at: Duration,
  count: Int,
  period: Duration,
  take events: List<Event>,
) -> Event fails SequenceError {
  claim succeeds
    == (count > 0
      and fits_in_time(at, count * period.micros())
      and follow_each_other(old events)
      and (old events).all(event => event.end <= period)
      and count * twist_of(old events) <= 1_000_000)
  claim if succeeds {
    result.start == at
      and result.action is :repeat(made)
      and made.count == count
      and made.period == period
      and identical(made.body.events, old events)
  }

  claim never panics

  if count <= 0 { fail :count_not_positive }
  if period <= 0s { fail :duration_not_positive }
  body = Sequence(events)
  if body.length > period { fail :repetitions_overlap }
  if i128(count) * body.twist > max_twist { fail :too_much_twist }

  micros = period.micros().checked_mul(count) else fail :too_long
  duration = Duration.checked_from_micros(micros) else fail :too_long
  timed(at, duration, :repeat(Box.of(Repeat { count, period, body })))
}

// An event starts at 0 or later, lasts a while, and ends within the range of a Duration.
pub spec fn fits_in_time(start: Duration, micros: Int) -> Bool {
  start >= 0s and micros > 0 and start.micros() + micros <= 1 << 60
}

pub spec fn Event.spans(self, start: Duration, duration: Duration) -> Bool {
  @start == start and @end.micros() == start.micros() + duration.micros()
}

fn timed(start: Duration, duration: Duration, take action: Action, turns: Turns = 0) -> Event
    fails SequenceError {
  proved require turns == 0 or action is :gradient or (action is :readout and turns % 2 == 0)
  proved require if action is :pulse(pulse) { is_in_range(pulse.flip_degrees) }
  proved require if action is :repeat(repeat) {
    repeat.count > 0
      and repeat.body.length <= repeat.period
      and duration.micros() == repeat.count * repeat.period.micros()
      and repeat.count * repeat.body.twist <= max_twist
  }

  claim succeeds == fits_in_time(start, duration.micros())
  claim if succeeds {
    result.spans(start, duration) and identical(result.action, old action) and result.turns == turns
  }

  if start < 0s { fail :negative_start }

  // An instant pulse would take infinite energy, and two instant events could share a moment.
  if duration <= 0s { fail :duration_not_positive }

  // Adding the Durations themselves would clamp a sum that's too large.
  end = Duration.checked_from_micros(start.micros() + duration.micros()) else fail :too_long
  Event { start, end, action, turns }
}

// The same event, that much later.
internal fn Event.delayed(self, delay: Duration) -> Event fails SequenceError {
  proved require delay >= 0s
  claim succeeds == (delay.micros() + @end.micros() <= 1 << 60)
  claim if succeeds {
    result.start.micros() == @start.micros() + delay.micros()
      and result.end.micros() == @end.micros() + delay.micros()
      and identical(result.action, @action)
      and result.turns == @turns
  }

  claim never panics

  timed(@start + delay, @end - @start, @action, @turns)
}

// Whether there's a moment that both events take up.
pub fn Event.overlaps(self, other: Event) -> Bool { @start < other.end and other.start < @end }

// The readouts that are played, found by going down through every repeat.
pub spec fn readouts_in(event: Event) -> Int {
  match event.action {
    :readout => 1
    :repeat(repeat) => repeat.count * repeat.body.events.sum(inner => readouts_in(inner))
    else => 0
  }
}

internal fn Event.readout_count(self) -> Int {
  claim 0 <= result <= @end.micros() - @start.micros()
  claim result == readouts_in(self)
  claim never panics

  // Here and below, a `match` would be a jump through a table, which slows a search.
  if @action is :repeat(repeat) { return repeat.count * repeat.body.readout_count }
  Int(@action is :readout)
}

// The turns that are played, without their signs, found by going down through every repeat.
pub spec fn twist_in(event: Event) -> Int {
  match event.action {
    :gradient | :readout => max(event.turns, -event.turns)
    :repeat(repeat) => repeat.count * repeat.body.events.sum(inner => twist_in(inner))
    else => 0
  }
}

pub spec fn twist_of(events: [Event]) -> Int { events.sum(event => twist_in(event)) }

fn Event.twist(self) -> Twist {
  claim result == twist_in(self)
  claim never panics

  if @action is :repeat(repeat) { return repeat.count * repeat.body.twist }
  @turns.abs()
}

// The energy of the pulses that are played, found by going down through every repeat. A pulse's
// field is its area divided by its duration, and its energy is that squared, times the duration.
pub spec fn energy_in(event: Event) -> F64 {
  match event.action {
    :pulse(pulse) => {
      area = pulse.flip_degrees / degrees_per_microtesla_ms
      area * area / ((event.end - event.start).float_seconds() * 1000.0)
    }
    :repeat(repeat) => F64(repeat.count) * repeat.body.events.sum(inner => energy_in(inner))
    else => 0.0
  }
}

fn Event.energy(self) -> F64 {
  claim identical(result, energy_in(self))

  if @action is :repeat(repeat) { return F64(repeat.count) * repeat.body.energy }
  :pulse(pulse) = @action else return 0.0
  area = pulse.flip_degrees / degrees_per_microtesla_ms
  area * area / ((@end - @start).float_seconds() * 1000.0)
}

pub type Sequence {
  pub readonly events: List<Event>,
  // From time 0 to the end of the last event.
  pub readonly length: Duration,
  pub readonly readout_count: Int,
  // The square of the pulses' field, integrated over time, in µT²·ms.
  pub readonly energy: F64,
  // The total of the gradients' and readouts' turns, without their signs.
  pub readonly twist: Twist,
} where 0 <= readout_count <= max_count
  claim follow_each_other(@events)
  claim @length == if @events.is_empty() { 0s } else { @events[@events.size - 1].end }
  claim @readout_count == @events.sum(event => readouts_in(event))
  claim @readout_count <= @length.micros()
  claim identical(@energy, @events.sum(event => energy_in(event)))
  claim @twist == twist_of(@events)

internal fn Sequence.has_repeat(self) -> Bool { @events.any(event => event.action is :repeat(_)) }

// allow(deep-input): it goes only as deep as the sequence's repeats nest.
internal fn Sequence.has_pulse(self) -> Bool {
  @events.any(event => {
    event.action is :pulse(_) or (event.action is :repeat(repeat) and repeat.body.has_pulse())
  })
}

// The index of the event that is this readout or has it, and how many of that event's readouts come
// before it.
internal fn Sequence.find_readout(self, readout: Count) -> (Size, Count) {
  require readout < @readout_count
  claim result.0 < @events.size

  var at = 0, ahead = readout
  while ahead >= @events[at].readout_count() {
    ahead -= @events[at].readout_count()
    at += 1
  }

  (at, ahead)
}

// Each event is over by the time that any later one in the list starts.
pub spec fn follow_each_other(events: [Event]) -> Bool {
  every later in 0..events.size {
    every earlier in 0..later { events[earlier].end <= events[later].start }
  }
}

// Makes a sequence of events that are listed in time order. They aren't sorted here, since a search
// could then swap two of them and suggest a different experiment.
//
// This and `Event.repeat` are inline so that much of a search's builder is worked out as it's
// compiled.
pub inline fn Sequence.new(take events: List<Event>) -> Sequence fails SequenceError {
  claim succeeds == (follow_each_other(old events) and twist_of(old events) <= 1_000_000)
  claim if succeeds { identical(result.events, old events) }
  claim never panics

  for index in 1..events.size {
    invariant follow_each_other(events[..min(index, events.size)])

    if events[index].overlaps(events[index - 1]) { fail :overlap(index) }
    if events[index].start < events[index - 1].start { fail :out_of_order(index) }
  }

  length = events.last()?.end else 0s
  var readout_count = 0
  for at, event in events {
    invariant readout_count == events[..at].sum(it => readouts_in(it))
    invariant 0 <= readout_count <= if at == 0 { 0 } else { events[at - 1].end.micros() }

    readout_count += event.readout_count()
  }

  energy = events.sum(event => event.energy())
  twist = Twist.of(events.sum(event => i128(event.twist()))) else fail :too_much_twist
  Sequence { events, length, readout_count, energy, twist }
}
