test "a sequence knows its length and its readouts" {
  sequence = Sequence([
    Event.pulse(at: 1ms, duration: 1ms, flip_degrees: 90.0),
    Event.readout(5ms, 2ms),
    Event.readout(7ms, 2ms),
    Event.spoiler(9ms, 1ms),
    Event.wait(10ms, 30ms),
  ])

  expect sequence.length == 40ms and sequence.readout_count == 2
}

test "an empty sequence takes no time or energy" {
  sequence = Sequence([])
  expect sequence.length == 0s and sequence.readout_count == 0 and sequence.energy == 0.0
}

test "energy grows with the square of the flip, and falls as a pulse gets longer" {
  // A 90° pulse of 1 ms is known to need 5.8716 µT.
  base = 5.8716 * 5.8716
  expect Sequence([Event.pulse(0s, 1ms, 90.0)]).energy.is_near(base, 0.001)
  expect Sequence([Event.pulse(0s, 1ms, -180.0)]).energy.is_near(4.0 * base, 0.004)
  both = Sequence([Event.pulse(0s, 2ms, 90.0), Event.pulse(5ms, 1ms, 90.0, 45.0)])
  expect both.energy.is_near(1.5 * base, 0.002)
}

test "two events are rejected as overlapping exactly when they share a microsecond" {
  (a, a_size, b, b_size) = (each(0..4), each(1..4), each(0..4), each(1..4))
  events: List<Event> = [Event.wait(a * 1us, a_size * 1us), Event.readout(b * 1us, b_size * 1us)]
  if List.filled_by(8, t => t).any(t => a <= t < a + a_size and b <= t < b + b_size) {
    expect Sequence(events) fails :overlap(1)
  } else if b < a {
    expect Sequence(events) fails :out_of_order(1)
  } else {
    expect Sequence(events).length == (b + b_size) * 1us
  }
}

test "an event with a bad time is rejected" {
  expect Event.readout(-1us, 1ms) fails :negative_start
  expect Event.wait(0s, each(0s, -1ms)) fails :duration_not_positive
  expect Event.spoiler((1 << 60) * 1us, 1us) fails :too_long
}

test "a pulse with a bad angle is rejected" {
  bad = each(F64.nan(), F64.infinity(), -1.0e101)
  expect Event.pulse(0s, 1ms, bad) fails :bad_angle
  expect Event.pulse(0s, 1ms, 90.0, bad) fails :bad_angle
}

expect "{SequenceError.overlap(2)}" == "event 2 overlaps the one before it"

test "a repeat counts its time, readouts and energy once for each repetition" {
  pulse = Event.pulse(0s, 1ms, 180.0)
  echoes = Event.repeat(at: 5ms, count: 8, period: 10ms, events: [pulse, Event.readout(5ms, 1ms)])
  sequence = Sequence([Event.repeat(1s, 3, 2s, [echoes])])
  expect sequence.length == 7s and sequence.readout_count == 24
  expect sequence.energy.is_near(24.0 * Sequence([pulse]).energy, 1.0e-9)
}

test "a readout is found in its event, past those that have none" {
  echoes = Event.repeat(2ms, 3, 1ms, [Event.readout(0s, 1ms)])
  sequence =
    Sequence([Event.wait(0s, 1ms), Event.readout(1ms, 1ms), echoes, Event.readout(5ms, 1ms)])
  expect [0, 1, 3, 4].map(at => sequence.find_readout(at)) == [(1, 0), (2, 0), (2, 2), (3, 0)]
}

test "events may not overlap inside a repeat, across its repetitions, or beside it" {
  readout = Event.readout(1ms, 2ms)
  expect Event.repeat(0s, 2, 9ms, [readout, Event.spoiler(2ms, 2ms)]) fails :overlap(1)
  expect Event.repeat(0s, 2, 2999us, [readout]) fails :repetitions_overlap

  twice = Event.repeat(0s, 2, 3ms, [readout])
  expect Sequence([twice, Event.spoiler(5999us, 1ms)]) fails :overlap(1)
  expect Sequence([twice, Event.spoiler(6ms, 1ms)]).length == 7ms
}

test "a repeat with a bad count or period is rejected" {
  expect Event.repeat(0s, each(0, -1), 1ms, []) fails :count_not_positive
  expect Event.repeat(0s, 2, each(0s, -1ms), []) fails :duration_not_positive
  expect Event.repeat(0s, each(1 << 51, Int.max_value()), 1ms, []) fails :too_long
}

test "twist counts gradients' and readouts' turns without their signs, in every repetition" {
  events = [Event.gradient(0s, 1ms, -3), Event.readout(1ms, 1ms, 2), Event.gradient(2ms, 1ms, 0)]
  inner = Event.repeat(1ms, 7, 3ms, events)
  sequence = Sequence([Event.repeat(0s, 2, 1s, [Event.readout(0s, 1ms, turns: -4), inner])])
  expect sequence.twist == 78 and sequence.readout_count == 16 and sequence.energy == 0.0
  expect Sequence([Event.pulse(0s, 1ms, 90.0), Event.readout(1ms, 1ms)]).twist == 0
}

test "a twist of a million is accepted, and no more" {
  there_and_back = [Event.gradient(0s, 2ms, 1), Event.gradient(2ms, 2ms, -1)]
  most = Event.repeat(0s, 500_000, 4ms, there_and_back)
  expect Sequence([most]).twist == 1_000_000
  expect Event.repeat(0s, 500_001, 4ms, there_and_back) fails :too_much_twist
  expect Sequence([most, Event.gradient(most.end, 2ms, each(1, -1))]) fails :too_much_twist
  expect Event.repeat(0s, 2, most.end, [most]) fails :too_much_twist

  turns = each(1_000_000, -1_000_000)
  expect Sequence([Event.gradient(0s, 2ms, turns)]).twist == 1_000_000
  expect Sequence([Event.readout(0s, 2ms, turns)]).twist == 1_000_000
  expect Event.gradient(0s, 2ms, turns + turns.sign()) fails :too_much_twist
  expect Event.readout(0s, 2ms, turns + 2 * turns.sign()) fails :too_much_twist
}

fn filled_repeat(count: Int, turns: Int) -> Sequence {
  Sequence([Event.repeat(0s, count, 1us, [Event.gradient(0s, 1us, turns)])])
}

test "too much twist is rejected, however large it is" {
  expect filled_repeat(1 << 40, 1 << 40) fails :too_much_twist
  expect filled_repeat(each(1 << 45, 1 << 60, Int.max_value()), 1 << 19) fails :too_much_twist
  expect filled_repeat(1, each(Int.min_value(), Int.max_value())) fails :too_much_twist
  expect Event.readout(0s, 2ms, Int.min_value()) fails :too_much_twist
  expect filled_repeat(1 << 60, 0).twist == 0
}

expect Event.readout(0s, 2ms, each(3, -1, 1_000_001)) fails :odd_readout

test "a gradient is timed and checked for overlap like any other event" {
  expect Sequence([Event.pulse(0s, 2ms, 90.0), Event.gradient(1ms, 2ms, 1)]) fails :overlap(1)
  expect Sequence([Event.pulse(0s, 2ms, 90.0), Event.gradient(2ms, 2ms, 1)]).length == 4ms
  expect Event.gradient(-1us, 2ms, 1) fails :negative_start
  expect Event.gradient(0s, 0s, 1) fails :duration_not_positive
}
