import /tests/samples { white }
import ./sequence { Event }

fn size_for(events: [Event], tissue: Tissue = white) -> Int {
  sequence = Sequence(events)
  grid_up_to(sequence.readout_count - 1, sequence, [tissue]).size
}

// Has a pulse and a readout in each period of 10 ms, and then these gradients.
fn scan(count: Int, turns: [Int]) -> Event {
  gradients = List.filled_by(turns.size, at => Event.gradient((4 + 2 * at) * 1ms, 2ms, turns[at]))
  Event.repeat(0s, count, 10ms, [Event.pulse(0s, 2ms, 30.0), Event.readout(2ms, 2ms)] + gradients)
}

test "a short scan takes more magnets than it has turns before its last readout" {
  expect size_for([scan(64, [1])]) == 64 and size_for([scan(65, [-1])]) == 128
}

test "turns that cancel at once take no more magnets, and nor does a common factor" {
  expect size_for([scan(1000, [7, -7])]) == 1
  expect size_for([scan(63, [each(3, 1024, 6000)])]) == 64
}

test "a long scan takes magnets for only as many turns as its tissues can remember" {
  expect size_for([scan(each(1000, 1_000_000), [1])]) == 512
  expect size_for([scan(1_000_000, [1])], Tissue(4s, 2s)) == 16_384
  expect size_for([scan(1_000_000, [1])], Tissue(1000h, 1000h)) == 1 << 20
}

test "a steep gradient takes no more magnets once the tissue has forgotten it" {
  steep = [Event.gradient(0s, 1us, 1), Event.pulse(1us, 1us, 30.0), Event.readout(2us, 1us)]
  expect size_for([Event.repeat(0s, 1_000_000, 10ms, steep)]) == 4096
}

test "a readout's grid has nothing from after it" {
  sequence = Sequence([scan(each(40, 5000), [1])])
  expect [0, 1, 31, 32].map(at => grid_up_to(at, sequence, [white]).size) == [1, 2, 32, 64]
}

test "turns that cancel across the ends of repetitions take no more magnets" {
  echoes = Event.repeat(2ms, 3, 2ms, [Event.readout(0s, 1ms, 2), Event.gradient(1ms, 1ms, -2)])
  line = [
    Event.pulse(0s, 1ms, 5.0),
    Event.gradient(1ms, 1ms, -1),
    echoes,
    Event.gradient(8ms, 1ms, 1),
  ]
  expect size_for([Event.repeat(0s, 1000, 10ms, line)]) == 1
}
