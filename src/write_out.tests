import random
import /tests/made_up

test "writing out short repeats leaves the same events at the same times" (seed: u64) {
  var rng = random.new(seed)
  sequence = made_up.echoing_sequence(edit rng, 2, 5000)
  expect made_up.listed(write_out(sequence, rng.below(14))) == made_up.listed(sequence)
}

test "writing out leaves long repeats as they are, and those around them" {
  echoes = Event.repeat(0s, each(65, 1 << 50), 1us, each([], [Event.readout(0s, 1us)]))
  sequence = Sequence([Event.repeat(0s, 2, echoes.end, [echoes])])
  expect write_out(sequence) == sequence
}
