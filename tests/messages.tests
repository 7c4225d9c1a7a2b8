// What a caller reads when the package refuses something.

import mri { Event, Field, Sequence, Spot, Tissue }
import ./samples { brain, generous }

fn message_of<T, E: Shown>(attempt: fn() -> T fails E) -> Text {
  _ = attempt() catch problem { return "{problem}" }
  "it didn't fail"
}

test "a field's failure names the spot with a weight of 0" {
  expect message_of(() => Field([Spot {}, Spot { weight: 0.0 }]))
    == "spot 1's weight has to be above 0 and at most 1e100"
}

test "a tissue's failure says that its T2 can't be 0" {
  expect message_of(() => Tissue(1s, 0s)) == "a tissue's T1 and T2 have to be positive"
}

test "a sequence's failure names the event that's out of order" {
  expect message_of(() => Sequence([Event.readout(5ms, 1ms), Event.readout(0s, 1ms)]))
    == "event 1 is earlier than the one listed before it"
}

test "a search's failure names the timing that has no choices" {
  expect message_of(() => mri.search(_ => Sequence([]), [[5ms], []], brain, generous))
    == "timing 1 has no allowed values"
}
