import ./sequence { Event, Sequence }

fn count_sites(other: Spot, phase: F64 = 180.0, length: Duration = 1s, growth: F64 = 1.0) -> Size {
  events = [Event.pulse(0s, 1ms, 30.0), Event.pulse(1ms, 1ms, 30.0, phase), Event.readout(2ms, 1ms)]
  pair_up(Plan(Sequence(events), :all), length, growth, [Spot { offset_hz: 10.0 }, other]).size
}

const image = Spot { offset_hz: -10.0 }

test "spots are paired only if every pulse is along x" {
  expect count_sites(image, phase: each(0.0, 180.0, -540.0)) == 1
  expect count_sites(image, phase: each(90.0, 179.9)) == 2
}

test "a spot is paired only with its image" {
  expect count_sites(Spot { offset_hz: 10.0 }) == 2
  expect count_sites(Spot { ..image, pulse_scale: 1.000001 }) == 2
  expect count_sites(Spot { ..image, weight: 1.000001 }) == 2
}

test "pairing overlooks a rounding error only if it has no time to matter" {
  nearly = Spot { offset_hz: -10.0 + 1.0e-14 }
  expect count_sites(nearly) == 1 and count_sites(nearly, length: 1h) == 2
}

test "pairing doesn't overlook a rounding error if the magnets may grow enough for it to matter" {
  nearly = each(Spot { offset_hz: -10.0 + 1.0e-13 }, Spot { ..image, weight: 1.0 + 1.0e-12 })
  expect count_sites(nearly) == 1 and count_sites(nearly, growth: 100.0) == 2
}
