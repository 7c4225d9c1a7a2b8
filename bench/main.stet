// Times the package on loads of several shapes.

import mri { Event, Field, Sequence, Tissue }

fn tissues(count: Size) -> List<Tissue> {
  List.filled_by(count, index => Tissue(300ms + (index / 100) * 3ms, 20ms + (index % 100) * 2ms))
}

// 1,000 pulses and readouts, with the same timings throughout.
fn balanced() -> Sequence {
  Sequence([
    Event.repeat(0s, 500, 10ms, [
      Event.pulse(0s, 1ms, 50.0),
      Event.readout(2500us, 1ms),
      Event.pulse(5ms, 1ms, 50.0, 180.0),
      Event.readout(7500us, 1ms),
    ]),
  ])
}

// 1,000 pulses and readouts, where each flip and each repetition time is different.
fn fingerprint() -> Sequence {
  var events = List<Event>(), now = 0s
  for index in 0..1000 {
    events.push(Event.pulse(now, 1ms, 35.0 + 30.0 * (F64(index) / 40.0).sin()))
    events.push(Event.readout(now + 3ms, 1ms))
    now += 10ms + (index * 37 % 4000) * 1us
  }

  Sequence(events)
}

fn time_simulation(name: Str, sequence: Sequence, tissue_count: Size, spot_count: Size) {
  (all, field) = (tissues(tissue_count), Field.spread(100.0, spot_count))
  start = Clock.monotonic()
  scan = mri.simulate(sequence, all, field)
  elapsed = Clock.monotonic() - start

  each_ns = elapsed.float_seconds() * 1.0e9 / F64(tissue_count * spot_count * scan.readout_count)
  last = scan.curve(tissue_count - 1)[scan.readout_count - 1].magnitude()
  Console.print(
    "{name}, {tissue_count} tissues x {spot_count} spots: {elapsed.ms()} ms, "
      + "{each_ns.to_fixed(2)} ns per magnet and readout (last signal {last.to_fixed(9)})"
  )
}

fn main() {
  for (tissue_count, spot_count) in [
    (50_000, 1),
    (20_000, 5),
    (10_000, 64),
    (1000, 1001),
    (1, 1_000_000),
  ] {
    time_simulation("balanced", balanced(), tissue_count, spot_count)
    time_simulation("fingerprint", fingerprint(), tissue_count, spot_count)
  }
}
