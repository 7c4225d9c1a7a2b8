// Times the package on loads of several shapes.

import mri { Event, Field, Goal, Limits, Readout, Sequence, Tissue }

fn tissues(count: Size) -> List<Tissue> {
  List.filled_by(count, index => Tissue(300ms + (index / 100) * 3ms, 20ms + (index % 100) * 2ms))
}

// 1,000 pulses and readouts, with the same timings throughout.
fn balanced() -> Sequence {
  Sequence([
    Event.repeat(0s, 500, 10ms, [
      Event.pulse(0s, 1ms, 50.0),
      Event.readout(2500us, 1ms),
      Event.pulse(5ms, 1ms, 50.0, 180.0),
      Event.readout(7500us, 1ms),
    ]),
  ])
}

// 1,000 pulses and readouts, where each flip and each repetition time is different.
fn fingerprint() -> Sequence {
  var events = List<Event>(), now = 0s
  for index in 0..1000 {
    events.push(Event.pulse(now, 1ms, 35.0 + 30.0 * (F64(index) / 40.0).sin()))
    events.push(Event.readout(now + 3ms, 1ms))
    now += 10ms + (index * 37 % 4000) * 1us
  }

  Sequence(events)
}

fn time_simulation(name: Str, sequence: Sequence, tissue_count: Size, spot_count: Size) {
  (all, field) = (tissues(tissue_count), Field.spread(100.0, spot_count))
  start = Clock.monotonic()
  scan = mri.simulate(sequence, all, field)
  elapsed = Clock.monotonic() - start

  each_ns = elapsed.float_seconds() * 1.0e9 / F64(tissue_count * spot_count * scan.readout_count)
  last = scan.curve(tissue_count - 1)[scan.readout_count - 1].magnitude()
  Console.print(
    "{name}, {tissue_count} tissues x {spot_count} spots: {elapsed.ms()} ms, "
      + "{each_ns.to_fixed(2)} ns per magnet and readout (last signal {last.to_fixed(9)})"
  )
}

// The timings are the readout's start and the repetition time.
fn gradient_echo(timings: [Duration]) -> Sequence {
  events = [
    Event.pulse(0s, 1ms, 30.0),
    Event.readout(timings[0], 1ms),
    Event.spoiler(timings[0] + 1ms, 1ms),
  ]
  Sequence([Event.repeat(0s, 128, timings[1], events)])
}

fn time_search(spot_count: Size, readout: Readout) {
  allowed = [mri.steps(1ms, 10_990us, 10us), mri.steps(20ms, 1019ms, 1ms)]
  field = Field.spread(20.0, spot_count)
  goal = Goal { first: Tissue(600ms, 80ms), second: Tissue(950ms, 100ms), field, readout }
  start = Clock.monotonic()
  best = mri.search(gradient_echo, allowed, goal, Limits { length: 1h, energy: 1000.0 })
  elapsed = Clock.monotonic() - start
  Console.print(
    "search, {best.tally.compared} timings x {spot_count} spots, {readout} readout: "
      + "{elapsed.ms()} ms (best {best.timings})"
  )
}

fn main() {
  time_search(1, :last)
  time_search(16, :last)
  time_search(16, :strongest)

  for (tissue_count, spot_count) in [
    (50_000, 1),
    (20_000, 5),
    (10_000, 64),
    (1000, 1001),
    (1, 1_000_000),
  ] {
    time_simulation("balanced", balanced(), tissue_count, spot_count)
    time_simulation("fingerprint", fingerprint(), tissue_count, spot_count)
  }
}
