import ./sequence { Event }

test "gaps run from one pulse's middle to the next one's, straight through waits and spoilers" {
  plan = Plan(Sequence([
    Event.pulse(0s, 1us, 90.0),
    Event.wait(1ms, 1ms),
    Event.readout(2ms, 1us),
    Event.spoiler(3ms, 1us),
    Event.pulse(4ms, 1us, 90.0),
  ]))

  steps: List<Step> = [Step { gap: 0, flip: 0, delay: 0 }, Step { gap: 1, flip: 0 }]
  expect plan.parts == [:run(Run { steps, readouts: 1 })]
  expect plan.gaps == [Gap { ticks: 1 }, Gap { ticks: 8000, is_spoiled: true }]
  expect plan.delays.map(delay => delay.seconds()) == [0.002]
}

fn three_pulses(last_phase: F64) -> Sequence {
  Sequence([
    Event.pulse(1ms, 2ms, 90.0),
    Event.pulse(3ms, 2ms, 180.0),
    Event.pulse(5ms, 2ms, 90.0, last_phase),
  ])
}

test "equal gaps and flips are listed once" {
  plan = Plan(three_pulses(45.0))
  expect plan.gaps == [Gap { ticks: 4000 }] and plan.flips == [0.25, 0.5]
}

test "a gap turns the axes to the next pulse's phase, if that's folded" {
  expect Plan(three_pulses(-90.0)).gaps
    == [Gap { ticks: 4000 }, Gap { ticks: 4000, phase_shift: 0.75 }]
  expect Plan(three_pulses(45.0), :all).gaps
    == [Gap { ticks: 4000 }, Gap { ticks: 4000, phase_shift: 0.125 }]
}

test "repeats stay as loops, however many times they run" {
  inner = Event.repeat(0s, 1_000_000, 2ms, [Event.readout(0s, 2ms)])
  plan = Plan(Sequence([Event.repeat(0s, 7, 2000s, [inner])]))
  expect plan.parts == [:repeat(0)] and plan.loops.size == 2
  expect plan.loops[0] == Loop {
    count: 7,
    period: 2000s,
    starts: 1,
    has_pulse: false,
    body: [:repeat(1)],
    readouts: 1_000_000,
  }

  once = Run { steps: [Step { gap: 0, delay: 0 }, Step { gap: 0 }], readouts: 1 }
  expect Loop { ..plan.loops[1], unrolled: none } == Loop {
    count: 1_000_000,
    period: 2ms,
    starts: 7,
    has_pulse: false,
    body: [:run(once)],
    readouts: 1,
  }
}

test "a short body is unrolled, with one gap from each repetition's pulse to the next" {
  plan = Plan(Sequence([Event.repeat(0s, 3, 5ms, [Event.pulse(0s, 2ms, 90.0)])]))
  unrolled = plan.loops[0].unrolled else panic("it's short")
  expect unrolled.count == 3
  expect (unrolled.steps + [unrolled.ending]).map(step => plan.gaps[step.gap].seconds())
    == [0.001, 0.005, 0.005, 0.004]
}
