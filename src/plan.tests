import ./sequence { Event }

test "gaps run from one event's middle to the next one's, straight through a wait" {
  plan = Plan(Sequence([Event.spoiler(0s, 1us), Event.wait(1ms, 1ms), Event.readout(2ms, 1us)]))
  expect plan.steps == [:evolve(0), :spoil, :evolve(1), :sample]
  expect plan.gaps == [0.5e-6, 0.002]
}

test "equal gaps and flips are listed once" {
  plan = Plan(Sequence([
    Event.pulse(1ms, 2ms, 90.0),
    Event.pulse(3ms, 2ms, 180.0),
    Event.pulse(5ms, 2ms, 90.0, phase_degrees: 45.0),
  ]))

  expect plan.gaps == [0.002] and plan.flips == [0.25, 0.5]
}

test "repeats stay as loops, however many times they run" {
  inner = Event.repeat(0s, 1_000_000, 2ms, [Event.readout(0s, 2ms)])
  plan = Plan(Sequence([Event.repeat(0s, 7, 2000s, [inner])]))
  expect plan.steps
    == [:loop_head(0), :loop_head(1), :evolve(0), :sample, :evolve(0), :loop_tail(1), :loop_tail(0)]
  expect plan.loops
    == [Loop { count: 7, head: 0, tail: 6 }, Loop { count: 1_000_000, head: 1, tail: 5 }]
}
