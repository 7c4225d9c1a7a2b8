// Inputs that several files of tests use.

import mri { Event, Goal, Limits, Sequence, Tissue }

pub const white = Tissue(600ms, 80ms, 0.7)
pub const gray = Tissue(950ms, 100ms, 0.8)
pub const fluid = Tissue(4s, 2s)

pub const brain = Goal { first: white, second: gray }

pub const generous = Limits { length: 1h, energy: F64.infinity() }

// The timings are half of the echo spacing, and the period.
pub fn turbo_spin_echo(timings: [Duration]) -> Sequence {
  (half, period) = (timings[0], timings[1])
  echoes = Event.repeat(half, 8, 2 * half, [
    Event.pulse(0s, 2ms, 120.0, 90.0),
    Event.gradient(2ms, 1ms, 1),
    Event.readout(half, 2ms),
    Event.gradient(2 * half - 1ms, 1ms, 1),
  ])

  events = [Event.pulse(0s, 2ms, 90.0), Event.gradient(2ms, 1ms, 1), echoes]
  Sequence([Event.repeat(0s, 4, period, events)])
}
