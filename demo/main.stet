// Watches brain tissues settle under a fast gradient echo, and then finds the inversion recovery
// that best tells white matter from gray.

import mri { Event, Field, Goal, Limits, Sequence, Signal, Suggestion, Tissue }

// Roughly as they are at 1.5 T.
const white_matter = Tissue(t1: 600ms, t2: 80ms, density: 0.70)
const gray_matter = Tissue(t1: 950ms, t2: 100ms, density: 0.80)
const fluid = Tissue(t1: 4s, t2: 2s)
const fat = Tissue(t1: 250ms, t2: 60ms, density: 0.90, shift_hz: -220.0)

// The main field varies by 20 Hz across the sample, and pulses are 5% weak.
const field = Field.spread(width_hz: 20.0, count: 16, pulse_scale: 0.95)

fn main() {
  show_curves()

  Console.print("\nInversion recovery, white matter against gray:")
  show_best("Plenty of time", Limits { length: 3m, energy: 20_000.0 })
  show_best("In a hurry", Limits { length: 40s, energy: 20_000.0 })
  show_best("Gentle pulses", Limits { length: 40s, energy: 2_000.0 })
}

fn show_curves() {
  excitation = [
    Event.pulse(at: 0s, duration: 1ms, flip_degrees: 30.0),
    Event.readout(at: 4ms, duration: 2ms),
    Event.spoiler(at: 8ms, duration: 2ms),
  ]
  sequence = Sequence([Event.repeat(at: 0s, count: 40, period: 25ms, events: excitation)])
  scan = mri.simulate(sequence, [white_matter, gray_matter, fluid, fat], field)

  Console.print("Gradient echo, {scan.readout_count} readouts in {sequence.length}:")
  for index, name in ["White matter", "Gray matter", "Fluid", "Fat"] {
    curve = scan.curve(index)
    last = curve[curve.size - 1].magnitude()
    note = if scan.steady_after(index) is some(count) {
      "steady after {count}"
    } else {
      "still settling"
    }

    Console.print("  {name.pad_end(14)} {sparkline(curve)} {last.to_fixed(3)}, {note}")
  }
}

// A full bar is 0.5, the most that a 30° pulse can give.
fn sparkline(curve: [Signal]) -> Text {
  bars = ["▁", "▂", "▃", "▄", "▅", "▆", "▇", "█"]
  curve.map(signal => bars[(16.0 * signal.magnitude()).to_int_clamped(0, 7)]).join("")
}

fn inversion_recovery(timings: [Duration]) -> Sequence {
  (pulse, inversion, period) = (timings[0], timings[1], timings[2])
  events = [
    Event.pulse(at: 0s, duration: pulse, flip_degrees: 180.0),
    Event.spoiler(at: pulse, duration: 2ms),
    Event.pulse(at: inversion, duration: pulse, flip_degrees: 90.0),
    Event.readout(at: inversion + pulse, duration: 4ms),
    Event.spoiler(at: inversion + pulse + 4ms, duration: 2ms),
  ]
  Sequence([Event.repeat(at: 0s, count: 32, period: period, events: events)])
}

fn best_inversion_recovery(limits: Limits) -> Suggestion {
  claim if succeeds {
    result.sequence.length <= limits.length and result.sequence.energy <= limits.energy
  }

  allowed = [mri.steps(1ms, 8ms, 1ms), mri.steps(10ms, 1500ms, 10ms), mri.steps(250ms, 5s, 50ms)]
  goal = Goal { first: white_matter, second: gray_matter, field }
  mri.search(inversion_recovery, allowed, goal, limits)
}

fn show_best(title: Str, limits: Limits) {
  best = best_inversion_recovery(limits)
  Console.print(
    "  {title.pad_end(14)} pulses {best.timings[0]}, TI {best.timings[1]}, TR {best.timings[2]}: "
      + "contrast {best.contrast.to_fixed(3)} in {best.sequence.length}, "
      + "with {best.sequence.energy.to_fixed(0)} µT²·ms (best of {best.tally.compared})"
  )
}
