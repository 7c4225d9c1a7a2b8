// How tightly a sequence can wind the magnets across a voxel, which says how many of them to play.
//
// No wave's order can be above the twist, but it's usually far lower. Turns in opposite directions
// cancel if nothing comes between them, and relaxation erases the turns of long ago.

import ./numbers { Count }
import ./sequence { Repeat, Sequence, Turns, Twist }
import ./tissue { Tissue }
import ./voxel { Grid }

// The grid that gives each value up to the readout with this index. It depends on nothing after
// that readout, and a later readout's is never coarser.
pub fn grid_up_to(readout: Count, sequence: Sequence, tissues: [Tissue]) -> Grid {
  claim never panics except ["deep recursion"]

  if sequence.twist == 0 { return Grid(0.0) }

  memory = Memory(tissues)
  winding = Winding(sequence, sequence.length, readout, memory)
  Grid(winding.highest_order(memory), winding.unit)
}

// Bounds on the orders of a whole sequence. Its grids are for mean squares, and squaring doubles an
// order.
pub type Orders { winding: Winding, highest: F64 }

pub fn Orders.new(sequence: Sequence, memory: Memory) -> Orders {
  claim never panics except ["deep recursion"]

  winding = Winding(sequence, sequence.length, sequence.readout_count, memory)
  Orders { winding, highest: winding.highest_order(memory) }
}

// For distances from any repeat's steady state, which is wound by endless repetitions.
pub fn Orders.steady_grid(self) -> Grid {
  Grid(2.0 * max(@highest, @winding.steady_order), @winding.unit)
}

// For distances between the magnets at two times, if a repeat went on for this many more
// repetitions.
pub fn Orders.extended_grid(self, repetitions: Count) -> Grid {
  Grid(2.0 * (@highest + F64(repetitions) * @winding.turns_per_period), @winding.unit)
}

// Leaves 2e-16 of a magnet, which is less than its rounding.
const time_constants = 36.0

// The times in which some tissues forget, in seconds.
pub type Memory {
  // Any two magnets at one place come together by a factor of e in the longer of T1 and T2. So
  // nothing that came more than this long ago shows in a magnet now.
  seconds: F64 = 0.0,
  // Only x and y are wound, and they fade as that happens. If no more than r turns are played in a
  // second, the waves above order k add up to at most 3.2·exp(-0.9·k / (r·T2)) of the largest
  // magnet. (A tenth of the fading is kept back, to bound the magnets' growth.) So none is left
  // above r times this.
  tipped_seconds: F64 = 0.0,
}

pub fn Memory.new(tissues: [Tissue]) -> Memory {
  var t1 = 0s, t2 = 0s
  for tissue in tissues { (t1, t2) = (max(t1, tissue.t1), max(t2, tissue.t2)) }
  Memory {
    seconds: time_constants * max(t1, t2).float_seconds(),
    tipped_seconds: time_constants / 0.9 * t2.float_seconds(),
  }
}

// The most periods that the memory can overlap.
pub fn Memory.periods(self, period: Duration) -> F64 { @seconds / period.float_seconds() + 2.0 }

// Pulses, readouts and the ends of repetitions cut a sequence into legs. A leg's turns are the size
// of the sum of its gradients'.
type Winding {
  // Every gradient's turns are a multiple of this, and so is every order.
  unit: Twist = 0,
  // The most turns of the legs that fit in the memory.
  turns: F64 = 0.0,
  // In the steepest leg.
  turns_per_second: F64 = 0.0,
  // In the repeat that has the most.
  turns_per_period: F64 = 0.0,
  // The highest order in any repeat's steady state.
  steady_order: F64 = 0.0,
  has_pulse: Bool = false,
}

// It starts at this many half microseconds.
data Leg { start: Int = 0, sum: F64 = 0.0 }

// Goes as far as the readout with this index, or to `end` if there's no such readout.
// allow(deep-input): it goes only as deep as the sequence's repeats nest.
fn Winding.new(sequence: Sequence, end: Duration, readout: Count, memory: Memory) -> Winding {
  claim never panics except ["deep recursion"]

  var winding = Winding {}, leg = Leg {}, ahead: Count = readout
  for event in sequence.events {
    middle = event.start.micros() + event.end.micros()
    match event.action {
      :gradient => winding.add_turns(edit leg, event.turns)
      :pulse(_) => {
        winding.end_leg(edit leg, middle)
        winding.has_pulse = true
      }
      :readout => {
        winding.add_turns(edit leg, event.turns / 2)
        winding.end_leg(edit leg, middle)
        winding.add_turns(edit leg, event.turns / 2)
      }
      :repeat(repeat) => {
        winding.end_leg(edit leg, 2 * event.start.micros())
        winding.add_repeat(repeat, ahead, memory)
        leg.start = 2 * event.end.micros()
      }
      :wait | :spoiler => {}
    }

    if ahead < event.readout_count() { return winding }
    ahead -= event.readout_count()
  }

  winding.end_leg(edit leg, 2 * end.micros())
  winding
}

fn Winding.add_turns(edit self, edit leg: Leg, turns: Turns) {
  @unit = @unit.gcd(turns)
  leg.sum += F64(turns)
}

fn Winding.end_leg(edit self, edit leg: Leg, end: Int) {
  if leg.sum != 0.0 {
    @turns += leg.sum.abs()
    @turns_per_second = max(@turns_per_second, 2.0e6 * leg.sum.abs() / F64(end - leg.start))
  }

  leg = Leg { start: end }
}

// Takes the repetitions up to the one that has the readout with this index, or else all of them.
fn Winding.add_repeat(edit self, repeat: Repeat, readout: Count, memory: Memory) {
  claim never panics except ["deep recursion"]

  readouts = repeat.body.readout_count
  count = if readouts > 0 { min(readout / readouts + 1, repeat.count) } else { repeat.count }
  once = Winding(repeat.body, repeat.period, readout, memory)
  @unit = @unit.gcd(once.unit)
  @turns += once.turns * min(F64(count), memory.periods(repeat.period))
  @turns_per_second = max(@turns_per_second, once.turns_per_second)
  @turns_per_period = max(@turns_per_period, once.turns)

  // With no pulse, the steady state is rest.
  if once.has_pulse {
    endless = Winding { ..once, turns: once.turns * memory.periods(repeat.period) }
    @steady_order = max(@steady_order, max(once.steady_order, endless.highest_order(memory)))
    @has_pulse = true
  }
}

fn Winding.highest_order(self, memory: Memory) -> F64 {
  min(@turns, @turns_per_second * memory.tipped_seconds)
}
