// How tightly a sequence can wind the magnets across a voxel, which says how many of them to play.
//
// No wave's order can be above the twist, but it's usually far lower. Turns in opposite directions
// cancel if nothing comes between them, and relaxation erases the turns of long ago.

import ./numbers { Count }
import ./sequence { Repeat, Sequence, Turns, Twist }
import ./tissue { Tissue }
import ./voxel { Grid }

// The grid that gives each value up to the readout with this index. It depends on nothing after
// that readout, and a later readout's is never coarser.
pub fn grid_up_to(readout: Count, sequence: Sequence, tissues: [Tissue]) -> Grid {
  claim never panics except ["deep recursion"]

  if sequence.twist == 0 { return Grid(0.0) }

  memory = Memory(tissues)
  winding = at_start.through(sequence, sequence.length, readout, memory)
  Grid(winding.highest_order(memory), winding.unit)
}

// Bounds on the orders of a whole sequence. Its grids are for mean squares, and squaring doubles an
// order.
pub type Orders { winding: Winding, highest: F64 }

pub fn Orders.new(sequence: Sequence, memory: Memory) -> Orders {
  claim never panics except ["deep recursion"]

  winding = at_start.through(sequence, sequence.length, sequence.readout_count, memory)
  Orders { winding, highest: winding.highest_order(memory) }
}

// For distances from any repeat's steady state, which is wound by endless repetitions.
pub fn Orders.steady_grid(self) -> Grid { @grid_for(max(@highest, @winding.steady_order)) }

// For distances between the magnets at two times, if a repeat that has a pulse went on for this
// many more repetitions.
pub fn Orders.extended_grid(self, repetitions: Count) -> Grid {
  @grid_for(@highest + F64(repetitions) * @winding.turns_per_period)
}

// For distances between the magnets within the first `played` repetitions of a repeat of `count`.
// The steady grid will do too, since it's exact for the distances that those are used to bound.
pub fn Orders.opening_grid(self, played: Size, count: Count) -> Grid {
  (extended, steady) = (@extended_grid(max(played - count, 0)), @steady_grid())
  if extended.size < steady.size { extended } else { steady }
}

fn Orders.grid_for(self, order: F64) -> Grid {
  Grid(2.0 * (order + @winding.open_turns), @winding.unit)
}

// Leaves 2e-16 of a magnet, which is less than its rounding.
const time_constants = 36.0

// The times in which some tissues forget, in seconds.
pub type Memory {
  // Any two magnets at one place come together by a factor of e in the longer of T1 and T2. So
  // nothing that came more than this long ago shows in a magnet now.
  seconds: F64 = 0.0,
  // Only x and y are wound, and they fade as that happens. If no more than r turns are played in a
  // second, the waves above order k add up to at most 3.2·exp(-0.9·k / (r·T2)) of the largest
  // magnet. (A tenth of the fading is kept back, to bound the magnets' growth.) So none is left
  // above r times this.
  tipped_seconds: F64 = 0.0,
}

pub fn Memory.new(tissues: [Tissue]) -> Memory {
  var t1 = 0s, t2 = 0s
  for tissue in tissues { (t1, t2) = (max(t1, tissue.t1), max(t2, tissue.t2)) }
  Memory {
    seconds: time_constants * max(t1, t2).float_seconds(),
    tipped_seconds: time_constants / 0.9 * t2.float_seconds(),
  }
}

// The most periods that the memory can overlap.
pub fn Memory.periods(self, period: Duration) -> F64 { @seconds / period.float_seconds() + 2.0 }

// The most that this many seconds leave of the distance between two magnets at one place.
pub fn Memory.kept(self, seconds: F64) -> F64 { (-time_constants * seconds / @seconds).exp() }

// Pulses and readouts cut a sequence into legs, which may cross the ends of repetitions. A leg's
// turns are the size of the sum of its gradients'.
data Leg { half_micros: F64 = 0.0, sum: F64 = 0.0 }

fn Leg.then(self, next: Leg, times: F64 = 1.0) -> Leg {
  Leg { half_micros: @half_micros + times * next.half_micros, sum: @sum + times * next.sum }
}

// The legs of a sequence, or of one repetition.
type Winding {
  // What comes before the first cut, if there is one, and what comes after the last. The numbers
  // below leave these out, since they're only parts of legs.
  head: Leg? = none,
  tail: Leg = Leg {},
  // Every gradient's turns are a multiple of this, and so is every order.
  unit: Twist = 0,
  // The most turns of the legs that fit in the memory.
  turns: F64 = 0.0,
  // In the steepest leg.
  turns_per_second: F64 = 0.0,
  // The rest are about the repeats that have pulses. Any other's steady state is rest, and no
  // gradient changes a magnet's distance from that.
  turns_per_period: F64 = 0.0,
  // The highest order in a steady state, at the end of a leg.
  steady_order: F64 = 0.0,
  // The most turns of a leg that's under way as a repetition starts or ends.
  open_turns: F64 = 0.0,
}

// A sequence starts with a cut.
const at_start = Winding { head: Leg {} }

// Goes on as far as the readout with this index, or to `end` if there's no such readout.
// allow(deep-input): it goes only as deep as the sequence's repeats nest.
fn Winding.through(
  take self,
  sequence: Sequence,
  end: Duration,
  readout: Count,
  memory: Memory,
) -> Winding {
  claim never panics except ["deep recursion"]

  var now = 0, ahead: Count = readout
  for event in sequence.events {
    middle = event.start.micros() + event.end.micros()
    match event.action {
      :gradient => @add_turns(event.turns)
      :pulse(_) | :readout => {
        @add_turns(event.turns / 2)
        @pass(middle - now)
        @cut()
        @add_turns(event.turns / 2)
        now = middle
      }
      :repeat(repeat) => {
        @pass(2 * event.start.micros() - now)
        @add_repeat(repeat, ahead, memory)
        now = 2 * event.end.micros()
      }
      :wait | :spoiler => {}
    }

    if ahead < event.readout_count() { return self }
    ahead -= event.readout_count()
  }

  @pass(2 * end.micros() - now)
  self
}

fn Winding.add_turns(edit self, turns: Turns) {
  @unit = @unit.gcd(turns)
  @tail.sum += F64(turns)
}

fn Winding.pass(edit self, half_micros: Int) { @tail.half_micros += F64(half_micros) }

fn Winding.cut(edit self) {
  leg = replace(edit @tail, Leg {})
  if @head is none { @head = leg } else { @add_leg(leg) }
}

fn Winding.add_leg(edit self, leg: Leg, times: F64 = 1.0) {
  if leg.sum == 0.0 or times == 0.0 { return }
  @turns += times * leg.sum.abs()
  @turns_per_second = max(@turns_per_second, 2.0e6 * leg.sum.abs() / leg.half_micros)
}

// Takes the repetitions up to the one that has the readout with this index, or else all of them.
fn Winding.add_repeat(edit self, repeat: Repeat, readout: Count, memory: Memory) {
  claim never panics except ["deep recursion"]

  readouts = repeat.body.readout_count
  count = F64(if readouts > 0 { min(readout / readouts + 1, repeat.count) } else { repeat.count })
  once = Winding {}.through(repeat.body, repeat.period, readout, memory)
  @unit = @unit.gcd(once.unit)
  head = once.head else {
    @tail = @tail.then(once.tail, count)
    return
  }

  (between, periods) = (once.tail.then(head), memory.periods(repeat.period))
  if repeat.body.has_pulse() {
    var endless = Winding { ..once, turns: once.turns * periods }
    endless.add_leg(between, periods)
    @steady_order = max(@steady_order, max(once.steady_order, endless.highest_order(memory)))
    @turns_per_period =
      max(@turns_per_period, max(once.turns_per_period, once.turns + between.sum.abs()))
    @open_turns = max(@open_turns, max(@tail.sum.abs(), once.tail.sum.abs()) + once.open_turns)
  }

  @tail = @tail.then(head)
  @cut()
  @turns += once.turns * min(count, periods)
  @turns_per_second = max(@turns_per_second, once.turns_per_second)
  @add_leg(between, min(count - 1.0, periods))
  @tail = once.tail
}

fn Winding.highest_order(self, memory: Memory) -> F64 {
  min(@turns, @turns_per_second * memory.tipped_seconds)
}
