// Turns a sequence into a flat list of steps for the kernel. Repeats stay as loops, and equal gaps
// and flips share an index, so that a magnet's exponentials and sines are worked out once for each.

import math { tau }
import ./sequence { Pulse, Repeat, Sequence }

pub data Tip { flip: Size, phase_cos: F64, phase_sin: F64 }

// The numbers are indexes into a Plan's `gaps`, `flips` and `loops`.
pub type Step = evolve(Size) | tip(Tip) | spoil | sample | loop_head(Size) | loop_tail(Size)

// `head` and `tail` are the positions of the steps on either side of the loop's body.
pub data Loop { count: Int, head: Size, tail: Size }

pub data Plan {
  steps: List<Step> = [],
  // In seconds.
  gaps: List<F64> = [],
  // In whole turns.
  flips: List<F64> = [],
  // One for each repeat, with an outer one before those inside it.
  loops: List<Loop> = [],
}

pub fn Plan.new(sequence: Sequence) -> Plan {
  var planner = Planner {}
  _ = planner.add_events(sequence)
  take planner.plan
}

// Events act at their middles, so times are counted in ticks of half a microsecond.
const ticks_per_second = 2.0e6

fn ticks(time: Duration) -> Int { 2 * time.micros() }

type Planner {
  plan: Plan = Plan {},
  gap_by_ticks: Map<Int, Size> = Map(),
  flip_by_bits: Map<u64, Size> = Map(),
}

// Returns the tick that the new steps bring the magnets to.
fn Planner.add_events(edit self, sequence: Sequence) -> Int {
  var now = 0
  for event in sequence.events {
    step: Step = match event.action {
      :pulse(pulse) => :tip(@tip_for(pulse))
      :spoiler => :spoil
      :readout => :sample
      :wait => continue
      :repeat(repeat) => {
        @add_gap(ticks(event.start) - now)
        @add_loop(repeat)
        now = ticks(event.end)
        continue
      }
    }

    middle = (ticks(event.start) + ticks(event.end)) / 2
    @add_gap(middle - now)
    @plan.steps.push(step)
    now = middle
  }

  now
}

fn Planner.add_loop(edit self, repeat: Repeat) {
  index = @plan.loops.size
  head = @plan.steps.size
  @plan.loops.push(Loop { count: repeat.count, head, tail: head })
  @plan.steps.push(:loop_head(index))

  now = @add_events(repeat.body)
  @add_gap(ticks(repeat.period) - now)

  @plan.loops[index].tail = @plan.steps.size
  @plan.steps.push(:loop_tail(index))
}

fn Planner.add_gap(edit self, gap_ticks: Int) {
  if gap_ticks == 0 { return }
  gap = @gap_by_ticks.get_or_insert(gap_ticks, @plan.gaps.size)
  if gap == @plan.gaps.size { @plan.gaps.push(F64(gap_ticks) / ticks_per_second) }
  @plan.steps.push(:evolve(gap))
}

fn Planner.tip_for(edit self, pulse: Pulse) -> Tip {
  flip = @flip_by_bits.get_or_insert(pulse.flip_degrees.bits(), @plan.flips.size)
  if flip == @plan.flips.size { @plan.flips.push(pulse.flip_degrees / 360.0) }
  phase = tau * pulse.phase_degrees.floor_mod(360.0) / 360.0
  Tip { flip, phase_cos: phase.cos(), phase_sin: phase.sin() }
}
