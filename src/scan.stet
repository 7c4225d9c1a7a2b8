// Shares a simulation's tissues out among the cores.

import parallel
import ./field { Field }
import ./layout { Group, best_width }
import ./plan { Plan }
import ./player
import ./sequence { Sequence }
import ./signal { Signal }
import ./tissue { Tissue }

// The result of a simulation. Tissues are named by their indexes in the list that was simulated.
pub type Scan {
  pub readonly tissue_count: Size,
  pub readonly readout_count: Size,
  pub readonly repeat_count: Size,
  // The tissues' curves, one after another.
  signals: List<Signal>,
  // For each tissue in turn, what `steady_after` gives for each repeat.
  settling: List<Int?>,
}
  claim @signals.size == @tissue_count * @readout_count

// A tissue's signal at each readout, in time order.
pub fn Scan.curve(self, tissue: Int) -> [Signal] {
  require 0 <= tissue < @tissue_count
  claim result.size == @readout_count

  @signals.chunk(tissue, @readout_count)
}

// How far from its steady state a magnet may be and count as having reached it, as a share of its
// size at rest.
pub type Tolerance = F64 where it > 0.0

// The number of repetitions after which all of a tissue's magnets are within tolerance of the
// repeat's steady state. It's none if the repeat ends before they are.
//
// Repeats are numbered in the order they're written, with an outer one before those inside it. An
// inner one runs several times, and this is for its slowest run.
pub fn Scan.steady_after(self, tissue: Int, repeat: Int = 0) -> Int? {
  require 0 <= tissue < @tissue_count, 0 <= repeat < @repeat_count

  @settling.chunk(tissue, @repeat_count)[repeat]
}

pub fn simulate(
  sequence: Sequence,
  tissues: [Tissue],
  field: Field,
  steady_tolerance: Tolerance,
) -> Scan {
  claim result.tissue_count == tissues.size and result.readout_count == sequence.readout_count

  plan = Plan(sequence)
  readout_count = Size(sequence.readout_count)
  width = best_width(tissues.size, field.spots.size)
  bounds = List.filled_by(tissues.size.ceil_div(width) + 1, index => {
    min(index * width, tissues.size) * readout_count
  })

  var signals = List.filled(tissues.size * readout_count, Signal {})
  settling = parallel
    .map_parts(edit signals, bounds, (index, edit curves) => {
      group = Group(tissues.chunk_up_to(index, width), width)
      watches = player.play(plan, group, field.spots, steady_tolerance, edit curves)
      List.filled_by(group.tissue_count * watches.size, at => {
        watches[at % watches.size].steady_after(at / watches.size)
      })
    })
    .flatten()

  repeat_count = plan.loops.size
  Scan { tissue_count: tissues.size, readout_count, repeat_count, signals, settling }
}

// Returns two tissues' curves, one after the other. It uses one core and skips the steady states,
// for a caller that runs many small simulations side by side.
pub fn signals_only(sequence: Sequence, tissues: [Tissue; 2], field: Field) -> List<Signal> {
  var signals = List.filled(2 * sequence.readout_count, Signal {})
  _ = player.play(Plan(sequence), Group(tissues, 2), field.spots, none, edit signals)
  signals
}
