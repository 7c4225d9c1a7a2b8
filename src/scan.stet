// Runs a simulation, and holds its result. The work is done in src/curves.stet, and in whichever
// way src/notes.stet chooses.

import ./curves { blank_curves, play_curves, too_many_values }
import ./dictionary
import ./field { Field }
import ./notes
import ./plan { Gap }
import ./sequence { Sequence }
import ./signal { Signal }
import ./steady { Tolerance }
import ./tissue { Tissue }
import ./voxel_notes

// The result of a simulation. Tissues are named by their indexes in the list that was simulated.
pub type Scan {
  pub readonly tissue_count: Size,
  pub readonly readout_count: Int,
  pub readonly repeat_count: Size,
  // The tissues' curves, one after another.
  signals: List<Signal>,
  // For each tissue in turn, what `steady_after` gives for each repeat.
  settling: List<Int?>,
}
  where readout_count >= 0
    and signals.size == tissue_count * readout_count
    and settling.size == tissue_count * repeat_count

// A tissue's signal at each readout, in time order.
pub fn Scan.curve(self, tissue: Int) -> [Signal] {
  require 0 <= tissue < @tissue_count
  claim result.size == @readout_count

  @signals.chunk(tissue, @readout_count)
}

// The number of repetitions after which a tissue is within tolerance of the repeat's steady state
// at every spot. It's none if the repeat ends first. A spot's distance is the root mean square of
// its magnets' distances, across the voxel.
//
// Repeats are numbered in the order they're written, with an outer one before those inside it. An
// inner one runs several times, and this is for its slowest run.
pub fn Scan.steady_after(self, tissue: Int, repeat: Int = 0) -> Int? {
  require 0 <= tissue < @tissue_count, 0 <= repeat < @repeat_count

  @settling.chunk(tissue, @repeat_count)[repeat]
}

pub fn simulate(
  sequence: Sequence,
  tissues: [Tissue],
  field: Field,
  steady_tolerance: Tolerance,
) -> Scan {
  claim result.tissue_count == tissues.size and result.readout_count == sequence.readout_count
  claim never panics except [too_many_values, "deep recursion", Gap.then]
  claim terminates

  var signals = blank_curves(tissues.size, sequence.readout_count)
  (spots, script) = (field.spots, dictionary.script_for(sequence, tissues))
  way = notes.way_for(sequence, script, steady_tolerance)

  // Watching plays the curves too.
  if way is not :direct(_, :watch) { play_curves(sequence, script, tissues, spots, edit signals) }

  settling = match way {
    :all_zero(repeat_count) => notes.all_zero(tissues.size, repeat_count)
    :direct(plan, :watch) => notes.watch(plan, tissues, spots, steady_tolerance, edit signals)
    :direct(plan, :judge) => voxel_notes.find(sequence, plan, tissues, spots, steady_tolerance)
    :look_ahead(plan, train, method) =>
      notes.by_look_ahead(train, method, sequence, plan, tissues, spots, steady_tolerance)
  }

  (readout_count, repeat_count) = (sequence.readout_count, way.repeat_count())
  Scan { tissue_count: tissues.size, readout_count, repeat_count, signals, settling }
}
