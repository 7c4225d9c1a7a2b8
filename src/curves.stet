// Makes a simulation's curves, which lie one after another in one list.

import ./dictionary { Script }
import ./field { Spot }
import ./groups
import ./numbers { Count }
import ./plan { Gap, Plan }
import ./sequence { Sequence }
import ./signal { Signal }
import ./tissue { Tissue }
import ./voxel { Grid }
import ./winding { grid_up_to }
import ./write_out { write_out }

pub fn blank_curves(tissue_count: Size, readout_count: Count) -> List<Signal> {
  claim result.size == tissue_count * readout_count
  claim never panics except [too_many_values]

  value_count = i128(tissue_count) * readout_count
  if value_count > Size.largest() { too_many_values(value_count) }
  List.filled(Size(value_count), Signal {})
}

internal fn too_many_values(count: i128) -> never {
  proved require count > 1 << 56

  panic("the curves would have {count} values, which no memory could hold")
}

// Fills in the tissues' curves, and takes no notes. With a script, the dictionary's kernel plays
// them.
internal fn play_curves(
  sequence: Sequence,
  script: Script?,
  tissues: [Tissue],
  spots: [Spot],
  edit signals: [Signal],
) {
  proved require signals.size == tissues.size * sequence.readout_count and spots.size > 0
  proved require if script is some(it) { it.suits(sequence, tissues) }
  claim never panics except ["deep recursion", Gap.then]

  grid = grid_for_curves(sequence, tissues)
  if script is some(it) {
    return dictionary.play(it, sequence.length, tissues, spots, grid, edit signals)
  }

  plan = plan_for_curves(sequence)
  for index in 0..grid.batch_count(spots) {
    _ = groups.play(plan, tissues, grid.batch(spots, index), none, edit signals)
  }
}

fn plan_for_curves(sequence: Sequence) -> Plan {
  claim result.readouts == sequence.readout_count

  if sequence.has_repeat() { Plan(write_out(sequence)) } else { Plan(sequence) }
}

fn grid_for_curves(sequence: Sequence, tissues: [Tissue]) -> Grid {
  if sequence.readout_count == 0 { return Grid(0.0) }
  grid_up_to(sequence.readout_count - 1, sequence, tissues)
}
